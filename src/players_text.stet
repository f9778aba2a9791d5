// Reads the players' limits from text. README.md describes the format.
//
// A limit that's misspelled, repeated or left out is refused, since passing over it could make a
// passage look playable.
import ./fraction { Fraction, Positive }
import ./lines { Line, lines_of }
import ./pitch { Pitch, PitchClass, Range }
import ./player {
  Breathing, Changing, Compass, Instrument, Player, Span, Stopping, Strings, Style, Travel, Wind,
}

pub fn read_players(text: Str) -> List<Player> {
  sections = sections_of(text)
  if sections.first() is some(first) and first.kind != :player {
    fail first.heading.invalid("expected `player NAME` first")
  }

  var players = List<Player>()
  for at, section in sections {
    if section.kind != :player { continue }
    later = sections[at + 1..]
    player = read_player(section, later[..later.find_where(s => s.kind == :player) else later.size])
    if players.any(other => other.name == player.name) {
      fail section.heading.invalid("there's already a player named {player.name}")
    }

    players.push(player)
  }

  players
}

// The words that start a section, and the settings that each may have.
table Kind | keywords: Str {
  player   | "breath inhale change"
  wind     | "range key easy missing chord"
  plucked  | "tuning frets span range chord stopped travel"
  bowed    | "tuning frets span range chord stopped travel"
  zither   | "tuning press span range chord stopped"
}

type Section { kind: Kind, heading: Line, settings: Map<Text, Setting> = Map() }
type Setting { line: Line, values: List<Text> }

fn sections_of(text: Str) -> List<Section> {
  var sections = List<Section>()
  for line in lines_of(text) {
    words = line.text.words().list()
    keyword = words[0]
    if Kind.from_name(keyword) is some(kind) {
      sections.push(Section { kind, heading: line })
      continue
    }

    edit section = sections.last() else fail line.invalid("expected `player NAME` first")
    keywords = section.kind.keywords
    if not keywords.words().has(keyword) {
      fail line.invalid("`{keyword}` can't follow `{section.kind.name}`, which takes: {keywords}")
    }

    if section.settings.has(keyword) { fail line.invalid("`{keyword}` is given twice") }
    if words.size == 1 { fail line.invalid("expected a value after `{keyword}`") }
    section.settings[keyword] = Setting { line, values: words[1..].map(word => "{word}") }
  }

  sections
}

fn Section.required(self, keyword: Str) -> Setting {
  @settings.get(keyword)
    else fail @heading.invalid("{@heading.name()} needs a line for `{keyword}`")
}

fn read_player(section: Section, carried: [Section]) -> Player {
  name = section.heading.name()
  if carried.is_empty() { fail section.heading.invalid("{name} needs an instrument") }

  var instruments = List<Instrument>()
  for own in carried {
    instrument = read_instrument(own)
    if instruments.any(other => other.name == instrument.name) {
      fail own.heading.invalid("{name} already has an instrument named {instrument.name}")
    }

    instruments.push(instrument)
  }

  var player = Player { name, instruments }
  if carried.any(own => own.kind == :wind) {
    player.breathing = read_breathing(section)
  } else {
    for keyword, setting in section.settings {
      if keyword is "breath" | "inhale" {
        fail setting.line.invalid("`{keyword}` doesn't apply, since {name} has no wind instrument")
      }
    }
  }

  if carried.size > 1 or section.settings.has("change") {
    player.changing = read_changing(section.required("change"))
  }

  player
}

fn read_breathing(section: Section) -> Breathing? {
  breath = section.required("breath")
  if breath.values == ["circular"] {
    if section.settings.get("inhale") is some(unused) { _ = read_inhale(unused) }
    return none
  }

  (most, comfortable) = breath.limit("a number of seconds", text => Fraction.parse(text))
  if most.is_less_than(comfortable) { fail breath.past_limit() }
  Breathing { most, comfortable, inhale: read_inhale(section.required("inhale")) }
}

fn read_inhale(setting: Setting) -> Positive {
  inhale = setting.one("a number of seconds", text => Fraction.parse(text))
  if inhale.is_zero() {
    fail setting.line.invalid("drawing a breath takes some time")
  }

  inhale
}

fn read_changing(setting: Setting) -> Changing {
  (least, comfortable) = setting.limit("a number of seconds", text => Fraction.parse(text))
  if comfortable.is_less_than(least) { fail setting.past_limit() }
  Changing { least, comfortable }
}

fn read_instrument(section: Section) -> Instrument {
  match section.kind {
    :wind => read_wind(section)
    :plucked => read_strings(section, :plucked)
    :bowed => read_strings(section, :bowed)
    :zither => read_strings(section, :zither)
    :player => panic("a player's instruments end at the next player")
  }
}

fn read_wind(section: Section) -> Instrument {
  what = "a note's name such as F#"
  var wind = Wind {}
  if section.settings.get("key") is some(key) {
    wind.key = key.one(what, text => PitchClass.parse(text))
  }

  if section.settings.get("easy") is some(easy) {
    wind.easy = easy.list(what, text => PitchClass.parse(text))
  }

  if section.settings.get("missing") is some(missing) {
    wind.missing = missing.list(what, text => PitchClass.parse(text))
  }

  Instrument {
    name: section.heading.name(),
    body: :wind(wind),
    range: read_compass(section.required("range")),
    most_notes: read_most_notes(section) else 1,
  }
}

fn read_strings(section: Section, style: Style) -> Instrument {
  tuning = section.required("tuning").list("a pitch such as F#5", text => Pitch.parse(text))
  most_notes = read_most_notes(section) else if style == :bowed { 2 } else { tuning.size }
  frets = section.required(if style == :zither { "press" } else { "frets" })
    .one("a whole number", text => parse_count(text))

  var span: Span? = none, stopping: Stopping? = none, range: Compass? = none, travel: Travel? = none
  if most_notes > 1 or section.settings.has("span") or section.settings.has("travel") {
    span = read_span(section.required("span"))
  }

  if section.settings.get("range") is some(setting) { range = read_compass(setting) }
  if section.settings.get("stopped") is some(setting) { stopping = read_stopping(setting) }
  if section.settings.get("travel") is some(setting) { travel = read_travel(setting) }
  body = Strings { style, tuning, frets, span, stopping, travel }
  Instrument { name: section.heading.name(), body: :strings(body), range, most_notes }
}

fn read_most_notes(section: Section) -> Size? {
  setting = try section.settings.get("chord")
  count = setting.one("a whole number", text => parse_count(text))
  if count == 0 { fail setting.line.invalid("a chord has at least 1 note") }
  count
}

fn read_span(setting: Setting) -> Span {
  (most, comfortable) = setting.limit("a whole number", text => parse_count(text))
  if most < comfortable { fail setting.past_limit() }
  Span { most, comfortable }
}

fn read_stopping(setting: Setting) -> Stopping {
  (most, comfortable) = setting.limit("a whole number", text => parse_count(text))
  if most == 0 or comfortable == 0 { fail setting.line.invalid("a hand stops at least 1 string") }
  if most < comfortable { fail setting.past_limit() }
  Stopping { most, comfortable }
}

fn read_travel(setting: Setting) -> Travel {
  (most, comfortable) = setting.limit("a number of frets a second", text => Fraction.parse(text))
  if most.is_zero() or comfortable.is_zero() {
    fail setting.line.invalid("a hand travels more than 0 frets a second")
  }

  if most.is_less_than(comfortable) { fail setting.past_limit() }
  Travel { most, comfortable }
}

fn read_compass(setting: Setting) -> Compass {
  (most, comfortable) = setting.limit("a range such as A4..B6", text => Range.parse(text))
  if not (most.has(comfortable.low) and most.has(comfortable.high)) { fail setting.past_limit() }
  Compass { most, comfortable }
}

fn parse_count(text: Str) -> Size? { Size.of(try text.parse_digits(10)) }

fn Setting.value<T: Owned>(self, text: Str, what: Str, parse: fn(Str) -> T?) -> T {
  parse(text) else fail @line.invalid("`{text}` isn't {what}")
}

fn Setting.list<T: Owned>(self, what: Str, parse: fn(Str) -> T?) -> List<T> {
  @values.map(text => @value(text, what, parse))
}

fn Setting.one<T: Owned>(self, what: Str, parse: fn(Str) -> T?) -> T {
  [text] = @values else fail @line.invalid("expected just {what}")
  @value(text, what, parse)
}

// Returns the hard value and the comfortable one, from `12 comfortable 8` or just `12`.
fn Setting.limit<T: Owned>(self, what: Str, parse: fn(Str) -> T?) -> (T, T) {
  match @values {
    [both] => (@value(both, what, parse), @value(both, what, parse))
    [hard, "comfortable", easy] => (@value(hard, what, parse), @value(easy, what, parse))
    else => fail @line.invalid("expected {what}, and then perhaps `comfortable` and another")
  }
}

fn Setting.past_limit(self) -> lines.InvalidLine {
  @line.invalid("the comfortable value is past the limit")
}
