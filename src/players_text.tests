fn refusal(text: Str) -> Text {
  _ = read_players(text) catch e { return "{e}" }
  "accepted"
}

fn range(text: Str) -> Range { Range.parse(text) else panic("not a range") }
fn pitches(text: Str) -> List<Pitch> { text.words().filter_map(name => Pitch.parse(name)) }

test "a flute player" {
  players = read_players("""
    player Lin Mei  // first dizi
      breath 12 comfortable 8
      inhale 1/2
      change 2.5
      wind D dizi
        range A4..B6 comfortable A4..E6
        key D
        easy C
        missing Eb G#
      wind sheng
        range G3..F#6
        chord 6
    """)
  dizi = Wind {
    key: PitchClass { letter: :d },
    easy: [PitchClass { letter: :c }],
    missing: [
      PitchClass { letter: :e, accidental: :flat },
      PitchClass { letter: :g, accidental: :sharp },
    ],
  }

  expect players == [
    Player {
      name: "Lin Mei",
      breathing: Breathing { most: Fraction(12), comfortable: Fraction(8), inhale: Fraction(1, 2) },
      changing: Changing { least: Fraction(5, 2), comfortable: Fraction(5, 2) },
      instruments: [
        Instrument {
          name: "D dizi",
          body: :wind(dizi),
          range: Compass { most: range("A4..B6"), comfortable: range("A4..E6") },
        },
        Instrument {
          name: "sheng",
          body: :wind(Wind {}),
          range: Compass { most: range("G3..F#6"), comfortable: range("G3..F#6") },
          most_notes: 6,
        },
      ],
    },
  ]
}

test "string players" {
  players = read_players("""
    player Wang
      plucked pipa
        tuning A2 D3 E3 A3
        frets 30
        span 5 comfortable 3
    player Zhao
      bowed erhu
        tuning D4 A4
        frets 24
        chord 1
    """)
  span = Span { most: 5, comfortable: 3 }
  pipa = Strings { style: :plucked, tuning: pitches("A2 D3 E3 A3"), frets: 30, span }
  erhu = Strings { style: :bowed, tuning: pitches("D4 A4"), frets: 24 }
  expect players == [
    Player {
      name: "Wang",
      instruments: [Instrument { name: "pipa", body: :strings(pipa), most_notes: 4 }],
    },
    Player { name: "Zhao", instruments: [Instrument { name: "erhu", body: :strings(erhu) }] },
  ]
}

const sheng = "wind sheng\nrange G3..F6\n"
const circular = "player Lin\nbreath circular\n"
const lute = "player Wang\nplucked pipa\ntuning A2 D3\nfrets 9\n"

test "a limit can't be left out by accident" {
  expect refusal("{circular}{sheng}") == "accepted"
  expect refusal("player Lin\n{sheng}") == "line 1: Lin needs a line for `breath`"
  expect refusal("player Lin\nbreath 9\n{sheng}") == "line 1: Lin needs a line for `inhale`"
  expect refusal("{circular}{sheng}wind xiao\nrange D4..E6")
    == "line 1: Lin needs a line for `change`"
  expect refusal("{circular}wind xiao") == "line 3: xiao needs a line for `range`"
  expect refusal(lute) == "line 2: pipa needs a line for `span`"
  expect refusal("player Lin") == "line 1: Lin needs an instrument"
}

test "a misspelled, misplaced or repeated line is refused" {
  expect refusal("{lute}spam 4")
    == "line 5: `spam` can't follow `plucked`, which takes: tuning frets span range chord stopped travel"
  expect refusal("{circular}{sheng}change 3")
    == "line 5: `change` can't follow `wind`, which takes: range key easy missing chord"
  expect refusal("{lute}frets 4") == "line 5: `frets` is given twice"
  expect refusal(each("breath 3", sheng)) == "line 1: expected `player NAME` first"
  expect refusal("{circular}{sheng}{sheng}") == "line 5: Lin already has an instrument named sheng"
  expect refusal("{circular}{sheng}{circular}{sheng}")
    == "line 5: there's already a player named Lin"
}

test "a value has to make sense" {
  expect refusal("{lute}span") == "line 5: expected a value after `span`"
  expect refusal("{lute}span -1") == "line 5: `-1` isn't a whole number"
  expect refusal("{lute}span 5 3")
    == "line 5: expected a whole number, and then perhaps `comfortable` and another"
  expect refusal("{lute}chord 1 2") == "line 5: expected just a whole number"
  expect refusal("{lute}chord 0") == "line 5: a chord has at least 1 note"
  expect refusal("player Lin\nbreath 9\ninhale 0\n{sheng}")
    == "line 3: drawing a breath takes some time"
}

test "a comfortable value is within its limit" {
  past = "the comfortable value is past the limit"
  expect refusal("{lute}span 3 comfortable 4") == "line 5: {past}"
  expect refusal("player Lin\nbreath 8 comfortable 9\n{sheng}") == "line 2: {past}"
  expect refusal("{circular}change 3 comfortable 2\n{sheng}") == "line 3: {past}"
  expect refusal("{circular}wind xiao\nrange D4..E6 comfortable C4..E6") == "line 4: {past}"
}

// The audit only knows the limits that were read, so it can't notice one that's dropped here.
test "a limit that needn't be given is still kept" {
  (kind, frets) = each(("plucked", "frets"), ("bowed", "frets"), ("zither", "press"))
  player = read_players("""
    player Wang
      change 3 comfortable 5
      {kind} solo
        tuning A2 D3 E3
        {frets} 4
        chord 1
        span 3 comfortable 2
        stopped 2 comfortable 1
        range B2..G3 comfortable C3..F3
    """)[0]
  expect player.changing == Changing { least: Fraction(3), comfortable: Fraction(5) }

  strings = Strings {
    style: try Style.from_name(kind),
    tuning: pitches("A2 D3 E3"),
    frets: 4,
    span: Span { most: 3, comfortable: 2 },
    stopping: Stopping { most: 2, comfortable: 1 },
  }

  compass = Compass { most: range("B2..G3"), comfortable: range("C3..F3") }
  expect player.instruments
    == [Instrument { name: "solo", body: :strings(strings), range: compass, most_notes: 1 }]
}

test "a bow sounds two notes at once, unless the player says otherwise" {
  gehu = "player Gao\nbowed gehu\ntuning C2 G2 D3 A3\nfrets 9\nspan 4\n"
  expect read_players(gehu)[0].instruments[0].most_notes == 2
  expect read_players("{gehu}chord 3")[0].instruments[0].most_notes == 3
}

// Has every line that a player or an instrument can have.
fn full_player(breath: Str) -> Text {
  """
    player Lin
    breath {breath}
    inhale 1
    change 2
    wind dizi
    range A4..B6
    key D
    easy C
    missing F
    chord 1
    plucked pipa
    tuning A2 D3
    frets 9
    span 4
    range A2..A3
    travel 40
    chord 1
    zither guzheng
    tuning D3 E3
    press 2
    span 5
    stopped 2
    """
}

test "a bad value is refused on any line, whether or not the line is needed" {
  var lines = full_player(each("12", "circular")).lines().map(line => "{line}")
  expect refusal(lines.join("\n")) == "accepted"

  at = each(0..lines.size)
  keyword = "{lines[at].cut(' ').0}"
  if Kind.from_name(keyword) is not none { return }
  lines[at] = "{keyword} banana"
  expect refusal(lines.join("\n")).starts_with("line {at + 1}: `banana` isn't")
}

test "with circular breathing, a time to inhale is checked as usual and does nothing" {
  inhale = "inhale {each("1/2", "0.5", "0", "0/3", "-1", "1/0", "1 2", "2 comfortable 1", "")}"
  expect refusal("{circular}{inhale}\n{sheng}")
    == refusal("player Lin\nbreath 12\n{inhale}\n{sheng}")
  expect read_players("{circular}inhale 1/2\n{sheng}") == read_players("{circular}{sheng}")
}

test "only a player with a wind instrument has a breath" {
  (line, keyword) =
    each(("breath 12", "breath"), ("breath circular", "breath"), ("inhale 1", "inhale"))
  expect refusal("player Wang\n{line}\nbowed erhu\ntuning D4 A4\nfrets 9\nchord 1")
    == "line 2: `{keyword}` doesn't apply, since Wang has no wind instrument"
}

test "a limit on stopped strings is a whole number from 1, given once, for strings" {
  stopped = "{lute}span 4\nstopped"
  expect refusal("{stopped} {each("1", "9 comfortable 9")}") == "accepted"
  expect refusal("{stopped} {each("0", "2 comfortable 0")}")
    == "line 6: a hand stops at least 1 string"
  expect refusal("{stopped} 1.5") == "line 6: `1.5` isn't a whole number"
  expect refusal("{stopped} 1 comfortable 2") == "line 6: the comfortable value is past the limit"
  expect refusal("{stopped} 2\nstopped 2") == "line 7: `stopped` is given twice"
  expect refusal("{circular}{sheng}stopped 2")
    == "line 5: `stopped` can't follow `wind`, which takes: range key easy missing chord"
}

test "a limit on travel is written like a time, and is kept" {
  kind = each("plucked", "bowed")
  (text, most, comfortable) = each(
    ("60", Fraction(60), Fraction(60)),
    ("60 comfortable 60", Fraction(60), Fraction(60)),
    ("51.5 comfortable 1/2", Fraction(103, 2), Fraction(1, 2)),
  )

  players = read_players("player Wang\n{kind} solo\ntuning A2\nfrets 9\nspan 4\ntravel {text}")
  :strings(strings) = players[0].instruments[0].body else panic("it has strings")
  expect strings.travel == Travel { most, comfortable }
}

test "a limit on travel is above 0, given once, for a neck with a span" {
  travel = "{lute}span 4\ntravel"
  expect refusal("{travel} {each("0", "0/3", "2 comfortable 0.0")}")
    == "line 6: a hand travels more than 0 frets a second"
  expect refusal("{travel} -1") == "line 6: `-1` isn't a number of frets a second"
  expect refusal("{travel} 30 comfortable 30.1")
    == "line 6: the comfortable value is past the limit"
  expect refusal("{travel} 30\ntravel 30") == "line 7: `travel` is given twice"
  expect refusal("{lute}chord 1\ntravel 30") == "line 2: pipa needs a line for `span`"
  expect refusal("{circular}{sheng}travel 30")
    == "line 5: `travel` can't follow `wind`, which takes: range key easy missing chord"
  expect refusal("player Chen\nzither guzheng\ntravel 30")
    == "line 3: `travel` can't follow `zither`, which takes: tuning press span range chord stopped"
}
