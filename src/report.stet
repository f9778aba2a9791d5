// Writes verdicts out for the composer.
import ./breaths { BreathAdvice }
import ./fraction { Fraction }
import ./passage { Passage }
import ./player { Grade, Instrument, Player }
import ./problem { Finding }
import ./score { Sound }
import ./shifts { Shift }
import ./verdict { Verdict }

pub data Layout { shows_comfortable: Bool = true, shows_fingerings: Bool = false }

pub fn report(player: Player, verdicts: [Verdict], layout: Layout = Layout {}) -> List<Text> {
  counts = Grade.all.map(grade => "{verdicts.count(v => v.grade == grade)} {grade.name}")
  var lines: List<Text> = ["{player.name}: {counts.join(", ")}"]
  for verdict in verdicts {
    is_routine =
      verdict.grade == :comfortable and not verdict.borrows_time and verdict.shifts.is_empty()
    if is_routine and not layout.shows_comfortable { continue }

    instrument = player.instruments[verdict.instrument]
    lines.push("  {heading(verdict, instrument)}")
    for line in details(player, verdict, layout) { lines.push("    {line}") }
  }

  lines
}

fn heading(verdict: Verdict, instrument: Instrument) -> Text {
  groups = verdict.passage.groups
  last_chords = groups[groups.size - 1].chords
  (from, to) = (groups[0].chords[0].place, last_chords[last_chords.size - 1].place)
  extent = if from == to { "{from}" } else { "{from} to {to}" }
  "{extent}: {verdict.grade.name.upper_ascii()} ({instrument.name})"
}

fn details(player: Player, verdict: Verdict, layout: Layout) -> List<Text> {
  instrument = player.instruments[verdict.instrument]
  var lines = List<Text>()
  if verdict.borrows_time {
    lines.push(
      "note: the change to the {instrument.name} takes time from the unplayable music before"
    )
  }

  for finding in verdict.findings {
    lines.push("{finding.grade.name}: {names(finding.sounds)}: {explanation(finding)}")
  }

  for shift in verdict.shifts { lines.push("try: {advice(player, verdict, shift)}") }
  if verdict.breath_advice is some(marks) {
    lines.push("try: {where_to_breathe(verdict.passage, marks)}")
  }

  if layout.shows_fingerings { lines.append(fingerings(verdict, instrument)) }
  lines
}

// Notes that start together share their place, as in "A2 B2 at bar 1 beat 1".
fn names(sounds: [Sound]) -> Text {
  sounds
    .chunks_by(sound => sound.start)
    .map(together => {
      "{together.map(sound => "{sound.pitch}").join(" ")} at {together[0].place}"
    })
    .join(", ")
}

fn explanation(finding: Finding) -> Text {
  limit_is = if finding.grade == :unplayable { "the limit is" } else { "the comfortable limit is" }
  match finding.problem {
    :outside_range(limit) => "out of range; {limit_is} {limit}"
    :missing_note => "the instrument doesn't have this note"
    :half_hole => "outside the instrument's key, so it needs a half hole"
    :no_string => "no string reaches this note"
    :too_many_notes(limit) => "{finding.sounds.size} notes at once; {limit_is} {limit}"
    :shared_string => "these notes would have to share a string"
    :wide_stretch(needed, limit) => "a stretch of {needed}; {limit_is} {limit}"
    :too_many_stopped(limit) => "{finding.sounds.size} strings stopped at once; {limit_is} {limit}"
    :strings_apart => "the hand can't reach these notes on strings that the bow can sound together"
    :blocked_by_tie => "out of reach while the tied notes stay on their strings"
    :leap(frets, seconds, limit) => {
      speed = "{limit} {if limit == Fraction(1) { "fret" } else { "frets" }} a second"
      "the hand moves {frets.with_noun("fret")} in {seconds} s; {limit_is} {speed}"
    }
    :long_breath(seconds, limit) =>
      "short of breath in a phrase of {seconds} s; {limit_is} {limit} s"
    :quick_change(change) => {
      "{change.seconds} s to change from {change.from} to {change.to}; {limit_is} {change.limit} s"
    }
    :change_without_rest(to) => "playable on the {to}, but this passage has no rest to change in"
  }
}

fn advice(player: Player, verdict: Verdict, shift: Shift) -> Text {
  var steps = List<Text>()
  match shift.moved {
    :whole_passage(octaves) => steps.push("the whole passage {distance(octaves)}")
    :notes(mend) => for index, group in verdict.passage.groups {
      for note in mend[index] {
        steps.push("{group.sounds[note.sound]} {distance(note.octaves)}")
      }
    }
  }

  effect = match shift.grade {
    :comfortable => "the notes are then comfortable"
    :demanding => "the notes are then playable, though demanding,"
    :unplayable => "that mends some of the unplayable notes"
  }

  purpose = if verdict.grade == :comfortable { ", so another passage can be played" } else { "" }
  "{steps.join(", ")}; {effect} on the {player.instruments[shift.instrument].name}{purpose}"
}

fn distance(octaves: Int) -> Text {
  "{if octaves > 0 { "up" } else { "down" }} {octaves.abs().with_noun("octave")}"
}

fn where_to_breathe(passage: Passage, marks: BreathAdvice) -> Text {
  sounds = marks.before.flat_map(at => {
    group = passage.groups[at]
    group.chords[0].sounds.map(sound => group.sounds[sound])
  })

  "breathe before {names(sounds)}; the longest phrase is then {marks.longest} s"
}

fn fingerings(verdict: Verdict, instrument: Instrument) -> List<Text> {
  :strings(strings) = instrument.body else return []
  var lines = List<Text>()
  for index, stops in verdict.stops {
    for at, stop in stops {
      verb = if strings.style == :zither { "pressed up" } else { "fret" }
      how = if stop.fret == 0 { "open" } else { "{verb} {stop.fret}" }
      sound = verdict.passage.groups[index].sounds[at]
      lines.push("{sound}: string {stop.string + 1} ({strings.tuning[stop.string]}), {how}")
    }
  }

  lines
}
