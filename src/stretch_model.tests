// Compares the findings of stretches on a neck with a model that follows the frets beat by beat.
//
// The model works on plain numbers. A beat is a second.
import random
import ./grading { grade_part }
import ./helpers/drawn_music { Held, end_of, name_of }
import ./helpers/drawn_players { Lute, draw_lute, lute_text }
import ./helpers/models { all_lists, fingering_works }
import ./helpers/samples { music, player_with }
import ./helpers/verdicts { held_of, strings_shown }
import ./verdict { Verdict }

// Four strings and few frets, so that two notes often share a fret.
fn draw_wide_lute(edit rng: random.Rng) -> Lute {
  tuning: List<Int> = [48, 51, 53 + rng.below(2), 58]
  Lute { ..draw_lute(edit rng), tuning, frets: 5, span: 4, easy_span: rng.below(3), chord: 4 }
}

// Notes that are tied over one another, with no rest among them and no unison.
fn draw_run(edit rng: random.Rng) -> List<Held> {
  var notes = List<Held>(), from = 0
  for _ in 0..4 + rng.below(2) {
    height = 49 + rng.below(14)
    if notes.all(note => note.height != height) {
      notes.push(Held { height, from, to: from + 1 + rng.below(3) })
    }

    if rng.below(3) == 0 and from + 1 < end_of(notes) { from += 1 }
  }

  notes
}

// Lists each chord's notes in an order of its own.
fn shuffled_text(notes: [Held], edit rng: random.Rng) -> Text {
  var text = ""
  for beat in 0..end_of(notes) {
    var names = notes
      .filter(note => note.from <= beat < note.to)
      .map(note => name_of(note.height) + if note.to > beat + 1 { "~" } else { "" })
    rng.shuffle(edit names)
    text.add("[{names.join(" ")}] ")
  }

  text
}

data Finger { note: Held, fret: Int }

fn fingers_of(lute: Lute, notes: [Held], strings: [Int]) -> List<Finger> {
  List
    .filled_by(notes.size, i => Finger {
      note: notes[i],
      fret: notes[i].height - lute.tuning[strings[i]],
    })
    .filter(finger => finger.fret > 0)
}

// The lowest and highest frets at a beat.
fn ends_at(fingers: [Finger], beat: Int) -> (Int, Int)? {
  frets = fingers.filter(f => f.note.from <= beat < f.note.to).map(f => f.fret)
  (try frets.min(), try frets.max())
}

// Says that the beat's stretch was made earlier, and both its frets have been tied over ever since.
fn is_held_at(fingers: [Finger], beat: Int) -> Bool {
  (low, high) = ends_at(fingers, beat) else return false
  for earlier in reverse 0..beat {
    tied = fingers.filter(f => f.note.from <= earlier and earlier + 1 < f.note.to).map(f => f.fret)
    if not tied.has(low) or not tied.has(high) { return false }
    if ends_at(fingers, earlier) == (low, high) { return true }
  }

  false
}

// Returns the beat, the lowest fret and the highest of each demanding stretch that begins.
fn new_stretches(lute: Lute, fingers: [Finger]) -> List<(Int, Int, Int)> {
  List.filled_by(end_of(fingers.map(f => f.note)), beat => Int(beat)).filter_map(beat => {
    (low, high) = try ends_at(fingers, beat)
    if high - low <= lute.easy_span or is_held_at(fingers, beat) { return none }
    (beat, low, high)
  })
}

// Returns the width and the notes of each stretch that's reported.
fn reported_stretches(verdict: Verdict) -> List<(Int, List<Held>)> {
  verdict.findings.filter_map(finding => {
    :wide_stretch(needed, _) = finding.problem else return none
    (needed, held_of(finding.sounds))
  })
}

test "each stretch is one finding for as long as it's held, however its chords are listed" {
  set_time_limit(120s)
  travel = each("", "travel 99")
  var rng = random.new(27), held = 0, with_several = 0
  for _ in 0..4000 {
    lute = draw_wide_lute(edit rng)
    (limits, text) = ("{lute_text(lute)}\n{travel}", shuffled_text(draw_run(edit rng), edit rng))
    [verdict] = grade_part(player_with(limits), music(text)) else panic("a run has no rest")
    if verdict.grade == :unplayable { continue }

    notes = held_of(verdict.passage.sounds())
    strings = strings_shown(verdict)
    fingers = fingers_of(lute, notes, strings)
    (expected, reported) = (new_stretches(lute, fingers), reported_stretches(verdict))
    expect (limits, text, reported.size) == (limits, text, expected.size)
    for at, (beat, low, high) in expected {
      (width, named) = reported[at]
      frets =
        fingers.filter(f => named.has(f.note) and f.note.from <= beat < f.note.to).map(f => f.fret)
      expect (limits, text, width, frets.sorted()) == (limits, text, high - low, [low, high].list())
    }

    if not travel.is_empty() {
      fewest = all_lists(notes.size, lute.tuning.size)
        .filter(other => fingering_works(lute, notes, other, in_comfort: false))
        .map(other => new_stretches(lute, fingers_of(lute, notes, other)).size)
        .min()
      expect (limits, text, reported.size) == (limits, text, try fewest)
    }

    if expected.any(((beat, _, _)) => is_held_at(fingers, beat + 1)) { held += 1 }
    if expected.size > 1 { with_several += 1 }
  }

  expect held >= 200 and with_several >= 50
}

fn height_of(verdict: Verdict) -> Int { verdict.stops.sum(stops => stops.sum(stop => stop.fret)) }

test "a chord has the same stretches when it's tied on and listed anew, even if it's unplayable" {
  var rng = random.new(28), too_wide = 0
  for _ in 0..2000 {
    lute = Lute { ..draw_wide_lute(edit rng), frets: 8, span: 2 }
    notes = draw_run(edit rng).first_items(4).map(note => Held { ..note, from: 0, to: 3 })
    (limits, text) = (lute_text(lute), shuffled_text(notes, edit rng))
    player = player_with(limits)
    tied = grade_part(player, music(text))[0]
    untied = grade_part(player, music(text.cut(']').0.replace("~", "") + "]:3"))[0]
    (found, expected) = (reported_stretches(tied), reported_stretches(untied))
    expect (limits, text, found.size, height_of(tied))
      == (limits, text, expected.size, height_of(untied))

    // The order of the notes may decide between fingerings that are just as easy and as low.
    if tied.stops == untied.stops { expect (limits, text, found) == (limits, text, expected) }
    if tied.grade == :unplayable and not found.is_empty() { too_wide += 1 }
  }

  expect too_wide >= 100
}
