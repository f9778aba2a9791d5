// Compares the grades and findings on strings with the slow models that try every fingering.
import random
import ./grading { grade_part }
import ./helpers/drawn_music { Held, beats, draw_notes, notes_text }
import ./helpers/drawn_players {
  Lute, draw_lute, draw_lute_or_zither, draw_zither, lute_text, with_stopping,
}
import ./helpers/models {
  all_lists, beat_works, fingering_works, frets_of, model_grade, stops_too_many,
}
import ./helpers/samples { music, player_with }
import ./helpers/verdicts { held_of }
import ./player { Grade }
import ./problem { Finding }

test "string music gets the grade of the best of all fingerings" {
  (is_zither, limits_stopping) = (each(false, true), each(false, true))
  var rng = random.new(1), seen = Map<Grade, Int>()
  for _ in 0..3000 {
    var lute = if is_zither { draw_zither(edit rng) } else { draw_lute(edit rng) }
    if limits_stopping { lute = with_stopping(lute, edit rng) }
    notes = draw_notes(edit rng)
    (limits, text) = (lute_text(lute), notes_text(notes))
    grades = grade_part(player_with(limits), music(text)).map(verdict => verdict.grade)
    expected = model_grade(lute, notes)
    expect (limits, text, grades.max_by(grade => Int(grade)) else :comfortable)
      == (limits, text, expected)
    seen.increment(expected)
  }

  expect Grade.all.all(grade => (seen.get(grade) else 0) >= 100)
}

// How many times a beat is past a comfortable limit, and then how high the notes lie on the
// strings.
fn effort(lute: Lute, notes: [Held], strings: [Int]) -> (Int, Int) {
  var strained = 0, height = 0
  for beat in 0..beats {
    if not beat_works(lute, notes, strings, lute.easy_span, beat) { strained += 1 }
    if stops_too_many(lute, notes, strings, true, beat) { strained += 1 }
  }

  for at, fret in frets_of(lute, notes, strings) {
    height += fret * (notes[at].to - notes[at].from)
  }

  (strained, height)
}

test "the fingering that's shown has the fewest demanding spots, and then lies lowest" {
  limits_stopping = each(false, true)
  var rng = random.new(8), with_several = 0
  for _ in 0..4000 {
    var drawn = draw_lute_or_zither(edit rng)
    if limits_stopping { drawn = with_stopping(drawn, edit rng) }

    // A wide gap between the two spans leaves many demanding fingerings to choose from.
    (lute, notes) = (Lute { ..drawn, span: drawn.span + 4 }, draw_notes(edit rng))
    (limits, text) = (lute_text(lute), notes_text(notes))
    verdicts = grade_part(player_with(limits), music(text))
    if verdicts.any(verdict => verdict.grade == :unplayable) { continue }

    stops = verdicts.flat_map(verdict => verdict.stops.flat_map(in_group => in_group))
    least = try all_lists(notes.size, lute.tuning.size)
      .filter(strings => fingering_works(lute, notes, strings, in_comfort: false))
      .map(strings => effort(lute, notes, strings))
      .min()
    expect (limits, text, effort(lute, notes, stops.map(stop => Int(stop.string))))
      == (limits, text, least)
    if least.0 > 1 { with_several += 1 }
  }

  expect with_several >= 50
}

// Of two chords, keeps all of the first and only these notes in the second.
fn thinned(notes: [Held], kept: [Held]) -> List<Held> {
  notes.filter_map(note => {
    if kept.has(note) { note } else if note.from == 0 { Held { ..note, to: 1 } } else { none }
  })
}

test "the notes that a tie is said to block are enough for that, and each is needed" {
  var rng = random.new(12), with_bystanders = 0
  for _ in 0..10000 {
    drawn = draw_lute_or_zither(edit rng)
    lute = Lute { ..drawn, chord: 4 }
    var heights = List.filled_by(12, step => 48 + step), notes = List<Held>()
    rng.shuffle(edit heights)
    for at, (from, to) in [(0, 1), (0, 2), (rng.below(2), 2), (1, 2)] {
      notes.push(Held { height: heights[at], from, to })
    }

    (limits, text) = (lute_text(lute), notes_text(notes))
    finding = grade_part(player_with(limits), music(text))[0].findings
        .first_where(f => f.problem is :blocked_by_tie)
      else continue
    culprits = held_of(finding.sounds)
    expect (limits, text, model_grade(lute, thinned(notes, culprits)))
      == (limits, text, :unplayable)
    if culprits.size < 3 { with_bystanders += 1 }

    // Under a bow, leaving a note out can leave a gap between the others' strings.
    if lute.style == "bowed" { continue }
    for culprit in culprits {
      without = thinned(notes, culprits.filter(other => other != culprit))
      expect (limits, text, model_grade(lute, without) == :unplayable) == (limits, text, false)
    }
  }

  expect with_bystanders >= 50
}

fn hard_findings(lute: Lute, text: Str) -> List<Finding> {
  grade_part(player_with(lute_text(lute)), music(text))
    .flat_map(verdict => verdict.findings.filter(finding => finding.grade == :unplayable))
}

test "a limit on stopped strings adds only its own findings, which name just the stopped notes" {
  var rng = random.new(16), named = 0, beside_others = 0
  for _ in 0..8000 {
    drawn = draw_lute_or_zither(edit rng)
    (lute, notes) = (with_stopping(drawn, edit rng), draw_notes(edit rng))
    (limits, text) = (lute_text(lute), notes_text(notes))
    findings = hard_findings(lute, text)
    others = findings.filter(finding => finding.problem is not :too_many_stopped(_))
    expect (limits, text, others) == (limits, text, hard_findings(drawn, text))

    for finding in findings {
      :too_many_stopped(limit) = finding.problem else continue
      culprits = held_of(finding.sounds)
      beat = try culprits.map(note => note.from).max()
      expect (limits, text, culprits.size > limit and culprits.all(note => beat < note.to))
        == (limits, text, true)
      named += 1
      if not others.is_empty() { beside_others += 1 }

      // In a chord by itself, the notes that aren't named have open strings.
      chord = notes.filter(note => note.from <= beat < note.to)
      if chord.all(note => note.from == beat and note.to == beat + 1) {
        unnamed = chord.filter(note => not culprits.has(note))
        expect (limits, text, unnamed.all(note => lute.tuning.has(note.height)))
          == (limits, text, true)
        enough = Lute { ..lute, stopped: (culprits.size, 1) }
        too_few = Lute { ..lute, stopped: (culprits.size - 1, 1) }
        expect (limits, text, [enough, too_few].map(l => model_grade(l, chord) == :unplayable))
          == (limits, text, [false, true])
      }
    }
  }

  expect named >= 500 and beside_others >= 50
}
