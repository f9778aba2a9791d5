import random
import ./attempt { Attempt }
import ./fit { Fit, easiest_fingerings }
import ./helpers/drawn_music { Held, notes_text }
import ./helpers/drawn_players { Lute, draw_lute, lute_text, with_stopping }
import ./helpers/models { all_lists }
import ./helpers/samples { fit_of, music, player_with }
import ./leaps { Sides }
import ./player { Instrument }
import ./shifts { Transposition }

// Three chords of up to five notes in all, with some notes tied and no rest.
fn draw_chords(edit rng: random.Rng) -> List<Held> {
  var notes = List<Held>()
  for from in [0, 1, 2, rng.below(3), rng.below(3)] {
    height = 48 + rng.below(24)
    if notes.any(note => note.height == height) { continue }
    notes.push(Held { height, from, to: min(from + [1, 1, 2][rng.below(3)], 3) })
  }

  notes.sorted_by(note => note.from)
}

// Returns every way to shift each of a passage's sounds by up to an octave.
fn all_mends(passage: Passage) -> List<Mend> {
  var mends: List<Mend> = [[]]
  for group in passage.groups {
    in_group = all_lists(group.sounds.size, 3).map(choices => {
      List
        .filled_by(choices.size, sound => NoteShift { sound, octaves: choices[sound] - 1 })
        .filter(shift => shift.octaves != 0)
    })

    mends = mends.flat_map(mend => in_group.map(shifts => mend + [shifts]))
  }

  mends
}

// Makes the mend and fingers the passage afresh. Returns none if it's still unplayable.
fn upset_by(
  mend: Mend,
  instrument: Instrument,
  passage: Passage,
  fit: Fit,
  seeks_comfort: Bool,
) -> Upset? {
  shifted = try Transposition.notes(mend).applied_to(passage)
  rewritten = fit.rewritten(instrument, shifted, easiest_fingerings(instrument, shifted))
  attempt = Attempt.between(instrument, shifted, rewritten, Sides {})
  shifts = mend.flat_map(in_group => in_group)
  upset = Upset {
    notes: shifts.size,
    octaves: shifts.size,
    raised: shifts.count(s => s.octaves > 0),
  }

  upset.with_spots(try attempt.trouble().strain(), seeks_comfort)
}

test "chords get the best of all mends, though few of their grips are tried" {
  set_time_limit(120s)
  seeks_comfort = each(false, true)
  var rng = random.new(30), with_several = 0
  for _ in 0..400 {
    // No note has more than two octaves in this range.
    var lute = Lute { ..draw_lute(edit rng), frets: 20, chord: 3 }
    if rng.below(3) == 0 { lute = with_stopping(lute, edit rng) }
    travel = "travel {1 + rng.below(4)} comfortable 1"
    limits = "{lute_text(lute)}\n{travel}\nrange C3..B4 comfortable C3..G4"
    (instrument, text) = (player_with(limits).instruments[0], notes_text(draw_chords(edit rng)))
    (passage, fit) = (Passage { groups: music(text) }, fit_of(instrument, text))

    best = all_mends(passage)
        .filter_map(mend => upset_by(mend, instrument, passage, fit, seeks_comfort))
        .min()
      else continue
    anywhere = Opening { before: [Way { cost: 0 }], after: [Way { cost: 0 }] }
    mend = mends_for(instrument, passage, fit, [anywhere], seeks_comfort)[0]
    expect (limits, text, upset_by(mend, instrument, passage, fit, seeks_comfort))
      == (limits, text, some(best))
    if best.notes > 1 { with_several += 1 }
  }

  expect with_several >= 50
}
