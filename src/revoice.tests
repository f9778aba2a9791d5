import random
import ./model { Held, Lute, draw_lute, draw_notes, lute_text, model_grade, notes_text }
import ./samples { d_dizi, music, pipa, player_with }

// Returns the group's notes once it's revoiced, and its grade.
fn revoiced(instrument: Instrument, text: Str, mildest: Grade = :unplayable) -> Text {
  group = music(text)[0]
  result = revoice(instrument, group, finger(instrument, group), mildest)
  moved = with_moves(group, result.moves) else panic("a move that's offered can be written")
  "{moved.sounds.map(sound => sound.pitch)} {result.fingering.grade().name}"
}

test "a note moves to the nearest octave that suits it best" {
  expect revoiced(d_dizi(), "D3~ D3") == "[D5] comfortable"
  expect revoiced(d_dizi(), "G7") == "[G5] comfortable"
  expect revoiced(d_dizi(), "C4") == "[C5] demanding"
}

test "a demanding note moves only when that's asked for" {
  expect revoiced(d_dizi(), "G6") == "[G6] demanding"
  expect revoiced(d_dizi(), "G6", :demanding) == "[G5] comfortable"
}

test "one note of a chord moves, if that's enough" {
  expect revoiced(pipa(), "[Bb2 F#4]") == "[Bb2, F#3] comfortable"
  expect revoiced(pipa(), "[A2 B2]") == "[A3, B2] comfortable"
  expect revoiced(pipa(), "[Bb2 B3~] [B3 F4]") == "[Bb2, B3, F3] comfortable"
}

test "a note moves if it's what forces a stretch on the others" {
  // D4 takes the top string, which would have saved Bb3 from the sixth fret.
  expect revoiced(pipa(), "[C3 D4 Bb3]", :demanding) == "[C3, D3, Bb3] comfortable"
}

test "two notes move when three need one string" {
  expect revoiced(pipa(), "[A2 B2 C3]") == "[A3, B3, C3] demanding"
}

test "each fault of a group is mended in turn" {
  expect revoiced(pipa(), "[E3~ A1] [E3 D6]") == "[E3, A2, D4] comfortable"
}

test "a fault that no octave mends is left" { expect revoiced(d_dizi(), "F4") == "[F4] unplayable" }

test "a held note isn't moved out of range to hide its clashes" {
  expect revoiced(pipa(), "[A2~ Bb2 B2] [A2~ Bb2 B2] [A2 Bb2 B2]")
    == "[A3, Bb3, B2, Bb3, B2, Bb3, B2] demanding"
}

test "mending a demanding spot never makes an unplayable one" {
  var rng = random.new(9)
  for _ in 0..1000 {
    // The neck is long enough for a note to move up an octave.
    limits = lute_text(Lute { ..draw_lute(edit rng), frets: 20 })
    text = notes_text(draw_notes(edit rng))
    lute = player_with(limits).instruments[0]
    for group in music(text) {
      before = finger(lute, group)
      after = revoice(lute, group, before, :demanding).fingering
      expect (limits, text, after.trouble() <= before.trouble()) == (limits, text, true)
    }
  }
}

test "a demanding chord is mended if moving any one of its notes would do it" {
  var rng = random.new(15), mendable = 0
  for _ in 0..6000 {
    drawn = draw_lute(edit rng)
    lute = Lute { ..drawn, frets: 14, span: drawn.span + 2, chord: 3 }
    notes = List.filled_by(3, _ => Held { height: 48 + rng.below(20), from: 0, to: 1 })
    can_be_mended = List.filled_by(notes.size, at => at).any(at => [-12, 12].any(semitones => {
      var moved = copy notes
      moved[at].height += semitones
      model_grade(lute, moved) == :comfortable
    }))

    if model_grade(lute, notes) != :demanding or not can_be_mended { continue }
    (limits, text) = (lute_text(lute), notes_text(notes))
    outcome = revoiced(player_with(limits).instruments[0], text, :demanding)
    expect (limits, text, outcome.ends_with("comfortable")) == (limits, text, true)
    mendable += 1
  }

  expect mendable >= 100
}
