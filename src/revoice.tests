import random
import ./helpers/drawn_music { Held, draw_notes, notes_text }
import ./helpers/drawn_players { Lute, draw_lute, lute_text, with_stopping }
import ./helpers/models { model_grade }
import ./helpers/samples { d_dizi, music, player_with, short_pipa, short_pipa_player }

// Returns the group's notes once it's revoiced, and its grade.
fn revoiced(instrument: Instrument, text: Str, mildest: Grade = :unplayable) -> Text {
  group = music(text)[0]
  result = revoice(instrument, group, finger(instrument, group), mildest)
  shifted = with_shifts(group, result.shifts) else panic("a shift that's offered can be written")
  "{shifted.sounds.map(sound => sound.pitch)} {result.fingering.grade().name}"
}

test "a note shifts to the nearest octave that suits it best" {
  expect revoiced(d_dizi(), "D3~ D3") == "[D5] comfortable"
  expect revoiced(d_dizi(), "G7") == "[G5] comfortable"
  expect revoiced(d_dizi(), "C4") == "[C5] demanding"
}

test "a demanding note shifts only when that's asked for" {
  expect revoiced(d_dizi(), "G6") == "[G6] demanding"
  expect revoiced(d_dizi(), "G6", :demanding) == "[G5] comfortable"
}

test "one note of a chord shifts, if that's enough" {
  expect revoiced(short_pipa(), "[Bb2 F#4]") == "[Bb2, F#3] comfortable"
  expect revoiced(short_pipa(), "[A2 B2]") == "[A3, B2] comfortable"
  expect revoiced(short_pipa(), "[Bb2 B3~] [B3 F4]") == "[Bb2, B3, F3] comfortable"
}

test "a note shifts if it's what forces a stretch on the others" {
  // D4 takes the top string, which would have saved Bb3 from the sixth fret.
  expect revoiced(short_pipa(), "[C3 D4 Bb3]", :demanding) == "[C3, D3, Bb3] comfortable"
}

test "two notes shift when three need one string" {
  expect revoiced(short_pipa(), "[A2 B2 C3]") == "[A3, B3, C3] demanding"
}

test "each fault of a group is mended in turn" {
  expect revoiced(short_pipa(), "[E3~ A1] [E3 D6]") == "[E3, A2, D4] comfortable"
}

test "a fault that no octave mends is left" { expect revoiced(d_dizi(), "F4") == "[F4] unplayable" }

test "a held note isn't shifted out of range to hide its clashes" {
  expect revoiced(short_pipa(), "[A2~ Bb2 B2] [A2~ Bb2 B2] [A2 Bb2 B2]")
    == "[A3, Bb3, B2, Bb3, B2, Bb3, B2] demanding"
}

test "mending a demanding spot never makes an unplayable one" {
  var rng = random.new(9)
  for _ in 0..1000 {
    // The neck is long enough for a note to shift up an octave.
    limits = lute_text(Lute { ..draw_lute(edit rng), frets: 20 })
    text = notes_text(draw_notes(edit rng))
    lute = player_with(limits).instruments[0]
    for group in music(text) {
      before = finger(lute, group)
      after = revoice(lute, group, before, :demanding).fingering
      expect (limits, text, after.trouble() <= before.trouble()) == (limits, text, true)
    }
  }
}

// Says that shifting one note by an octave gives this grade, or a better one.
fn has_one_shift(lute: Lute, notes: [Held], grade: Grade) -> Bool {
  List.filled_by(notes.size, at => at).any(at => [-12, 12].any(semitones => {
    var shifted = copy notes
    shifted[at].height += semitones
    not grade.is_better_than(model_grade(lute, shifted))
  }))
}

test "a demanding chord is mended if shifting any one of its notes would do it" {
  limits_stopping = each(false, true)
  var rng = random.new(15), mendable = 0
  for _ in 0..6000 {
    var drawn = draw_lute(edit rng)
    if limits_stopping { drawn = with_stopping(drawn, edit rng) }
    lute = Lute { ..drawn, frets: 14, span: drawn.span + 2, chord: 3 }
    notes = List.filled_by(3, _ => Held { height: 48 + rng.below(20), from: 0, to: 1 })
    can_be_mended = has_one_shift(lute, notes, :comfortable)
    if model_grade(lute, notes) != :demanding or not can_be_mended { continue }
    (limits, text) = (lute_text(lute), notes_text(notes))
    outcome = revoiced(player_with(limits).instruments[0], text, :demanding)
    expect (limits, text, outcome.ends_with("comfortable")) == (limits, text, true)
    mendable += 1
  }

  expect mendable >= 100
}

test "a stopped note shifts to an open string" {
  one_finger = short_pipa_player("stopped 1").instruments[0]
  expect revoiced(one_finger, "[C4 E4]") == "[C4, E3] comfortable"
  expect revoiced(one_finger, "[C3 D4 E4]") == "[C3, D3, E3] comfortable"
}

test "an open note shifts if it's what keeps another off its open string" {
  // With the bow on the lowest three strings, F4 has to be stopped.
  viol = player_with("bowed viol\ntuning C3 Eb3 C4 F4\nfrets 19\nspan 1\nchord 3\nstopped 1")
  expect revoiced(viol.instruments[0], "[C3 G3 F4]") == "[C4, G3, F4] comfortable"
}

test "a held note isn't shifted into a clash to hide its stopped strings" {
  guzheng = player_with("zither guzheng\ntuning D3 F#3 B3 E4 A4 F#5\npress 1\nspan 4\nstopped 2")
  expect revoiced(guzheng.instruments[0], "[G3~ C4~ Eb3~] [G3 C4 Eb3 F4]")
    == "[G3, C4, Eb3, F4] unplayable"
}

test "a chord that stops too many strings is mended if shifting any one of its notes would do it" {
  var rng = random.new(17), mendable = 0
  for _ in 0..8000 {
    free = Lute { ..draw_lute(edit rng), frets: 14, span: 2 + rng.below(12), chord: 3 }
    lute = with_stopping(free, edit rng)
    notes = List.filled_by(3, _ => Held { height: 48 + rng.below(20), from: 0, to: 1 })
    if model_grade(free, notes) == :unplayable or model_grade(lute, notes) != :unplayable {
      continue
    }

    if not has_one_shift(lute, notes, :demanding) { continue }

    (limits, text) = (lute_text(lute), notes_text(notes))
    outcome = revoiced(player_with(limits).instruments[0], text)
    expect (limits, text, outcome.ends_with("unplayable")) == (limits, text, false)
    mendable += 1
  }

  expect mendable >= 100
}
