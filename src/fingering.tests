import ./helpers/samples {
  d_dizi, music, player_with, short_pipa, short_pipa_player, small_guzheng,
}
import ./pitch { Range }

fn faults(instrument: Instrument, text: Str) -> List<Fault> {
  finger(instrument, music(text)[0]).faults
}

// Each sound's stop on the pipa, as string/fret.
fn stops(text: Str) -> Text {
  finger(short_pipa(), music(text)[0]).stops.map(stop => "{stop.string}/{stop.fret}").join(" ")
}

test "a flute's notes are graded by its range and its key" {
  expect faults(d_dizi(), each("A4", "F#5", "E6")).is_empty()
  expect faults(d_dizi(), "C5~ C5")
    == [Fault { grade: :demanding, problem: :half_hole, sounds: [0] }]
  expect faults(d_dizi(), "B6") == [
    Fault { grade: :demanding, problem: :outside_range(try Range.parse("A4..E6")), sounds: [0] },
  ]
  expect faults(d_dizi(), each("G4", "C7"))
    == [unplayable(:outside_range(try Range.parse("A4..B6")), [0])]
  expect faults(d_dizi(), "F6") == [unplayable(:missing_note, [0])]
  expect faults(d_dizi(), "[A4 D5]") == [unplayable(:too_many_notes(1), [0, 1])]
}

test "a note goes as low on the strings as it can" {
  expect stops("E3") == "2/0"
  expect stops("[B3 F#3]") == "3/2 2/2"
}

test "a comfortable grip is chosen over a lower one" {
  expect stops("[Bb3 G#3]") == "2/6 1/6"
  expect faults(short_pipa(), "[Bb3 G#3]").is_empty()
}

test "a tied note leaves free the string that a later note needs" {
  expect stops("B3") == "3/2"
  expect stops("B3~ B3~ [B3 F4]") == "2/7 3/8"
}

test "a tied note can't move to another string" {
  // Beside Bb2, the hand only reaches B3 on the top string, and no other string has F4.
  expect faults(short_pipa(), each("[Bb2 B3]", "[B3 F4]")).is_empty()
  expect faults(short_pipa(), "[Bb2 B3~] [B3 F4]") == [unplayable(:blocked_by_tie, [1, 2])]
  expect stops("[Bb2 B3~] [B3 F4]") == ""
}

test "open strings beside a blocked note aren't blamed with it" {
  expect faults(short_pipa(), "[Bb2 B3~] [B3 F4 A2 D3]") == [unplayable(:blocked_by_tie, [1, 2])]
}

test "under a bow, the whole of a blocked chord is blamed" {
  gehu = player_with("bowed gehu\ntuning C2 G2 D3 A3\nfrets 24\nspan 4\nchord 3").instruments[0]
  expect faults(gehu, "[Bb3~ F#3] [Bb3 F4~ F#3~] [F4 F#3 C5]")
    == [unplayable(:blocked_by_tie, [2, 3, 4])]
}

test "a held note keeps its string from a later one" {
  expect faults(short_pipa(), "A2~ [A2 C3]") == [unplayable(:shared_string, [0, 1])]
}

test "a stretch that's held is reported once" {
  expect faults(short_pipa(), "[B2 Eb4]~ [B2 Eb4]~ [Eb4 B2 D3]")
    == [Fault { grade: :demanding, problem: :wide_stretch(4, 2), sounds: [0, 1] }]
}

test "a stretch that's too wide to play is reported once too" {
  text = each("[Bb2 E4 A4]~ [Bb2 E4 A4]", "[Bb2 E4 A4]~ [A4 Bb2 E4]", "[Bb2~ E4 A4~] [A4 Bb2]")
  expect faults(short_pipa(), text) == [unplayable(:wide_stretch(6, 4), [0, 1])]
}

test "a stretch is a new finding if a fret changes, or if no note on one of them is tied" {
  expect faults(short_pipa(), each("[B2 Eb4~] [B2 Eb4]", "[B2~ D4~] [B2 D4 Bb3]")).size == 2
  expect faults(short_pipa(), each("[Bb2 A4~] [Bb2 A4]", "[Bb2~ E4] [Bb2 A4]")).size == 2
}

test "a stretch that's kept up inside a wider one isn't a new finding after it" {
  expect faults(short_pipa(), "[B2~ D4~] [B2~ D4~ Bb3] [D4 B2]") == [
    Fault { grade: :demanding, problem: :wide_stretch(3, 2), sounds: [0, 1] },
    Fault { grade: :demanding, problem: :wide_stretch(4, 2), sounds: [0, 2] },
  ]
}

test "faults after the first are named too" {
  expect faults(short_pipa(), "[A3~ C2] [A3~ A2 B2] [A3 A2 D3 E3 E3]") == [
    unplayable(:no_string, [1]),
    unplayable(:shared_string, [2, 3]),
    unplayable(:too_many_notes(4), [0, 4, 5, 6, 7]),
  ]
}

test "a zither is plucked by two hands, unless one is pressing" {
  expect faults(small_guzheng(), each("[D3 D4 D5 D6]", "[D3 C4]")).is_empty()
  expect faults(small_guzheng(), "[D3 E4 D6]") == [unplayable(:wide_stretch(6, 5), [0, 1, 2])]
  expect faults(small_guzheng(), "[D3 G4]") == [unplayable(:wide_stretch(7, 5), [0, 1])]
}

test "a zither's open string rings by itself, but a pressed one keeps a hand" {
  expect faults(small_guzheng(), "D3~ [D3 G5]").is_empty()
  expect faults(small_guzheng(), "G3~ [G3 G5]") == [unplayable(:wide_stretch(10, 5), [0, 1])]
  expect faults(small_guzheng(), "F#3~ [F#3 G3]").is_empty()  // The F# is pressed up from E.
  expect faults(small_guzheng(), "A3~ [A3 Bb3]") == [unplayable(:shared_string, [0, 1])]
}

fn pipa_stopping(limit: Str) -> Instrument { short_pipa_player("stopped {limit}").instruments[0] }

test "a note goes higher on the strings to leave another's string open" {
  expect stops("[E3 F3]") == "1/2 2/1"
  expect finger(pipa_stopping(each("1", "2 comfortable 1")), music("[E3 F3]")[0])
    == Fingering { faults: [], stops: [Stop { string: 2, fret: 0 }, Stop { string: 1, fret: 3 }] }
}

test "a chord can be demanding both for its stretch and for its stopped strings" {
  expect faults(pipa_stopping("2 comfortable 1"), "[B2 D3 Eb4]") == [
    Fault { grade: :demanding, problem: :wide_stretch(4, 2), sounds: [0, 2] },
    Fault { grade: :demanding, problem: :too_many_stopped(1), sounds: [0, 2] },
  ]
}

test "a tied note counts as stopped if an earlier chord kept it off its open string" {
  expect faults(pipa_stopping("2"), "[A3 C#3 G#3]").is_empty()
  expect faults(pipa_stopping("2"), "[A3~ F4] [A3 C#3 G#3]")
    == [unplayable(:too_many_stopped(2), [0, 2, 3])]
}

test "a chord that's unplayable anyway is explained without the limit on stopped strings" {
  text = each("[Bb2 F#4]", "[B2 C3]", "[C2 B2 F3]", "[B2 F3 G3 B3 C4]")
  expect faults(pipa_stopping("1"), text) == faults(short_pipa(), text)
  expect faults(pipa_stopping("1"), "[Bb2 B3~] [B3 F4]")
    == [unplayable(:too_many_stopped(1), [0, 1]), unplayable(:blocked_by_tie, [1, 2])]
}

test "too many stopped strings are named along with a run's other faults" {
  expect faults(pipa_stopping("1"), "[A3~ B2 F3] [A3~ C2] [A3 C3 F3]") == [
    unplayable(:no_string, [3]),
    unplayable(:too_many_stopped(1), [1, 2]),
    unplayable(:too_many_stopped(1), [4, 5]),
  ]
}

test "the stops that are wanted are used if they can be played, even where others are easier" {
  (group, stretched) =
    (music("[Bb3 G#3]")[0], [Stop { string: 3, fret: 1 }, Stop { string: 2, fret: 4 }])
  expect finger(short_pipa(), group, stretched) == Fingering {
    faults: [Fault { grade: :demanding, problem: :wide_stretch(3, 2), sounds: [0, 1] }],
    stops: stretched,
  }

  clashing = [Stop { string: 2, fret: 6 }, Stop { string: 2, fret: 4 }]
  expect finger(short_pipa(), group, clashing) == finger(short_pipa(), group)
}
