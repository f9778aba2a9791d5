import random
import ./helpers/drawn_music { name_of }
import ./player { Span }

fn pitches(text: Str) -> List<Pitch> {
  text.words().map(name => Pitch.parse(name) else panic("not a pitch"))
}

fn chord(text: Str) -> List<Voice> {
  var voices = List<Voice>()
  for sound, pitch in pitches(text) { voices.push(Voice { sound, pitch }) }
  voices
}

fn short_pipa_strings() -> Strings {
  span = Span { most: 4, comfortable: 2 }
  Strings { style: :plucked, tuning: pitches("A2 D3 E3 A3"), frets: 12, span }
}

fn cello() -> Strings {
  Strings { ..short_pipa_strings(), style: :bowed, tuning: pitches("C2 G2 D3 A3") }
}

// Each grip is written as string/fret for each note.
fn grips(strings: Strings, text: Str) -> List<Text> {
  grips_for(strings, chord(text))
    .map(grip => grip.map(touch => "{touch.stop.string}/{touch.stop.fret}").join(" "))
}

test "a note can go on any string that reaches it" {
  expect grips(short_pipa_strings(), "E3") == ["0/7", "1/2", "2/0"]
  expect grips(short_pipa_strings(), "A4") == ["3/12"]
  expect grips(short_pipa_strings(), each("G#2", "Bb4")).is_empty()
}

test "a unison takes two strings" {
  expect grips(short_pipa_strings(), "D3 D3") == ["0/5 1/0", "1/0 0/5"]
  expect why_no_grip(short_pipa_strings(), chord("A2 A2")) == (:shared_string, [0, 1])
}

test "two notes that only one string has are blamed, and the rest aren't" {
  expect grips(short_pipa_strings(), "A2 A3 C3").is_empty()
  expect why_no_grip(short_pipa_strings(), chord("A2 A3 C3")) == (:shared_string, [0, 2])
}

test "notes are said to have their own strings just when some grip gives them those" {
  var rng = random.new(29), seen = Map<Bool, Int>()
  for _ in 0..3000 {
    tuning = List.filled_by(2 + rng.below(5), _ => name_of(48 + rng.below(8))).join(" ")
    notes = List.filled_by(1 + rng.below(5), _ => name_of(50 + rng.below(8))).join(" ")
    strings = Strings { ..short_pipa_strings(), tuning: pitches(tuning), frets: rng.below(8) }
    has_grip = not on_separate_strings(strings, chord(notes), reach: none).is_empty()
    expect (tuning, notes, have_own_strings(strings, chord(notes))) == (tuning, notes, has_grip)
    seen.increment(has_grip)
  }

  expect [false, true].all(answer => (seen.get(answer) else 0) >= 500)
}

test "an open string takes no finger" {
  expect grips(short_pipa_strings(), "A2 A4") == ["0/0 3/12"]
}

test "a chord that's too wide names the notes at its ends" {
  expect grips(short_pipa_strings(), "Bb2 D3 F#4").is_empty()
  expect why_no_grip(short_pipa_strings(), chord("Bb2 D3 F#4")) == (:wide_stretch(8, 4), [0, 2])
}

test "a note that takes the string another one needs is blamed too" {
  expect grips(short_pipa_strings(), "Bb2 C4") == ["0/1 3/3"]
  expect grips(short_pipa_strings(), "Bb2 C4 Bb3").is_empty()
  expect why_no_grip(short_pipa_strings(), chord("Bb2 C4 Bb3")) == (:wide_stretch(5, 4), [0, 1, 2])
}

test "a stretch past the comfortable one is a strain" {
  expect strain_of(short_pipa_strings(), grips_for(short_pipa_strings(), chord("B2 C#4"))[0])
    is none
  expect strain_of(short_pipa_strings(), grips_for(short_pipa_strings(), chord("B2 F#3 Eb4"))[0])
    == (:wide_stretch(4, 2), [0, 2])
}

test "a bow can't skip a string" {
  expect grips(cello(), "C2 D3") == ["0/0 1/7"]
  expect grips(cello(), "C2 A3").is_empty()
  expect why_no_grip(cello(), chord("C2 A3")) == (:strings_apart, [0, 1])
}
