import random

fn note(name: Str) -> Note {
  pitch = Pitch.parse(name.trim_suffix("~")) else panic("not a pitch")
  Note { pitch, is_tied: name.ends_with("~") }
}

fn chord(names: Str, beats: Fraction = Fraction(1)) -> Item {
  :chord(names.words().map(name => note(name)), beats)
}

fn tempo(beats_per_minute: Size) -> Item { :tempo(Fraction(beats_per_minute)) }

fn timings(items: [Item]) -> List<Text> {
  groups_of(items)
    .flat_map(group => group.sounds.map(sound => "{sound}, {sound.start} to {sound.end}"))
}

test "beats become exact seconds" {
  expect timings([
    tempo(70),
    chord("A4", Fraction(1, 3)),
    :rest(Fraction(2)),
    tempo(120),
    chord("B4"),
  ]) == ["A4 at bar 1 beat 1, 0 to 2/7", "B4 at bar 1 beat 3 1/3, 2 to 2 1/2"]
}

test "tied notes are one sound, across a bar line, a new tempo and a new spelling" {
  expect timings([tempo(60), chord("F#4~"), :bar_line, tempo(120), chord("Gb4~"), chord("F#4")])
    == ["F#4 at bar 1 beat 1, 0 to 2"]
}

test "a note can be held while others move" {
  items = [tempo(60), chord("A2~ D3"), chord("E3 A2"), chord("A2")]
  expect timings(items) == [
    "A2 at bar 1 beat 1, 0 to 2",
    "D3 at bar 1 beat 1, 0 to 1",
    "E3 at bar 1 beat 2, 1 to 2",
    "A2 at bar 1 beat 3, 2 to 3",
  ]
  expect groups_of(items)
      .map(group => group.chords.map(c => "{c.sounds} {c.held_count}").join(", "))
    == ["[0, 1] 0, [0, 2] 1", "[0] 0"]
}

test "one tie holds only one note of a unison" {
  expect timings([tempo(60), chord("A3~"), chord("A3 A3")])
    == ["A3 at bar 1 beat 1, 0 to 2", "A3 at bar 1 beat 2, 1 to 2"]
}

test "a doubled bar line counts once, and a bar can be numbered" {
  items = [
    tempo(60),
    :bar_line,
    chord("A4"),
    :bar_line,
    :bar_line,
    chord("A4"),
    :bar_number(40),
    chord("A4"),
  ]
  expect groups_of(items).map(group => group.sounds[0].place.bar) == [1, 2, 40]
}

test "a tie that leads nowhere is refused" {
  loose = InvalidPart { item: 1, mistake: :loose_tie }
  expect groups_of([tempo(60), chord("A4~")]) fails loose
  expect groups_of([tempo(60), chord("A4~"), chord("B4")]) fails loose
  expect groups_of([tempo(60), chord("A4~ A4~"), chord("A4")]) fails loose
  expect groups_of([tempo(60), chord("A4~"), :rest(Fraction(1)), chord("A4")]) fails loose
}

test "nobody breathes inside a tie" {
  expect groups_of([tempo(60), chord("A4~"), :breath_mark, chord("A4")]) fails InvalidPart {
    item: 1,
    mistake: :breath_in_tie,
  }
}

expect groups_of([chord("A4")]) fails InvalidPart { item: 0, mistake: :no_tempo }
expect groups_of([:breath_mark, :bar_line]).is_empty()

// The claims on groups_of would let it refuse any part, and say nothing of breath marks.
fn is_well_written(items: [Item]) -> Bool {
  var has_tempo = false, tied = List<Int>()
  for item in items {
    if item is :chord(_, _) | :rest(_) and not has_tempo { return false }
    match item {
      :chord(notes, _) => {
        heights = notes.map(note => note.pitch.height())
        if tied.any(h => tied.count(t => t == h) > heights.count(n => n == h)) { return false }
        tied = notes.filter(note => note.is_tied).map(note => note.pitch.height())
      }
      :rest(_) | :breath_mark => if not tied.is_empty() { return false }
      :tempo(_) => has_tempo = true
      :bar_line | :bar_number(_) => {}
    }
  }

  tied.is_empty()
}

fn draw_item(edit rng: random.Rng) -> Item {
  names: List<Text> = ["F#4", "Gb4", "A4", "F#4~", "Gb4~", "A4~"]
  match rng.below(9) {
    0 => tempo(60 + rng.below(20))
    1 => :rest(Fraction(1, 3))
    2 => :breath_mark
    3 => :bar_line
    else => chord(List.filled_by(1 + rng.below(3), _ => names[rng.below(names.size)]).join(" "))
  }
}

test "a part is refused only for a mistake, and a breath mark goes to the group before it" {
  var rng = random.new(7), with_ties = 0, with_marks = 0
  for _ in 0..20_000 {
    var items = List.filled_by(1 + rng.below(6), _ => draw_item(edit rng))
    if rng.below(8) > 0 { items.insert(0, tempo(72)) }
    if not is_well_written(items) {
      expect groups_of(items) fails InvalidPart { .. }
      continue
    }

    for group in groups_of(items) {
      after = items[group.chords[group.chords.size - 1].item + 1..]
      silence = after[..after.find_where(item => item is :chord(_, _)) else after.size]
      expect group.has_breath_mark == silence.has(:breath_mark)
      if group.chords.size > 1 { with_ties += 1 }
      if group.has_breath_mark { with_marks += 1 }
    }
  }

  expect with_ties >= 300 and with_marks >= 300
}
