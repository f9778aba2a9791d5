fn note(name: Str) -> Note {
  pitch = Pitch.parse(name.trim_suffix("~")) else panic("not a pitch")
  Note { pitch, is_tied: name.ends_with("~") }
}

fn chord(names: Str, beats: Fraction = Fraction(1)) -> Item {
  :chord(names.words().map(name => note(name)), beats)
}

fn tempo(beats_per_minute: Size) -> Item { :tempo(Fraction(beats_per_minute)) }

fn timings(items: [Item]) -> List<Text> {
  groups_of(items)
    .flat_map(group => group.sounds.map(sound => "{sound}, {sound.start} to {sound.end}"))
}

test "beats become exact seconds" {
  expect timings([
    tempo(70),
    chord("A4", Fraction(1, 3)),
    :rest(Fraction(2)),
    tempo(120),
    chord("B4"),
  ]) == ["A4 at bar 1 beat 1, 0 to 2/7", "B4 at bar 1 beat 3 1/3, 2 to 2 1/2"]
}

test "tied notes are one sound, across a bar line, a new tempo and a new spelling" {
  expect timings([tempo(60), chord("F#4~"), :bar_line, tempo(120), chord("Gb4~"), chord("F#4")])
    == ["F#4 at bar 1 beat 1, 0 to 2"]
}

test "a note can be held while others move" {
  items = [tempo(60), chord("A2~ D3"), chord("E3 A2"), chord("A2")]
  expect timings(items) == [
    "A2 at bar 1 beat 1, 0 to 2",
    "D3 at bar 1 beat 1, 0 to 1",
    "E3 at bar 1 beat 2, 1 to 2",
    "A2 at bar 1 beat 3, 2 to 3",
  ]
  expect groups_of(items)
      .map(group => group.chords.map(c => "{c.sounds} {c.held_count}").join(", "))
    == ["[0, 1] 0, [0, 2] 1", "[0] 0"]
}

test "one tie holds only one note of a unison" {
  expect timings([tempo(60), chord("A3~"), chord("A3 A3")])
    == ["A3 at bar 1 beat 1, 0 to 2", "A3 at bar 1 beat 2, 1 to 2"]
}

test "a doubled bar line counts once, and a bar can be numbered" {
  items = [
    tempo(60),
    :bar_line,
    chord("A4"),
    :bar_line,
    :bar_line,
    chord("A4"),
    :bar_number(40),
    chord("A4"),
  ]
  expect groups_of(items).map(group => group.sounds[0].place.bar) == [1, 2, 40]
}

test "a tie that leads nowhere is refused" {
  loose = InvalidPart { item: 1, mistake: :loose_tie }
  expect groups_of([tempo(60), chord("A4~")]) fails loose
  expect groups_of([tempo(60), chord("A4~"), chord("B4")]) fails loose
  expect groups_of([tempo(60), chord("A4~ A4~"), chord("A4")]) fails loose
  expect groups_of([tempo(60), chord("A4~"), :rest(Fraction(1)), chord("A4")]) fails loose
}

test "nobody breathes inside a tie" {
  expect groups_of([tempo(60), chord("A4~"), :breath_mark, chord("A4")]) fails InvalidPart {
    item: 1,
    mistake: :breath_in_tie,
  }
}

expect groups_of([chord("A4")]) fails InvalidPart { item: 0, mistake: :no_tempo }
expect groups_of([:breath_mark, :bar_line]).is_empty()
