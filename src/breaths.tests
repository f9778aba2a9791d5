import ./helpers/samples { dizi_player, music }

// The sample player lasts 12 seconds, or 8 in comfort, and inhales in half a second. The music is
// one passage, and its groups count from 0.
fn marks_in(text: Str) -> Text {
  breathing = dizi_player().breathing else panic("a wind player breathes")
  advice = breath_advice_for(Passage { groups: music(text) }, breathing) else return "none"
  "{advice.before}, {advice.longest} s"
}

test "a passage that fits in a comfortable breath needs no marks" {
  expect marks_in("A4:4 | B4") == "none"
  expect marks_in("A4:4 | B4:4.01") == "[1], 4 1/100 s"
}

test "marks go at the bar lines, even if fewer would do inside a bar" {
  expect marks_in("A4:5 | B4:3 C5:2 | D5:5") == "[1, 3], 5 s"
  expect marks_in("A4:5 B4:3 C5:2 D5:5") == "[2], 8 s"
}

test "of equally good marks, the first is as late as it can be, and then the second" {
  expect marks_in("A4:2 | ".repeat(9)) == "[4, 8], 8 s"
}

test "a mark is inside a bar unless the note after it is on beat 1" {
  expect marks_in("A4:3 | B4 | r:1/4 C5:3") == "[1], 6 1/4 s"
  expect marks_in("A4:3 | B4 r:1/4 | C5:3") == "[2], 6 s"
  expect marks_in("A4:3 bar 20 B4 C5") == "[1], 6 s"
}

test "a mark goes only where it gives time to inhale" {
  expect marks_in("A4:4 B4:1 | C5:4") == "[2], 5 s"
  expect marks_in("A4:4 B4:0.99 {each("", "'")} | C5:4") == "[1], 4 99/100 s"
  expect marks_in("A4:4 B4:1/2 r:1/4 | C5:4") == "[2], 4 1/2 s"
  expect marks_in("A4:4~ [A4 D5]:1/2 | C5:4") == "none"
  expect marks_in("A4:1/2 ".repeat(30)) == "none"
}

test "a mark never comes inside a tie" {
  expect marks_in("A4:2 B4:3~ | B4:2 C5") == "[2], 7 s"
  expect marks_in("A4:5~ | [A4~ D5] | A4") == "none"
}

test "the hard limit is the aim only for a passage that's past it, and can't be comfortable" {
  expect marks_in("A4:6 | B4 | C5") == "[1, 2], 6 s"
  expect marks_in("A4:6 | B4 | C5:9") == "[2], 12 s"
  expect marks_in("A4:3 | B4:9") == "none"
  expect marks_in("A4:3 | B4:12.01") == "none"
}
