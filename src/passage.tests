import ./helpers/samples { dizi_player, music }

// The sample player lasts 12 seconds, or 8 in comfort, and inhales in half a second.
fn dizi_breathing() -> Breathing { dizi_player().breathing else panic("a wind player breathes") }

fn lengths(text: Str, breathing: Breathing? = dizi_breathing()) -> Text {
  passages_of(music(text), breathing).map(passage => "{passage.seconds()}").join(", ")
}

fn finding(text: Str) -> Finding? {
  Passage { groups: music(text) }.breath_finding(dizi_breathing())
}

test "a rest ends a passage only if there's time to breathe in it" {
  expect lengths("r:3 A4:2 r:1/2 B4:3 r") == "2, 3"
  expect lengths("A4:2 r:1/4 | r B4:3") == "2, 3"
  expect lengths("A4:2 r:0.49 B4:3") == "5 49/100"
  expect lengths("A4:2 tempo 120 r:1/2 B4:2") == "3 1/4"
  expect lengths("r:4") == ""
}

test "a breath mark can take up to half of the sound before it" {
  expect lengths("A4:1 ' B4") == "1, 1"
  expect lengths("A4:1/2 ' B4") == "1"
  expect lengths("A4:1/2~ A4 ' B4") == "1, 1/2"
  expect lengths(each("A4:1/2 ' r:1/4 B4", "A4:1/2 r:1/4 ' B4")) == "1/2, 1/4"
}

test "under a held note, a breath mark takes half of the note that started last" {
  expect lengths("A4:4~ [A4 D5]:1 ' B4") == "5, 1"
  expect lengths("A4:4~ [A4 D5]:1/2 ' B4") == "5"
}

test "a note that has ended under a held one doesn't stand in the way of a breath" {
  expect lengths("A4:8~ [A4~ D5]:1/4 A4:1/2 ' B4:8") == "8 3/4, 8"
  expect lengths("A4:8~ [A4~ D5]:1/4 A4:1/4 ' B4:8") == "16 1/2"
}

test "with no breath to take, every rest and mark ends a passage" {
  expect lengths("A4:1/8 r B4 ' C5 D5:99", none) == "1/8, 1/8, 99 1/8"
}

test "thirty-six triplets just fit in twelve seconds" {
  expect finding("A4:1/3 ".repeat(24)) is none
  expect finding("A4:1/3 ".repeat(36))?.grade == :demanding
  expect finding("A4:1/3 ".repeat(36) + "A4:1/1000000000000000000000")?.grade == :unplayable
}

test "the notes that run past the breath are named, and tied ones count as one" {
  found = try finding("A4:4 B4 | D5:3~ | D5:2 E5")
  expect found.problem == :long_breath(Fraction(15), Fraction(12))
  expect "{found.sounds}" == "[D5 at bar 2 beat 1, E5 at bar 3 beat 3]"
}
