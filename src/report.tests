import ./grading { grade_part }
import ./helpers/samples {
  dizi_player, music, player_with, short_pipa_player, small_guzheng_player,
}
import ./problem { Problem }

fn report_on(player: Player, text: Str, layout: Layout = Layout {}) -> List<Text> {
  report(player, grade_part(player, music(text)), layout)
}

// The lines about the findings alone.
fn reasons(player: Player, text: Str) -> List<Text> {
  details =
    report_on(player, text).filter_map(line => line.strip_prefix("    ").map(rest => "{rest}"))
  details.filter(line => not line.starts_with("try:"))
}

fn advice_on(player: Player, text: Str) -> List<Text> {
  report_on(player, text).filter_map(line => line.strip_prefix("    try: ").map(rest => "{rest}"))
}

test "each passage has a heading, and comfortable ones can be left out" {
  text = "D5:1/2 E5 F#5:2 r:1 | C#7"
  expect report_on(dizi_player(), text, Layout { shows_comfortable: false })
    == report_on(dizi_player(), text).filter(line => not line.contains("COMFORTABLE"))
  expect report_on(dizi_player(), text)[..3] == [
    "Sample: 1 comfortable, 0 demanding, 1 unplayable",
    "  bar 1 beat 1 to bar 1 beat 2: COMFORTABLE (D dizi)",
    "  bar 2 beat 1: UNPLAYABLE (D dizi)",
  ]
}

test "a flute's problems" {
  expect reasons(dizi_player(), "F#5 C5 G6 D5:11/2") == [
    "demanding: C5 at bar 1 beat 2: outside the instrument's key, so it needs a half hole",
    "demanding: G6 at bar 1 beat 3: out of range; the comfortable limit is A4..E6",
    "demanding: D5 at bar 1 beat 4: short of breath in a phrase of 8 1/2 s; the comfortable limit is 8 s",
  ]
  expect reasons(dizi_player(), "F#5 F5") == [
    "unplayable: F5 at bar 1 beat 2: the instrument doesn't have this note",
    "unplayable: F5 at bar 1 beat 2: playable on the C dizi, but this passage has no rest to change in",
  ]
  expect reasons(dizi_player(), "F#5 r F5:2 r:1 F5") == [
    "unplayable: F5 at bar 1 beat 3: 1 s to change from D dizi to C dizi; the limit is 2 s",
    "note: the change to the C dizi takes time from the unplayable music before",
  ]
}

test "a string instrument's problems" {
  expect reasons(short_pipa_player(), "C2 [A2 B2] [Bb2 F#4] [A2 D3 E3 A3 A3] | [Bb2 B3~] [B3 F4]")
    == [
      "unplayable: C2 at bar 1 beat 1: no string reaches this note",
      "unplayable: A2 B2 at bar 1 beat 2: these notes would have to share a string",
      "unplayable: Bb2 F#4 at bar 1 beat 3: a stretch of 8; the limit is 4",
      "unplayable: A2 D3 E3 A3 A3 at bar 1 beat 4: 5 notes at once; the limit is 4",
      "unplayable: B3 at bar 2 beat 1, F4 at bar 2 beat 2: out of reach while the tied notes stay on their strings",
    ]
  expect reasons(player_with("bowed gehu\ntuning C2 G2 D3 A3\nfrets 24\nspan 4"), "[C2 A4~] A4")
    == [
      "unplayable: C2 A4 at bar 1 beat 1: the hand can't reach these notes on strings that the bow can sound together",
    ]
}

test "a shift says what to move, and what comes of it" {
  expect advice_on(dizi_player(), "F3 G3") == [
    "F3 at bar 1 beat 1 up 2 octaves, G3 at bar 1 beat 2 up 1 octave; the notes are then comfortable on the C dizi",
    "the whole passage up 2 octaves; the notes are then comfortable on the C dizi",
  ]
  expect advice_on(dizi_player(), "F#5 C4 A5 D7") == [
    "C4 at bar 1 beat 2 up 1 octave, D7 at bar 1 beat 4 down 1 octave; the notes are then playable, though demanding, on the D dizi",
  ]
  expect advice_on(dizi_player(), "D4 [D5 A5]")
    == ["D4 at bar 1 beat 1 up 1 octave; that mends some of the unplayable notes on the D dizi"]
}

test "a comfortable passage with a shift is shown among the problems, and says why" {
  expect report_on(dizi_player(), "G4 r F#5", Layout { shows_comfortable: false })[1..3] == [
    "  bar 1 beat 1: COMFORTABLE (C dizi)",
    "    try: the whole passage up 1 octave; the notes are then comfortable on the D dizi, so another passage can be played",
  ]
}

test "fingerings are shown for playable passages on strings" {
  layout = Layout { shows_fingerings: true }
  expect report_on(short_pipa_player(), "[A2 B3~] B3", layout)[2..] == [
    "    A2 at bar 1 beat 1: string 1 (A2), open",
    "    B3 at bar 1 beat 1: string 4 (A3), fret 2",
  ]
  expect report_on(small_guzheng_player(), "G3", layout)[2..]
    == ["    G3 at bar 1 beat 1: string 3 (F#3), pressed up 1"]
  expect report_on(dizi_player(), "D5", layout) == report_on(dizi_player(), "D5")
}

fn leap_text(grade: Grade, frets: Size, limit: Fraction) -> Text {
  problem: Problem = :leap(frets, Fraction(1, 8), limit)
  explanation(Finding { grade, problem, sounds: music("E6")[0].sounds })
}

test "a leap gives its frets, its time and its limit" {
  expect leap_text(:demanding, 13, Fraction(103, 2))
    == "the hand moves 13 frets in 1/8 s; the comfortable limit is 51 1/2 frets a second"
  expect leap_text(:unplayable, 1, Fraction(1))
    == "the hand moves 1 fret in 1/8 s; the limit is 1 fret a second"
}

test "a breath is named by the notes that are struck just after it" {
  sheng = player_with("breath 10\ninhale 1/2\nwind sheng\nrange G3..F6\nchord 3")
  expect advice_on(sheng, "D4:8 | [A4~ E4]:4 [A4 D5]")
    == ["breathe before A4 E4 at bar 2 beat 1; the longest phrase is then 8 s"]
}
