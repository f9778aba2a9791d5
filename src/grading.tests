import ./breaths { BreathAdvice }
import ./fraction { Fraction }
import ./grips { Stop }
import ./helpers/samples {
  dizi_and_pipa_player, dizi_player, erhu_player, music, player_with, short_pipa_player,
}
import ./problem { Change, Problem }

fn on_dizi(text: Str) -> List<Verdict> { grade_part(dizi_player(), music(text)) }

fn outline(text: Str, player: Player = dizi_player()) -> Text {
  names = player.instruments.map(instrument => instrument.name)
  grade_part(player, music(text))
    .map(verdict => "{verdict.grade.name} on {names[verdict.instrument]}")
    .join(", ")
}

fn blame(verdict: Verdict) -> List<(Problem, Text)> {
  verdict.findings.map(finding => (finding.problem, "{finding.sounds.map(sound => sound.pitch)}"))
}

fn change(from: Str, to: Str, seconds: Size, limit: Size) -> Problem {
  :quick_change(Change { from, to, seconds: Fraction(seconds), limit: Fraction(limit) })
}

expect on_dizi("r:8").is_empty()

test "each passage gets the flute that suits it" {
  expect outline("D5 F#5 r:4 C5:1 F5") == "comfortable on D dizi, comfortable on C dizi"
  expect outline("D5 F#5 r C5") == "comfortable on D dizi, demanding on D dizi"
}

test "a hurried change is demanding, and the notes that call for it are named" {
  verdicts = on_dizi("F#5 r:2 D5:1 F5")
  expect verdicts.map(verdict => verdict.grade) == [:comfortable, :demanding]
  expect blame(verdicts[1]) == [(change("D dizi", "C dizi", 2, 4), "[F5]")]
}

test "a change with too little time makes the passage after it unplayable" {
  verdicts = on_dizi("F#5 r D5 F5")
  expect verdicts.map(verdict => verdict.grade) == [:comfortable, :unplayable]
  expect blame(verdicts[1]) == [(change("D dizi", "C dizi", 1, 2), "[F5]")]
}

test "a passage that stands between two others has both changes named" {
  verdicts = on_dizi("F#5 r F5 r F#5")
  expect verdicts.map(verdict => verdict.grade) == [:comfortable, :unplayable, :comfortable]
  expect blame(verdicts[1])
    == [(change("D dizi", "C dizi", 1, 2), "[F5]"), (change("C dizi", "D dizi", 1, 2), "[F5]")]
}

test "a passage that needs two flutes says so" {
  [verdict] = on_dizi("F#5 r:1/4 F5:1 F#5") else panic("the rest is too short for a breath")
  expect verdict.grade == :unplayable
  expect blame(verdict) == [(:missing_note, "[F5]"), (:change_without_rest("C dizi"), "[F5]")]
}

test "a change that's made during unplayable music is marked" {
  expect on_dizi("F#5 r C3:4 r:1 F5").map(verdict => verdict.borrows_time) == [false, false, true]
  expect on_dizi("F#5 r C3:4 r:4 F5").all(verdict => not verdict.borrows_time)
}

test "a long rest is no use for a change if the music after it needs the old flute" {
  expect on_dizi("F#5 r:4 {each("F#5:13", "F#5:1 F#7")} r:1 F5")[2].borrows_time
  expect not on_dizi("F#5 r:4 {each("D5:13", "F5:13")} r:1 F5")[2].borrows_time
}

test "a change is marked if it would be hurried but for the unplayable music" {
  expect on_dizi("F#5 r C3:4 r:2 F5")[2].borrows_time
  expect not on_dizi("F#5 r C3:1/2 r:2 F5")[2].borrows_time  // This one is reported as hurried.
}

test "a breathless passage is unplayable on any flute" {
  expect outline("D5:6~ D5 ' D5:7~ D5") == "demanding on D dizi, unplayable on D dizi"
}

test "a breathless passage isn't blamed for a change that it doesn't need" {
  verdicts = on_dizi("F5 r D5:13 r:1 F5")
  expect verdicts[1].instrument == 1
  expect blame(verdicts[1]) == [(:long_breath(Fraction(13), Fraction(12)), "[D5]")]
}

test "a breathless passage is blamed for its breath, and not for a change as well" {
  expect blame(on_dizi("F#5 r F5:13")[1]) == [(:long_breath(Fraction(13), Fraction(12)), "[F5]")]
}

test "where no note of its own calls for a change, the one beside the change is named" {
  expect blame(on_dizi("F#5 r:2 D5:1 E5 r F5")[1]) == [(change("D dizi", "C dizi", 2, 4), "[D5]")]
  expect blame(on_dizi("F#5 r F#5 r D5 E5 r F5 r F5")[2])
    == [(change("D dizi", "C dizi", 1, 2), "[E5]")]
}

test "an unplayable passage isn't blamed for a change that's only hurried" {
  expect blame(on_dizi("F#5 r:2 F5:1 r F#5")[1]) == [(change("C dizi", "D dizi", 1, 2), "[F5]")]
}

test "an unplayable passage is explained on the closest flute, or else the one that's in hand" {
  expect outline("C2 C5") == "unplayable on C dizi"
  expect outline("C2 r F5") == "unplayable on C dizi, comfortable on C dizi"
}

test "a playable passage on strings comes with its fingering" {
  verdicts = grade_part(short_pipa_player(), music("[A2 E3] B3 r [A2 B2]"))
  expect verdicts.map(verdict => verdict.grade) == [:comfortable, :unplayable]
  expect verdicts[0].stops
    == [[Stop { string: 0, fret: 0 }, Stop { string: 2, fret: 0 }], [Stop { string: 3, fret: 2 }]]
  expect blame(verdicts[1]) == [(:shared_string, "[A2, B2]")]
}

test "groups that overlap in time, or are out of order, are refused" {
  player = each(dizi_player(), short_pipa_player())
  expect grade_part(player, music("A4 B4") + music("A4")) fails OutOfOrder { group: 2 }
  expect grade_part(player, music("A4") + music("r:0.99 A4")) fails OutOfOrder { group: 1 }
  expect grade_part(player, music("A4 r B4").reversed()) fails OutOfOrder { group: 1 }
  expect grade_part(player, music("A4") + music("r A4")) == grade_part(player, music("A4 A4"))
}

test "a long passage goes to the pipa only if there's time to change" {
  lin = dizi_and_pipa_player()
  expect outline("F#6 r:4 A4:{each(9, 13)}", lin) == "comfortable on D dizi, comfortable on pipa"
  expect outline("F#6 r A4:9", lin) == "comfortable on D dizi, demanding on D dizi"
  expect blame(grade_part(lin, music("F#6 r A4:13"))[1])
    == [(:long_breath(Fraction(13), Fraction(12)), "[A4]")]
}

test "a long passage on the pipa is blamed for its change, and not for its breath" {
  expect blame(grade_part(dizi_and_pipa_player(), music("F#6 r A2:13"))[1])
    == [(change("D dizi", "pipa", 1, 2), "[A2]")]
}

test "a hard breath that no instrument avoids doesn't get its passage left out" {
  expect outline("F#5:9 r:1 F5") == "demanding on D dizi, unplayable on C dizi"
  expect outline("F#6:9 r:1 A2", dizi_and_pipa_player())
    == "demanding on D dizi, unplayable on pipa"
}

test "a long rest is no use for a change if the music after it is too long for the flute" {
  expect grade_part(dizi_and_pipa_player(), music("A2 r:4 A4:13 r:1 F#6 r F#6"))[2].borrows_time
}

fn leap(frets: Size, seconds: Size, limit: Size) -> Problem {
  :leap(frets, Fraction(seconds), Fraction(limit))
}

fn frets(verdict: Verdict) -> List<Size> {
  verdict.stops.flat_map(stops => stops.map(stop => stop.fret))
}

test "a note goes higher for the sake of one in another passage" {
  verdicts = grade_part(erhu_player("2"), music("B4 r D6 r:9 B4"))
  expect verdicts.map(verdict => frets(verdict)) == [[9], [17], [2]]
}

test "a move that's only demanding counts in the passage where it arrives" {
  verdicts = grade_part(erhu_player("9 comfortable 3"), music("E4 r D4 r E6"))
  expect verdicts.map(verdict => verdict.grade) == [:comfortable, :comfortable, :demanding]
  expect blame(verdicts[2]) == [(leap(13, 4, 3), "[E6]")]
}

test "an unplayable passage is blamed for the moves into it, within it and out of it" {
  verdicts = grade_part(erhu_player("2"), music("E4 r E6 F4 F6 r E4"))
  expect verdicts.map(verdict => verdict.grade) == [:comfortable, :unplayable, :comfortable]
  expect blame(verdicts[1]) == [
    (leap(13, 2, 2), "[E6]"),
    (leap(12, 1, 2), "[F4]"),
    (leap(13, 1, 2), "[F6]"),
    (leap(14, 2, 2), "[F6]"),
  ]
}

test "a passage isn't blamed for a move out of it that's only demanding" {
  verdicts = grade_part(erhu_player("7 comfortable 2"), music("B3 E6 r E4"))
  expect blame(verdicts[0]) == [(:no_string, "[B3]")]
}

fn two_fiddles(change: Str) -> Player {
  limits = "chord 1\nspan 4\ntravel 5"
  player_with("""
    change {change}
    bowed erhu\ntuning D4 A4\nfrets 29\n{limits}
    bowed gaohu\ntuning G4 D5\nfrets 24\n{limits}
    """)
}

test "a leap can call for another instrument, and is then blamed for a hurried change" {
  hurried = grade_part(two_fiddles("1 comfortable 2"), music("E4 r G4 G6"))
  expect blame(hurried[1]) == [(change("erhu", "gaohu", 1, 2), "[G6]")]
}

test "a leap isn't put down to the lack of a rest to change in" {
  expect blame(grade_part(two_fiddles("1"), music("E4 E6"))[0]) == [(leap(13, 1, 5), "[E6]")]
}

test "only a passage that's called short of breath is told where to breathe" {
  lin = dizi_and_pipa_player()
  advice = BreathAdvice { before: [1], longest: Fraction(7) }
  expect grade_part(lin, music("F#6:7 A4"))[0].breath_advice == advice

  // These are played, or explained, on the pipa.
  expect grade_part(lin, music(each("A4:7 A4", "A2:7 C2")))[0].breath_advice is none
}
