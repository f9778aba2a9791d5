// The audit never fails on what the search finds, so these tests forge wrong verdicts.
import ./helpers/samples {
  dizi_and_pipa_player, dizi_player, erhu_player, music, player_with, short_pipa_player,
  small_guzheng_player,
}
import ./passage { Passage }
import ./player { Grade }
import ./problem { Finding }

// Calls the music one passage, with each stop given as (string, fret).
fn accepts(player: Player, text: Str, grade: Grade, stops: [(Size, Size)] = []) -> Bool {
  groups = music(text)
  var verdict = forged(groups, grade, 0)
  verdict.stops[0] = stops.map(((string, fret)) => Stop { string, fret })
  passes_audit(player, groups, [verdict])
}

fn blaming(grade: Grade, groups: [Group]) -> Finding {
  Finding { grade, problem: :half_hole, sounds: groups.flat_map(group => group.sounds) }
}

// A verdict that isn't comfortable blames all of its notes.
fn forged(groups: [Group], grade: Grade, instrument: Size) -> Verdict {
  Verdict {
    passage: Passage { groups: copy groups },
    grade,
    instrument,
    stops: groups.map(_ => List<Stop>()),
    findings: if grade == :comfortable { [] } else { [blaming(grade, groups)] },
    borrows_time: false,
  }
}

// Calls each of two notes a passage, with the first on the D dizi.
fn accepts_pair(text: Str, grade: Grade, second_flute: Size) -> Bool {
  groups = music(text)
  verdicts = [forged(groups[..1], :comfortable, 0), forged(groups[1..], grade, second_flute)]
  passes_audit(dizi_player(), groups, verdicts)
}

test "a flute is held to its range, its notes and the breath" {
  expect accepts(dizi_player(), "D5:8", :comfortable)

  strained = each("G6", "C5", "D5:12")
  expect accepts(dizi_player(), strained, :demanding)
  expect not accepts(dizi_player(), strained, :comfortable)
  expect not accepts(dizi_player(), each("G4", "C#7", "F5", "[D5 A5]", "D5:6~ D5:6.1"), :demanding)
}

test "a stop has to give its note" {
  expect accepts(short_pipa_player(), "B3", :comfortable, [(3, 2)])
  expect not accepts(short_pipa_player(), "B3", :demanding, [each((3, 3), (4, 2), (0, 14))])
  expect not accepts(short_pipa_player(), "B3", :demanding)
}

test "a string can't sound two notes at once, but can take one after another" {
  expect not accepts(short_pipa_player(), "[A3 B3]", :demanding, [(3, 0), (3, 2)])
  expect not accepts(short_pipa_player(), "A3~ [A3 B3]", :demanding, [(3, 0), (3, 2)])
  expect accepts(short_pipa_player(), "[A2~ A3] [A2 B3]", :comfortable, [(0, 0), (3, 0), (3, 2)])
}

test "a hand is held to its span, and a bow to neighboring strings" {
  expect accepts(short_pipa_player(), "[B2 Eb4]", :demanding, [(0, 2), (3, 6)])
  expect not accepts(short_pipa_player(), "[B2 Eb4]", :comfortable, [(0, 2), (3, 6)])
  expect not accepts(short_pipa_player(), "B2~ [B2 E4]", :demanding, [(0, 2), (3, 7)])

  gehu = player_with("bowed gehu\ntuning C2 G2 D3 A3\nfrets 24\nspan 4")
  expect accepts(gehu, "[C2 D3]", :comfortable, [(0, 0), (1, 7)])
  expect not accepts(gehu, "[C2 D3]", :demanding, [(0, 0), (2, 0)])
}

test "a zither player has two hands" {
  player = small_guzheng_player()
  expect accepts(player, "[D3 D4 D6]", :comfortable, [(0, 0), (5, 0), (15, 0)])
  expect not accepts(player, "[D3 E4 D6]", :demanding, [(0, 0), (6, 0), (15, 0)])
  expect accepts(player, "D3~ [D3 G4]", :comfortable, [(0, 0), (7, 1)])
  expect not accepts(player, "[D3 G4]", :demanding, [(0, 0), (7, 1)])
  expect not accepts(player, "G3~ [G3 G5]", :demanding, [(2, 1), (12, 1)])
}

test "there has to be time to breathe and to change" {
  expect accepts_pair(each("D5 r:1/2 D5", "D5 ' D5"), :comfortable, 0)
  expect not accepts_pair(each("D5 r:0.4 D5", "D5:0.9 ' D5"), :demanding, 0)
  expect accepts_pair("D5 r:4 D5", :comfortable, 1) and accepts_pair("D5 r:2 D5", :demanding, 1)
  expect not accepts_pair("D5 r:3 D5", :comfortable, 1)
  expect not accepts_pair("D5 r:1.9 D5", :demanding, 1)
}

test "a flute's key doesn't count against an easy note, or on a chromatic instrument" {
  flute = "breath circular\nwind flute\nrange A4..B6\n"
  expect accepts(player_with("{flute}{each("", "key D\neasy C")}"), "C5", :comfortable)
  expect not accepts(player_with("{flute}key D\neasy F"), "C5", :comfortable)
}

test "a verdict needs an instrument that the player has, and stops for every group" {
  groups = music("A3")
  expect not passes_audit(dizi_player(), music("D5"), [forged(music("D5"), :comfortable, 2)])
  verdict = Verdict { ..forged(groups, :comfortable, 0), stops: [] }
  expect not passes_audit(short_pipa_player(), groups, [verdict])
}

test "no music goes ungraded" {
  groups = music("D5 r E5")
  (first, second) = (forged(groups[..1], :comfortable, 0), forged(groups[1..], :comfortable, 0))
  expect passes_audit(dizi_player(), groups, [first, second])
  expect not passes_audit(dizi_player(), groups, [])
  expect not passes_audit(dizi_player(), groups, [each(first, second)])
}

// Grades the first of two passages, which have the same note.
fn accepts_findings(grade: Grade, findings: [Finding]) -> Bool {
  groups = music("D5 r D5")
  first = Verdict { ..forged(groups[..1], grade, 0), findings: copy findings }
  passes_audit(dizi_player(), groups, [first, forged(groups[1..], :comfortable, 0)])
}

test "a verdict has the grade of its worst finding" {
  grade = each(Grade.all)
  (hard, impossible) = (blaming(:demanding, music("D5")), blaming(:unplayable, music("D5")))
  expect accepts_findings(grade, []) == (grade == :comfortable)
  expect accepts_findings(grade, [hard]) == (grade == :demanding)
  expect accepts_findings(grade, [impossible]) == (grade == :unplayable)
  expect accepts_findings(grade, [hard, impossible]) == (grade == :unplayable)
}

test "only a passage's own notes are blamed" {
  grade = each(Grade.demanding, Grade.unplayable)
  own = blaming(grade, music("D5"))
  expect accepts_findings(grade, [own])

  // The next passage's note, both notes, and notes that aren't in the part at all.
  stray = blaming(grade, music(each("r:2 D5:1", "D5 r D5", "E5", "D5:1/2")))
  expect not accepts_findings(grade, [stray])
  expect not accepts_findings(grade, [own, stray])
}

test "a breath mark takes no more than half of any note that's sounding" {
  sheng = player_with("breath 12\ninhale 1/2\nwind sheng\nrange G3..F6\nchord 2")
  (last_note, has_time) = each(("1", true), ("0.9", false))
  groups = music("D5:4~ [D5 A5]:{last_note} ' D5")
  verdicts = [forged(groups[..1], :comfortable, 0), forged(groups[1..], :comfortable, 0)]
  expect passes_audit(sheng, groups, verdicts) == has_time
}

test "a breath mark takes no more than half of a note that has just ended" {
  sheng = player_with("breath 12\ninhale 1/2\nwind sheng\nrange G3..F6\nchord 2")
  (alone, has_time) = each(("1/4", true), ("0.24", false))
  groups = music("D5:4~ [D5~ A5]:1/2 D5:{alone} ' D5")
  verdicts = [forged(groups[..1], :comfortable, 0), forged(groups[1..], :comfortable, 0)]
  expect passes_audit(sheng, groups, verdicts) == has_time
}

test "a change still needs its time when the passage between is left out" {
  (between, has_time) = each(("1", true), ("0.9", false))
  groups = music("D5 r:1/2 C2:{between} r:1/2 D5")
  verdicts = [
    forged(groups[..1], :comfortable, 0),
    forged(groups[1..2], :unplayable, 0),
    forged(groups[2..], :demanding, 1),
  ]
  expect passes_audit(dizi_player(), groups, verdicts) == has_time
}

test "only a wind instrument is held to the breath, or blamed for it" {
  (player, groups) = (dizi_and_pipa_player(), music("A4:13"))
  on_pipa = Verdict { ..forged(groups, :comfortable, 1), stops: [[Stop { string: 3, fret: 12 }]] }
  expect passes_audit(player, groups, [on_pipa])
  expect not passes_audit(player, groups, [forged(groups, :demanding, 0)])

  breathless = Finding {
    ..blaming(:unplayable, groups),
    problem: :long_breath(Fraction(13), Fraction(12)),
  }

  instrument = each(Size(0), Size(1))
  verdict = Verdict { ..forged(groups, :unplayable, instrument), findings: [breathless] }
  expect passes_audit(player, groups, [verdict]) == (instrument == 0)
}

test "a hand stops only so many strings, counting tied notes and not open ones" {
  player = short_pipa_player("stopped 2 comfortable 1")
  expect accepts(player, "[A2 D3 B3]", :comfortable, [(0, 0), (1, 0), (3, 2)])
  expect accepts(player, "[B2 D3 B3]", :demanding, [(0, 2), (1, 0), (3, 2)])
  expect not accepts(player, "[B2 D3 B3]", :comfortable, [(0, 2), (1, 0), (3, 2)])
  expect not accepts(player, each("[B2 E3 B3]", "B2~ [B2 E3 B3]"), :demanding, [
    (0, 2),
    (1, 2),
    (3, 2),
  ])
}

// Calls each note a passage on the erhu's lower string, with these grades.
fn accepts_moves(player: Player, text: Str, grades: [Grade]) -> Bool {
  groups = music(text)
  verdicts = List.filled_by(groups.size, at => {
    stop = Stop { string: 0, fret: groups[at].sounds[0].pitch.height() - 62 }
    Verdict { ..forged(groups[at..at + 1], grades[at], 0), stops: [[stop]] }
  })

  passes_audit(player, groups, verdicts)
}

test "a move is held to the limit of the passage where it arrives" {
  (erhu, first) = (erhu_player("4 comfortable 2"), each(Grade.comfortable, Grade.demanding))
  expect accepts_moves(erhu, each("E4 r C5", "C5~ C5 E4"), [first, :comfortable])
  expect not accepts_moves(erhu, each("E4 r:0.9 C5", "C5 E4"), [first, :comfortable])
  expect accepts_moves(erhu, "E4 C5", [first, :demanding])
  expect not accepts_moves(erhu, "E4 C#5", [first, :demanding])
}

test "a move crosses open strings and unplayable passages" {
  (between, grade) = each(("D4", Grade.comfortable), ("B4", Grade.unplayable))
  expect accepts_moves(erhu_player("2"), "E4 {between} C5", [:comfortable, grade, :demanding])
  expect not accepts_moves(erhu_player("2"), "E4 {between} C#5", [:comfortable, grade, :demanding])
}

test "a tied note is part of a grip, which is made only when a stopped note is struck" {
  // The open E3 joins the chords into one group.
  player = short_pipa_player("travel 3")
  stops: List<(Size, Size)> = [(2, 0), (0, 2), (3, 6), (3, 9)]
  expect accepts(player, "[E3~ B2~] [E3~ B2 Eb4] [E3 F#4]", :demanding, stops)
  expect not accepts(player, "[E3~ B2~] [E3~ B2 Eb4]:0.99 [E3 F#4]", :demanding, stops)
  expect accepts(player, "[E3~ B2~]:1/2 [E3~ B2 D3] [E3 F#4]", :comfortable, [
    (2, 0),
    (0, 2),
    (1, 0),
    (3, 9),
  ])
}

test "after a change of instrument, the hand starts anywhere" {
  lute = "tuning D4\nfrets 20\nspan 4\ntravel 1"
  (player, groups) =
    (player_with("change 0\nplucked a\n{lute}\nplucked b\n{lute}"), music("E4 D4 E5"))
  between = each(Size(0), Size(1))
  verdicts = List.filled_by(3, at => Verdict {
    ..forged(groups[at..at + 1], :comfortable, if at == 1 { between } else { 0 }),
    stops: [[Stop { string: 0, fret: [2, 0, 14][at] }]],
  })

  expect passes_audit(player, groups, verdicts) == (between == 1)
}

fn accepts_advice(
  text: Str,
  before: [Size],
  longest: Size,
  player: Player = dizi_player(),
) -> Bool {
  groups = music(text)
  breath_advice = BreathAdvice { before: copy before, longest: Fraction(longest) }
  passes_audit(player, groups, [Verdict { ..forged(groups, :unplayable, 0), breath_advice }])
}

test "advice on where to breathe gives the longest phrase exactly" {
  longest = each(Size(6), Size(7), Size(8))
  expect accepts_advice(
    each("D5:7 r:1/4 D5:3 D5:2", "D5:3 D5:7 D5:2", "D5:3 D5:2 D5:7"),
    [1, 2],
    longest,
  ) == (longest == 7)
}

test "suggested marks are in order, between notes, and give time to inhale" {
  expect accepts_advice("D5:5 D5 D5", [1, 2], 5)
  expect not accepts_advice("D5:5 D5 D5", each([2, 1], [1, 1], [0, 1], [1, 3], [1, 4]), each(5, 10))
  expect accepts_advice("D5:4 D5:1 D5:6", [2], 6)
  expect not accepts_advice("D5:4 D5:0.99 D5:6", [2], 6)
  expect not accepts_advice("D5:5 D5 D5", [1, 2], 5, short_pipa_player())
}

test "suggested marks bring a passage within a limit that it was past" {
  expect accepts_advice("D5:1 D5:8", [1], 8)
  expect not accepts_advice("D5:3 D5:9", [1], 9)
  expect accepts_advice("D5:1 D5:12", [1], 12)
  expect not accepts_advice("D5:1 D5:13", [1], 13)
}
