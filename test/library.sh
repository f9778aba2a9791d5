#!/bin/sh
# Adds the library to a new project as README.md says, and calls it from there.
set -eu
top=$(cd "$(dirname "$0")/.." && pwd)

stet new caller tool empty > /dev/null
cd caller
stet add "$top" orch/playable > /dev/null

# The example runs with only its imports changed.
sed 's|^import playable|import orch/playable|' "$top/examples/library.stet" > src/main.stet
stet run > out
diff - out <<'END'
unplayable, lasting 1 1/2 s
wide_stretch(8, 4): [Bb2 at bar 1 beat 1, F#4 at bar 1 beat 1]
notes([[Move { sound: 1, octaves: -1 }]]) makes it comfortable
END

# This makes every call that README.md lists, and names the types that they take, return and fail
# with. Stet refuses the package if any type within those has no public name.
cat > src/main.stet <<'END'
import orch/playable {
  BreathAdvice, Breathing, Changing, Compass, Finding, Fraction, Group, Instrument, InvalidLine,
  InvalidPart, Item, Layout, Note, OutOfOrder, Part, Pitch, Player, Range, Shift, Verdict, Wind,
  grade_part, groups_of, read_players, read_score, report,
}

fn dizi_player() -> Player {
  range = Range.parse("A4..B6") else panic("not a range")
  compass = Compass { most: range, comfortable: range }
  Player {
    name: "Lin",
    instruments: [Instrument { name: "dizi", body: :wind(Wind {}), range: compass }],
    breathing: Breathing { most: Fraction(12), comfortable: Fraction(12), inhale: Fraction(1, 2) },
    changing: Changing { least: Fraction(0), comfortable: Fraction(0) },
  }
}

fn main() {
  players: List<Player> = read_players("player Lin\nbreath 12\ninhale 1/2\nwind dizi\nrange A4..B6")
  parts: List<Part> = read_score("tempo 60\npart Lin\nG4:8 | A4 |")
  groups: List<Group> = parts[0].groups
  verdicts: List<Verdict> = grade_part(players[0], groups)
  for line in report(dizi_player(), verdicts, Layout { shows_comfortable: false }) {
    Console.print(line)
  }

  findings: List<Finding> = verdicts[0].findings
  shifts: List<Shift> = verdicts[0].shifts
  advice: BreathAdvice = verdicts[0].breath_advice else panic("it's short of breath")
  Console.print("{findings.size} findings, {shifts.size} shifts, marks before {advice.before}")
  Console.print(report(players[0], [])[0])

  note = Note { pitch: Pitch.parse("A4") else panic("not a pitch") }
  untimed: List<Item> = [:chord([note], Fraction(1))]
  _ = groups_of(untimed) catch InvalidPart(e) { Console.print(e.mistake.message) }
  _ = grade_part(players[0], groups + groups) catch OutOfOrder(e) { Console.print("at {e.group}") }
  _ = read_players("range A4") catch InvalidLine(e) { Console.print("{e}") }
  _ = read_score("A4") catch InvalidLine(e) { Console.print("{e}") }
}
END
stet run > out
diff - out <<'END'
Lin: 0 comfortable, 0 demanding, 1 unplayable
  bar 1 beat 1 to bar 2 beat 1: UNPLAYABLE (dizi)
    unplayable: G4 at bar 1 beat 1: out of range; the limit is A4..B6
    unplayable: A4 at bar 2 beat 1: short of breath in a phrase of 16 s; the limit is 12 s
    try: G4 at bar 1 beat 1 up 1 octave; the notes are then comfortable on the dizi
    try: the whole passage up 1 octave; the notes are then comfortable on the dizi
    try: breathe before A4 at bar 2 beat 1; the longest phrase is then 8 s
2 findings, 2 shifts, marks before [1]
Lin: 0 comfortable, 0 demanding, 0 unplayable
a tempo has to come before the first note or rest
at 2
line 1: expected `player NAME` first
line 1: expected `part NAME` before the music
END
