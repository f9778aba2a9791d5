# Playable Orchestra Parts

This program helps the composer of a Chinese traditional orchestra find problems before the first
rehearsal. She supplies the notes, and the players supply their own limits, such as their ranges,
hand spans and breath. It finds chords that are out of reach, leaps that are too fast, phrases that
are too long for a breath, and changes of instrument with too little time. It's a library, with a
small command that drives it.

The program divides each part into *passages*. For a wind player, a passage is the music from one
breath to the next, even if they play it on strings. They breathe only at a rest or a written breath
mark that gives them time to inhale, so a shorter rest counts as part of the breath. For a string
player, or one with circular breathing, every rest or breath mark ends a passage.

Each passage gets one of three grades. It's *comfortable* if it's within all of the player's
comfortable limits, *demanding* if it's past one of those but within all the hard limits, and
otherwise *unplayable*. The report names the notes responsible, and suggests octave shifts and
breath marks that would help. The grade is always for the music as it's written.

## A first example

The file examples/first/players.txt describes two players:

```text
player Lin
  breath 12 comfortable 8     // seconds in one breath
  inhale 1/2                  // seconds to draw the next
  wind dizi
    key D
    range A4..B6

player Wang
  plucked pipa
    tuning A2 D3 E3 A3
    frets 30
    span 4 comfortable 3      // frets under one hand
```

The file examples/first/score.txt has their parts. `A4:1` is the note A4 for one beat, `r` is a
rest, `|` is a bar line, and square brackets make a chord.

```text
tempo 60

part Lin
  A4:1 B4 D5 r | C5:2 D5:1 r | D5:4 | E5 | F#5 | A5:3 r:1 |

part Wang
  A2:1 D3 E3 r | [Bb2 F#4]:4 |
```

From the project's top folder, build the command and give it the two files:

    stet build -o tmp/playable
    tmp/playable examples/first/players.txt examples/first/score.txt

It prints this report:

```text
Lin: 1 comfortable, 1 demanding, 1 unplayable
  bar 1 beat 1 to bar 1 beat 3: COMFORTABLE (dizi)
  bar 2 beat 1 to bar 2 beat 3: DEMANDING (dizi)
    demanding: C5 at bar 2 beat 1: outside the instrument's key, so it needs a half hole
  bar 3 beat 1 to bar 6 beat 1: UNPLAYABLE (dizi)
    unplayable: A5 at bar 6 beat 1: short of breath in a phrase of 15 s; the limit is 12 s
    try: breathe before F#5 at bar 5 beat 1; the longest phrase is then 8 s

Wang: 1 comfortable, 0 demanding, 1 unplayable
  bar 1 beat 1 to bar 1 beat 3: COMFORTABLE (pipa)
  bar 2 beat 1: UNPLAYABLE (pipa)
    unplayable: Bb2 F#4 at bar 2 beat 1: a stretch of 8; the limit is 4
    try: F#4 at bar 2 beat 1 down 1 octave; the notes are then comfortable on the pipa
```

Lin's two rests in bars 1 and 2 give her three passages, and the last is too long for one breath.
Wang's chord is too wide for one hand, but fits if its top note goes down an octave.

The option `--problems` leaves out comfortable passages, unless they come with a warning or a shift,
and `--fingerings` shows each note's string and fret. The exit code is 0 if everything is playable,
1 if something isn't, 2 for bad input and 3 if the output was lost.

## The two files

In both files, `//` starts a comment and indentation doesn't matter. A form feed ends a line and its
comment, but doesn't add to the line numbers in error messages. Pitches are as they sound, in
scientific notation: C4 is middle C, and F#5 and Bb2 have accidentals. A duration, a tempo or a time
can be written as 3, 3/2 or 1.5.

### The score

A score has a tempo, and then a part for each player. This one shows all of the notation:

```text
tempo 60                        // beats a minute; above the first part, it starts them all
part Wang                       // a player's name
  A3:1 B3:1/2 D4 r:2 |          // a duration, in beats, carries on to later notes; r is a rest
  [A2 D3 E3]:2 E4:1~ E4 ' |     // a chord, a tie, and a breath mark
  bar 20 tempo 72               // a bar number, and a new tempo for this part alone
  [A2~ D3]:1 [A2 E3] |          // one note of a chord is tied
```

### The players

A `player NAME` line is followed by that player's limits, and then by each instrument that they
carry, favorite first. A limit marked * can add a comfortable value, as in
`breath 12 comfortable 8`. [examples/players.txt](examples/players.txt) has each kind of instrument,
and [examples/score.txt](examples/score.txt) has music for those players.

| Under | Line | Meaning |
|-|-|-|
| `player NAME` | `breath 12` * | The longest breath in seconds, or `circular`. A wind player needs it, and it limits only their wind instruments. |
| | `inhale 1/2` | The seconds that it takes to breathe. It's needed unless the breath is circular. Both lines are refused from a player with no wind instrument. |
| | `change 2` * | The least seconds to change instruments. It's needed with more than one. |
| any instrument | `range A4..B6` * | The player's range on it. A wind instrument needs it. |
| | `chord 2` | The most notes at once. The default is 1 for wind, 2 for bowed, and otherwise one for each string. |
| any but `wind` | `stopped 2` * | The most strings that may be stopped or pressed at once. Open strings don't count. Left out, there's no such limit. |
| `wind NAME` | `key D` | Notes outside this major scale need a half-covered hole, which is demanding. Leave it out for a chromatic instrument. |
| | `easy C F` | Notes outside the key that are comfortable anyway. |
| | `missing Eb` | Notes that can't be played in any octave. |
| `plucked NAME`, `bowed NAME` | `tuning A2 D3 E3 A3` | The open strings, in order across the instrument. Fingerings number them in that order. |
| | `frets 30` | How many semitones above the open string it can be stopped. |
| | `span 4` * | The most frets from a chord's lowest stopped note to its highest. It's needed unless `chord` is 1 and there's no `travel`. |
| | `travel 60` * | The most frets a second that the hand can move. It's above 0, and is written like a time. Left out, there's no such limit. |
| `zither NAME` | `tuning …` | The same as above. |
| | `press 3` | How many semitones a string can be pressed up. |
| | `span 7` * | How many strings apart one hand can reach. It's needed unless `chord` is 1. |

## The hand's travel

Wherever a stopped note is struck, the *grip* is all the stopped notes that then sound, tied ones
included. Open strings and rests make no grip. From one grip to the next, the hand moves the frets
from the lowest to the highest of both together, less the hard span, or 0. It has the time from the
one's start to the other's. With a `travel` line, fingerings are chosen through the whole part to
keep those moves within it, and a leap that can't be avoided is reported:

```text
unplayable: E6 at bar 1 beat 1 1/4: the hand moves 13 frets in 1/8 s; the limit is 40 frets a second
```

## Where to breathe

A passage that's short of breath is told where to add breath marks, even if it has other problems:

```text
try: breathe before F#5 at bar 3 beat 1, A5 at bar 5 beat 1; the longest phrase is then 8 s
```

A mark goes only where it gives time to inhale. The marks bring every phrase within the comfortable
limit or, if they can't and the passage is past the hard limit, within that. Otherwise there's no
such line. As few as possible are inside a bar, which is anywhere but before a note on beat 1. After
that, they're as few as possible. Then the first is as late as it can be, then the second, and so
on.

## The library

The library reads and prints nothing, so it needs no permissions. To use it from a new project,
where `../parts` is this project's top folder:

    stet new caller tool empty
    cd caller
    stet add ../parts orch/playable

Then import what you need, as in `import orch/playable { Player, grade_part }`.
[examples/library.stet](examples/library.stet) is a short program that builds a player and a part
from values and grades it. To run it there, copy it to src/main.stet, change its `import playable`
to `import orch/playable`, and type `stet run`.

[playable.stet](playable.stet) has these calls, and every type that they take, return or fail with:

- `grade_part(player, groups)` returns a `Verdict` for each passage, with its grade, instrument,
  fingering, findings and shifts. Its `breath_advice` has the index of the passage's group after
  each suggested mark, and the longest phrase in seconds.
- `groups_of(items)` joins a part's ties and times its notes, and is the only way to make those
  groups. Each call counts time from 0, so to join two pieces, join their items. `grade_part` fails
  with `OutOfOrder` if it's given groups that overlap in time.
- `read_players` and `read_score` read the two formats, and `report` writes verdicts as above.

**A limit that you leave out of a value is taken as below,** even where the players' file would
insist on it. A limit that you give needs both its hard value and its comfortable one.

| Type | Field | Left out |
|-|-|-|
| `Player` | `breathing` | A breath lasts forever, as with `breath circular`. Every rest or breath mark ends a passage. |
| | `changing` | Changing instruments between passages takes no time. |
| `Instrument` | `range` | A wind instrument has every octave, and strings have every note within their frets. None is demanding for its height. |
| | `most_notes` | One note at a time, on every kind of instrument, so any chord is unplayable. The players' file has other defaults for strings. |
| `Wind` | `key` | No note is demanding for being outside a key. |
| | `easy` | Every note outside the key is demanding. |
| | `missing` | No note is missing. |
| `Strings` | `span` | Any stretch is comfortable. |
| | `stopping` | Any number of strings can be stopped or pressed at once. |
| | `travel` | The hand moves any distance in no time. If it's given, it needs a `span`, and can't be on a zither. |

## What's proved and what's tested

In short, it's proved that a playable passage's notes and fingering meet the player's limits. Its
breaths, changes of instrument and moves of the hand are checked each time that the program runs.
That an unplayable passage can't be played some other way, and that a shift helps, is only tested.

### Proved

These hold for every call that returns. The proofs start from a player and a part as values, and
end at the verdicts. So reading the two files, the report and the exit code are only tested. So is
counting semitones from notes' names, which the rules on ranges, keys and strings all rely on.
- Adding, subtracting, multiplying, dividing and ordering fractions never rounds. (That reducing
  one to lowest terms loses nothing is checked on every call.)
- In a part that's accepted, every written note sounds at its pitch, and nothing else does. Tied
  notes are one sound, which starts when the first does and ends when the last does. Those times are
  the exact seconds that the beats and tempos give. [src/meaning.stet](src/meaning.stet) has the
  full statement. Bar and beat numbers, and where breath marks fall, are only tested.
- Every note that `grade_part` is given is in exactly one verdict. It refuses only groups that
  overlap or are out of order, which one call of `groups_of` never gives.
- A passage that's called playable keeps to its instrument's range and chord size, and has none of
  its missing notes. On strings, its fingering gives each pitch within the frets, and meets the
  hand's span, the limit on stopped strings (counting tied notes), the bow's need for neighboring
  strings and a zither's two hands. A comfortable passage also meets the comfortable range, span and
  number of stopped strings, and keeps to a flute's key and easy notes.
  [src/limits.stet](src/limits.stet) has the full statement. Breaths, changes of instrument and
  the hand's moves aren't proved, and are left to the audit below.
- In a playable passage, a sound keeps one string for as long as it's tied, and one string never
  sounds two notes at once.
- If a note, a chord or a run of tied chords can be played by itself on an instrument, a way to play
  it is found. That a whole passage is called unplayable only when it must be is only tested. It
  depends on the choice of instruments and, with `travel`, on a second search for fingerings.
- Adding advice on where to breathe to a verdict changes nothing else in it.
- Shifting a pitch by an octave changes it by exactly twelve semitones.

### Checked on every call

A separate audit reads the finished verdicts, and the program stops rather than return one that
fails. That no call skips the audit is proved, and the audit itself is tested on forged verdicts. It
takes the same player, pitches, times and breath marks as the search. Besides going over the
fingerings again, it checks these rules:
- Each playable passage on a wind instrument fits in a breath, and there's time for every breath and
  every change between playable passages, if the unplayable ones are left out. A comfortable one is
  held to the comfortable limits.
- With the fingerings that are shown, no move within or between playable passages is faster than
  `travel` allows, and none into or within a comfortable one is past the comfortable limit.
- No passage on strings is called short of breath.
- Each suggested breath mark gives time to inhale, and the longest of the phrases that the marks
  divide the passage into is just as the advice says. It's within the comfortable limit, or within
  the hard one if the passage was past that.
- Each demanding or unplayable verdict has a reason of that grade and none that's worse, and a
  comfortable one has none. Every reason names notes, all from the verdict's own passage.

### Only tested

Tests check these rules on many parts, but nothing proves them.
- Passages end in the right places, as few as possible are called unplayable, a part that can be
  comfortable is called so, and the easiest fingering is shown. Thousands of small parts are
  compared with models that try every choice, for flutes, for each kind of strings, for players
  who change between wind and strings, and for players with a limit on travel.
- A stretch is one finding for as long as it's held, in whatever order its chords are listed.
- An unplayable passage is explained with the fewest impossible moves, and the fewest frets in them.
- The notes that are blamed are the ones at fault, and a change of instrument is marked if it relies
  on unplayable music being left out.
- A part is refused only for a mistake in it, no limit is dropped as the files are read, and the
  report is written correctly.
- Each shift that's offered helps, which is tested on every kind of instrument by making it and
  grading the part again. A whole passage is tried in every octave.
- A leap is mended by shifting as few notes as possible. That search does try every note in every
  octave, and is compared with trying every combination on short lines of notes and of tied chords.
- Breath marks are suggested whenever they can meet a limit, and are the best ones, which is
  compared with trying every set of marks on short tunes. They're also written in and the part is
  graded again, to see that the longest phrase is as promised.
- The program doesn't crash, and the audit never has to stop it.

## Limits of the program

### Time and bars
- Empty bars and `bar N` add no time, so a silence has to be written as a rest. Empty bars aren't
  counted either, and no bar's length is checked. Bar lines only number the bars.
- A change of tempo has to be written in every part. After many changes, times print as very long
  fractions.

### Grades
- One bad note makes its whole passage unplayable.
- A breath mark that's too quick to inhale at is ignored without a word. A run of short notes gets
  no advice on breathing, since none of them leaves time to inhale.
- The report also says "no rest to change in" of a rest that's too short to inhale in, even if it's
  long enough for the change.
- A long note counts as time for the hand to move, though the finger has to stay on it.
- A move out of a passage is reported at that passage's last grip, so it can read like a move into
  those notes.
- Only successive grips are compared. So a run that climbs by no more than the span at each note has
  no moves at all, however fast and far it goes.

### Shifts
- Each shift is judged alone, so two that each help may not work together. A shift can also change
  which of two conflicting passages is unplayable. Rarely, one that eases its own passage brings
  back a passage with a demanding breath in place of another.
- "Then comfortable" covers the notes and the hand's moves into and within the passage. It leaves
  out breaths and changes of instrument.
- Unless it's mending a leap, the search doesn't try every combination of single notes. In tied
  chords, it can miss even a shift of one note that would help.

### Speed

A part of 100,000 notes takes about two seconds, and a breathless passage of 20,000 takes under one,
with its marks. With `travel`, a pipa part of 20,000 notes and a leap in every bar takes under a
second, or two to three if they're all tied over each other. Leaps among 20,000 notes of guqin
chords take about five seconds, and 100 ringing arpeggios of 16 notes on a large zither take under
one. These cases are much slower:
- Mending a leap is slow where many strings at once are tied into chords that change. 50 ringing
  arpeggios on all of a guqin's seven strings, and then a leap, take six seconds and 1 GB.
- Looking for shifts is slow in one long run of tied chords that all have faults. On a pipa, 300 of
  them can take five seconds, and 1,000 a minute.
- A drone that's tied under thousands of notes is slow even with few faults. On a guzheng, one under
  20,000 notes, of which one in 100 is too high, takes about half a minute.
- Keeping time exact is slow through many different tempos. 3,000 tempos such as 72.125 take seven
  seconds. Finding where to breathe through such music about doubles its time.
- A very low `travel` is slow, since the hand needs many passages to cross the neck. 20,000 passages
  of one note, at eight a second, take two seconds with `travel 10`, and ten with `travel 2`.
