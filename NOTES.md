# Notes

## Open questions
SPEC.md is a brief, so these were decided without the composer or the players.

- **What is a passage?** The music from one breath to the next. For a player with no breathing
  limit, it's the music from one rest or breath mark to the next.
- **Where may a wind player breathe?** Only in a rest that's long enough, or at a breath mark. The
  program never adds a breath between two notes.
- **What is demanding?** Each limit has a hard value and may have a comfortable one. A passage is
  demanding if it's within all the hard values, but past a comfortable one.
- **What does a flute's key mean?** The notes of that major scale are comfortable on it. The others
  need a half-covered hole, which is demanding, unless the player lists them as easy or missing.
- **Does speed make a passage harder?** Only through breaths and instrument changes. The brief has
  no limit on how fast fingers move or a hand shifts, so none is checked. Two-octave leaps on a pipa
  at 64 notes a second are called comfortable. A limit on speed would have to come from the players.
- **Should a breathing limit apply on strings?** It's the player's, and applies on every instrument
  that they carry. So for someone who plays both dizi and pipa, 16 s on the pipa is "short of
  breath". It could apply on wind instruments alone.
- **Where does a breath end?** At the note's written end, even if a breath mark cuts the note short,
  and a rest that's too short to inhale in counts toward it. So `A4:12.25 ' A4:1` is past a 12 s
  limit, though the player could stop blowing at 11.75 s. Counting only the blowing would pass it.
- **Should a chord be limited by fingers?** Only its span and the player's `chord` line limit it,
  and on plucked strings that defaults to every string. So seven stopped notes on a guqin can be
  comfortable. `chord` could be required, or there could be a limit on stopped notes.
- **Should an unplayable passage show what would still be wrong once it's mended?** One that's
  breathless or out of range isn't also blamed for its changes of instrument, so the composer may
  need a second run. In `F#5 r F5:13 r:1 F#5`, only the breath is named.

## Rules that must always hold
1. A passage is called playable only with an instrument and a fingering that meet every limit its
   player gave.
2. One string never sounds two notes at once.
3. Tied notes are one sound: one string, one instrument and one breath.
4. Durations are exact. Nothing is rounded, so a phrase that just meets a limit passes.
5. All the passages that are called playable can be played in one performance, with time for every
   change of instrument.
6. A passage is called unplayable only if there's no way to play it along with the others. One
   that's unplayable or demanding names the notes responsible, which are its own.
7. An octave shift is offered only if it really helps.

## Other rules
- A rest that's too short to inhale in doesn't end a passage.
- At a breath mark, the player may cut up to half off the sound before it to inhale, or off each
  sound of a run of tied chords. If that and any rest are still too short, the mark does nothing.
- Instruments change only between passages, and only written silence counts toward a change.
- An unplayable passage is taken to be left out, so its time is free for a change. The report says
  when a change would be hurried or impossible otherwise, even with `--problems`. A rest before an
  unplayable passage counts only if no instrument comes closer to playing it than the new one.
- Instruments are chosen for the fewest unplayable passages, and then the fewest demanding spots and
  hurried changes. So a passage may be demanding on one flute because there's no time to take up a
  better one. If that leaves a choice between two passages that conflict, the later is unplayable.
- A hurried change makes the passage after it demanding.
- Of equally easy fingerings, the one that's lowest on the strings is shown.
- An open string takes no finger. A bow sounds only strings that are next to each other.
- A zither is plucked by two hands, or by one while the other presses strings. A tied note rings by
  itself on an open string, but keeps the pressing hand on a pressed one.
- An unplayable passage is explained on the instrument that comes closest. If a note of a chord is
  out of reach by itself, the chord's fingering isn't judged until that's mended.
- A shift helps if the whole part then has fewer unplayable passages or, for a demanding passage,
  fewer demanding spots and hurried changes. Breath is left aside, since no shift changes it. A
  shift that mends only some of a passage's unplayable notes is offered too, and says so, if there's
  time to take up its instrument.
- A comfortable passage gets a shift if that lets another be played, and `--problems` then shows it.
- A tie has to lead straight to the same pitch, however that's spelled, with no breath mark between.
- A tempo with no note or rest between it and the next `part` line is refused, unless it's above the
  first part.
- A player has one part. Bar lines only number the bars, and a bar's length isn't checked.
- A part's first duration is one beat unless it's written. Octaves run from 0 to 9.
