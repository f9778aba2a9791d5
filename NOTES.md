# Notes

## Open questions
- **Should a demanding breath that no instrument avoids count as a demanding spot?** It doesn't, so
  of two passages that conflict, a long one isn't left out just for being long. The cost is that a
  shift can, rarely, ease its own passage and bring back such a one in place of another. The part
  then has as many demanding findings as before. Counting it would end that, but would change which
  passage is left out in `F#5:9 r:1 F5`.

## Rules that must always hold
1. A passage is called playable only with an instrument and a fingering that meet every limit its
   player gave.
2. One string never sounds two notes at once.
3. Tied notes are one sound: one string, one instrument and one breath.
4. Durations are exact. Nothing is rounded, so a phrase that just meets a limit passes.
5. All the passages that are called playable can be played in one performance, with time for every
   change of instrument.
6. A passage is called unplayable only if there's no way to play it along with the others. One
   that's unplayable or demanding names the notes responsible, which are its own.
7. An octave shift is offered only if it really helps.
8. No passage on strings is called short of breath, and no playable passage on a wind instrument is
   longer than its player's breath.
9. A playable passage never has more strings stopped at once than the player allows, and a
   comfortable one keeps to the comfortable number.

## Other rules
- A passage is the music from one breath to the next, even where a wind player plays it on strings.
  For a player with no breathing limit, it's the music from one rest or breath mark to the next.
- A wind player breathes only in a rest that's long enough, or at a breath mark. The program never
  adds a breath between two notes.
- A breath is timed to the written end, even if a breath mark cuts the note short, which errs on the
  safe side. So `A4:12.25 ' A4:1` is past a 12 s limit.
- A passage is demanding if it's within all the hard limits, but past a comfortable one.
- The notes of a flute's major scale are comfortable on it. The others need a half-covered hole,
  which is demanding, unless the player lists them as easy or missing.
- Speed matters only through breaths and changes of instrument. Nothing limits how fast fingers move
  or a hand shifts.
- A rest that's too short to inhale in doesn't end a passage, and counts toward the breath.
- At a breath mark, the player may cut up to half off the sound before it to inhale, or off each
  sound of a run of tied chords. If that and any rest are still too short, the mark does nothing.
- Instruments change only between passages, and only written silence counts toward a change.
- An unplayable passage is taken to be left out, so its time is free for a change. The report says
  when a change would be hurried or impossible otherwise, even with `--problems`. A rest before an
  unplayable passage counts only if no instrument comes closer to playing it than the new one.
- Instruments are chosen for the fewest unplayable passages, and then the fewest demanding spots and
  hurried changes. So a passage may be demanding on one flute because there's no time to take up a
  better one. If that leaves a choice between two passages that conflict, the later is unplayable.
- A breath that's past the comfortable limit counts as one demanding spot there, unless only wind
  instruments have the passage's notes.
- A hurried change makes the passage after it demanding.
- Of equally easy fingerings, the one that's lowest on the strings is shown.
- An open string takes no finger. A bow sounds only strings that are next to each other.
- A fingering is looked for that meets the limit on stopped strings, even one higher on the strings.
  A tied note on a stopped string counts for as long as it sounds. The finding names just the
  stopped notes, and isn't given for a chord that's unplayable even without that limit.
- A zither is plucked by two hands, or by one while the other presses strings. A tied note rings by
  itself on an open string, but keeps the pressing hand on a pressed one.
- An unplayable passage is explained on the instrument that comes closest to its notes, whatever its
  breath. If a note of a chord is out of reach by itself, the chord's fingering isn't judged until
  that's mended.
- An unplayable passage may hide a second problem until it's mended. In `F#5 r F5:13 r:1 F#5`, only
  the breath is named, and not the changes of flute.
- A shift helps if the whole part then has fewer unplayable passages or, for a demanding passage,
  fewer demanding spots and hurried changes. A shift that mends only some of a passage's unplayable
  notes is offered too, and says so, if there's time to take up its instrument.
- Breath counts in whether a shift helps, so a long passage may be shifted to strings, and never
  from strings to a flute on which it's out of breath. A passage that's out of breath already, and
  that no shift to strings can save, still gets the shift that mends its notes.
- Among passages that conflict for want of time to change, a player of wind and strings isn't
  offered a shift that saves just one demanding spot in a passage with an unavoidable demanding
  breath, since it could get that passage left out.
- A comfortable passage gets a shift if that lets another be played, and `--problems` then shows it.
- The search for shifts may be slow in a long run of tied chords, and may miss a one-note shift
  there. Thousands of tempos may be slow too. The owner accepts these, as README.md states them.
- A tie has to lead straight to the same pitch, however that's spelled, with no breath mark between.
- A tempo with no note or rest between it and the next `part` line is refused, unless it's above the
  first part.
- Under `breath circular`, an `inhale` line does nothing, but a bad value in it is refused.
- A player has one part. Bar lines only number the bars, and a bar's length isn't checked.
- A part's first duration is one beat unless it's written. Octaves run from 0 to 9.
