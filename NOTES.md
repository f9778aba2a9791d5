# Notes

## Rules that must always hold
1. A passage is called playable only with an instrument and a fingering that meet every limit its
   player gave, including those on breath and on stopped strings. A comfortable one meets the
   comfortable limits too.
2. One string never sounds two notes at once.
3. Tied notes are one sound: one string, one instrument and one breath.
4. Durations are exact. Nothing is rounded, so a phrase that just meets a limit passes.
5. All the passages that are called playable can be played in one performance, with the fingerings
   that are shown, and with time for every change of instrument and every move of the hand. No move
   into or within a comfortable passage is past the comfortable limit.
6. A passage is called unplayable only if no instrument and no fingering let it be played along with
   the others. One that's unplayable or demanding names the notes responsible, which are its own.
7. An octave shift is offered only if it really helps, within the limits that README.md gives.
8. No passage on strings is called short of breath.
9. If the composer writes in the breath marks that are suggested, the longest phrase is just as the
   advice says. The advice itself changes no grade, finding, fingering, octave shift or exit code.
10. A comment never hides anything past the end of its line or page.
11. A held stretch is one finding, in whatever order its chords' notes are listed.

## Other rules

### Reading the files
- A player has one part. Its first duration is one beat unless it's written.
- Octaves run from 0 to 9.
- A tie has to lead straight to the same pitch, however that's spelled, with no breath mark between.
- A tempo with no note or rest between it and the next `part` line is refused, unless it's above the
  first part.
- Under `breath circular`, an `inhale` line does nothing, but a bad value in it is refused.

### Breath
- At a breath mark, the player may cut up to half off the sound before it to inhale, or off each
  sound of a run of tied chords, and any rest adds to that. The breath is still timed to the written
  end, which errs on the safe side. So `A4:12.25 ' A4:1` is past a 12 s limit.

### Strings
- An open string takes no finger. A bow sounds only strings that are next to each other.
- A zither is plucked by two hands, or by one while the other presses strings. A tied note rings by
  itself on an open string, but keeps the pressing hand on a pressed one.
- A fingering is looked for that meets the limit on stopped strings, even one higher on the strings.
  The finding names just the stopped notes, and isn't given for a chord that's unplayable even
  without that limit.
- On a plucked or bowed instrument, a stretch is held for as long as a note on each of its two frets
  is tied over, even if it comes back after a wider one. Chords that are too wide to play are judged
  by their narrowest grips, and hold a stretch only from one chord into the next. On a zither, a
  stretch is held by the same notes. Any other stretch is a new finding, unless it would repeat one.
- A held stretch names the notes where it begins. It's one demanding spot in choosing instruments
  and judging shifts and, with `travel`, in the choice of fingering. Without, it counts there for
  each chord that it lasts.

### The hand's moves
- Speed matters only through breaths, changes of instrument and `travel`. Nothing limits how fast
  fingers move.
- Moves cross rests and breath marks, from one played passage to the next, and pass over any that's
  unplayable. The hand starts anywhere after a change of instrument, and after a chord that's
  unplayable anyway, which has no move into it.
- A move past the comfortable limit is one demanding spot, in the passage where it arrives. Its
  finding names the stopped notes that are struck on arrival. One for a move out of an unplayable
  passage names all of the last grip, tied notes included.

### Choosing instruments and fingerings
- Instruments change only between passages, and only written silence counts toward a change. A
  hurried change makes the passage after it demanding.
- Instruments and fingerings are chosen together, through the whole part, for the fewest unplayable
  passages, and then the fewest demanding spots and hurried changes. So a passage may be demanding
  on one flute because there's no time to take up a better one, and a note may go higher on the
  strings for the sake of one in another passage. If that leaves a choice between two passages that
  conflict, the later is unplayable. Last, after the choice of instruments, the fingering that's
  lowest on the strings is shown. A playable passage's findings are those of that fingering.
- A breath that's past the comfortable limit counts as one demanding spot there, unless no
  instrument avoids it. So `F#5:9 r:1 F5` doesn't lose its first passage just for being long.
- An unplayable passage is taken to be left out, so its time is free for a change. The report says
  when a change would be hurried or impossible otherwise, even with `--problems`. A rest before an
  unplayable passage counts only if no instrument comes closer to playing it than the new one.

### Explaining an unplayable passage
- It's explained on the instrument that comes closest to its notes, whatever its breath.
- Its moves are measured from its neighbors' fingerings as they're shown, even if another fingering
  of a neighbor would shorten one. The demanding moves of the fingering that explains it are listed
  too, apart from the one out of the passage.
- It may hide a second problem until it's mended. If a note of a chord is out of reach by itself,
  the chord's fingering isn't judged. In `F#5 r F5:13 r:1 F#5`, only the breath is named, and not
  the changes of flute.

### Shifts
- A shift helps if the whole part then has fewer unplayable passages or, for a demanding passage,
  fewer demanding spots and hurried changes. So a comfortable passage gets one if that lets another
  be played. It's judged with the moves into and out of its notes, and to the neighboring passages.
- A shift that mends only some of a passage's unplayable notes is offered too, and says so, if
  there's time to take up its instrument. One that would leave the passage in conflict with a
  neighbor, and nothing else, isn't offered.
- The notes that mend a leap go by the nearest octave that serves best, and down rather than up.
  They needn't be the notes that the finding names.
- Breath counts in whether a shift helps, so a long passage may be shifted to strings, and never
  from strings to a flute on which it's out of breath. A passage that's out of breath already, and
  that no shift to strings can save, still gets the shift that mends its notes.
- Among passages that conflict for want of time to change, a player of wind and strings isn't
  offered a shift that saves just one demanding spot in a passage with an unavoidable demanding
  breath, since it could get that passage left out.
