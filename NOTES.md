# Notes

## Rules that must always hold
1. A passage is called playable only with an instrument and a fingering that meet every limit its
   player gave.
2. One string never sounds two notes at once.
3. Tied notes are one sound: one string, one instrument and one breath.
4. Durations are exact. Nothing is rounded, so a phrase that just meets a limit passes.
5. All the passages that are called playable can be played in one performance, with time for every
   change of instrument.
6. A passage is called unplayable only if no instrument and no fingering let it be played along with
   the others. One that's unplayable or demanding names the notes responsible, which are its own.
7. An octave shift is offered only if it really helps.
8. No passage on strings is called short of breath, and no playable passage on a wind instrument is
   longer than its player's breath.
9. A playable passage never has more strings stopped at once than the player allows, and a
   comfortable one keeps to the comfortable number.
10. With the fingerings that are shown, that one performance has no move faster than the player's
    limit, and no move into or within a comfortable passage is past the comfortable limit.
11. If the composer writes in the breath marks that are suggested, the longest phrase is just as the
    advice says.
12. Advice on where to breathe changes no grade, finding, fingering, octave shift or exit code.
13. A comment never hides anything past the end of its line or page.
14. A held stretch is one finding, in whatever order its chords' notes are listed.

## Other rules
- A passage is the music from one breath to the next, even where a wind player plays it on strings.
  For a player with no breathing limit, it's the music from one rest or breath mark to the next.
- A wind player breathes only in a rest that's long enough, or at a breath mark. The program may
  suggest marks, but grades the part without them.
- Marks are suggested for a passage that has a `short of breath` finding, whatever else is wrong
  with it, and only where a written one would give time to inhale. They bring every phrase within
  the comfortable limit or, if they can't and the passage is past the hard limit, within that.
  Otherwise none is suggested.
- The suggestion has the fewest marks inside a bar, and then the fewest marks. Then its first mark
  is as late as it can be, then its second, and so on. A mark is inside a bar unless the note after
  it is on beat 1, so one at a bar line counts as inside if a short rest opens the bar.
- A breath is timed to the written end, even if a breath mark cuts the note short, which errs on the
  safe side. So `A4:12.25 ' A4:1` is past a 12 s limit.
- A passage is demanding if it's within all the hard limits, but past a comfortable one.
- The notes of a flute's major scale are comfortable on it. The others need a half-covered hole,
  which is demanding, unless the player lists them as easy or missing.
- Speed matters only through breaths, changes of instrument and `travel`. Nothing limits how fast
  fingers move.
- Moves cross rests and breath marks, from one played passage to the next, and pass over any that's
  unplayable. After a change of instrument, the hand starts anywhere.
- A move past the comfortable limit is one demanding spot, in the passage where it arrives. Its
  finding names the stopped notes that are struck on arrival. If a passage is unplayable for the
  move out of it, all of its last grip is named, tied notes included.
- A playable passage's findings are those of the fingering that's shown. An unplayable one is
  explained by a fingering with the fewest impossible moves, and of those the fewest frets in them.
  That fingering's demanding moves are listed too, apart from the one out of the passage.
- An unplayable passage's moves are measured from its neighbors' fingerings as they're shown, even
  if another fingering of a neighbor would shorten the move.
- A chord that's unplayable anyway has no move into it, and the hand starts afresh after it.
- A rest that's too short to inhale in doesn't end a passage, and counts toward the breath.
- At a breath mark, the player may cut up to half off the sound before it to inhale, or off each
  sound of a run of tied chords. If that and any rest are still too short, the mark does nothing.
- Instruments change only between passages, and only written silence counts toward a change.
- An unplayable passage is taken to be left out, so its time is free for a change. The report says
  when a change would be hurried or impossible otherwise, even with `--problems`. A rest before an
  unplayable passage counts only if no instrument comes closer to playing it than the new one.
- Instruments and fingerings are chosen together, through the whole part, for the fewest unplayable
  passages, and then the fewest demanding spots and hurried changes. So a passage may be demanding
  on one flute because there's no time to take up a better one, and a note may go higher on the
  strings for the sake of one in another passage. If that leaves a choice between two passages that
  conflict, the later is unplayable.
- A breath that's past the comfortable limit counts as one demanding spot there, unless no
  instrument avoids it. So `F#5:9 r:1 F5` doesn't lose its first passage just for being long. The
  owner accepts that a shift can then, rarely, bring back such a passage in place of another.
- A hurried change makes the passage after it demanding.
- Of equally easy fingerings, the one that's lowest on the strings is shown. That decides last,
  after the choice of instruments.
- On a plucked or bowed instrument, a stretch is held into the next chord if its lowest and highest
  frets stay the same, and a note on each of them is tied over. Chords that are too wide to play are
  judged by their narrowest grips. A stretch that comes back after a wider one, with its own two
  frets tied throughout, is held too. Any other is a new finding, unless it would repeat one.
- A held stretch names the notes where it begins. It's one demanding spot in choosing instruments
  and judging shifts and, with `travel`, in the choice of fingering. Without, it counts there for
  each chord that it lasts.
- On a zither, a stretch that's held by the same notes is one finding.
- An open string takes no finger. A bow sounds only strings that are next to each other.
- A fingering is looked for that meets the limit on stopped strings, even one higher on the strings.
  A tied note on a stopped string counts for as long as it sounds. The finding names just the
  stopped notes, and isn't given for a chord that's unplayable even without that limit.
- A zither is plucked by two hands, or by one while the other presses strings. A tied note rings by
  itself on an open string, but keeps the pressing hand on a pressed one.
- An unplayable passage is explained on the instrument that comes closest to its notes, whatever its
  breath. If a note of a chord is out of reach by itself, the chord's fingering isn't judged until
  that's mended.
- An unplayable passage may hide a second problem until it's mended. In `F#5 r F5:13 r:1 F#5`, only
  the breath is named, and not the changes of flute.
- A shift helps if the whole part then has fewer unplayable passages or, for a demanding passage,
  fewer demanding spots and hurried changes. A shift that mends only some of a passage's unplayable
  notes is offered too, and says so, if there's time to take up its instrument. One that would leave
  the passage in conflict with a neighbor, and nothing else, isn't offered.
- A shift is judged with the moves into and out of its notes, and to the neighboring passages. The
  grade that it promises counts the moves into and within its passage.
- To mend a leap, as few notes move as possible, by the nearest octave that serves best, and down
  rather than up. They needn't be the notes that the finding names.
- Breath counts in whether a shift helps, so a long passage may be shifted to strings, and never
  from strings to a flute on which it's out of breath. A passage that's out of breath already, and
  that no shift to strings can save, still gets the shift that mends its notes.
- Among passages that conflict for want of time to change, a player of wind and strings isn't
  offered a shift that saves just one demanding spot in a passage with an unavoidable demanding
  breath, since it could get that passage left out.
- A comfortable passage gets a shift if that lets another be played, and `--problems` then shows it.
- The search for shifts may be slow in a long run of tied chords, and may miss a one-note shift
  there. Thousands of tempos may be slow too. The owner accepts these, as README.md states them.
- A tie has to lead straight to the same pitch, however that's spelled, with no breath mark between.
- A tempo with no note or rest between it and the next `part` line is refused, unless it's above the
  first part.
- Under `breath circular`, an `inhale` line does nothing, but a bad value in it is refused.
- A player has one part. Bar lines only number the bars, and a bar's length isn't checked.
- A part's first duration is one beat unless it's written. Octaves run from 0 to 9.
