# Notes

## Open questions
SPEC.md is a brief, so these were decided without the composer or the players.

- **What is a passage?** The music from one breath to the next. For a player with no breathing
  limit, it's the music from one rest or breath mark to the next.
- **Where may a wind player breathe?** Only in a rest that's long enough, or at a breath mark. The
  program never adds a breath between two notes.
- **What is demanding?** Each limit has a hard value and may have a comfortable one. A passage is
  demanding if it's within all the hard values, but past a comfortable one.
- **What does a flute's key mean?** The notes of that major scale are comfortable on it. The others
  need a half-covered hole, which is demanding, unless the player lists them as easy or missing.
- **Does speed make a passage harder?** Only through breaths and instrument changes. The brief has
  no limit on how fast fingers move or a hand shifts, so none is checked.

## Rules that must always hold
1. A passage is called playable only with an instrument and a fingering that meet every limit its
   player gave.
2. One string never sounds two notes at once.
3. Tied notes are one sound: one string, one instrument and one breath.
4. Durations are exact. Nothing is rounded, so a phrase that just meets a limit passes.
5. All the passages that are called playable can be played in one performance, with time for every
   change of instrument.
6. A passage is called unplayable only if there's no way to play it along with the others, and the
   notes responsible are named.
7. An octave shift is offered only if it really helps.
