Lin: 1 comfortable, 0 demanding, 2 unplayable
  bar 1 beat 1 to bar 2 beat 1: COMFORTABLE (D dizi)
  bar 3 beat 1 to bar 3 beat 3: UNPLAYABLE (C dizi)
    unplayable: F5 at bar 3 beat 2: 1 s to change from D dizi to C dizi; the limit is 2 s
  bar 5 beat 1 to bar 8 beat 1: UNPLAYABLE (D dizi)
    unplayable: F#5 at bar 8 beat 1: short of breath in a phrase of 15 s; the limit is 12 s
    try: breathe before F#5 at bar 8 beat 1; the longest phrase is then 12 s

Wang: 1 comfortable, 0 demanding, 1 unplayable
  bar 1 beat 1 to bar 1 beat 4: COMFORTABLE (pipa)
  bar 2 beat 3: UNPLAYABLE (pipa)
    unplayable: Bb2 F#4 at bar 2 beat 3: a stretch of 8; the limit is 4
    try: F#4 at bar 2 beat 3 down 1 octave; the notes are then comfortable on the pipa

Zhao: 0 comfortable, 0 demanding, 1 unplayable
  bar 1 beat 1 to bar 2 beat 1: UNPLAYABLE (erhu)
    unplayable: B3 at bar 1 beat 2: out of range; the limit is D4..D7
    try: B3 at bar 1 beat 2 up 1 octave; the notes are then comfortable on the erhu
    try: the whole passage up 1 octave; the notes are then comfortable on the erhu
