// What each player says they can do. Times are in seconds.

player Lin
  breath 12 comfortable 8
  inhale 1/2
  change 2 comfortable 4
  wind D dizi
    key D
    range A4..B6 comfortable A4..E6
    missing F Bb
  wind C dizi
    key C
    range G4..A6 comfortable G4..D6
    missing F# G#

player Wang
  plucked pipa
    tuning A2 D3 E3 A3
    frets 30
    span 4 comfortable 3

player Zhao
  bowed erhu
    tuning D4 A4
    frets 29
    range D4..D7 comfortable D4..A6
    chord 1

player Chen
  zither guzheng
    tuning D2 E2 F#2 A2 B2 D3 E3 F#3 A3 B3 D4 E4 F#4 A4 B4 D5 E5 F#5 A5 B5 D6
    press 3
    span 7 comfortable 5
