tempo 60

part Lin
  A4:1 B4:1/2 D5 E5:1/3 F#5 A5 B5:1 | A5:3 r:1 |
  C5:1 F5 G5 r | r:4 |
  D5:4~ | D5~ | D5:2 E5 | F#5:3 r:1 |

part Wang
  [A2 D3 E3 A3]:2 B3:1/2 D4 E4:1 | r:2 [Bb2 F#4] |

part Zhao
  D4:1 B3 D4 E4 | A4:4 |
