tempo 60

part Lin
  A4:1 B4 D5 r | C5:2 D5:1 r | D5:4 | E5 | F#5 | A5:3 r:1 |

part Wang
  A2:1 D3 E3 r | [Bb2 F#4]:4 |
