player Lin
  breath 12 comfortable 8     // seconds in one breath
  inhale 1/2                  // seconds to draw the next
  wind dizi
    key D
    range A4..B6

player Wang
  plucked pipa
    tuning A2 D3 E3 A3
    frets 30
    span 4 comfortable 3      // frets under one hand
