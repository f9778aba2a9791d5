#!/bin/sh
# Grades leaps among a guqin's chords, where each note could take many strings and octaves.
set -eu
. "$(dirname "$0")/helpers.sh"

cat > players <<'END'
player Qin
  plucked guqin
    tuning C2 D2 F2 G2 A2 C3 D3
    frets 36
    span 5
    travel 30
END

# Reads the music, and checks how many of its passages are mended by lowering a D5.
expect_mends() {
  grade_in_ten_seconds "$1" Qin 120
  [ "$(grep -c 'try: D5 at [^,]* down [12] octaves*; .* comfortable on the guqin' out)" = "$2" ]
}

open='[C2 D2 F2 G2 A2 C3 D3]'
leap='E2:1/4 D5'
{ repeat 400 "$open:1 |"; echo "$leap"; } | expect_mends 'a leap after seven open strings' 1
{ repeat 5000 '[C2 G2 C3 D3]:1 |'; echo "$leap"; } | expect_mends 'a leap after four' 1
repeat 2000 "$open:1 $leap E2 r |" | expect_mends 'a leap in every passage' 2000

# Takes how many chords to draw, and how many strings each has. About half of the strings are open,
# and the rest are stopped close together.
draw_chords() {
  awk -v count="$1" -v size="$2" 'BEGIN {
    srand(1)
    split("36 38 41 43 45 48 50", tuning)
    split("C C# D Eb E F F# G G# A Bb B", names)
    for (i = 0; i < count; i++) {
      low = 1 + int(rand() * 12)
      notes = ""
      left = size
      for (string = 1; string <= 7; string++) {
        if (rand() * (8 - string) >= left) continue
        left--
        height = tuning[string] + (rand() < 0.5 ? 0 : low + int(rand() * 4))
        notes = notes " " names[height % 12 + 1] (int(height / 12) - 1)
      }
      print "[" notes "]:1 |"
    }
  }'
}

{ draw_chords 400 7; echo "$leap"; } | expect_mends 'a leap after drawn chords of seven notes' 1
{ draw_chords 2000 4; echo "$leap"; } | expect_mends 'a leap after drawn chords of four notes' 1
{ repeat 400 '[C2~ D2 F2 G2 A2 C3 D3]:1 |'; echo "C2 $leap"; } | expect_mends 'a leap after a drone' 1
{ repeat 400 "$open:1~ | $open"; echo "$leap"; } | expect_mends 'a leap after tied chords' 1
