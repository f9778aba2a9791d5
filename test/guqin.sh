#!/bin/sh
# Grades leaps among a guqin's chords, where each note could take many strings and octaves. Each
# part gets ten seconds.
set -eu

cat > players <<'END'
player Qin
  plucked guqin
    tuning C2 D2 F2 G2 A2 C3 D3
    frets 36
    span 5
    travel 30
END

repeat() {
  awk -v count="$1" -v music="$2" 'BEGIN { for (i = 0; i < count; i++) print music }'
}

# Reads the music, and checks how many of its passages are mended by lowering a D5.
expect_mends() {
  { printf 'tempo 120\npart Qin\n'; cat; } > score
  timeout 10 "$PROGRAM" players score > out || [ $? = 1 ] || { echo "$1 took too long"; exit 1; }
  [ "$(grep -c 'try: D5 at [^,]* down [12] octaves*; .* comfortable on the guqin' out)" = "$2" ]
}

open='[C2 D2 F2 G2 A2 C3 D3]'
leap='E2:1/4 D5'
{ repeat 400 "$open:1 |"; echo "$leap"; } | expect_mends 'a leap after seven open strings' 1
{ repeat 5000 '[C2 G2 C3 D3]:1 |'; echo "$leap"; } | expect_mends 'a leap after four' 1
repeat 2000 "$open:1 $leap E2 r |" | expect_mends 'a leap in every passage' 2000
