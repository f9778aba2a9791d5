#!/bin/sh
# Grades arpeggios that are left to ring on a large zither.
set -eu
. "$(dirname "$0")/helpers.sh"

cat > players <<'END'
player Kong
  zither konghou
    tuning C2 D2 E2 F2 G2 A2 B2 C3 D3 E3 F3 G3 A3 B3 C4 D4 E4 F4 G4 A4 B4 C5 D5 E5 F5 G5 A5 B5 C6 D6 E6 F6 G6 A6 B6 C7
    press 3
    span 9 comfortable 7
END

# Reads a line of notes for each bar, ties them all to the bar's end, and grades the part.
grade_arpeggios() {
  awk '{
    tied = ""
    for (i = 1; i < NF; i++) printf "[%s]:1/4 ", tied = tied " " $i "~"
    print "[" $0 "] r |"
  }' | grade_in_ten_seconds "$1" Kong 120
}

c_major='C2 E2 G2 C3 E3 G3 C4 E4 G4 C5 E5 G5 C6 E6 G6'
for last in C7 Bb6; do
  repeat 100 "$c_major $last" | grade_arpeggios "C major up to $last"
  [ "$(head -n 1 out)" = 'Kong: 100 comfortable, 0 demanding, 0 unplayable' ]
done

# 50 different bars of 12 to 18 strings, drawn two or three apart. Every other bar ends on a sharp.
awk 'BEGIN {
  srand(1)
  for (bar = 0; bar < 50; bar++) {
    notes = ""
    for (string = int(rand() * 2); string < 35; string += 2 + (rand() < 0.3)) {
      notes = notes " " substr("CDEFGAB", string % 7 + 1, 1) (2 + int(string / 7))
    }
    if (bar % 2) sub(/[0-9]$/, "#&", notes)
    print notes
  }
}' | grade_arpeggios 'the drawn arpeggios'
[ "$(head -n 1 out)" = 'Kong: 50 comfortable, 0 demanding, 0 unplayable' ]

# A chord of 17 notes has to be explained as quickly, whether it's too wide or short of a string.
printf '%s\n' "$c_major C#2 Bb6" "C#2 ${c_major#C2} C7 Bb6" |
  grade_arpeggios 'the unplayable arpeggios'
[ "$(head -n 1 out)" = 'Kong: 0 comfortable, 0 demanding, 2 unplayable' ]
grep -q 'C2 at bar 1 beat 1, C#2 at bar 1 .*: these notes would have to share a string' out
grep -q 'C#2 at bar 2 beat 1, Bb6 at bar 2 .*: a stretch of 32; the limit is 9' out
