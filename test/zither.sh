#!/bin/sh
# Grades arpeggios that are left to ring on a large zither. Each part gets ten seconds.
set -eu

cat > players <<'END'
player Kong
  zither konghou
    tuning C2 D2 E2 F2 G2 A2 B2 C3 D3 E3 F3 G3 A3 B3 C4 D4 E4 F4 G4 A4 B4 C5 D5 E5 F5 G5 A5 B5 C6 D6 E6 F6 G6 A6 B6 C7
    press 3
    span 9 comfortable 7
END

# Reads a line of notes for each bar, ties them all to the bar's end, and grades the part.
grade_arpeggios() {
  awk 'BEGIN { print "tempo 120\npart Kong" } {
    tied = ""
    for (i = 1; i < NF; i++) printf "[%s]:1/4 ", tied = tied " " $i "~"
    print "[" $0 "] r |"
  }' > score
  timeout 10 "$PROGRAM" players score > out || [ $? = 1 ] || { echo "$1 took too long"; exit 1; }
}

c_major='C2 E2 G2 C3 E3 G3 C4 E4 G4 C5 E5 G5 C6 E6 G6'
for last in C7 Bb6; do
  awk -v notes="$c_major $last" 'BEGIN { for (i = 0; i < 100; i++) print notes }' |
    grade_arpeggios "C major up to $last"
  [ "$(head -n 1 out)" = 'Kong: 100 comfortable, 0 demanding, 0 unplayable' ]
done
