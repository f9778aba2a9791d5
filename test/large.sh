#!/bin/sh
# Grades parts far longer than any concert's, and checks the totals.
set -eu
. "$(dirname "$0")/helpers.sh"
examples=$(dirname "$0")/../examples

# Writes a part that repeats a line of music, each time at one of 169 tempos.
write_part() {
  echo "part $1"
  repeat "$2" "$3" | awk '{ print "tempo " (40 + (NR - 1) % 169) " " $0 }'
}

{
  # 10,000 phrases, of which every other one has a note too low, with a change of flute before each.
  write_part Lin 5000 'D5:1/3 F#5 A5 B5:1/7 A5 F#5 E5 D5 B4 A4 r:16 C5:1/5 F5 G5 F4 C5 D5 r:16 |'
  # One passage of 40,000 chords.
  write_part Wang 10000 '[A2 D3 E3 A3]:1/4 [B2 F#3 B3] [D3~ A3] [D3 E4] |'
  write_part Zhao 20000 'D4:1/3 E4 F#4 |'
  # One note held under 20,000 others.
  write_part Chen 20000 '[D2~ A5]:1/4 |'
  echo D2
} > score

code=0
"$PROGRAM" "$examples/players.txt" score --fingerings > out || code=$?
[ "$code" = 1 ] || { echo "expected exit code 1, but got $code"; exit 1; }

cat > expected <<'END'
Lin: 5000 comfortable, 0 demanding, 5000 unplayable
Wang: 1 comfortable, 0 demanding, 0 unplayable
Zhao: 1 comfortable, 0 demanding, 0 unplayable
Chen: 1 comfortable, 0 demanding, 0 unplayable
END
grep '^[A-Z]' out | diff expected -
[ "$(grep -c 'try: F4 .* up 1 octave; the notes are then comfortable on the C dizi' out)" = 5000 ]

# A player of wind and strings, with 10,000 long passages and 5,000 that stop too many strings.
cat > players <<'END'
player Lin
  breath 12 comfortable 8
  inhale 1/2
  change 2
  wind dizi
    range A4..B6
  plucked pipa
    tuning A2 D3 E3 A3
    frets 30
    span 4
    stopped 1
END
write_part Lin 5000 'A4:50 r:8 F#6:50 r:8 [C4 E4]:1 r:8 |' > score
"$PROGRAM" players score > out || [ $? = 1 ]
[ "$(head -n 1 out)" = 'Lin: 5000 comfortable, 0 demanding, 10000 unplayable' ]
[ "$(grep -c 'try: the whole passage down 1 octave; .* comfortable on the pipa' out)" = 10000 ]
[ "$(grep -c 'try: E4 .* down 1 octave; .* comfortable on the pipa' out)" = 5000 ]

# One passage of 20,000 notes with a leap up and back in every bar.
cat > players <<'END'
player Wang
  plucked pipa
    tuning A2 D3 E3 A3
    frets 30
    span 4
    travel 40
END
repeat 2500 'B2:1/4 C3 D3 C3 A5 C3 E3 B2 |' | grade_in_ten_seconds 'the leaps' Wang 120
[ "$(grep -c 'the hand moves 17 frets in 1/8 s' out)" = 5000 ]
[ "$(grep 'try: .* comfortable on the pipa' out | grep -o 'A5 at [^,]* down 1 octave' | wc -l)" -eq 2500 ]

# 20,000 passages of one note, of which every fourth is too far from its neighbors.
repeat 5000 'B2:1/8 r C3 r A5 r C3 r |' | grade_in_ten_seconds 'the single notes' Wang 120
[ "$(head -n 1 out)" = 'Wang: 15000 comfortable, 0 demanding, 5000 unplayable' ]
[ "$(grep -c 'try: the whole passage down 1 octave; .* comfortable on the pipa$' out)" = 5000 ]

# Takes the breath, the time to inhale, a bar to play 5,000 times, how many marks that calls for and
# the longest phrase. The passage has 20,000 notes.
expect_marks() {
  printf 'player Lin\nbreath %s\ninhale %s\nwind dizi\nrange A4..B6\n' "$1" "$2" > players
  repeat 5000 "$3 |" | grade_in_ten_seconds 'the breaths' Lin 60
  [ "$(grep "try: breathe .* is then $5 s\$" out | grep -o ' at bar ' | wc -l)" -eq "$4" ]
}

expect_marks '12 comfortable 8' 1/2 'D5:1 E5 F#5 A5' 2499 8
# A mark before every note, and only for the hard limit.
expect_marks '12 comfortable 8' 1/2 'D5:9 E5 F#5 A5' 19999 9
# 8,000 notes fit in a breath, and a mark can follow any of them.
expect_marks '12 comfortable 8' 1/2000 'D5:1/1000 E5 F#5 A5' 2 8
