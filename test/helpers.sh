# What the scripts that grade large parts share. They read it with `.`, and it isn't run by itself.

# Prints a line of music as many times as the first argument says.
repeat() {
  awk -v count="$1" -v music="$2" 'BEGIN { for (i = 0; i < count; i++) print music }'
}

# Grades the music on standard input, and writes the report to the file out. It takes what to call
# the part if it fails, and the part's player and tempo. The player is in the file players.
#
# The part gets ten seconds of processor time, since the scripts run side by side.
grade_in_ten_seconds() {
  { printf 'tempo %s\npart %s\n' "$3" "$2"; cat; } > score
  code=0
  (ulimit -t 10; exec "$PROGRAM" players score > out) || code=$?
  [ "$code" -le 1 ] || { echo "$1 took too long, or was refused: exit code $code"; exit 1; }
}
