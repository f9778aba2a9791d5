#!/bin/sh
# Adds the library to a new project as README.md says, and calls it from there.
set -eu
top=$(cd "$(dirname "$0")/.." && pwd)

stet new caller tool empty > /dev/null
cd caller
stet add "$top" orch/playable > /dev/null

# The example runs with only its imports changed.
sed 's|^import [/a-z]*|import orch/playable|' "$top/examples/library.stet" > src/main.stet
stet run > out
diff - out <<'END'
unplayable, lasting 1 1/2 s
wide_stretch(8, 4): [Bb2 at bar 1 beat 1, F#4 at bar 1 beat 1]
notes([[Move { sound: 1, octaves: -1 }]]) makes it comfortable
END
