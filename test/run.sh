#!/bin/sh
# Tests the output and exit codes of the built program, $PROGRAM. It runs in an empty folder.
set -eu
examples=$(dirname "$0")/../examples

# Runs a command, saves what it prints in the files out and err, and checks its exit code.
expect_exit() {
  expected_code=$1
  shift
  code=0
  "$@" > out 2> err || code=$?
  if [ "$code" != "$expected_code" ]; then
    echo "$*: expected exit code $expected_code, but got $code: $(cat err)"
    exit 1
  fi
}

expect_text() {
  grep -qF -- "$2" "$1" || { echo "expected '$2' in $1, but got: $(cat "$1")"; exit 1; }
}

expect_exit 1 "$PROGRAM" "$examples/players.txt" "$examples/score.txt"
diff "$examples/report.txt" out

# README.md's first three blocks of text are its example's two files and their report.
readme_block() {
  awk -v wanted="$1" '/^```/ { fences++; next } fences == 2 * wanted - 1' "$examples/../README.md"
}

readme_block 1 | diff - "$examples/first/players.txt"
readme_block 2 | diff - "$examples/first/score.txt"
expect_exit 1 "$PROGRAM" "$examples/first/players.txt" "$examples/first/score.txt"
readme_block 3 | diff - out

printf 'tempo 60\npart Zhao\nD4 E4\n' > easy
expect_exit 0 "$PROGRAM" "$examples/players.txt" easy
expect_text out COMFORTABLE

expect_exit 2 "$PROGRAM" "$examples/players.txt" missing
expect_text err 'no such file or folder'

if [ -w /dev/full ]; then
  expect_exit 3 sh -c '"$0" "$1" easy > /dev/full' "$PROGRAM" "$examples/players.txt"
  expect_text err 'the output is incomplete'
fi

expect_exit 0 "$PROGRAM" --help
expect_text out usage
