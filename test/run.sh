#!/bin/sh
# Tests the output and exit codes of the built program, $PROGRAM. It runs in an empty folder.
set -eu

# Runs a command, saves what it prints in the files out and err, and checks its exit code.
expect_exit() {
  expected_code=$1
  shift
  code=0
  "$@" > out 2> err || code=$?
  if [ "$code" != "$expected_code" ]; then
    echo "$*: expected exit code $expected_code, but got $code: $(cat err)"
    exit 1
  fi
}

expect_text() {
  grep -qF -- "$2" "$1" || { echo "expected '$2' in $1, but got: $(cat "$1")"; exit 1; }
}

examples="$(dirname "$0")/../examples"
cp "$examples/kestrel.txt" notes

expect_exit 0 "$PROGRAM" notes
expect_text out 'shutter blades'

# The README shows this chart. After a change to the drawing, look at the new one and save it there.
expect_exit 0 "$PROGRAM" notes 'shutter blades' --chart chart.svg
expect_text out '25 steps, 18 screws, 4 turns (no order of these steps has fewer)'
cmp chart.svg "$examples/kestrel.svg"

ln -s notes link.svg
expect_exit 2 "$PROGRAM" notes shutter --chart link.svg
expect_text err 'would overwrite the notes'
cmp notes "$examples/kestrel.txt"

expect_exit 1 "$PROGRAM" notes bellows
expect_text err 'the notes have no "bellows"'

expect_exit 2 "$PROGRAM" missing
expect_text err 'no such file or folder'

expect_exit 0 "$PROGRAM" --help
expect_text out usage
