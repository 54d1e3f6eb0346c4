#!/bin/sh
# Plays the built program, $PROGRAM. It runs in an empty folder.
set -eu

expect_text() {
  grep -qF -- "$1" out || { echo "expected '$1', but got: $(cat out)"; exit 1; }
}

printf 'beliefs\nwhy tape\nquit\n' | "$PROGRAM" > out
expect_text 'Tape measures tell the truth.'
expect_text 'Holds up:   height'
