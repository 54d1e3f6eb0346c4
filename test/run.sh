#!/bin/sh
# Plays the built program, $PROGRAM. It runs in an empty folder.
set -eu

expect_text() {
  grep -qF -- "$1" out || { echo "expected '$1', but got: $(tail -n 40 out)"; exit 1; }
}

printf 'beliefs\nwhy tape\nquit\n' | "$PROGRAM" > out
expect_text 'Tape measures tell the truth.'
expect_text 'Holds up:   height'

# A whole evening, to the best of the endings with the wall.
printf '%s\n' 3 1 'look door' 'look bench' 'look boat' 4 4 4 6 6 2 'look wall' 3 2 2 2 3 | "$PROGRAM" > out
expect_text 'THE END: For When L. Builds Something'

# Neither a very long line nor a very long evening stops the game.
{ head -c 20000000 /dev/zero | tr '\0' x; echo; yes beliefs | head -n 10000; echo goodnight; } | "$PROGRAM" > out
expect_text 'THE END: Somehow'

# Input that can't be read, here a folder, exits with 2 and says so.
status=0
"$PROGRAM" < . > out 2>&1 || status=$?
[ "$status" -eq 2 ] || { echo "expected exit code 2, but got $status"; exit 1; }
expect_text 'somehow: '
