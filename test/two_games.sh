#!/bin/sh
# Plays the built program, $PROGRAM, several times at once on one notebook.
set -eu

fail() { echo "$*"; exit 1; }

# Waits until each of these files has a game's first page in it.
await() {
  for out in "$@"; do
    timeout 60 sh -c 'until grep -qs "Type a number" "$0"; do sleep 0.01; done' "$out"
  done
}

# Opens a game, which is typed LINE once the file `go` is there. It leaves NAME.out, NAME.err and
# NAME.status.
# open_game NAME LINE
open_game() {
  { timeout 60 sh -c 'until [ -e go ]; do sleep 0.001; done'; echo "$2"; } | {
    status=0
    "$PROGRAM" --notebook lyle.notes > "$1.out" 2> "$1.err" || status=$?
    echo "$status" > "$1.status"
  } &
}

has_stopped() {
  [ "$(cat "$1.status")" -eq 2 ] && grep -q 'lyle.notes.*has changed' "$1.err" &&
    ! grep -q 'THE END\|Marked' "$1.out"
}

# Four games begin a notebook together, and then save together.
for round in $(seq 20); do
  mkdir "round$round"
  cd "round$round"
  open_game a goodnight
  open_game b goodnight
  open_game c 'mark c'
  open_game d 'mark d'
  await a.out b.out c.out d.out
  touch go
  wait

  answered=$(for game in a b c d; do has_stopped "$game" || echo "$game"; done)
  case $answered in
    a | b) kept='1. Somehow' ;;
    c | d) kept="You could go back to: $answered." ;;
    *) fail "expected one game to be answered, but got: $answered $(cat ./*.err)" ;;
  esac

  [ "$(cat "$answered.status")" -eq 0 ] || fail "game $answered failed: $(cat "$answered.err")"
  printf 'endings\nback\n' | "$PROGRAM" --notebook lyle.notes > later
  grep -qF "$kept" later || fail "game $answered was answered, but its line was lost"
  cd ..
done

# A file in the notebook's place may be too large to read.
open_game large goodnight
await large.out
truncate -s 100G lyle.notes
touch go
wait
has_stopped large || fail "expected the game to stop, but got: $(cat large.err)"
[ "$(wc -c < lyle.notes)" -eq 107374182400 ] || fail 'the large file was overwritten'
rm lyle.notes
