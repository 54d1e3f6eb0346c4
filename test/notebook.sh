#!/bin/sh
# Gives the built program, $PROGRAM, files that it has to refuse, and very large notebooks.
set -eu

check_refused() {
  status=0
  echo 1 | "$PROGRAM" --notebook "$1" > out 2> err || status=$?
  if [ "$status" -ne 2 ] || [ -s out ] || ! grep -qF -- "$1" err; then
    echo "expected $1 to be refused, but got $status: $(cat out err)"
    exit 1
  fi
}

printf 'Dear Ray,\nSix pounds two.\n' > letter.txt
check_refused letter.txt
printf 'Dear Ray,\nSix pounds two.\n' | cmp - letter.txt
check_refused nowhere/lyle.notes

# Nor is anything read that could keep the game waiting, or couldn't keep a notebook.
mkdir folder
mkfifo pipe
for name in folder pipe /dev/zero /dev/null; do check_refused "$name"; done

# There's no limit on marks. These are all past the door.
{
  printf '%s\n' 3 1 'look door' 4 'look bench' 4 'look boat' 4 6 6 2
  seq -f 'mark m%g' 500
} | "$PROGRAM" --notebook many.notes > out
printf 'restart\nback m500\n2\ngoodnight\n' | "$PROGRAM" --notebook many.notes > out
grep -qF 'THE END: Inland Waters' out

# Compliments don't keep a notebook from opening at once, whether marks share one or not.
{
  for first in $(seq 8); do
    for second in $(seq 7); do
      printf '%s\n' "$first" "$second" 'praise sums' "mark s$first$second" restart
    done
  done
  printf '%s\n' 2 1 'praise sums'
  seq -f 'mark m%g' 500
} | "$PROGRAM" --notebook praised.notes > out
printf 'restart\nback m500\nwhy sums\n' | timeout 10 "$PROGRAM" --notebook praised.notes > out
grep -qF 'Cherished:  34' out
