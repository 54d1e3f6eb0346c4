#!/bin/sh
# Plays the built program, $PROGRAM, and compares all that it prints with the owner's cases.
set -eu
cases=$(dirname "$0")/cases

# check NAME INPUT [ARGUMENT...]
check() {
  name=$1 input=$2
  shift 2
  printf "$input" | "$PROGRAM" "$@" > out
  diff "$cases/$name.txt" out
}

check_refused() {
  status=0
  echo 1 | "$PROGRAM" --notebook "$1" > out 2> err || status=$?
  if [ "$status" -ne 2 ] || [ -s out ] || ! grep -qF -- "$1" err; then
    echo "expected $1 to be refused, but got $status: $(cat out err)"
    exit 1
  fi
}

check after_an_ending 'back door\ngoodnight\n1\n\nlook door\nhint\nmark late\ngoodnight\nrestart\ngoodnight\nendings\nclue 14\nquit\nendings\n'
check marks '1\n1\nmark Quiz\nmark door\nmark two words\nmark\nlook door\n1\nmark 2nd\nwhy tape\nback QUIZ\nwhy tape\nback nowhere\nrestart\nback 2nd\nwhy tape\n'
check first_run '1\n1\n1\nlook bench\n' --notebook lyle.notes
check second_run '1\nrestart\n3\n1\nlook door\n4\nlook bench\n4\nlook boat\n4\n6\n6\n2\n2\ngoodnight\n' --notebook lyle.notes
check third_run 'back\nback door\nlook wall\n3\n2\n2\n2\n3\nendings\nquit\n' --notebook lyle.notes
: > lyle.notes
check empty_file 'back\nclue\nquit\n' --notebook lyle.notes
check full_stops '1.\nwhy tape?\nlook door.\npraise house!\nmark Quiz.\n1 ?! \nback quiz...\n.\n1.5\ngoodnight!\nendings?\n'

check praise_once 'praise house\nbeliefs\nwhy house\npraise dance\npraise house\npraise\n'
check praise_let_go_by 'praise\npraise boat\npraise wider\n1\n1\n1\npraise tape\npraise height\n  PRAISE the  Dance \nbeliefs\n'
check praise_and_marks 'mark a\npraise house\nmark b\nback a\nwhy house\npraise whole\nback b\nwhy whole\nwhy house\npraise whole\nrestart\npraise whole\ngoodnight\npraise house\nrestart\ngoodnight\npraise house\n'

# A compliment may make two figures equal, at once or later.
check praise_sums '1\n1\n4\npraise sums\n1\n'
check praise_neighbor '3\n3\npraise neighbor\n1\n'
check praise_dry '3\n1\nlook door\n4\nlook bench\n4\nlook boat\n4\n6\n6\n2\npraise dry\n2\n2\n2\nbeliefs\n'
check praise_cat '6\n2\n1\npraise cat\npraise tape\nwhy tape\n'
check equals_first_run 'praise oak\nbeliefs\n2\n1\n3\n3\n3\n6\n3\n3\n3\nmark even\n' --notebook equals.notes
check equals_second_run '3\nbeliefs\nback even\n3\npraise fit\n' --notebook equals.notes

# This notebook was written before there were compliments.
cp "$cases/before_praise.notes" older.notes
check praise_first_run 'look wall\n3\nmark beam\npraise house\n2\n2\n' --notebook older.notes
check praise_second_run 'why house\npraise dance\nback beam\n2\n2\npraise house\npraise stuck\n' --notebook older.notes
check praise_third_run 'praise whole\nwhy stuck\nback door\nwhy stuck\npraise whole\n' --notebook older.notes

# A notebook that was laid out some other way hasn't changed since it was read.
cp "$cases/reformatted.notes" reformatted.notes
check reformatted '1\nmark two\nendings\n' --notebook reformatted.notes

printf 'Dear Ray,\nSix pounds two.\n' > letter.txt
check_refused letter.txt
printf 'Dear Ray,\nSix pounds two.\n' | cmp - letter.txt
check_refused nowhere/lyle.notes

# Nor is anything read that could keep the game waiting, or couldn't keep a notebook.
mkdir folder
mkfifo pipe
for name in folder pipe /dev/zero /dev/null; do check_refused "$name"; done

# There's no limit on marks. These are all past the door.
{
  printf '%s\n' 3 1 'look door' 4 'look bench' 4 'look boat' 4 6 6 2
  seq -f 'mark m%g' 500
} | "$PROGRAM" --notebook many.notes > out
printf 'restart\nback m500\n2\ngoodnight\n' | "$PROGRAM" --notebook many.notes > out
grep -qF 'THE END: Inland Waters' out

# Compliments don't keep a notebook from opening at once, whether marks share one or not.
{
  for first in $(seq 8); do
    for second in $(seq 7); do
      printf '%s\n' "$first" "$second" 'praise sums' "mark s$first$second" restart
    done
  done
  printf '%s\n' 2 1 'praise sums'
  seq -f 'mark m%g' 500
} | "$PROGRAM" --notebook praised.notes > out
printf 'restart\nback m500\nwhy sums\n' | timeout 10 "$PROGRAM" --notebook praised.notes > out
grep -qF 'Cherished:  34' out
