#!/bin/sh
# Plays the built program, $PROGRAM, and compares all that it prints with the owner's cases.
#
# A case is the transcript of one run. A line that begins with ">" is typed, and the rest is printed.
set -eu
cases=$(dirname "$0")/cases

# check TRANSCRIPT [ARGUMENT...]
check() {
  transcript=$1
  shift
  sed -n 's/^> \{0,1\}//p' "$transcript" > typed
  grep -v '^>' "$transcript" > expected
  "$PROGRAM" "$@" < typed > printed && diff expected printed || {
    echo "failed: $transcript"
    exit 1
  }
}

for transcript in "$cases"/*/*.txt; do check "$transcript"; done

# The runs in each of these folders share one notebook, in order. It begins as the folder's
# lyle.notes, or is missing if there's none.
for folder in "$cases"/notebook/*/; do
  rm -f lyle.notes
  if [ -e "$folder/lyle.notes" ]; then cp "$folder/lyle.notes" .; fi
  for transcript in "$folder"*.txt; do check "$transcript" --notebook lyle.notes; done
done
