#!/bin/sh
# Tries the built program, $PROGRAM, as a user would. It runs in an empty folder.
set -e

expect_text() {
  grep -qF -- "$2" "$1" || { echo "expected '$2' in $1, but got: $(cat "$1")"; exit 1; }
}

echo 'asdfghjkl;' | "$PROGRAM" > out
expect_text out 'A¹ deft² hill;³'

"$PROGRAM" --help > out
expect_text out usage
