#!/bin/sh
# Tries the built program, $PROGRAM, as a user would. It runs in an empty folder.
set -e

expect_text() {
  grep -qF -- "$2" "$1" || { echo "expected '$2' in $1, but got: $(cat "$1")"; exit 1; }
}

echo 'asdfghjkl;' | "$PROGRAM" > out
expect_text out 'A¹ deft² hill;³'

"$PROGRAM" --help > out
expect_text out usage

# Six kittens share one collection at once, and all are published.
for word in milk ham jam cod tuna cream; do
  echo "$word" | "$PROGRAM" litter.json > "$word.out" &
done
wait
echo /works | "$PROGRAM" litter.json > out
for title in Milk Ham Jam Cod Tuna Cream; do expect_text out "Ode to $title"; done

# One falls asleep on the keys, for longer than a terminal's line, while the editor has a theory.
line=$(awk 'BEGIN { for (i = 0; i < 400; i++) printf "sdfkljjjjj;weroiu %d vbn", i }')
echo "$line" | "$PROGRAM" litter.json > out
rebuilt=$(sed -n 's/^ \{0,1\}[0-9][0-9]*\. [A-Za-z]*\] ‹\(.*\)›$/\1/p' out | tr -d '\n')
[ "$rebuilt" = "$line" ] || { echo "the footnotes don't rebuild a long line"; exit 1; }
