#!/bin/sh
# Tries the built program, $PROGRAM, as a user would. It runs in an empty folder.
set -e

expect_text() {
  grep -qF -- "$2" "$1" || { echo "expected '$2' in $1, but got: $(cat "$1")"; exit 1; }
}

expect_rebuilt() {
  echo "$1" | "$PROGRAM" litter.json > out
  rebuilt=$(sed -n 's/^ \{0,1\}[0-9][0-9]*\. [A-Za-z]*\] ‹\(.*\)›$/\1/p' out | tr -d '\n')
  [ "$rebuilt" = "$1" ] || { echo "the footnotes don't rebuild a long line"; exit 1; }
}

echo 'asdfghjkl;' | "$PROGRAM" > out
expect_text out 'A¹ deft² hill;³'

"$PROGRAM" --help > out
expect_text out usage

# However long one lies on a key, the page is narrow, and /original has every repeat.
held=$(awk 'BEGIN { printf "i doz"; for (i = 1; i < 100000; i++) printf "z"; printf "e" }')
echo "$held" | "$PROGRAM" held.json > out
expect_text out 'doze] ‹doz×100000e›'
expect_text out 'I omit ‹z×99999›'
[ "$(wc -c < out)" -lt 400 ] || { echo "a held key takes a long page"; exit 1; }
[ "$(echo /original 1 | "$PROGRAM" held.json)" = "‹$held›" ] || { echo "a held key is lost"; exit 1; }

# Six kittens share one collection at once, and all are published.
for word in milk ham jam cod tuna cream; do
  echo "$word" | "$PROGRAM" litter.json > "$word.out" &
done
wait
echo /works | "$PROGRAM" litter.json > out
for title in Milk Ham Jam Cod Tuna Cream; do expect_text out "Ode to $title"; done

# One falls asleep on the keys, for longer than a terminal's line, while the editor has a theory.
line=$(awk 'BEGIN { for (i = 0; i < 400; i++) printf "sdfkljjjjj;weroiu %d vbn", i }')
expect_rebuilt "$line"

# Six people teach him at once, and he learns every word.
for name in miso mummy daddy granny bo ada; do
  echo "/teach name $name" | "$PROGRAM" litter.json > "$name.out" &
done
wait
echo /words | "$PROGRAM" litter.json > out
for name in miso mummy daddy granny bo ada; do expect_text out "name $name"; done

# The nap again, with the dictionary full of what's slowest to search, the longest adjectives.
awk 'BEGIN {
  for (i = 0; i < 195; i++) printf "/teach adjective sdfkljweroiuvbnsdf%c%c\n", 97 + i / 26, 97 + i % 26
}' | "$PROGRAM" litter.json > out
expect_text out 'My dictionary is full.'
expect_rebuilt "$line"
