#!/bin/sh
# Runs the built program on long input that's full of possessives, quotes and terms with other
# endings.
set -eu
. "$(dirname "$0")/common.sh"

awk -v q="'" 'BEGIN {
  leads = split("|||a |an |" q "|‘|-", lead, "|")
  stems = split("place|prince|ice|iced|coffee|toffee|I|scream|cup|of|tea|tying|agree|see", stem, "|")
  tails = split("||||s|" q "s|’s|" q "|’", tail, "|")
  srand(1)
  for (line = 0; line < 110000; line++) {
    for (left = 4; left > 0; left--) {
      printf "%s%s", lead[1 + int(rand() * leads)], stem[1 + int(rand() * stems)]
      printf "%s%s", tail[1 + int(rand() * tails)], (left > 1 ? " " : "\n")
    }
  }
}' > sayings

echo 'plaice, quince, nice, tie, agreed, seed' > words
echo 'iced coffee, ice cream, cup of tea' > terms
for options in '' '-n 99999 --per-word 99999' '--double' '--double -n 99999 --per-word 99999'; do
  expect_plain_list -w words -w terms -s sayings --min-score 60 $options
done

# A huge saying has the term 100,000 times, and a pun on it only at its end.
awk 'BEGIN {
  for (i = 0; i < 100000; i++) printf "cups of tea "
  print "cup of sea"
}' > sayings
run_within 20 'cup of tea' -s sayings > out
grep -q 'Cups Of Tea Cup Of Tea  ' out
