#!/bin/sh
# Runs the built program on long input that's full of articles, and of near misses for them.
set -eu
. "$(dirname "$0")/common.sh"

awk 'BEGIN {
  leads = split("a |an |AN |x-a |x-an |a-|an, |so ", lead, "|")
  stems = split("ice|nice|leg|legs|eye|ordeal|no whole|floor|tower|moo", stem, "|")
  srand(1)
  for (line = 0; line < 110000; line++) {
    for (left = 3; left > 0; left--) {
      printf "%s%s%s", lead[1 + int(rand() * leads)], stem[1 + int(rand() * stems)], (left > 1 ? " " : "\n")
    }
  }
}' > sayings

words='ice nice egg rye eel ow hole flora hour'
for options in '' '-n 99999 --per-word 99999' '--double' '--double -n 99999 --per-word 99999'; do
  expect_plain_list $words -s sayings --min-score 45 $options
done

# Every line has to be searched, to find that "A Nice" would only give it back. It takes about 1 s.
awk 'BEGIN {
  count = split("bob go for moo top pop rob lob mob fog log hog boo goo woo", word, " ")
  srand(1)
  for (line = 0; line < 1000000; line++) {
    printf "an ice"
    for (left = 6; left > 0; left--) printf " %s", word[1 + int(rand() * count)]
    print ""
  }
  print "an rice"
}' > sayings
run_within 20 nice -s sayings > out
[ "$(wc -l < out)" -eq 2 ]
grep -q '  A Nice  *an rice$' out

# A huge saying's articles, and the marks and spaces around them, don't multiply each other's time.
awk 'BEGIN {
  for (i = 0; i < 500000; i++) printf "-"
  printf "a"
  for (i = 0; i < 500000; i++) printf " "
  for (i = 0; i < 100000; i++) printf "leg an eye a "
  print ""
}' > sayings
run_within 20 --double egg rye -s sayings > out
grep -q -- '-An  *Egg An Eye An Egg An Eye A Leg' out
