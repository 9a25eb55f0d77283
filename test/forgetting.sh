#!/bin/sh
# Compares whole lists with the plain ones, on sayings that make a core's vocabulary fill up and
# forget its tokens several times.
set -eu
. "$(dirname "$0")/common.sh"

# Each line has two tokens that no other line has, out of the 65,535 that a vocabulary holds. Among
# them are a few that come again and again, and so have to be learned anew, with other numbers. Some
# of those only match as a pair, and some aren't simple.
awk 'function spelled(n,    text) {
  for (text = ""; n > 0; n = int(n / 20)) text = text piece[n % 20 + 1]
  return text
}
BEGIN {
  split("b d f k l m n p r s t v a e i o u ee oo é", piece, " ")
  count = split("need|love|flower|car pit|car ’ pit|nééd|LÖVE|interflowering|so|dead", old, "|")
  srand(1)
  for (line = 1; line <= 120000; line++) {
    again = rand() < 0.05 ? old[1 + int(rand() * count)] " " : ""
    print spelled(2 * line), again spelled(2 * line + 1)
  }
}' > sayings
[ "$(tr ' ' '\n' < sayings | LC_ALL=C sort -u | wc -l)" -gt 200000 ]

# One core meets every token, and so forgets more often than each of several does.
compare() {
  expect_plain_list "$@"
  STET_CORES=1 "$PROGRAM" "$@" | cmp - plain
}

# The first list never fills, so every line counts. The others lower the ceilings on the way.
words='knead loaf flour karpet bread'
compare $words -s sayings -n 1000000 --per-word 1000000
[ "$(wc -l < plain)" -gt 5000 ]
compare $words -s sayings -n 3000
compare $words -s sayings -n 3000 --per-word 400

# A vocabulary also forgets once it holds a million partial matches, which takes far fewer tokens if
# there are many words and any score will do.
stock_words > words
tail -n 10000 sayings > part
compare -w words -s part -n 1000000 --per-word 1000000 --min-score 0
