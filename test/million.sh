#!/bin/sh
# Runs the built program on a million sayings, with real threads.
set -eu
. "$(dirname "$0")/common.sh"

stock_words > words

# Each line has three to ten words from the stock's sayings, which often follow on as they do there.
awk '{ for (i = 1; i <= NF; i++) word[count++] = $i }
END {
  srand(1)
  for (line = 0; line < 1000000; line++) {
    for (left = 3 + int(rand() * 8); left > 0; left--) {
      at = rand() < 0.5 ? (at + 1) % count : int(rand() * count)
      printf "%s%s", word[at], (left > 1 ? " " : "\n")
    }
  }
}' "$stock/sayings.txt" > sayings

# It takes about 10 ms, where searching every line takes seconds. The list doesn't depend on the
# number of cores, or on how the sayings come in.
for count in 20 200; do
  run_within 2 -w words -s sayings -n $count > out
  [ "$(wc -l < out)" -eq $((count + 1)) ]
  STET_CORES=1 "$PROGRAM" -w words -s sayings -n $count | cmp - out
  "$PROGRAM" -w words -s - -n $count < sayings | cmp - out
  cat sayings | "$PROGRAM" -w words -s - -n $count | cmp - out
done

# Double names take about 30 ms, and half a second for 200, where searching every line takes 12 s.
for count in 20 200; do
  run_within 10 --double -w words -s sayings -n $count > out
  [ "$(wc -l < out)" -eq $((count + 1)) ]
  cat sayings | STET_CORES=1 "$PROGRAM" --double -w words -s - -n $count | cmp - out
done

# Here each saying has thousands of puns.
run_within 10 --double -w words -s sayings --min-score 0 > out
[ "$(wc -l < out)" -eq 21 ]

# A part that's large enough for three cores gives the plain list.
head -n 110000 sayings > part
head -n 1 "$stock/baker.txt" > few
for options in '-n 5' '-n 200 --per-word 30' '--double' '--double -n 200 --per-word 9'; do
  expect_plain_list -w few -s part $options
done

# A bad byte is noticed even after the list can no longer change.
printf '\351' >> sayings
code=0
"$PROGRAM" knead -n 1 -s sayings 2> err || code=$?
[ $code -eq 2 ]
grep -q "isn't UTF-8" err
