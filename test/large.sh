#!/bin/sh
# Runs the built program, with its real vector instructions, on large inputs.
set -eu
. "$(dirname "$0")/common.sh"

# The whole list is the same from both searches. With no share to reach, only a better match for
# the same saying or name keeps one out, and a low score lets in many ties.
expect_plain_list --sample --count 10000 --per-word 10000 --min-score 50
[ "$(wc -l < plain)" -gt 9000 ]

# So is the list of double names, whether it's short, whole or held back by the shares.
for options in '' '-n 10000 --per-word 10000 --min-score 50' '-n 200' '--per-word 1 -n 999'; do
  expect_plain_list --double --sample $options
done

# The sample takes about 3 ms, and the plain search about 1.5 s.
run_within 2 --sample > out
[ "$(wc -l < out)" -eq 21 ]

# A huge word and a huge saying don't multiply each other's time.
awk 'BEGIN { for (i = 0; i < 5000; i++) printf "ba"; print ", knead" }' > words
awk 'BEGIN { for (i = 0; i < 100000; i++) printf "all you need is love "; print "" }' > sayings
run_within 20 --words words --sayings sayings > out
grep -q '^  100  All You Knead Is Love All You Need' out

# Nor do a huge saying's puns multiply each other's, whether or not they pair up.
run_within 20 --double knead loaf --sayings sayings > out
grep -q '^  100  All You Knead Is Love All You Knead Is Love All You Need' out
awk 'BEGIN { for (i = 0; i < 200000; i++) printf "ba"; print "" }' > sayings
code=0
run_within 20 --double bah --min-score 0 --sayings sayings 2> err || code=$?
[ $code -eq 1 ]
