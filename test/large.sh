#!/bin/sh
# Runs the built program, with its real vector instructions, on large inputs.
set -eu

# The whole list is the same from both searches. With no share to reach, only a better match for
# the same saying or name keeps one out, and a low score lets in many ties.
options='--sample --count 10000 --per-word 10000 --min-score 50'
"$PROGRAM" $options > fast
"$PROGRAM" $options --plain > plain
cmp fast plain
[ "$(wc -l < fast)" -gt 9000 ]

# So is the list of double names, whether it's short, whole or held back by the shares.
for options in '' '-n 10000 --per-word 10000 --min-score 50' '-n 200' '--per-word 1 -n 999'; do
  "$PROGRAM" --double --sample $options --plain > plain
  "$PROGRAM" --double --sample $options | cmp - plain
done

# The sample takes about 3 ms, and the plain search about 1.5 s.
timeout 2 "$PROGRAM" --sample > out
[ "$(wc -l < out)" -eq 21 ]

# A huge word and a huge saying don't multiply each other's time.
awk 'BEGIN { for (i = 0; i < 5000; i++) printf "ba"; print ", knead" }' > words
awk 'BEGIN { for (i = 0; i < 100000; i++) printf "all you need is love "; print "" }' > sayings
timeout 20 "$PROGRAM" --words words --sayings sayings > out
grep -q '^  100  All You Knead Is Love All You Need' out

# Nor do a huge saying's puns multiply each other's, whether or not they pair up.
timeout 20 "$PROGRAM" --double knead loaf --sayings sayings > out
grep -q '^  100  All You Knead Is Love All You Knead Is Love All You Need' out
awk 'BEGIN { for (i = 0; i < 200000; i++) printf "ba"; print "" }' > sayings
code=0
timeout 20 "$PROGRAM" --double bah --min-score 0 --sayings sayings 2> err || code=$?
[ $code -eq 1 ]
