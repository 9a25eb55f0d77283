#!/bin/sh
# Sayings that come again and again never fill the list, but they mustn't keep anyone waiting.
set -eu
. "$(dirname "$0")/common.sh"

stock_words > words

# Each of these takes under a second.
expect_one_name() {
  run_within 8 -w words -s "$1" > out || { echo "$1: exit code $?"; exit 1; }
  [ "$(wc -l < out)" -eq 2 ]
  run_within 20 --double -w words -s "$1" > out || { echo "$1: exit code $?"; exit 1; }
  [ "$(wc -l < out)" -eq 2 ]
}

awk 'BEGIN { for (i = 1; i <= 1000000; i++) print i ". All you need is love" }' > numbered
expect_one_name numbered
grep -q '  1\. All you need is love$' out

# These lines are too long to be sifted.
awk '{ all = all $0 " " } END { for (i = 0; i < 2000; i++) print all }' "$stock/sayings.txt" > long
expect_one_name long

# These have the same letters but other pauses, so both have to be searched.
huge=$(head -n 300 long | tr -d '\n')
printf 'oh %s\noh, %s\n' "$huge" "$huge" > huge
expect_one_name huge
