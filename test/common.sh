# What the scripts share. It has no #! line, so it isn't run by itself.

stock=$(dirname "$0")/../stock

# Prints the built-in words of every trade.
stock_words() {
  for file in "$stock"/*.txt; do
    [ "$file" = "$stock/sayings.txt" ] || cat "$file"
  done
}

# Checks that both searches give a list with these arguments, and that it's the same one. It's left
# in the file named plain.
expect_plain_list() {
  "$PROGRAM" "$@" --plain > plain
  "$PROGRAM" "$@" > fast
  cmp fast plain || { echo "the lists differ for: $*"; exit 1; }
}

# Runs the program with a limit on its seconds, and says so if it's over. The limits are for the
# optimized build of `stet test --thorough --scripts`. Without --thorough, one may be missed.
run_within() {
  seconds=$1
  shift
  status=0
  timeout "$seconds" "$PROGRAM" "$@" || status=$?
  [ $status -ne 124 ] || echo "it took over $seconds s for: $*" >&2
  return $status
}
