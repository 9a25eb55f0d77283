// Why there's only one list of double names.
part of doubles_model

// After the same start, nothing there rules the second list's next pair out. So the first has that
// pair next too, or a better one.
proof fn next_is_no_later(
  a: [Double],
  b: [Double],
  n: Int,
  words: [Word],
  sayings: Map<Size, Prospect>,
  request: Request,
) {
  require 0 <= n <= a.size, n < b.size, a[..n] == b[..n]
  require is_the_list(a, words, sayings, request), is_varied(b, words, sayings, request)

  spec next = b[n].pair
  claim n < a.size and rank_of(a[n].pair, words) <= rank_of(next, words)

  if n == a.size or rank_of(a[n].pair, words) > rank_of(next, words) {
    has_room_for(next.left.word, a, b, n, words, request)
    has_room_for(next.right.word, a, b, n, words, request)
  }
}

proof fn has_room_for(
  word: Int,
  a: [Double],
  b: [Double],
  n: Int,
  words: [Word],
  request: Request,
) {
  require 0 <= n <= a.size, n < b.size <= request.count, a[..n] == b[..n]
  require has_word(b[n].pair, word), uses_of(word, b) <= request.per_word

  spec rank = rank_of(b[n].pair, words)

  require every i in n..a.size { rank_of(a[i].pair, words) > rank }

  claim not is_full_at(rank, word, a, words, request)

  prove uses_of(word, b[..n]) < uses_of(word, b)
  prove if every chosen in a {
    not has_word(chosen.pair, word) or rank_of(chosen.pair, words) <= rank
  } {
    uses_of(word, a[n..]) == 0 and uses_of(word, a) == uses_of(word, a[..n])
  }
}

proof fn lists_start_alike(
  a: [Double],
  b: [Double],
  n: Int,
  words: [Word],
  sayings: Map<Size, Prospect>,
  request: Request,
) {
  require 0 <= n <= min(a.size, b.size)
  require is_the_list(a, words, sayings, request), is_the_list(b, words, sayings, request)
  decreases n
  claim a[..n] == b[..n]

  if n > 0 {
    lists_start_alike(a, b, n - 1, words, sayings, request)
    next_is_no_later(a, b, n - 1, words, sayings, request)
    next_is_no_later(b, a, n - 1, words, sayings, request)
    same_rank_same_name(a[n - 1], b[n - 1], words, sayings)
  }
}

proof fn same_rank_same_name(a: Double, b: Double, words: [Word], sayings: Map<Size, Prospect>) {
  require is_well_made(a, words, sayings), is_well_made(b, words, sayings)
  require rank_of(a.pair, words) == rank_of(b.pair, words)
  claim a == b
}
