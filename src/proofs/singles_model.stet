// Why there's only one list.
part of singles_model

// After the same start, nothing there rules the second list's next match out. So the first has that
// match next too, or a better one.
proof fn next_is_no_later(
  a: [Single],
  b: [Single],
  n: Int,
  words: [Word],
  sayings: Map<Size, Phrase>,
  request: Request,
) {
  require 0 <= n <= a.size, n < b.size, a[..n] == b[..n]
  require is_varied(a, words, sayings, request), is_varied(b, words, sayings, request)
  require accounts_for_all(b, a, words, sayings, request)
  claim n < a.size and is_ahead(a[n], b[n].found, words)

  spec next = b[n].found
  if n == a.size or not is_ahead(a[n], next, words) {
    prove every i in n..a.size { not is_ahead(a[i], next, words) }

    prove uses_of(next.word, b[..n]) < uses_of(next.word, b)
    prove if every chosen in a {
      chosen.found.word != next.word or is_ahead(chosen, next, words)
    } {
      uses_of(next.word, a[n..]) == 0 and uses_of(next.word, a) == uses_of(next.word, a[..n])
    }
  }
}

proof fn lists_start_alike(
  a: [Single],
  b: [Single],
  n: Int,
  words: [Word],
  sayings: Map<Size, Phrase>,
  request: Request,
) {
  require 0 <= n <= min(a.size, b.size)
  require is_varied(a, words, sayings, request), accounts_for_all(b, a, words, sayings, request)
  require is_varied(b, words, sayings, request), accounts_for_all(a, b, words, sayings, request)
  require every x in a {
    every y in b { not model.are_rivals(x.found, y.found) or x == y }
  }

  decreases n
  claim a[..n] == b[..n]

  if n > 0 {
    lists_start_alike(a, b, n - 1, words, sayings, request)
    next_is_no_later(a, b, n - 1, words, sayings, request)
    next_is_no_later(b, a, n - 1, words, sayings, request)
  }
}
