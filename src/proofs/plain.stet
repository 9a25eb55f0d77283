// Why the plain search finds what the model says.
part of plain

// The cost of pairing `count` sounds, from these places in the word and in what's heard.
spec fn paired(word: [WordSound], heard: [Sound], from: Int, heard_from: Int, count: Int) -> Int {
  decreases count
  claim 0 <= result <= 255 * max(count, 0)

  if count <= 0 or not (0 <= from <= word.size - count and 0 <= heard_from <= heard.size - count) {
    return 0
  }

  paired(word, heard, from, heard_from, count - 1)
    + model.distance(word[from + count - 1], heard[heard_from + count - 1])
}

proof fn paired_part(
  word: [WordSound],
  stretch: [Segment],
  from: Int,
  heard_from: Int,
  count: Int,
) {
  require count >= 0, 0 <= from <= word.size - count, 0 <= heard_from <= stretch.size - count

  spec heard = sounds_of(stretch[heard_from..heard_from + count])
  claim paired(word[from..from + count], heard, 0, 0, count)
    == paired(word, sounds_of(stretch), from, heard_from, count)
}

// The cost of pairing `n` of the word's sounds with `m` that are heard, with the gap at `gap`.
spec fn with_gap(word: [WordSound], heard: [Sound], n: Int, m: Int, gap: Int) -> Int {
  require 0 <= n <= word.size, 0 <= m <= heard.size, 0 <= gap < max(n, m)

  paired(word, heard, 0, 0, gap)
    + if n > m {
      word[gap].gap_cost + paired(word, heard, gap + 1, gap, m - gap)
    } else {
      model.gap_cost(heard[gap]) + paired(word, heard, gap, gap + 1, n - gap)
    }
}

// The least of those, for the gaps before `end`.
spec fn least_with_gap(word: [WordSound], heard: [Sound], n: Int, m: Int, end: Int) -> Int {
  require 0 <= n <= word.size, 0 <= m <= heard.size, 0 < end <= max(n, m)
  decreases end

  cost = with_gap(word, heard, n, m, end - 1)
  if end == 1 { cost } else { min(least_with_gap(word, heard, n, m, end - 1), cost) }
}

proof fn pairing_is_least(word: [WordSound], heard: [Sound], n: Int, m: Int) {
  require 0 <= n <= word.size, 0 <= m <= heard.size, -1 <= n - m <= 1
  decreases n + m
  claim model.pairing_cost(word, heard, n, m)
    == if n == m {
      paired(word, heard, 0, 0, n)
    } else {
      least_with_gap(word, heard, n, m, max(n, m))
    }

  if n > 0 and m > 0 {
    pairing_is_least(word, heard, n - 1, m - 1)
    if n != m {
      pairing_is_least(word, heard, min(n, m), min(n, m))
      prove every end in 1..max(n, m) {
        least_with_gap(word, heard, n, m, end)
          == least_with_gap(word, heard, n - 1, m - 1, end)
            + model.distance(word[n - 1], heard[m - 1])
      }
    }
  }
}

// The best places, for the pairs of a saying and a word that come before this one.
spec fn are_best_before(
  matches: [Match],
  words: [Word],
  sayings: [Phrase],
  min_score: Int,
  pair: (Int, Int),
) -> Bool {
  (every found in matches {
    is_match(found, words, sayings)
      and found.score >= min_score
      and (found.saying, found.word) < pair
  })
    and model.has_no_rivals(matches)
    and every found: Match {
      if is_match(found, words, sayings)
          and found.score >= min_score
          and (found.saying, found.word) < pair {
        covers(matches, found)
      }
    }
}

// The pair's best place, of the stretches that come before this one.
spec fn is_best_before(
  best: Match?,
  words: [Word],
  sayings: [Phrase],
  min_score: Int,
  pair: (Int, Int),
  stretch: (Int, Int),
) -> Bool {
  (if best is some(found) {
    is_match(found, words, sayings)
      and found.score >= min_score
      and (found.saying, found.word) == pair
  })
    and every found: Match {
      if is_match(found, words, sayings)
          and found.score >= min_score
          and (found.saying, found.word) == pair
          and (found.start, found.end) < stretch {
        best is some(kept) and not found.beats(kept)
      }
    }
}

// All the places that come before this saying, word, start and end.
spec fn are_all_before(
  matches: [Match],
  words: [Word],
  sayings: [Phrase],
  min_score: Int,
  next: (Int, Int, Int, Int),
) -> Bool {
  every found: Match {
    matches.has(found)
      == (is_match(found, words, sayings)
        and found.score >= min_score
        and (found.saying, found.word, found.start, found.end) < next)
  }
}
