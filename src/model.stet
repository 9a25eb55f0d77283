// What a search has to find, in terms that only claims use. Both searches are proved to find just
// this, so neither's proof mentions the other.
import ./phrases { Phrase, Segment }
import ./scoring { Ceiling, Match, Score, Word, WordSound, joint_costs }
import ./sounds { Sound }
import ./word_forms { TermWord }

// Whether the stretch has sounds, and they're all this saying's.
pub spec fn is_inside(saying: Phrase, start: Int, end: Int) -> Bool {
  0 <= start < end <= saying.segments.size
}

pub spec fn letters_before(saying: Phrase, at: Int) -> Int {
  if 0 <= at < saying.segments.size {
    saying.segments[at].letters_from
  } else {
    saying.letters.size
  }
}

// Whether a word starts or ends after this many of the saying's letters.
pub spec fn is_word_edge(saying: Phrase, at: Int) -> Bool {
  at == saying.letters.size or saying.word_starts.get(at) is some(:pause | :space)
}

// Whether one or more of the saying's words, from this letter on, have just these letters.
pub spec fn has_whole(saying: Phrase, letters: [u8], at: Int) -> Bool {
  0 <= at <= saying.letters.size
    and letters.is_prefix_of(saying.letters[at..])
    and is_word_edge(saying, at)
    and is_word_edge(saying, at + letters.size)
}

// Whether the saying has these letters here, either inside one word or up to the end of one.
pub spec fn has_form(saying: Phrase, letters: [u8], at: Int) -> Bool {
  0 <= at <= saying.letters.size
    and letters.is_prefix_of(saying.letters[at..])
    and (is_word_edge(saying, at + letters.size)
      or every inside in at + 1..at + letters.size { not is_word_edge(saying, inside) })
}

// Whether the saying's letters in `start..end` are the term's words in turn, each with any ending.
pub spec fn spells_term(saying: Phrase, term: [TermWord], start: Int, end: Int) -> Bool {
  decreases term.size
  claim if result { start <= end <= start + term.sum(word => word.max_size) }

  last = term.last() else return start == end
  any form in last.forms {
    has_form(saying, form, end - form.size)
      and spells_term(saying, term[..term.size - 1], start, end - form.size)
  }
}

// Whether the saying has the term as whole words, with any of their letters in `from..to`.
pub spec fn overlaps_term(saying: Phrase, term: [TermWord], from: Int, to: Int) -> Bool {
  any start in 0..to {
    is_word_edge(saying, start) and any end in from + 1..saying.letters.size + 1 {
      is_word_edge(saying, end) and spells_term(saying, term, start, end)
    }
  }
}

// The last of a name's letters before the word, if these are the saying's. An article straight
// before it is "an" if its first sound is a vowel, and otherwise "a".
pub spec fn with_article(letters: [u8], word: Word, saying: Phrase, start: Int) -> [u8] {
  is_vowel = word.phrase.segments.first() is some(first) and sounds.is_vowel(first.sound)
  match saying.segments.get(start)?.article {
    some(:a) if is_vowel => letters + ['n']
    some(:an) if not is_vowel and letters.size > 0 => letters[..letters.size - 1]
    else => letters
  }
}

// The words that the stretch is in don't already spell the word there, the word isn't just the
// stretch's plural, a name with its leftover or its article hasn't the saying's own letters, and it
// doesn't replace any of itself, with whatever ending on any of its words.
pub spec fn is_change(word: Word, saying: Phrase, start: Int, end: Int) -> Bool {
  opaque

  (from, to) = (letters_before(saying, start), letters_before(saying, end))
  0 <= from <= to <= saying.letters.size
    and (not word.phrase.letters.is_prefix_of(saying.letters[from..])
      or any at in to..from + word.phrase.letters.size { is_word_edge(saying, at) })
    and word.phrase.letters != saying.letters[from..to] + ['s']
    and (if 0 <= end < saying.segments.size and saying.segments[end].leftover is not none {
      rest = letters_before(saying, saying.past_leftover(end))
      saying.letters[..from] + word.written(saying, end).letters + saying.letters[rest..]
        != saying.letters
    })
    and with_article(saying.letters[..from], word, saying, start)
        + word.written(saying, end).letters
        + saying.letters[letters_before(saying, saying.past_leftover(end))..]
      != saying.letters
    and (if word.forms.term is some(term) { not overlaps_term(saying, term.words, from, to) })
    and every form in word.forms.whole {
      every at in from - form.size + 1..to { not has_whole(saying, form, at) }
    }
}

pub spec fn distance(sound: WordSound, heard: Sound) -> u8 {
  opaque

  sounds.distances[sound.role].cost(heard)
}

pub spec fn gap_cost(heard: Sound) -> u8 {
  opaque

  sounds.gap_costs.cost(heard)
}

// The least that it costs to pair the word's first `n` sounds with the first `m` that are heard. If
// one side has more, one of its sounds goes without a partner.
pub spec fn pairing_cost(word: [WordSound], heard: [Sound], n: Int, m: Int) -> Int {
  decreases n + m
  claim result >= 0

  if not (0 <= n <= word.size and 0 <= m <= heard.size) or n + m == 0 { return 0 }
  if m == 0 {
    return pairing_cost(word, heard, n - 1, 0) + word[n - 1].gap_cost
  }

  if n == 0 {
    return pairing_cost(word, heard, 0, m - 1) + gap_cost(heard[m - 1])
  }

  paired = pairing_cost(word, heard, n - 1, m - 1) + distance(word[n - 1], heard[m - 1])
  if n > m {
    min(paired, pairing_cost(word, heard, n - 1, m) + word[n - 1].gap_cost)
  } else if n < m {
    min(paired, pairing_cost(word, heard, n, m - 1) + gap_cost(heard[m - 1]))
  } else {
    paired
  }
}

pub spec fn sounds_of(stretch: [Segment]) -> [Sound] { stretch.map(segment => segment.sound) }

// What it costs to start a stretch, and to run across the joints inside it.
pub spec fn running_cost(saying: Phrase, start: Int, end: Int) -> Int {
  require is_inside(saying, start, end)
  decreases end - start
  claim result >= scoring.start_cost(saying.segments[start])

  if end == start + 1 { return scoring.start_cost(saying.segments[start]) }
  running_cost(saying, start, end - 1) + joint_costs(saying.segments[end - 1].joint).cross
}

pub spec fn cutting_cost(saying: Phrase, start: Int, end: Int) -> Int {
  require is_inside(saying, start, end)

  running_cost(saying, start, end) + joint_costs(saying.joint(end)).end
}

pub spec fn stretch_cost(word: Word, saying: Phrase, start: Int, end: Int) -> Int {
  require is_inside(saying, start, end)
  claim result >= 0

  cutting_cost(saying, start, end) + pairing_cost(
    word.sounds,
    sounds_of(saying.segments[start..end]),
    word.sounds.size,
    end - start,
  )
}

// Returns none if the word can't go there.
pub spec fn stretch_score(word: Word, saying: Phrase, start: Int, end: Int) -> Score? {
  opaque

  claim if result is not none {
    is_inside(saying, start, end) and is_change(word, saying, start, end)
  }

  claim if result is not none { -1 <= end - start - word.sounds.size <= 1 }

  if not is_inside(saying, start, end) or not (-1 <= end - start - word.sounds.size <= 1) {
    return none
  }

  cost = stretch_cost(word, saying, start, end)
  if cost > word.weight() or not is_change(word, saying, start, end) { return none }
  scoring.score(cost, word.weight())
}

// Whether the word can go there, and earns that score.
pub spec fn is_match(found: Match, words: [Word], sayings: [Phrase]) -> Bool {
  found.word < words.size
    and found.saying < sayings.size
    and stretch_score(words[found.word], sayings[found.saying], found.start, found.end)
      == found.score
}

pub spec fn are_rivals(a: Match, b: Match) -> Bool { a.word == b.word and a.saying == b.saying }

// Whether the list has this match, or a better place for its word in its saying.
pub spec fn covers(matches: [Match], found: Match) -> Bool {
  any kept in matches { are_rivals(kept, found) and not found.beats(kept) }
}

pub spec fn has_no_rivals(matches: [Match]) -> Bool {
  every j in 0..matches.size {
    every i in 0..j { not are_rivals(matches[i], matches[j]) }
  }
}

// Whether these are each word's best place in each saying, of those that earn `min_score`.
pub spec fn are_best_places(
  matches: [Match],
  words: [Word],
  sayings: [Phrase],
  min_score: Int,
) -> Bool {
  (every found in matches { is_match(found, words, sayings) and found.score >= min_score })
    and has_no_rivals(matches)
    and every found: Match {
      if is_match(found, words, sayings) and found.score >= min_score { covers(matches, found) }
    }
}

pub spec fn is_under_ceiling(
  found: Match,
  words: [Word],
  ceilings: [Ceiling],
  sayings: [Phrase],
) -> Bool {
  is_match(found, words, sayings)
    and found.word < ceilings.size
    and stretch_cost(words[found.word], sayings[found.saying], found.start, found.end)
      < ceilings[found.word]
}

// Whether these are each word's best place in each saying, of those that cost less than its
// ceiling.
pub spec fn are_best_under(
  matches: [Match],
  words: [Word],
  ceilings: [Ceiling],
  sayings: [Phrase],
) -> Bool {
  (every found in matches { is_under_ceiling(found, words, ceilings, sayings) })
    and has_no_rivals(matches)
    and every found: Match {
      if is_under_ceiling(found, words, ceilings, sayings) { covers(matches, found) }
    }
}

// Whether these are all the places that earn `min_score`, and no others.
pub spec fn are_all_places(
  matches: [Match],
  words: [Word],
  sayings: [Phrase],
  min_score: Int,
) -> Bool {
  every found: Match {
    matches.has(found) == (is_match(found, words, sayings) and found.score >= min_score)
  }
}

// By score, then with longer words first, and then by the order of the sayings and of the words.
pub spec fn ranks_before(a: Match, b: Match, words: [Word]) -> Bool {
  a.word < words.size and b.word < words.size and a.rank(words) < b.rank(words)
}

pub spec fn is_ranked(matches: [Match], words: [Word]) -> Bool {
  every j in 0..matches.size {
    every i in 0..j { ranks_before(matches[i], matches[j], words) }
  }
}

// No change to the costs, or to the test for a real change, may let a match do these harms.
pub proof fn matches_do_no_harm(found: Match, words: [Word], sayings: [Phrase]) {
  require is_match(found, words, sayings)

  spec saying = sayings[found.saying]
  spec from = letters_before(saying, found.start)
  spec to = letters_before(saying, found.end)

  // It doesn't spill out of its saying, or run across a pause in it.
  claim found.start < found.end <= saying.segments.size
  claim every at in found.start + 1..found.end { saying.segments[at].joint is not :pause }

  // It doesn't cut a word except at a syllable, or before a plural's "s".
  claim saying.joint(found.start) is :pause | :space | :syllable,
    saying.joint(found.end) is not :fused

  // It doesn't give the saying's own letters back.
  claim saying.letters[..from] + words[found.word].phrase.letters + saying.letters[to..]
    != saying.letters

  // Nor does it as it's written in the name, which may be as a plural.
  spec written = words[found.word].written(saying, found.end).letters
  spec rest = letters_before(saying, saying.past_leftover(found.end))
  claim saying.letters[..from] + written + saying.letters[rest..] != saying.letters

  // Nor does it once the article before it agrees.
  spec lead = with_article(saying.letters[..from], words[found.word], saying, found.start)
  claim lead + written + saying.letters[rest..] != saying.letters

  // Wherever the saying already has the word, it leaves that alone.
  spec word = words[found.word].phrase.letters
  claim every at: Int {
    if has_whole(saying, word, at) { at + word.size <= from or to <= at }
  }

  // The same goes for the word with another ending, and for a term with one on any of its words.
  claim every form in words[found.word].forms.whole {
    every at: Int {
      if has_whole(saying, form, at) { at + form.size <= from or to <= at }
    }
  }

  claim if words[found.word].forms.term is some(term) {
    not overlaps_term(saying, term.words, from, to)
  }
}

// Sorting the best places by rank keeps them all, and leaves no ties.
pub proof fn sorting_ranks(
  ranked: [Match],
  matches: [Match],
  words: [Word],
  sayings: [Phrase],
  min_score: Int,
) {
  require are_best_places(matches, words, sayings, min_score), is_permutation(ranked, matches)
  require every found in ranked { found.word < words.size }
  require every j in 0..ranked.size {
    every i in 0..j { not ranks_before(ranked[j], ranked[i], words) }
  }

  claim are_best_places(ranked, words, sayings, min_score), is_ranked(ranked, words)
}

// The ceilings that are made for a score admit just the matches that earn it.
pub proof fn ceilings_keep_scores(
  matches: [Match],
  words: [Word],
  ceilings: [Ceiling],
  sayings: [Phrase],
  min_score: Score,
) {
  require ceilings.size == words.size, are_best_under(matches, words, ceilings, sayings)
  require every index, word in words {
    ceilings[index] == scoring.ceiling(word.weight(), min_score)
  }

  claim are_best_places(matches, words, sayings, min_score)
}

// The model leaves nothing open, even among ties.
pub proof fn only_one_ranking(
  a: [Match],
  b: [Match],
  words: [Word],
  sayings: [Phrase],
  min_score: Int,
) {
  require are_best_places(a, words, sayings, min_score), is_ranked(a, words)
  require are_best_places(b, words, sayings, min_score), is_ranked(b, words)
  claim a == b

  same_members_sorted(a, b, (x, y) => ranks_before(x, y, words))
}
