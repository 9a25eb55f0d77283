// Which pairs count, and which of them a list of double names has to hold, in terms that only
// claims use. A pair is only left off for a reason, and that leaves just one list.
part proofs/doubles_model

import ./doubles { Double }
import ./model { is_inside, letters_before, with_article }
import ./names
import ./pairs { Pair, Pun, Rank }
import ./phrases { Phrase }
import ./prospects { Prospect }
import ./requests { Request }
import ./scoring { Match, Word }

pub spec fn match_of(pun: Pun, saying: Size) -> Match {
  Match { score: pun.score, word: pun.word, saying, start: pun.start, end: pun.end }
}

pub spec fn letters_of(pun: Pun, saying: Phrase) -> [u8] {
  (from, to) = (letters_before(saying, pun.start), letters_before(saying, pun.end))
  if 0 <= from <= to <= saying.letters.size { saying.letters[from..to] } else { [] }
}

// Both stretches are in the saying, and one of its words ends between them.
pub spec fn are_apart(pair: Pair, saying: Phrase) -> Bool {
  is_inside(saying, pair.left.start, pair.left.end)
    and is_inside(saying, pair.right.start, pair.right.end)
    and any at in pair.left.end..pair.right.start + 1 {
      saying.segments[at].joint is :pause | :space
    }
}

// With both words in place, each as it's written there, the letters aren't the saying's own, either
// before or after the articles are made to agree.
pub spec fn is_change(pair: Pair, saying: Phrase, words: [Word]) -> Bool {
  opaque

  require are_apart(pair, saying), pair.left.word < words.size, pair.right.word < words.size

  Pair { left, right, .. } = pair
  left_rest = letters_before(saying, saying.past_leftover(left.end))
  right_from = letters_before(saying, right.start)
  if left_rest > right_from { return false }
  before = saying.letters[..letters_before(saying, left.start)]
  between = saying.letters[left_rest..right_from]
  after = saying.letters[letters_before(saying, saying.past_leftover(right.end))..]
  first = words[left.word].written(saying, left.end).letters
  second = words[right.word].written(saying, right.end).letters
  agreed_before = with_article(before, words[left.word], saying, left.start)
  agreed_between = if left.end == right.start {
    between
  } else {
    with_article(between, words[right.word], saying, right.start)
  }

  before + first + between + second + after != saying.letters
    and agreed_before + first + agreed_between + second + after != saying.letters
}

// Whether two puns make a pair, if they don't cancel out.
pub spec fn go_together(pair: Pair, saying: Phrase, words: [Word]) -> Bool {
  pair.left.word < words.size
    and pair.right.word < words.size
    and are_apart(pair, saying)
    and (pair.left.word != pair.right.word
      or letters_of(pair.left, saying) == letters_of(pair.right, saying))
}

pub spec fn is_pair_in(pair: Pair, prospect: Prospect, words: [Word]) -> Bool {
  prospect.puns.has(pair.left)
    and prospect.puns.has(pair.right)
    and go_together(pair, prospect.saying, words)
    and is_change(pair, prospect.saying, words)
}

pub spec fn is_pair(pair: Pair, words: [Word], sayings: Map<Size, Prospect>) -> Bool {
  sayings.get(pair.saying) is some(prospect) and is_pair_in(pair, prospect, words)
}

pub spec fn sound_count(pun: Pun, words: [Word]) -> Size {
  if pun.word < words.size { words[pun.word].sounds.size } else { 0 }
}

pub spec fn rank_of(pair: Pair, words: [Word]) -> Rank {
  Pair { saying, left, right } = pair
  mean = (left.score + right.score) / 2
  (-mean, -(sound_count(left, words) + sound_count(right, words)), saying, left.word, right.word)
}

// Whether this is its saying's best pair for its left word and its right word.
pub spec fn is_kept(pair: Pair, words: [Word], sayings: Map<Size, Prospect>) -> Bool {
  is_pair(pair, words, sayings) and every other: Pair {
    if is_pair(other, words, sayings) and other.choice() == pair.choice() {
      (-pair.score(), pair.places()) <= (-other.score(), other.places())
    }
  }
}

// To a proof, these two are none if their calls don't return.
pub fn name_if_any(pair: Pair, words: [Word], saying: Phrase) -> Text? {
  names.double_name(pair, words, saying)
}

fn name_letters(pair: Pair, words: [Word], saying: Phrase) -> List<u8>? {
  Phrase(names.double_name(pair, words, saying)).letters
}

pub spec fn letters_of_name(pair: Pair, words: [Word], sayings: Map<Size, Prospect>) -> List<u8>? {
  if sayings.get(pair.saying) is some(prospect) {
    name_letters(pair, words, prospect.saying)
  } else {
    none
  }
}

// Whether the name is made from a pair that's kept, and is shown beside that pair's saying.
pub spec fn is_well_made(chosen: Double, words: [Word], sayings: Map<Size, Prospect>) -> Bool {
  is_kept(chosen.pair, words, sayings)
    and sayings.get(chosen.pair.saying) is some(prospect)
    and chosen.saying == prospect.saying.text
    and name_if_any(chosen.pair, words, prospect.saying) == chosen.name
}

// Whether two pairs are in sayings with the same letters, or give names with the same letters.
pub spec fn are_alike(a: Pair, b: Pair, words: [Word], sayings: Map<Size, Prospect>) -> Bool {
  sayings.get(a.saying) is some(first)
    and sayings.get(b.saying) is some(second)
    and (first.saying.letters == second.saying.letters
      or (letters_of_name(a, words, sayings) is some(name)
        and letters_of_name(b, words, sayings) == name))
}

pub spec fn has_word(pair: Pair, word: Int) -> Bool {
  pair.left.word == word or pair.right.word == word
}

pub spec fn uses_of(word: Int, list: [Double]) -> Int {
  list.count(chosen => has_word(chosen.pair, word))
}

// The list is in rank order and within its limits, and has no saying or name twice.
pub spec fn is_varied(
  list: [Double],
  words: [Word],
  sayings: Map<Size, Prospect>,
  request: Request,
) -> Bool {
  list.size <= request.count
    and (every chosen in list { is_well_made(chosen, words, sayings) })
    and (every word in 0..words.size { uses_of(word, list) <= request.per_word })
    and every j in 0..list.size {
      every i in 0..j {
        rank_of(list[i].pair, words) < rank_of(list[j].pair, words)
          and not are_alike(list[i].pair, list[j].pair, words, sayings)
      }
    }
}

// Whether the names up to this rank fill the list, or the word's share.
pub spec fn is_full_at(
  rank: Rank,
  word: Int,
  list: [Double],
  words: [Word],
  request: Request,
) -> Bool {
  (list.size >= request.count and every chosen in list { rank_of(chosen.pair, words) <= rank })
    or (uses_of(word, list) >= request.per_word and every chosen in list {
      not has_word(chosen.pair, word) or rank_of(chosen.pair, words) <= rank
    })
}

// Whether the pair is on the list, or a name that ranks ahead of it is like it.
pub spec fn is_like_listed(
  pair: Pair,
  list: [Double],
  words: [Word],
  sayings: Map<Size, Prospect>,
) -> Bool {
  any chosen in list {
    rank_of(chosen.pair, words) <= rank_of(pair, words)
      and are_alike(chosen.pair, pair, words, sayings)
  }
}

pub spec fn has_no_room(pair: Pair, list: [Double], words: [Word], request: Request) -> Bool {
  is_full_at(rank_of(pair, words), pair.left.word, list, words, request)
    or is_full_at(rank_of(pair, words), pair.right.word, list, words, request)
}

// The list is varied, and no pair that's kept is left off without a reason.
pub spec fn is_the_list(
  list: [Double],
  words: [Word],
  sayings: Map<Size, Prospect>,
  request: Request,
) -> Bool {
  is_varied(list, words, sayings, request) and every pair: Pair {
    if is_kept(pair, words, sayings) {
      has_no_room(pair, list, words, request) or is_like_listed(pair, list, words, sayings)
    }
  }
}

// The rules leave nothing open, even among ties.
pub proof fn only_one_list(
  a: [Double],
  b: [Double],
  words: [Word],
  sayings: Map<Size, Prospect>,
  request: Request,
) {
  require is_the_list(a, words, sayings, request), is_the_list(b, words, sayings, request)
  claim a == b

  lists_start_alike(a, b, min(a.size, b.size), words, sayings, request)
  if a.size < b.size { next_is_no_later(a, b, a.size, words, sayings, request) }
  if b.size < a.size { next_is_no_later(b, a, b.size, words, sayings, request) }
}

// Any two searches that find all the places give the same list, whatever order they find them in.
pub proof fn searches_agree(
  a: Search,
  b: Search,
  words: [Word],
  sayings: [Phrase],
  request: Request,
) {
  require a.is_whole(words, sayings, request), b.is_whole(words, sayings, request)
  claim a.list == b.list

  more_sayings_change_nothing(a.list, words, a.gathered, b.gathered, request)
  only_one_list(a.list, b.list, words, b.gathered, request)
}

// What `all_places`, `prospects.numbered` and `doubles.pick` return, one after another.
pub spec data Search { places: List<Match>, gathered: Map<Size, Prospect>, list: List<Double> }

// This is what those three claim.
pub spec fn Search.is_whole(self, words: [Word], sayings: [Phrase], request: Request) -> Bool {
  model.are_all_places(@places, words, sayings, request.min_score)
    and prospects.are_gathered(@gathered, @places, sayings)
    and is_the_list(@list, words, @gathered, request)
}

// No change to the rules for a pair may let a double name do these harms.
pub proof fn doubles_do_no_harm(
  search: Search,
  chosen: Double,
  words: [Word],
  sayings: [Phrase],
  request: Request,
) {
  require search.is_whole(words, sayings, request), search.list.has(chosen)

  spec left = match_of(chosen.pair.left, chosen.pair.saying)
  spec right = match_of(chosen.pair.right, chosen.pair.saying)

  // Neither pun is one that wouldn't be allowed alone.
  claim model.is_match(left, words, sayings) and left.score >= request.min_score
  claim model.is_match(right, words, sayings) and right.score >= request.min_score

  // No sound of one is in the same word of the saying as a sound of the other.
  claim every first in left.start..left.end {
    every second in right.start..right.end {
      any at in first + 1..second + 1 { sayings[left.saying].segments[at].joint is :pause | :space }
    }
  }

  // It isn't shown beside another saying.
  claim chosen.saying == sayings[left.saying].text
}

// Whether each of the first sayings is among the second, with the same puns.
pub spec fn is_part_of(part: Map<Size, Prospect>, whole: Map<Size, Prospect>) -> Bool {
  every number, prospect in part {
    whole.get(number) is some(other)
      and other.saying == prospect.saying
      and every pun: Pun { other.puns.has(pun) == prospect.puns.has(pun) }
  }
}

// Other sayings make no difference, if the list has no room for any of their pairs.
pub proof fn more_sayings_change_nothing(
  list: [Double],
  words: [Word],
  part: Map<Size, Prospect>,
  whole: Map<Size, Prospect>,
  request: Request,
) {
  require is_the_list(list, words, part, request), is_part_of(part, whole)
  require every pair: Pair {
    if is_pair(pair, words, whole) and not part.has(pair.saying) {
      has_no_room(pair, list, words, request)
    }
  }

  claim is_the_list(list, words, whole, request)

  prove every pair: Pair {
    if part.has(pair.saying) { is_pair(pair, words, whole) == is_pair(pair, words, part) }
  }

  prove every pair: Pair {
    if part.has(pair.saying) { is_kept(pair, words, whole) == is_kept(pair, words, part) }
  }

  prove every pair: Pair {
    if part.has(pair.saying) {
      letters_of_name(pair, words, whole) == letters_of_name(pair, words, part)
    }
  }

  prove every chosen in list {
    part.has(chosen.pair.saying) and is_well_made(chosen, words, whole)
  }

  prove is_varied(list, words, whole, request)
}
