// Which matches a list of single names has to hold, in terms that only claims use. A match is only
// left off for a reason, and that leaves just one list.
part proofs/singles_model

import ./model { ranks_before }
import ./names
import ./phrases { Phrase }
import ./requests { Request }
import ./scoring { Match, Word }
import ./singles { Single }

// To a proof, this is none if the calls don't return.
fn name_letters(found: Match, word: Word, saying: Phrase) -> List<u8>? {
  Phrase(names.shop_name(word, saying, found.start, found.end)).letters
}

pub spec fn letters_of_name(found: Match, words: [Word], sayings: Map<Size, Phrase>) -> List<u8>? {
  if found.word < words.size and sayings.get(found.saying) is some(saying) {
    name_letters(found, words[found.word], saying)
  } else {
    none
  }
}

// Whether two matches are for sayings with the same letters, or give names with the same letters.
pub spec fn are_alike(a: Match, b: Match, words: [Word], sayings: Map<Size, Phrase>) -> Bool {
  sayings.get(a.saying) is some(first)
    and sayings.get(b.saying) is some(second)
    and (first.letters == second.letters
      or (letters_of_name(a, words, sayings) is some(name)
        and letters_of_name(b, words, sayings) == name))
}

pub spec fn is_in_order(matches: [Match], words: [Word]) -> Bool {
  every j, later in matches {
    later.word < words.size and every i in 0..j { not ranks_before(later, matches[i], words) }
  }
}

pub spec fn uses_of(word: Int, list: [Single]) -> Int {
  list.count(chosen => chosen.found.word == word)
}

// The list is in rank order and within its limits, and has no saying or name twice.
pub spec fn is_varied(
  list: [Single],
  words: [Word],
  sayings: Map<Size, Phrase>,
  request: Request,
) -> Bool {
  list.size <= request.count
    and (every word: Size { uses_of(word, list) <= request.per_word })
    and every j in 0..list.size {
      every i in 0..j {
        ranks_before(list[i].found, list[j].found, words)
          and not are_alike(list[i].found, list[j].found, words, sayings)
      }
    }
}

pub spec fn is_ahead(chosen: Single, found: Match, words: [Word]) -> Bool {
  not ranks_before(found, chosen.found, words)
}

// Whether the names that rank ahead of this match fill the list, or its word's share.
pub spec fn has_no_room(found: Match, list: [Single], words: [Word], request: Request) -> Bool {
  (list.size >= request.count and every chosen in list { is_ahead(chosen, found, words) })
    or (uses_of(found.word, list) >= request.per_word and every chosen in list {
      chosen.found.word != found.word or is_ahead(chosen, found, words)
    })
}

// Whether this match is on the list, or has a reason to be left off: there's no room for it, or a
// name that ranks ahead of it is like it.
pub spec fn accounts_for(
  found: Match,
  list: [Single],
  words: [Word],
  sayings: Map<Size, Phrase>,
  request: Request,
) -> Bool {
  has_no_room(found, list, words, request) or any chosen in list {
    is_ahead(chosen, found, words) and are_alike(chosen.found, found, words, sayings)
  }
}

// Whether each of the first list's matches is on the second, or has a reason to be left off.
pub spec fn accounts_for_all(
  other: [Single],
  list: [Single],
  words: [Word],
  sayings: Map<Size, Phrase>,
  request: Request,
) -> Bool {
  every chosen in other {
    chosen.found.word < words.size and accounts_for(chosen.found, list, words, sayings, request)
  }
}

// Two varied lists that account for each other's matches are the same list, as long as they agree
// on a word's place in a saying.
pub proof fn only_one_list(
  a: [Single],
  b: [Single],
  words: [Word],
  sayings: Map<Size, Phrase>,
  request: Request,
) {
  require is_varied(a, words, sayings, request), accounts_for_all(b, a, words, sayings, request)
  require is_varied(b, words, sayings, request), accounts_for_all(a, b, words, sayings, request)
  require every x in a {
    every y in b { not model.are_rivals(x.found, y.found) or x == y }
  }

  claim a == b

  lists_start_alike(a, b, min(a.size, b.size), words, sayings, request)
  if a.size < b.size { next_is_no_later(a, b, a.size, words, sayings, request) }
  if b.size < a.size { next_is_no_later(b, a, b.size, words, sayings, request) }
}
