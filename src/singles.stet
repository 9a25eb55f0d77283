// Picks a varied list of names that have one pun.
part proofs/singles

import ./model
import ./names { shop_name }
import ./phrases { Phrase }
import ./requests { Request }
import ./scoring { Match, Word }
import ./singles_model { accounts_for, is_varied, letters_of_name }

pub data Single { found: Match, name: Text }

// The names to print, and the sayings that their matches refer to. Only `pick` makes one, so these
// claims hold of whatever is printed, however it was found.
pub type Singles {
  pub readonly list: List<Single>,
  pub readonly sayings: Map<Size, Phrase>,
  pub readonly words: ProofOnly<List<Word>>,
}
  // Better names come first.
  claim every j in 0..@list.size {
    every i in 0..j { @list[i].found.score >= @list[j].found.score }
  }
  // Each name is made from its match, which stays inside its saying and really changes it.
  claim every chosen in @list { is_made_from(chosen, @words, @sayings) }

spec fn is_made_from(chosen: Single, words: [Word], sayings: Map<Size, Phrase>) -> Bool {
  found = chosen.found
  found.word < words.size
    and sayings.get(found.saying) is some(saying)
    and model.is_inside(saying, found.start, found.end)
    and model.is_change(words[found.word], saying, found.start, found.end)
    and name_if_any(words[found.word], saying, found.start, found.end) == chosen.name
}

// To a proof, this is none if the call doesn't return.
fn name_if_any(word: Word, saying: Phrase, start: Size, end: Size) -> Text? {
  shop_name(word, saying, start, end)
}

// Goes down the ranking, and passes over a match if its saying or its name is already listed, or
// if its word has had its share. The sayings are by the numbers that the matches have for them.
pub fn pick(
  ranked: [Match],
  words: [Word],
  take sayings: Map<Size, Phrase>,
  request: Request,
) -> Singles {
  proved require singles_model.is_in_order(ranked, words)
  claim result.list.size <= request.count
  claim every chosen in result.list { ranked.has(chosen.found) }
  claim every saying: Size {
    result.list.count(chosen => chosen.found.saying == saying) <= 1
  }

  claim every word: Size {
    result.list.count(chosen => chosen.found.word == word) <= request.per_word
  }

  claim identical(result.sayings, old sayings), result.words == words
  claim is_varied(result.list, words, result.sayings, request)

  // No match is left off without a reason.
  claim every found in ranked {
    accounts_for(found, result.list, words, result.sayings, request)
  }

  var list = List<Single>(), uses = List.filled(words.size, 0), taken = Set<Size>()
  var seen_sayings = Set<List<u8>>(), seen_names = Set<List<u8>>()
  for at, found in ranked {
    invariant every chosen in list {
      is_made_from(chosen, words, sayings) and ranked[..at].has(chosen.found)
    }

    invariant is_varied(list, words, sayings, request)
    invariant every done in ranked[..at] { accounts_for(done, list, words, sayings, request) }
    invariant have_been_seen(list, words, sayings, seen_sayings, seen_names)
    invariant every index in taken {
      any chosen in list { chosen.found.saying == index }
    }

    invariant every index: Size {
      list.count(chosen => chosen.found.saying == index) == Int(taken.has(index))
    }

    invariant every index: Size {
      list.count(chosen => chosen.found.word == index)
        == (uses.get(index) else 0)
        <= request.per_word
    }

    prove every chosen in list { singles_model.is_ahead(chosen, found, words) }
    if list.size == request.count { break }
    if uses[found.word] >= request.per_word or taken.has(found.saying) { continue }

    // Comparing letters catches a saying that's given twice, even with other punctuation.
    saying = sayings[found.saying]
    if seen_sayings.has(saying.letters) { continue }
    name = shop_name(words[found.word], saying, found.start, found.end)
    name_letters = Phrase(name).letters
    prove letters_of_name(found, words, sayings) == name_letters
    if seen_names.has(name_letters) { continue }
    seen_sayings.add(saying.letters)
    seen_names.add(name_letters)
    taken.add(found.saying)
    uses[found.word] += 1
    proof adding_keeps_reasons(ranked[..at], list, Single { found, name }, words, sayings, request)
    list.push(Single { found, name })
  }

  Singles { list, sayings, words: proof_only(words) }
}
