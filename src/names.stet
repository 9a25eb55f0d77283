// Writes matches out as shop names, and picks a varied list of them.
part proofs/names

import ./capitals { title_case }
import ./changes
import ./model
import ./pairs { Pair }
import ./phrases { Phrase }
import ./picking { accounts_for, is_varied, letters_of_name }
import ./scoring { Match, Score, Word }
import ./swaps { Swap }
import ./tables

pub data Suggestion { found: Match, name: Text }

// What the user asked of the list.
pub data Request {
  count: Int,
  per_word: Int,
  min_score: Score,
  is_double: Bool = false,  // whether each name has two puns
} where count >= 1, per_word >= 1

// The names to print, and the sayings that their matches refer to. Only `pick` makes one, so these
// claims hold of whatever is printed, however it was found.
pub type Listing {
  pub readonly list: List<Suggestion>,
  pub readonly sayings: Map<Size, Phrase>,
  pub readonly words: ProofOnly<List<Word>>,
}
  // Better names come first.
  claim every j in 0..@list.size {
    every i in 0..j { @list[i].found.score >= @list[j].found.score }
  }
  // Each name is made from its match, which stays inside its saying and really changes it.
  claim every chosen in @list { is_made_from(chosen, @words, @sayings) }

spec fn is_made_from(chosen: Suggestion, words: [Word], sayings: Map<Size, Phrase>) -> Bool {
  found = chosen.found
  found.word < words.size
    and sayings.get(found.saying) is some(saying)
    and model.is_inside(saying, found.start, found.end)
    and model.is_change(words[found.word], saying, found.start, found.end)
    and name_if_any(words[found.word], saying, found.start, found.end) == chosen.name
}

// To a proof, this is none if the call doesn't return.
fn name_if_any(word: Word, saying: Phrase, start: Size, end: Size) -> Text? {
  shop_name(word, saying, start, end)
}

pub fn shop_name(word: Word, saying: Phrase, start: Size, end: Size) -> Text {
  require is_pun(word, saying, start, end)

  pun = Swap(word, saying, start, end).splice()
  title_case("{saying.text[..pun.from]}{pun.text}{saying.text[pun.to..]}")
}

pub fn double_name(pair: Pair, words: [Word], saying: Phrase) -> Text {
  require is_pun(words[pair.left.word], saying, pair.left.start, pair.left.end)
  require is_pun(words[pair.right.word], saying, pair.right.start, pair.right.end)

  (first, second) = pair.swaps(saying, words)
  (left, right) = (first.splice(), second.splice())
  between = saying.text[left.to..right.from]
  title_case("{saying.text[..left.from]}{left.text}{between}{right.text}{saying.text[right.to..]}")
}

// The searches are proved to meet this. It's checked as well, since on long input a match and its
// saying get here by way of code that isn't proved.
fn is_pun(word: Word, saying: Phrase, start: Size, end: Size) -> Bool {
  start < end <= saying.segments.size and changes.changes_saying(word, saying, start, end)
}

// How often a word may appear unless the user says: twice, or more if there are too few words to
// fill the list that way.
pub fn fair_share(pun_count: Int, word_count: Size) -> Int {
  require word_count > 0

  max(2, pun_count.ceil_div(word_count))
}

// Goes down the ranking, and passes over a match if its saying or its name is already listed, or
// if its word has had its share. The sayings are by the numbers that the matches have for them.
pub fn pick(
  ranked: [Match],
  words: [Word],
  take sayings: Map<Size, Phrase>,
  request: Request,
) -> Listing {
  proved require picking.is_in_order(ranked, words)
  claim result.list.size <= request.count
  claim every chosen in result.list { ranked.has(chosen.found) }
  claim every saying: Size {
    result.list.count(chosen => chosen.found.saying == saying) <= 1
  }

  claim every word: Size {
    result.list.count(chosen => chosen.found.word == word) <= request.per_word
  }

  claim identical(result.sayings, old sayings), result.words == words
  claim is_varied(result.list, words, result.sayings, request)

  // No match is left off without a reason.
  claim every found in ranked {
    accounts_for(found, result.list, words, result.sayings, request)
  }

  var list = List<Suggestion>(), uses = List.filled(words.size, 0), taken = Set<Size>()
  var seen_sayings = Set<List<u8>>(), seen_names = Set<List<u8>>()
  for at, found in ranked {
    invariant every chosen in list {
      is_made_from(chosen, words, sayings) and ranked[..at].has(chosen.found)
    }

    invariant is_varied(list, words, sayings, request)
    invariant every done in ranked[..at] { accounts_for(done, list, words, sayings, request) }
    invariant have_been_seen(list, words, sayings, seen_sayings, seen_names)
    invariant every index in taken {
      any chosen in list { chosen.found.saying == index }
    }

    invariant every index: Size {
      list.count(chosen => chosen.found.saying == index) == Int(taken.has(index))
    }

    invariant every index: Size {
      list.count(chosen => chosen.found.word == index)
        == (uses.get(index) else 0)
        <= request.per_word
    }

    prove every chosen in list { picking.is_ahead(chosen, found, words) }
    if list.size == request.count { break }
    if uses[found.word] >= request.per_word or taken.has(found.saying) { continue }

    // Comparing letters catches a saying that's given twice, even with other punctuation.
    saying = sayings[found.saying]
    if seen_sayings.has(saying.letters) { continue }
    name = shop_name(words[found.word], saying, found.start, found.end)
    name_letters = Phrase(name).letters
    prove letters_of_name(found, words, sayings) == name_letters
    if seen_names.has(name_letters) { continue }
    seen_sayings.add(saying.letters)
    seen_names.add(name_letters)
    taken.add(found.saying)
    uses[found.word] += 1
    proof adding_keeps_reasons(
      ranked[..at],
      list,
      Suggestion { found, name },
      words,
      sayings,
      request,
    )
    list.push(Suggestion { found, name })
  }

  Listing { list, sayings, words: proof_only(words) }
}

// Numbers the sayings by their positions, as a search does.
pub fn numbered<T>(take sayings: List<T>) -> Map<Size, T> {
  claim every position: Size { identical(result.get(position), (old sayings).get(position)) }

  var by_position = Map<Size, T>()
  for position, saying in take sayings { by_position[position] = saying }
  by_position
}

pub fn Listing.format(self) -> Text {
  format_table(
    @list.map(chosen => (chosen.found.score, chosen.name, @sayings[chosen.found.saying].text))
  )
}

// Each name is shown between its score and its saying.
pub fn format_table(take list: List<(Score, Text, Text)>) -> Text {
  var rows: List<List<Text>> = [["Score", "Shop name", "Saying"]]
  for (score, name, saying) in take list { rows.push(["{score}", name, saying]) }
  tables.format(rows, [:right])
}
