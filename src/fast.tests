import random
import ./helpers { jumbled_sayings, jumbled_words, sayings_of, words_of }
import ./input
import ./stock

fn check_agree(words: [Word], sayings: [Phrase], min_score: Score) {
  expect search(words, sayings, min_score) == plain.search(words, sayings, min_score)
  places = all_places(words, sayings, min_score)
  expect places.sorted_by(found => (found.saying, found.word, found.start, found.end))
    == plain.all_places(words, sayings, min_score)
}

test "all of a word's places can be found, and not just its best" {
  places = all_places(words_of(["thyme"]), sayings_of(["time after times"]), 90)
  expect places.map(found => (found.score, found.start)) == [(100, 0), (96, 7)]
}

test "both searches agree on jumbled words and sayings" (seed: u32, min_score: Score) {
  var rng = random.new(seed)
  words = jumbled_words(edit rng)
  check_agree(words, jumbled_sayings(edit rng), min_score)
}

test "both searches agree on the stock" {
  words = input.words(stock.Trade.baker.words())
  check_agree(words[..16], input.sayings(stock.sayings())[..60], each(0, 65))
}

test "a match is found in every lane, and never reaches into the next saying" {
  words = words_of(["karpet", "knead"])
  for padding in 0..70 {
    sayings = sayings_of(["you ".repeat(padding) + "need car", "pit"])
    matches = search(words, sayings, 80)
    expect matches.map(found => (found.word, found.saying, found.start)) == [(1, 0, 2 * padding)]
  }
}

test "ties that straddle two blocks keep their order" {
  sayings = List.filled(70, Phrase("so sow so"))
  matches = search(words_of(["sew", "soh"]), sayings, 100)
  expect matches.size == 140
  for at, found in matches {
    expect found == Match { score: 100, word: at % 2, saying: at / 2, start: 0, end: 2 }
  }
}

test "costs that overflow a byte don't wrap around into matches" {
  words = words_of(["ba".repeat(20), "pa" + "ba".repeat(19), "o"])
  sayings = sayings_of(["ba".repeat(21), "ab".repeat(20), "lee".repeat(20), "ba ".repeat(20), "a"])
  check_agree(words, sayings, 0)
}

test "a word can be longer than any saying, and either list can be empty" {
  expect search(words_of(["bread"]), sayings_of(["red"]), 0).size == 1
  check_agree(words_of(["pumpernickel"]), sayings_of(["red", ""]), 0)
  check_agree([], sayings_of(["red"]), 0)
  check_agree(words_of(["bread"]), [], 0)
}
