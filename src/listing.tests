import random
import ./helpers { any_request, jumbled_lines, jumbled_words, words_of }
import ./helpers { punny_lines, punny_words }
import ./stock

fn printed(found: Listing?) -> Text? { found.map(listing => listing.format()) }

fn check_agree(words: [Word], text: Str, request: Request, size: Size) {
  expect printed(of_long_text(words, text, request, size)) == printed(plainly(words, text, request))
}

test "a shortlist gives the plain list for jumbled words and sayings" (seed: u32) {
  var rng = random.new(seed)
  words = jumbled_words(edit rng)
  text = jumbled_lines(edit rng, 120)
  check_agree(words, text, any_request(edit rng), 1 << rng.below(13))
}

test "a shortlist gives the plain list for plurals, and sayings with their letters" (seed: u32) {
  var rng = random.new(seed)
  text = List.filled_by(40, _ => helpers.saying_with_leftovers(edit rng)).join("\n")
  whole_list = Request { count: 40, per_word: 40, min_score: 50 }
  request = if rng.below(2) == 0 { whole_list } else { any_request(edit rng) }
  check_agree(helpers.words_for_leftovers(), text, request, 1 << rng.below(13))
}

test "long input gives the plain list for articles, and sayings with their letters" (seed: u32) {
  var rng = random.new(seed)
  text = List.filled_by(40, _ => helpers.saying_with_articles(edit rng)).join("\n")
  whole_list = Request { count: 40, per_word: 40, min_score: 50 }
  request = if rng.below(2) == 0 { whole_list } else { any_request(edit rng) }
  check_agree(helpers.words_for_articles(), text, request, 1 << rng.below(13))
  check_agree(helpers.words_for_articles(), text, double(request), 1 << rng.below(13))
}

test "long input gives the plain list for terms, and sayings with other endings" (seed: u32) {
  var rng = random.new(seed)
  terms = List.filled_by(3, _ => helpers.any_term(edit rng))
  words = input.words(terms.map(term => helpers.with_any_endings(edit rng, term, [" "])).join(","))
  var text = ""
  for _ in 0..40 {
    text.add(helpers.with_any_endings(edit rng, terms[rng.below(terms.size)], [" ", "-", ""]))
    text.add(["\n", "\n", " ", "er\n", "4\n"][rng.below(5)])
  }

  request = Request { count: 40, per_word: 40, min_score: rng.between(30, 70) }
  check_agree(words, text, request, 1 << rng.below(13))
  check_agree(words, text, double(request), 1 << rng.below(13))
}

test "a shortlist gives the plain list for the stock" {
  words = input.words(stock.Trade.baker.words())
  request = Request { count: each(5, Int.max_value()), per_word: 2, min_score: 65 }
  check_agree(words[..12], stock.sayings(), request, 500)
}

// "Knead" has its share after the first line, so the second is passed over. Then the last line
// takes that name for "flour", which ranks higher.
test "a match that was passed over comes back if a later saying knocks a name off the list" {
  padding = "oh\n".repeat(40)
  text = "need flour\n{padding}need me\n{padding}knead flower"
  request = Request { count: 2, per_word: 1, min_score: 65 }
  some(:singles(found)) =
    of_long_text(words_of(["knead", "flour"]), text, request, 999) else panic("it has sayings")
  expect found.list.map(chosen => chosen.name) == ["Knead Flour", "Knead Me"]
}

test "blank lines aren't sayings" {
  request = Request { count: 1, per_word: 1, min_score: 65, is_double: each(false, true) }
  text = each("", "\u{feff}", " \r\n\u{a0}\n")
  expect of_long_text(words_of(["rye"]), text, request, 2) is none
}

test "the list is the same in whatever order the cores get to the shortlist" {
  words = words_of(["knead", "flour", "loaf"])
  text = "love me\nneed flour\nflower\nneed me\nknead flower\nlove\nneed me\nflow\n".repeat(2)
  request = Request { count: 4, per_word: 2, min_score: 65 }
  expected = printed(plainly(words, text, request))
  simulate(only: [], () => {
    expect printed(of_long_text(words, text, request, 2)) == expected
  })
}

test "a line that's longer than a block is searched, and so are its neighbors" {
  long_line = "oh ".repeat(each(1363, 1364, 1365, 1500)) + "love"
  request = Request { count: 9, per_word: 9, min_score: 65 }
  text = "need\n{long_line}\n\nflower\n{long_line}s"
  check_agree(words_of(["knead", "loaf", "flour"]), text, request, each(100, 20_000))
}

fn double(request: Request) -> Request { Request { ..request, is_double: true } }

test "a pool gives the plain list of double names, for jumbled words and sayings" (seed: u32) {
  var rng = random.new(seed)
  words = jumbled_words(edit rng)
  text = jumbled_lines(edit rng, 120)
  check_agree(words, text, double(any_request(edit rng)), 1 << rng.below(13))
}

test "a pool gives the plain list of double names, for sayings full of puns" (seed: u32) {
  var rng = random.new(seed)
  words = punny_words(edit rng)
  text = punny_lines(edit rng, 60)
  check_agree(words, text, double(any_request(edit rng)), 1 << rng.below(10))
}

// "Bee" has its share after the first line, so the second isn't kept. Then the last line takes
// "thyme" from that name, which frees "bee" again.
test "a pair that wasn't kept comes back if a later saying frees its word" {
  (words, text) = (words_of(["bee", "thyme", "yew", "flour"]), "be time\nbe you\nflower time\n")
  request = double(Request { count: 9, per_word: 1, min_score: 65 })
  some(:doubles(found)) = of_long_text(words, text, request, 4) else panic("it has sayings")
  expect found.list.map(chosen => chosen.name) == ["Flour Thyme", "Bee Yew"]
}

test "the double names are the same in whatever order the cores get to the pool" {
  words = words_of(["bee", "thyme", "yew", "flour"])
  text = "be time\nbe you\nyou be\ntime be\nflower time\nbe be\ntime flower\nyou too\n".repeat(2)
  request = double(Request { count: 3, per_word: 1, min_score: 65 })
  expected = printed(plainly(words, text, request))
  simulate(only: [], () => {
    expect printed(of_long_text(words, text, request, 2)) == expected
  })
}
