import ./helpers { sayings_of, words_of }
import ./input
import ./plain

// The names that are picked, in order.
pub fn listed(word_texts: [Str], saying_texts: [Str], count: Size = 9, per_word: Size = 9) -> Text {
  words = words_of(word_texts)
  sayings = sayings_of(saying_texts)
  ranked = plain.search(words, sayings, 60)
  request = Request { count, per_word, min_score: 60 }
  pick(ranked, words, input.numbered(sayings), request).list.map(chosen => chosen.name).join("; ")
}

test "a saying appears once, even if it's given twice" {
  expect listed(["knead", "flour"], ["need a flower", "Need a flower!"]) == "Need A Flour"
}

test "a name appears once, even if two sayings lead to it" {
  expect listed(["sole"], ["my soul", "my sol"]) == "My Sole"
}

test "a word that has had its share makes room for a weaker one" {
  sayings: List<Str> = ["need me", "need you", "need us", "love me"]
  expect listed(["knead", "loaf"], sayings, count: 3) == "Knead Me; Knead You; Knead Us"
  expect listed(["knead", "loaf"], sayings, 3, 2) == "Knead Me; Knead You; Loaf Me"
}

test "a name appears once, even if its sayings have different articles" {
  expect listed(["egg"], ["a leg", "an leg"]) == "An Egg"
}
