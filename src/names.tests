import ./helpers { sayings_of, words_of }
import ./plain

fn listed(word_texts: [Str], saying_texts: [Str], count: Size = 9, per_word: Size = 9) -> Text {
  words = words_of(word_texts)
  sayings = sayings_of(saying_texts)
  ranked = plain.search(words, sayings, 60)
  pick(ranked, words, sayings, count, per_word).map(chosen => chosen.name).join("; ")
}

expect listed(["knead"], ["All you need is love"]) == "All You Knead Is Love"
expect listed(["knead"], ["\"needs must,\" she said"]) == "\"Kneads Must,\" She Said"
expect listed(["hair"], ["our heritage"]) == "Our Hair-itage"
expect listed(["bean"], ["don't be a has-been"]) == "Don't Be A Has-Bean"
expect listed(["fish"], ["it's official"]) == "It's O-Fish-al"
expect listed(["thyme"], ["élan, 2nd time"]) == "Élan, 2nd Thyme"
expect listed(["ice cream"], ["I scream"]) == "Ice Cream"

test "a saying appears once, even if it's given twice" {
  expect listed(["knead", "flour"], ["need a flower", "Need a flower!"]) == "Need A Flour"
}

test "a name appears once, even if two sayings lead to it" {
  expect listed(["sole"], ["my soul", "my sol"]) == "My Sole"
}

test "a word that has had its share makes room for a weaker one" {
  sayings: List<Str> = ["need me", "need you", "need us", "love me"]
  expect listed(["knead", "loaf"], sayings, count: 3) == "Knead Me; Knead You; Knead Us"
  expect listed(["knead", "loaf"], sayings, 3, 2) == "Knead Me; Knead You; Loaf Me"
}

expect fair_share(20, 50) == 2 and fair_share(20, 3) == 7
