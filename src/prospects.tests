import ./helpers { sayings_of, words_of }
import ./names
import ./plain
import ./scoring { Score }

// The score and the name of the saying's best pair.
fn best(word_texts: [Str], text: Str, min_score: Score = 65) -> Text? {
  (words, sayings) = (words_of(word_texts), sayings_of([text]))
  prospect = gather(plain.all_places(words, sayings, min_score), sayings)[0]
  (all_room, passed) = (Room(words.size), Set<Choice>())
  pair = try prospect.best_pair(Wanted { saying: 0, words, room: all_room, passed })
  "{pair.score()} {names.double_name(pair, words, prospect.saying)}"
}

test "a pair scores the mean, and each pun has to earn its own place" {
  expect best(["knead", "loaf"], "All you need is love", 77) == "88 All You Knead Is Loaf"
  expect best(["knead", "loaf"], "All you need is love", 78) is none
}

test "no word of the saying is touched by both puns" {
  expect best(["bread", "thyme"], each("Bedtime", "Bed'time", "Bed’time"), 50) is none
  mark = each("-", "\u{2011}", " ", "/", "—")
  expect best(["bread", "thyme"], "Bed{mark}time") == "92 Bread{mark}Thyme"
}

test "a stretch touches every word that it runs into" {
  expect best(["karpet", "thyme"], "car pittime") is none
  expect best(["karpet", "thyme"], "car pit time") == "95 Karpet Thyme"
}

test "a word that's used twice stands for the same letters, whatever is left over" {
  expect best(["vine"], "A fine line") is none
  expect best(["vine"], "Line, fine, LÍNE") == "76 Vine, Fine, Vine"
  expect best(["thyme"], "Time after times") == "98 Thyme After Thymes"
  expect best(["plaice"], "place places") is none
}

test "a word's second best place counts" {
  expect best(["thyme", "tyme"], "time, times") == "98 Thyme, Thymes"
  expect best(["thyme", "tyme"], "time, dime") == "95 Thyme, Tyme"
}

test "two puns that cancel out aren't a pair, though each can be in another" {
  expect best(["sow", "hole"], "so whole") is none
  expect best(["sow", "hole"], "so my whole") == "100 Sow My Hole"
  expect best(["sow", "hole"], "so whole hull") == "88 Sow Whole Hole"
}

test "two puns and their articles don't give the saying back" {
  expect best(["ow", "hole"], "a no whole", 40) is none
  expect best(["ow", "hole"], "an no whole", 40) == "72 An Ow Hole"
}

test "an article doesn't make up for two puns that cancel out" {
  expect best(["sow", "hole"], "an so whole") is none
}

test "each pun is written as it would be alone" {
  expect best(["hair", "mane"], "The main heritage") == "92 The Mane Hair-itage"
  expect best(["fry!", "fish"], "flies, official", 60) == "74 Fries!, O-Fish-al"
}

test "in a tie the first places win, and there's no third pun" {
  expect best(["thyme"], "time time time") == "100 Thyme Thyme Time"
}
