import ./helpers { sayings_of, words_of }
import ./plain

fn Shortlist.add_line(edit self, words: [Word], text: Str, line_start: Size) {
  sayings = sayings_of([text])
  candidates = plain.search(words, sayings, 65)
    .map(found => Candidate(found, words[found.word], sayings[0], line_start))
  @add(candidates, [(line_start, text)])
}

fn ceilings_for(words: [Word], min_scores: [Int]) -> List<Ceiling> {
  List.filled_by(words.size, at => scoring.ceiling(words[at].weight(), min_scores[at]))
}

test "a word that has its share has to do better, unless its saying comes earlier" {
  words = words_of(["loaf", "knead"])
  var kept = Shortlist.new(words, Request { count: 9, per_word: 1, min_score: 65 }, 1)
  expect kept.ceilings(0) == ceilings_for(words, [65, 65])
  kept.add_line(words, "love", 50)
  expect kept.ceilings(51) == ceilings_for(words, [78, 65])
  expect kept.ceilings(49) == ceilings_for(words, [77, 65])
  kept.add_line(words, "need", 60)
  expect kept.ceilings(61)[1] == 0
}

test "once the list is full, only a longer word can tie with its last name" {
  words = words_of(["dough", "knead", "flour"])
  var kept = Shortlist.new(words, Request { count: 1, per_word: 2, min_score: 65 }, 1)
  kept.add_line(words, "need", 0)
  expect kept.ceilings(5) == ceilings_for(words, [101, 101, 100])
}

test "it won't finish if a cutoff may have cost a name" {
  words = words_of(["knead", "flour"])
  margin = each(1, 2)
  var kept = Shortlist.new(words, Request { count: 2, per_word: 1, min_score: 65 }, margin)
  kept.add_line(words, "need flour", 0)
  kept.add_line(words, "need me", 20)
  kept.add_line(words, "knead flower", 40)
  expect kept.finish(words).map(found => found.list.size) == if margin == 1 { none } else { 2 }
}
