import random
import unicode
import ./helpers { jumbled_lines, jumbled_words, words_of }
import ./input
import ./lineup { Lineup }
import ./plain
import ./scoring { Score, Word }

fn let_through(words: [Word], text: Str, min_score: Score) -> List<Text> {
  lineup = Lineup(words)
  ceilings = words.map(word => scoring.ceiling(word.weight(), min_score))
  var known = Vocabulary(words, lineup, ceilings), sieve = Sieve.new(), lines = List<Text>()
  sieve.load(text)
  while sieve.next_line(text, edit known) is some((start, end)) {
    lines.push(unicode.trim(text[start..end]))
  }

  lines
}

test "only the lines with a match get through" {
  text = "All you NEED is love\rknead\ncar, pit\ncar\npit\nmy car-pit\r\ncar ' pit\ncar moon\nnééd"
  expect let_through(words_of(["knead", "karpet"]), text, 85)
    == ["All you NEED is love", "my car-pit", "car ' pit", "nééd"]
}

test "a token is found at every place in a row, and in a full block" {
  words = words_of(["knead"])
  for padding in 0..70 {
    expect let_through(words, "\n".repeat(padding) + "need", 90) == ["need"]
  }

  expect let_through(words, "a\n".repeat(block_size / 2 - 2) + "need", 90) == ["need"]
  expect let_through(words, "a\n".repeat(block_size / 2), 90).is_empty()
}

test "no line with a match is held back" (seed: u32, min_score: Score) {
  var rng = random.new(seed)
  words = jumbled_words(edit rng)
  text = jumbled_lines(edit rng, 40)
  passed = let_through(words, text.trim_prefix("\u{feff}"), min_score)
  sayings = input.sayings(text)
  for found in plain.search(words, sayings, min_score) {
    expect passed.has(sayings[found.saying].text)
  }
}

test "no line is held back once the tokens have been forgotten" (seed: u32, min_score: Score) {
  var rng = random.new(seed)
  words = jumbled_words(edit rng)
  lineup = Lineup(words)
  ceilings = words.map(word => scoring.ceiling(word.weight(), min_score))
  var known = Vocabulary(words, lineup, ceilings), sieve = Sieve.new(), passed = List<Text>()
  text = jumbled_lines(edit rng, 20).repeat(2).replace("\u{feff}", "")
  sieve.load(text)
  while sieve.next_line(text, edit known) is some((start, end)) {
    passed.push(unicode.trim(text[start..end]))
    if rng.below(3) == 0 { known.make_room(token_index.max_tokens) }
  }

  sayings = input.sayings(text)
  for found in plain.search(words, sayings, min_score) {
    line = sayings[found.saying].text
    expect passed.count(other => other == line) == sayings.count(other => other.text == line)
  }
}

test "lines are let through once following their matches is too much work" {
  words = words_of(["ba".repeat(12) + "moo"])
  text = "ba ba ba ba ba ba ba ba\n".repeat(100)
  expect let_through(words, text[..24], 0).is_empty()
  expect 0 < let_through(words, text, 0).size < 100
}

// "Ro4" can't be sounded out, so the saying doesn't spell "purr" as its token "pur—ro" seems to.
test "a word that a digit silences doesn't hide a real change before it" {
  words = words_of(["purr"])
  text = "pur" + each("—", "\u{a0}") + "ro4"
  expect plain.search(words, input.sayings(text), 65).size == 1
  expect let_through(words, text, 65) == [text]
}
