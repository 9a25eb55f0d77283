import random
import unicode
import ./helpers { jumbled_lines, jumbled_words, words_of }
import ./input
import ./lineup { Lineup }
import ./plain
import ./scoring { Score, Word }

fn let_through(words: [Word], text: Str, min_score: Score) -> List<Text> {
  let_through_forgetting(words, text, min_score, () => false)
}

// After each line that gets through, it forgets all its tokens if `should_forget` says so.
fn let_through_forgetting(
  words: [Word],
  text: Str,
  min_score: Score,
  should_forget: fn() -> Bool,
) -> List<Text> {
  lineup = Lineup(words)
  ceilings = words.map(word => scoring.ceiling(word.weight(), min_score))
  var known = Vocabulary(words, lineup, ceilings), sieve = Sieve.new(), lines = List<Text>()
  sieve.load(text)
  while sieve.next_line(text, edit known) is some((start, end)) {
    lines.push(unicode.trim(text[start..end]))
    if should_forget() { known.make_room(token_index.max_tokens) }
  }

  lines
}

test "only the lines with a match get through" {
  text =
    "All you NEED is love\rknead\ncar, pit\ncar\npit\nmy car-pit\r\ncar \u{a0} pit\ncar moon\nnééd"
  expect let_through(words_of(["knead", "karpet"]), text, 85)
    == ["All you NEED is love", "my car-pit", "car \u{a0} pit", "nééd"]
}

test "a line is held back if its only match would run across a quotation mark" {
  text = "car' pit\ncar 'pit\ncar ' pit\n'car pit'\nc'ar pi't".replace("'", each("'", "’"))
  expect let_through(words_of(["karpet"]), text, 85).join("\n") == text.lines()[3..].join("\n")
}

test "a token of one sound raises no alarm just because the words differ in length" {
  expect let_through(words_of(["biscuit", "pumpernickel"]), "a moon", 65).is_empty()
}

test "a token is found at every place in a row, and in a full block" {
  words = words_of(["knead"])
  for padding in 0..70 {
    expect let_through(words, "\n".repeat(padding) + "need", 90) == ["need"]
  }

  expect let_through(words, "a\n".repeat(block_size / 2 - 2) + "need", 90) == ["need"]
  expect let_through(words, "a\n".repeat(block_size / 2), 90).is_empty()
}

test "no line with a match is held back" (seed: u32, min_score: Score) {
  var rng = random.new(seed)
  words = jumbled_words(edit rng)
  text = jumbled_lines(edit rng, 40)
  passed = let_through(words, text.trim_prefix("\u{feff}"), min_score)
  sayings = input.sayings(text)
  for found in plain.search(words, sayings, min_score) {
    expect passed.has(sayings[found.saying].text)
  }
}

test "no line is held back once the tokens have been forgotten" (seed: u32, min_score: Score) {
  var rng = random.new(seed)
  words = jumbled_words(edit rng)
  text = jumbled_lines(edit rng, 20).repeat(2).replace("\u{feff}", "")
  passed = let_through_forgetting(words, text, min_score, () => rng.below(3) == 0)
  sayings = input.sayings(text)
  for found in plain.search(words, sayings, min_score) {
    line = sayings[found.saying].text
    expect passed.count(other => other == line) == sayings.count(other => other.text == line)
  }
}

test "lines are let through once following their matches is too much work" {
  words = words_of(["ba".repeat(12) + "moo"])
  text = "ba ba ba ba ba ba ba ba\n".repeat(100)
  expect let_through(words, text[..24], 0).is_empty()
  expect 0 < let_through(words, text, 0).size < 100
}

// "Ro4" can't be sounded out, so the saying doesn't spell "purr" as its token "pur—ro" seems to.
test "a word that a digit silences doesn't hide a real change before it" {
  words = words_of(["purr"])
  text = "pur" + each("—", "\u{a0}") + "ro4"
  expect plain.search(words, input.sayings(text), 65).size == 1
  expect let_through(words, text, 65) == [text]
}

// The ceiling is the lowest that admits the line's best match, so the sieve has nothing to spare.
fn check_barely_let_through(words: [Word], line: Str) {
  if plain.search(words, input.sayings(line), 0).first() is some(best) {
    expect let_through(words, line, best.score) == [unicode.trim(line)]
  }
}

// The text itself, and the text with a letter dropped, added or changed at this place.
fn near_misses(text: Str, at: Size) -> List<Text> {
  (before, after) = (text[..at], text[min(at + 1, text.size)..])
  ["{text}", "{before}{after}", "{before}l{text[at..]}", "{before}g{after}"]
}

test "a near miss gets through at its very ceiling, wherever it's split" {
  word = each("red", "ink", "elk", "crab", "loaf")
  space = each(" ", "\t", "-", " \u{a0} ", " ' ")
  words = words_of([word])
  for at in 0..=word.size {
    for text in near_misses(word, at) {
      for split in 0..=text.size {
        check_barely_let_through(words, "{text[..split]}{space}{text[split..]}")
      }
    }
  }
}

test "a near miss gets through when it's split into the longest tokens that are judged" {
  word = "ba".repeat(8) + each("", "t") + "mo".repeat(each(8, 9))
  words = words_of([word])
  for at in [0, 8, 16, 24, word.size - 1] {
    for text in near_misses(word, at) {
      for split in 15..=17 {
        check_barely_let_through(words, "{text[..split]} {text[split..]}")
      }
    }
  }
}

// "Mass" for "mas" isn't a real change, but for "mas l" it is.
test "a word that's done at a token's end can still have its gap in the next" {
  words = words_of(["mass"])
  expect plain.search(words, input.sayings("mas l"), 0).map(found => found.end) == [4]
  check_barely_let_through(words, "mas l")
}
