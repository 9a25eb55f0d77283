import random

type Letter = u8 where 'a' <= it <= 'z'

fn say(word: Str) -> Text {
  var names = List<Text>()
  read_word(word, (_, _, made) => {
    for sound in made { names.push(sounds.name_of(sound)) }
  })

  names.join(" ")
}

expect say("bread") == "b r e d"
expect say("baking") == "b ay k i n"
expect say("loaves") == "l oh f s"
expect say("nation") == "n ay sh uh n"
expect say("apple") == "a p uh l"
expect say("boxes") == "b o k s i s"
expect say("tough") == "t u f"
expect say("through") == "th r oo"
expect say("beautiful") == "b y oo t i f uh l"

test "homophones sound the same" {
  (a, b) = each(
    ("knead", "need"),
    ("flour", "flower"),
    ("dough", "doe"),
    ("thyme", "time"),
    ("hair", "hare"),
    ("sole", "soul"),
    ("plaice", "place"),
    ("dye", "die"),
    ("rye", "wry"),
    ("tail", "tale"),
    ("mane", "main"),
    ("sew", "so"),
    ("right", "write"),
    ("won", "one"),
    ("two", "too"),
    ("whey", "way"),
    ("steak", "stake"),
    ("pour", "poor"),
    ("bean", "been"),
    ("leek", "leak"),
    ("buoy", "boy"),
    ("chai", "shy"),
    ("donut", "doughnut"),
  )

  expect say(a) == say(b)
}

test "every letter of any word is read once, in order" (word: List<Letter>) {
  var done = 0
  read_word(word.map(letter => u8(letter)), (from, to, _) => {
    expect from == done and to > from
    done = to
  })

  expect done == word.size
}

test "each letter's last rule fits anywhere" {
  for group in rules {
    expect group.last() is some(rule) and rule.letters.size == 1 and rule.before + rule.after == ""
  }
}

// The plain way to read a word, which tries each of a letter's rules a symbol at a time.
fn plain_groups(word: [u8]) -> List<(Size, Size, List<Sound>)> {
  var groups = List<(Size, Size, List<Sound>)>(), at: Size = 0
  while at < word.size {
    rule = rules[word[at] - 'a'].first_where(rule => rule.fits(word, at))
      else panic("every letter has a rule with no context")
    groups.push((at, at + rule.letters.size, rule.sounds))
    at += rule.letters.size
  }

  groups
}

const vowel_letters = ascii_set("aeiouy")

fn is_consonant_at(word: [u8], at: Int) -> Bool {
  word.get(at) is some(letter) and not vowel_letters.has(letter)
}

// Matches a rule's context outward from `start`. `step` is 1 to go right, and -1 to go left.
fn context_fits(context: [u8], word: [u8], start: Int, step: Int) -> Bool {
  var at = start
  for i in 0..context.size {
    symbol = context[if step > 0 { i } else { context.size - 1 - i }]
    if symbol is '*' | '+' {
      while is_consonant_at(word, at) { at += step }
      if symbol == '*' { continue }
    }

    letter = word.get(at) else return symbol == '#'
    fits = match symbol {
      'V' | '+' => vowel_letters.has(letter)
      'C' => not vowel_letters.has(letter)
      'F' => letter is 'e' | 'i' | 'y'
      'E' => long_endings.any(ending => word[at..] == ending.bytes)
      else => letter == symbol
    }

    if not fits { return false }
    at += step
  }

  true
}

fn Rule.fits(self, word: [u8], at: Size) -> Bool {
  word[at..].starts_with(@letters)
    and context_fits(@after, word, at + @letters.size, 1)
    and context_fits(@before, word, at - 1, -1)
}

fn check_agree(word: [u8]) {
  var groups = List<(Size, Size, List<Sound>)>()
  read_word(word, (from, to, made) => groups.push((from, to, made)))
  expect groups == plain_groups(word)
}

test "patterns read any word as the rules do" (word: List<Letter>) {
  check_agree(word.map(letter => u8(letter)))
}

// Letters that a symbol stands for. An edge sometimes gets some too, so that the rule just misses.
fn spell_out(symbol: u8, edit rng: random.Rng) -> Text {
  choices: List<Text> = match symbol {
    '#' => ["", "", "", "t", "a", "s", "interc"]
    'C' => ["b", "l", "t", "z", "y"]
    'V' | 'F' => ["a", "e", "i", "o", "u", "y"]
    '*' => ["", "t", "str", "bcdfghjklm", "abcdfghjklm"]
    '+' => ["a", "yt", "obcdfghjklm", "t", ""]
    'E' => long_endings + ["ings", "ef"]
    else => return "{Char(symbol)}"
  }

  choices[rng.below(choices.size)]
}

test "patterns read words that are made for each rule as the rules do" (seed: u32) {
  var rng = random.new(seed)
  for rule in rules[rng.below(26)] {
    symbols = "#{rule.before}{rule.letters}{rule.after}#"
    check_agree(symbols.bytes.map(symbol => spell_out(symbol, edit rng)).join(""))
  }
}
