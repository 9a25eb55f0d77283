// Turns a word's letters into rough sounds, by the rules in spelling.txt.
import ./sounds { Sound }

pub data Rule { before: Text, letters: Text, after: Text, sounds: List<Sound> }

const rule_file: [u8] = embed "spelling.txt"

// There's a list for each letter, of the rules whose letters begin with it.
const rules: List<List<Rule>> = parse_rules(rule_file.utf8() else panic("the rules aren't UTF-8"))

// The same rules by their first two letters, which leaves few to try. See `pair_index`.
const rules_by_pair: List<List<Rule>> = List.filled_by(26 * 27, index => {
  next = u8('a' + index % 27)
  rules[index / 27].filter(rule => rule.allows_second_letter(next))
})

const vowel_letters = ascii_set("aeiouy")
const long_endings: List<Text> = ["e", "es", "ed", "er", "ers", "ery", "ely", "eful", "ing"]

fn parse_rules(text: Str) -> List<List<Rule>> {
  var by_letter = List.filled(26, List<Rule>())
  for line in text.lines() {
    if line.is_blank() or line.starts_with(";") { continue }
    (names, some(spellings)) = line.cut('=') else panic("a rule has no =")
    made = names.words().map(name => sounds.named(name) else panic("no sound is named {name}"))
    for spelling in spellings.words() {
      (before, some(rest)) = spelling.cut('[') else panic("{spelling} has no [")
      (letters, some(after)) = rest.cut(']') else panic("{spelling} has no ]")
      by_letter[letters[0] - 'a'].push(Rule { before, letters, after, sounds: made })
    }
  }

  by_letter
}

// The end of the word counts as a 27th letter, after z.
fn pair_index(word: [u8], at: Size) -> Int {
  27 * Int(word[at] - 'a') + if word.get(at + 1) is some(next) { Int(next - 'a') } else { 26 }
}

// Only returns false if the rule can't fit. A symbol for a kind of letter is left to `fits`.
fn Rule.allows_second_letter(self, letter: u8) -> Bool {
  match (@letters + @after).get(1) {
    some('#') => letter > 'z'
    some(wanted) if wanted is 'a'..='z' => letter == wanted
    else => true
  }
}

fn is_consonant_at(word: [u8], at: Int) -> Bool {
  word.get(at) is some(letter) and not vowel_letters.has(letter)
}

// Matches a rule's context outward from `start`. `step` is 1 to go right, and -1 to go left.
inline fn context_fits(context: [u8], word: [u8], start: Int, step: Int) -> Bool {
  var at = start
  for i in 0..context.size {
    symbol = context[if step > 0 { i } else { context.size - 1 - i }]
    if symbol is '*' | '+' {
      while is_consonant_at(word, at) { at += step }
      if symbol == '*' { continue }
    }

    letter = word.get(at) else return symbol == '#'
    fits = match symbol {
      'V' | '+' => vowel_letters.has(letter)
      'C' => not vowel_letters.has(letter)
      'F' => letter is 'e' | 'i' | 'y'
      'E' => long_endings.any(ending => word[at..] == ending.bytes)
      else => letter == symbol
    }

    if not fits { return false }
    at += step
  }

  true
}

fn Rule.fits(self, word: [u8], at: Size) -> Bool {
  word[at..].starts_with(@letters)
    and context_fits(@after, word, at + @letters.size, 1)
    and context_fits(@before, word, at - 1, -1)
}

// Passes on where each group of letters starts and ends, with the sounds that it makes. A silent
// group makes none.
pub fn read_word(word: [u8], add: fn(Size, Size, [Sound])) {
  require word.all(letter => letter is 'a'..='z')

  var at: Size = 0
  while at < word.size {
    rule = rules_by_pair[pair_index(word, at)].first_where(rule => rule.fits(word, at))
      else panic("every letter has a rule with no context")
    add(at, at + rule.letters.size, rule.sounds)
    at += rule.letters.size
  }
}
