// Turns a word's letters into rough sounds, by the rules in spelling.txt.
import ./sounds { Sound }

pub data Rule { before: Text, letters: Text, after: Text, sounds: List<Sound> }

const rule_file: [u8] = embed "spelling.txt"

// There's a list for each letter, of the rules whose letters begin with it.
const rules: List<List<Rule>> = parse_rules(rule_file.utf8() else panic("the rules aren't UTF-8"))

const long_endings: List<Text> = ["e", "es", "ed", "er", "ers", "ery", "ely", "eful", "ing"]

fn parse_rules(text: Str) -> List<List<Rule>> {
  var by_letter = List.filled(26, List<Rule>())
  for line in text.lines() {
    if line.is_blank() or line.starts_with(";") { continue }
    (names, some(spellings)) = line.cut('=') else panic("a rule has no =")
    made = names.words().map(name => sounds.named(name) else panic("no sound is named {name}"))
    for spelling in spellings.words() {
      (before, some(rest)) = spelling.cut('[') else panic("{spelling} has no [")
      (letters, some(after)) = rest.cut(']') else panic("{spelling} has no ]")
      by_letter[letters[0] - 'a'].push(Rule { before, letters, after, sounds: made })
    }
  }

  by_letter
}

// A letter is matched as one byte, whose bits also say what kind it is and what's around it. Past
// either end of the word, they're all 0.
const letter_bits: u8 = 0x3f
const consonant_bit: u8 = 0x20
const vowel_bits: u8 = 0x30         // of which a vowel has just the lower
const front_bits: u8 = 0x38         // of which e, i and y have the lower two
const follows_vowel_bit: u8 = 0x40  // this letter or an earlier one is a vowel
const long_ending_bit: u8 = 0x80    // the rest of the word, from here, is a long ending

const codes: List<u8> = List.filled_by(26, index => {
  match "aou\0\0\0\0\0eiy".find(u8('a' + index)) {
    some(at) => u8(0x10 + at)
    none => u8(consonant_bit + index)
  }
})

// What some codes have to be, in the bits of a mask.
data Wanted { mask: u64 = 0, bits: u64 = 0 }

// The first symbol goes in the lowest byte.
fn Wanted.of(symbols: [u8]) -> Wanted {
  require symbols.size <= reach

  var wanted = Wanted {}
  for at, symbol in symbols {
    (mask, bits): (u8, u8) = match symbol {
      '#' => (letter_bits, 0)
      'C' => (consonant_bit, consonant_bit)
      'V' => (vowel_bits, 0x10)
      'F' => (front_bits, 0x18)
      '+' => (follows_vowel_bit, follows_vowel_bit)
      '*' => (follows_vowel_bit, 0)
      'E' => (long_ending_bit, long_ending_bit)
      else => (letter_bits, codes[symbol - 'a'])
    }

    wanted.mask |= u64(mask) << (8 * at)
    wanted.bits |= u64(bits) << (8 * at)
  }

  wanted
}

// How many letters a rule can look at, on each side of where it starts.
const reach = 8

// A rule that can be tried with two comparisons.
data Pattern {
  behind: Wanted,
  ahead: Wanted,
  letter_count: u8,
  sound_count: u8,
  sounds: [Sound; 3],
}

fn Pattern.of(rule: Rule) -> Pattern {
  // "#*" is one symbol here, which says that no vowel comes before. It and "+" have to be first.
  before = rule.before.replace("#*", "*")
  if rule.before.trim_prefix("#*").has('*')
      or before.trim_prefix("+").has('+')
      or rule.after.find_in(ascii_set("*+")) is not none {
    panic("a rule for {rule.letters} has a * or a + that can't be matched")
  }

  backward = Wanted.of(before.bytes.reversed())
  var made: [Sound; 3] = [0; 3]
  made[..rule.sounds.size].copy_from(rule.sounds)
  Pattern {
    behind: Wanted { mask: backward.mask.swap_bytes(), bits: backward.bits.swap_bytes() },
    ahead: Wanted.of(rule.letters + rule.after),
    letter_count: u8(rule.letters.size),
    sound_count: u8(rule.sounds.size),
    sounds: made,
  }
}

const patterns: List<Pattern> = rules.flatten().map(rule => Pattern.of(rule))

// For each pair of letters, the patterns that can start with it, which leaves few to try. The end
// of the word counts as a 27th letter, after z.
type PairTable { starts: List<u16> = [], choices: List<u16> = [] }

const by_pair: PairTable = {
  var table = PairTable {}, first = 0
  for group in rules {
    for next in 0..=26 {
      table.starts.push(u16(table.choices.size))
      code = u64(codes.get(next) else 0)
      for at in first..first + group.size {
        ahead = patterns[at].ahead
        if ((code << 8 ^ ahead.bits) & ahead.mask) >> 8 & u64(letter_bits) == 0 {
          table.choices.push(u16(at))
        }
      }
    }

    first += group.size
  }

  table
}

inline fn pair_index(word: [u8], at: Size) -> Int {
  27 * Int(word[at] - 'a') + if word.get(at + 1) is some(next) { Int(next - 'a') } else { 26 }
}

// Each long ending, as the bytes of a number with its last letter lowest.
const ending_keys: List<u32> = long_endings.map(ending => {
  var key: u32 = 0
  for letter in ending.bytes { key = key << 8 | u32(letter) }
  key
})

// Has a bit for each size of long ending that the word has. They're up to four letters.
inline fn ending_sizes(word: [u8]) -> u8 {
  var tail: u32 = 0, sizes: u8 = 0
  for letter in word.last_items(4) { tail = tail <<% 8 | u32(letter) }
  for key in ending_keys {
    size = key.bit_width().ceil_div(8)
    sizes |= u8(tail & u32.max_value() >> (32 - 8 * size) == key) << size
  }

  sizes
}

// Passes on where each group of letters starts and ends, with the sounds that it makes. A silent
// group makes none.
pub inline fn read_word(word: [u8], add: fn(Size, Size, [Sound])) {
  require word.all(letter => letter is 'a'..='z')

  // The codes slide through two windows: `ahead` starts at `at`, and `behind` ends just before it.
  var behind: u64 = 0, ahead: u64 = 0, coded: Size = 0, vowel_seen: u8 = 0
  endings = ending_sizes(word)
  var at: Size = 0
  while at < word.size {
    while coded < min(at + reach, word.size) {
      code = codes[word[coded] - 'a']
      vowel_seen |= if code & consonant_bit == 0 { follows_vowel_bit } else { 0 }
      starts_ending = endings >> min(word.size - coded, 7) & 1
      ahead |= u64(code | vowel_seen | (starts_ending * long_ending_bit)) << (8 * (coded - at))
      coded += 1
    }

    var choice = Int(by_pair.starts[pair_index(word, at)])
    while not patterns[by_pair.choices[choice]].fits(behind, ahead) { choice += 1 }
    pattern = patterns[by_pair.choices[choice]]
    add(at, at + pattern.letter_count, pattern.sounds[..pattern.sound_count])
    at += pattern.letter_count
    shift = 8 * Int(pattern.letter_count)
    (behind, ahead) = (behind >> shift | ahead <<% (64 - shift), ahead >> shift)
  }
}

inline fn Pattern.fits(self, behind: u64, ahead: u64) -> Bool {
  (behind & @behind.mask ^ @behind.bits) | (ahead & @ahead.mask ^ @ahead.bits) == 0
}
