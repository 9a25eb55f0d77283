// How English spells a word with -s, -ed and -ing. It goes by the letters alone, so it makes some
// forms that aren't words, and misses irregular ones.

// The word itself, and the word with its ending added, dropped or changed for another. The letters
// may be those of several words together.
pub fn forms(word: [u8], is_one_word: Bool = true) -> List<List<u8>> {
  var found = with_endings(word, is_one_word)
  for ending in ["s", "es", "ed", "ing"] {
    stem = word.strip_suffix(ending) else continue
    if stem.is_empty() { continue }
    for base in possible_bases(stem) {
      family = with_endings(base, is_one_word)
      if not family.has(word) { continue }
      for form in take family { found.push_unique(form) }
    }
  }

  found
}

// What a word may have been, if this is how it's spelled before an ending.
fn possible_bases(stem: [u8]) -> List<List<u8>> {
  shorter = stem[..stem.size - 1]
  joined(stem, ["", "e"]) + joined(shorter, ["", "y", "f", "fe", "ie"])
}

fn with_endings(base: [u8], is_one_word: Bool) -> List<List<u8>> {
  [.., previous, last] = base else return joined(base, ["", "s"])
  stem = base[..base.size - 1]
  var found: List<List<u8>> = [copy base]
  if last != 's' { found += joined(base, ["s"]) }
  if last == 'e' {
    // "Baked" and "baking", but not "shed", "seed" or "dying".
    is_silent = has_vowel(stem) and previous != 'e'
    if is_silent { found += joined(stem, ["ed"]) }
    found += joined(if is_silent and previous is not 'o' | 'y' { stem } else { base }, ["ing"])

    // "Tying" and "agreed". The earlier vowel has to be the word's own, unlike in "sugar freed".
    start = base[..base.size - 2]
    if previous == 'i' { found += joined(start, ["ying"]) }
    if previous == 'e' and is_one_word and has_vowel(start) { found += joined(base, ["d"]) }
  } else if before_short_ending(base) is some(start) {
    // "Trimmed", and either "kennelled" or "kenneled".
    found += joined(concat([base, [last]]), ["ed", "ing"])
    if has_vowel(start) { found += joined(base, ["ed", "ing"]) }
  } else {
    found += joined(base, ["ed", "ing"])
  }

  found + match base {
    [.., 's' | 'x' | 'z'] | [.., 'c' | 's', 'h'] | [.., _, _, 'o'] => joined(base, ["es"])
    [.., 'y'] if not is_vowel(previous) => joined(stem, ["ies", "ied"])
    [.., 'f'] => joined(stem, ["ves"])
    [.., 'i', 'f', 'e'] => joined(base[..base.size - 2], ["ves"])
    else => []
  }
}

// If the word ends with a lone vowel and a consonant that can double, returns what's before those.
fn before_short_ending(word: [u8]) -> [u8]? {
  [.., vowel, last] = word else return none
  if not is_vowel(vowel) or is_vowel(last) or last is 'w' | 'x' { return none }
  start = word[..word.size - 2]
  if start.last() is some(letter) and is_vowel(letter) { start.strip_suffix("qu") } else { start }
}

fn joined(stem: [u8], endings: [Str]) -> List<List<u8>> {
  endings.map(ending => concat([stem, ending]))
}

pub fn is_vowel(letter: u8) -> Bool { letter is 'a' | 'e' | 'i' | 'o' | 'u' | 'y' }

fn has_vowel(letters: [u8]) -> Bool { letters.any(letter => is_vowel(letter)) }
