// Spells one of the trade's words as a plural, for a name. It doesn't know the irregular ones.
import unicode
import ./characters { kind_of }
import ./endings
import ./phrases { Phrase }

// The phrase with its last word made plural. Any punctuation after that stays there.
pub fn plural_of(phrase: Phrase) -> Phrase {
  require not phrase.letters.is_empty()

  text = phrase.text

  // These are the last letters that have nothing between them, so "plan y" doesn't end in "ny".
  var letters = List<u8>(), starts = List<Size>(), end: Size = 0
  for (at, c) in unicode.char_indices(text) {
    match kind_of(c) {
      :letter(letter) => {
        if at > end { letters.clear() }
        letters.push(letter)
        starts.push(at)
        end = at + c.utf8_size()
      }
      :accent if at == end => end += c.utf8_size()
      else => {}
    }
  }

  (dropped, added) = respelling(letters)
  kept = if dropped == 0 { end } else { starts[starts.size - dropped] }
  Phrase("{text[..kept]}{added}{text[end..]}")
}

// How many letters to drop from the end of a word, and what to add.
fn respelling(word: [u8]) -> (Size, Text) {
  match word {
    [.., 's' | 'i' | 'u', 's'] | [.., 'x' | 'z'] | [.., 'c' | 's', 'h'] => (0, "es")
    [.., 's'] => (0, "")
    [.., previous, 'y'] if not endings.is_vowel(previous) => (1, "ies")
    [.., 'a' | 'l', 'f'] => (1, "ves")
    [.., 'i', 'f', 'e'] => (2, "ves")
    else => (0, "s")
  }
}
