// Where the words of a name start: after a space, or after punctuation other than a hyphen or an
// apostrophe. "U.S.-made" and "Jr.'s" go on past their dots.
import unicode
import ./characters

// What has come since the last letter or digit.
data Gap { has_space: Bool = false, has_mark: Bool = false }

fn Gap.starts_word(self) -> Bool { @has_space or @has_mark }

// Moves past a character, which `rest` follows.
fn Gap.pass(edit self, c: Char, rest: Str) {
  if c.is_space() {
    @has_space = true
  } else if is_letter_or_digit(c) {
    self = Gap {}
  } else if characters.is_hyphen(c) {
    @has_mark = false
  } else if characters.is_apostrophe(c) {
    if ends_contraction(rest) { @has_mark = false }
  } else if unicode.is_punctuation_or_symbol(c) {
    @has_mark = true
  }
}

fn is_letter_or_digit(c: Char) -> Bool { unicode.is_letter(c) or unicode.is_digit(c) }

// Whether what follows an apostrophe is the rest of a word, and not the start of a quotation.
fn ends_contraction(rest: Str) -> Bool {
  unicode.split_prefix_where(rest, c => unicode.is_letter(c)).0 is "s" | "d" | "ll" | "re" | "ve"
}

// Capitalizes the first letter of each word, and leaves the others as they are.
pub fn title_case(text: Str) -> Text {
  var out = "", gap = Gap { has_space: true }
  for (at, c) in unicode.char_indices(text) {
    out.push_char(if gap.starts_word() { unicode.title_char(c) } else { c })
    gap.pass(c, text[at + c.utf8_size()..])
  }

  out
}

// Whether a letter at this position would get a capital.
pub fn starts_word(text: Str, position: Size) -> Bool {
  (before, between) = unicode.split_suffix_where(text[..position], c => not is_letter_or_digit(c))
  var gap = Gap { has_space: before.is_empty() }
  for (at, c) in unicode.char_indices(between) {
    gap.pass(c, text[before.size + at + c.utf8_size()..])
  }

  gap.starts_word()
}
