// The end of a saying's word that a name doesn't keep as it is, if that's all that a stretch
// leaves.

pub type Leftover =
  | plural      // "s" or "es", which goes
  | possessive  // "e's", whose "e" goes

// The leftover that a word's letters make from `at` on. One that follows an apostrophe doesn't
// count. `spans` has where each letter is in the text.
pub fn Leftover.of(text: Str, letters: [u8], spans: [(Size, Size)], at: Size) -> Leftover? {
  if at == 0 or letters[at..] is not ['s'] | ['e', 's'] or spans[at - 1].1 != spans[at].0 {
    return none
  }

  last = spans.size - 1
  match text[spans[last - 1].1..spans[last].0] {
    "" => :plural
    "'" | "’" => :possessive
    else => none
  }
}
