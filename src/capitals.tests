import random

const pieces: List<Text> = ["a", "s", "re", "4", "寿", " ", "\u{a0}", "-", "'", ".", "—", "\u{301}"]

test "a word starts just where a letter gets a capital" (seed: u32) {
  var rng = random.new(seed)
  text = List.filled_by(30, _ => copy pieces[rng.below(pieces.size)]).join("")
  name = title_case(text)
  for at, byte in text.bytes {
    if byte.is_letter() { expect starts_word(text, at) == (name[at] != byte) }
  }
}
