// The words "a" and "an".
import ./capitals

pub type Article = a | an

// Which article the word in `from..to` of the text is, if it's one. An article has no accent, and
// starts where a word would get a capital, so "à la" and "Grade-A" have none.
pub fn Article.of(text: Str, from: Size, to: Size) -> Article? {
  article: Article = match text.bytes[from..to] {
    ['a' | 'A'] => :a
    ['a' | 'A', 'n' | 'N'] => :an
    else => return none
  }

  if capitals.starts_word(text, from) { article } else { none }
}
