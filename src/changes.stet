// Whether a word that sounds like a stretch of a saying would really change it.
import ./model
import ./phrases { Phrase }
import ./scoring { Word }
import ./swaps { Swap }

// Whether putting the word in place of this stretch gives a reader something new.
pub fn changes_saying(word: Word, saying: Phrase, start: Size, end: Size) -> Bool {
  require start <= end <= saying.segments.size

  claim result == model.is_change(word, saying, start, end)

  (from, to) = (saying.letters_before(start), saying.letters_before(end))
  not is_spelled_there(word, saying, from, to)
    and not only_adds_plural(word, saying.letters[from..to])
    and not respells_saying(Swap(word, saying, start, end))
    and not replaces_itself(word, saying, from, to)
}

// As "roll" is in "rolling". The spelling may go on past `to`, but not into another word, so "so
// what" doesn't spell "sow".
fn is_spelled_there(word: Word, saying: Phrase, from: Size, to: Size) -> Bool {
  require from <= to <= saying.letters.size

  saying.letters[from..].starts_with(word.phrase.letters)
    and every at in to..from + word.phrase.letters.size { not saying.has_word_edge(at) }
}

// As "rolls" does to "roll".
fn only_adds_plural(word: Word, stretch: [u8]) -> Bool {
  word.phrase.letters.strip_suffix("s") == stretch
}

// Whether the name has the saying's own letters, as with "berry" in "strawberries" or "nice" in "an
// ice", or would have but for its article.
fn respells_saying(swap: Swap) -> Bool {
  swap.gives_saying_back()
    or (swap.changes_article() and swap.without_agreement().gives_saying_back())
}

// As "tie" would in "tying", or "cup of tea" in "cups of tea".
fn replaces_itself(word: Word, saying: Phrase, from: Size, to: Size) -> Bool {
  word.forms.overlaps(saying, from, to)
}
