// Finds where a saying has one of the trade's words itself, with any of the endings that count.
import ./endings
import ./model
import ./phrases { Phrase }

// The ways that a saying can spell a word. A term may have another ending on each of its words.
// That makes too many spellings to list, so it's also followed a word at a time.
pub data Forms {
  whole: List<List<u8>>,  // all its letters, as they are and with another ending on the last
  term: Term?,            // if it has several words
}

pub fn Forms.new(phrase: Phrase) -> Forms {
  term = Term.of(phrase)
  Forms { whole: endings.forms(phrase.letters, is_one_word: term is none), term }
}

// Whether whole words of the saying spell any of these, and have a letter in `from..to`.
pub fn Forms.overlaps(self, saying: Phrase, from: Size, to: Size) -> Bool {
  require to <= saying.letters.size

  @whole.any(form => overlaps_whole(form, saying, from, to))
    or (@term is some(term) and term.overlaps(saying, from, to))
}

// Whether whole words of the saying spell this one, and have any letters in `from..to`.
fn overlaps_whole(word: [u8], saying: Phrase, from: Size, to: Size) -> Bool {
  require to <= saying.letters.size
  claim result == any at in from - word.size + 1..to { model.has_whole(saying, word, at) }

  any at in max(from - word.size + 1, 0)..to {
    saying.has_word_edge(at)
      and saying.letters[at..].starts_with(word)
      and saying.has_word_edge(at + word.size)
  }
}

pub data TermWord {
  forms: List<List<u8>>,  // its letters, as they are and with other endings
  max_size: Size,
} where forms.all(form => form.size <= max_size)

pub data Term { words: List<TermWord>, max_size: Size }
  where max_size == words.sum(word => word.max_size)

// Returns none if the phrase is just one word.
fn Term.of(phrase: Phrase) -> Term? {
  var words = List<TermWord>(), start: Size = 0
  for end in 1..=phrase.letters.size {
    if not phrase.has_word_edge(end) { continue }
    if start == 0 and end == phrase.letters.size { return none }
    forms = endings.forms(phrase.letters[start..end])
    words.push(TermWord { max_size: forms.map(form => form.size).max() else 0, forms })
    start = end
  }

  Term { max_size: words.sum(word => word.max_size), words }
}

// Whether whole words of the saying spell the term, and have any letters in `from..to`.
fn Term.overlaps(self, saying: Phrase, from: Size, to: Size) -> Bool {
  require to <= saying.letters.size
  claim result == model.overlaps_term(saying, @words, from, to)

  any start in max(from - @max_size + 1, 0)..to {
    saying.has_word_edge(start)
      and ends_of(@words, saying, start).any(end => end > from and saying.has_word_edge(end))
  }
}

// Where these words can end, if they start after this many of the saying's letters.
fn ends_of(words: [TermWord], saying: Phrase, start: Size) -> List<Size> {
  require start <= saying.letters.size
  claim every end in result { end <= saying.letters.size }
  claim every end: Size {
    result.has(end) == model.spells_term(saying, words, start, end)
  }

  var ends: List<Size> = [start]
  for at, word in words {
    // These are just the places where the words so far can end.
    invariant every end: Size {
      ends.has(end) == model.spells_term(saying, words[..at], start, end)
    }

    ends = word.ends_from(ends, saying)
  }

  ends
}

fn TermWord.ends_from(self, starts: [Size], saying: Phrase) -> List<Size> {
  proved require every start in starts { start <= saying.letters.size }
  claim every end in result {
    any form in @forms {
      model.has_form(saying, form, end - form.size) and starts.has(end - form.size)
    }
  }

  claim every start in starts {
    every form in @forms {
      if model.has_form(saying, form, start) { result.has(start + form.size) }
    }
  }

  var ends = List<Size>()
  for start in starts {
    for form in @forms {
      if has_form(saying, form, start) { ends.push_unique(start + form.size) }
    }
  }

  ends
}

// The saying may join a term's words ("passersby") or split one, but a form can't stop partway
// through a later word than it starts in. So "ice scream" isn't "ices cream".
fn has_form(saying: Phrase, form: [u8], at: Size) -> Bool {
  require at <= saying.letters.size
  claim result == model.has_form(saying, form, at)

  saying.letters[at..].starts_with(form)
    and (saying.has_word_edge(at + form.size)
      or every inside in at + 1..at + form.size { not saying.has_word_edge(inside) })
}
