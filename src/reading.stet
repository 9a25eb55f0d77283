// Reads a text into a phrase, a word at a time.
part of phrases

import unicode
import ./characters { kind_of }
import ./spelling

// Words that are said so lightly that nobody would hear a pun on them.
const minor_words: List<Text> = [
  "a", "an", "and", "as", "at", "by", "for", "in", "is", "it", "its", "of", "on", "or", "the", "to",
]

// A phrase that's being read.
type Draft {
  letters: List<u8> = [],
  word_starts: List<Joint> = [],
  segments: List<Segment> = [],
  fault: Fault? = none,
  last_article: (Article, Size)? = none,  // if the last word was one, and where it ends in the text
}

// A word that's being read. An apostrophe or an accent doesn't end one. But an apostrophe before
// its first letter or after its last may be a quotation mark, so that's a pause.
type DraftWord {
  letters: List<u8> = [],
  spans: List<(Size, Size)> = [],  // where each letter is in the text
  is_unreadable: Bool = false,
  ends_in_apostrophe: Bool = false,
}

// Where its letters start and end in the text.
fn DraftWord.span(self) -> (Size, Size) { (@spans[0].0, @spans[@spans.size - 1].1) }

pub fn Phrase.new(text: Str) -> Phrase {
  var draft = Draft {}, word = DraftWord {}, joint = Joint.pause
  draft.letters.reserve(text.size)
  draft.word_starts.reserve(text.size)
  draft.segments.reserve(text.size)
  for (at, c) in unicode.char_indices(text) {
    end = at + c.utf8_size()
    match kind_of(c) {
      :letter(letter) => {
        word.letters.push(letter)
        word.spans.push((at, end))
        word.ends_in_apostrophe = false
      }
      :unreadable => word.is_unreadable = true
      :accent => if edit word.spans.last() is some(span) and span.1 == at { span.1 = end }
      :apostrophe if word.letters.is_empty() => joint = :pause
      :apostrophe => word.ends_in_apostrophe = true
      :space => joint = draft.finish_word(text, edit word, joint)
      :punctuation => {
        _ = draft.finish_word(text, edit word, joint)
        joint = :pause
      }
    }
  }

  _ = draft.finish_word(text, edit word, joint)
  Draft { letters, word_starts, segments, fault, .. } = take draft
  Phrase { text, letters, word_starts, segments, fault }
}

// Adds the word's sounds after `joint`, empties the word, and returns the joint that follows it.
fn Draft.finish_word(edit self, text: Str, edit word: DraftWord, joint: Joint) -> Joint {
  size_before = @segments.size
  if not word.is_unreadable { @add_sounds(text, word, joint) }
  var next = joint
  if @segments.size > size_before {
    (from, to) = word.span()
    if @last_article is some((article, end)) and unicode.trim(text[end..from]).is_empty() {
      @segments[size_before].article = article
    }

    @last_article = Article.of(text, from, to).map(article => (article, to))
    next = if word.ends_in_apostrophe { :pause } else { :space }
  } else if word.is_unreadable {
    @fault = :unreadable
    next = :pause
  } else if not word.letters.is_empty() {
    (from, to) = word.span()
    if @fault is none { @fault = :silent(from, to) }
    next = :pause
  }

  word.letters.clear()
  word.spans.clear()
  word.is_unreadable = false
  word.ends_in_apostrophe = false
  next
}

// Silent letters go with the sound before them, or at the start of a word, with the one after.
fn Draft.add_sounds(edit self, text: Str, word: DraftWord, joint: Joint) {
  first = @segments.size
  is_in_minor_word =
    word.letters.size <= 3 and minor_words.any(minor => minor.bytes == word.letters)
  spelling.read_word(word.letters, (from, to, made) => {
    text_to = word.spans[to - 1].1
    if made.is_empty() and @segments.size > first {
      @segments[@segments.size - 1].text_to = text_to
    }

    for sound in made {
      is_first = @segments.size == first
      start = if is_first { 0 } else { from }
      @segments.push(Segment {
        sound,
        joint: if is_first { joint } else { :fused },
        letters_from: @letters.size + start,
        text_from: word.spans[start].0,
        text_to,
        is_in_minor_word,
        leftover: Leftover.of(text, word.letters, word.spans, start),
      })
    }
  })

  if @segments.size == first { return }
  @letters.extend(word.letters)
  @word_starts.push(joint)
  @word_starts.grow_to(@letters.size, :fused)
  is_plural =
    word.letters.size > 3 and word.letters is [.., previous, 's'] and previous is not 'i' | 'u'
  mark_cuts(edit @segments[first..], if is_plural { @letters.size - 1 } else { none })
}
