// A line of text, with its sounds and where each of them is spelled.
import unicode
import ./articles { Article }
import ./characters { kind_of }
import ./leftovers { Leftover }
import ./sounds { Sound, is_vowel }
import ./spelling

// What lies between two sounds. A name can only cut its saying at some of these.
pub type Joint =
  | pause     // either end of the phrase, punctuation, or a word that can't be sounded out
  | space     // a space or a hyphen
  | syllable  // the start of a syllable, inside a word
  | plural    // just before the "s" of what looks like a plural
  | fused     // anywhere else in a word

// Why some of a phrase can't be sounded out.
pub type Fault =
  | unreadable                    // a word has a digit, or a letter of another alphabet
  | silent(from: Size, to: Size)  // none has, but this part of the text is the first with no sound

pub data Segment {
  sound: Sound,
  joint: Joint,        // between the sound before and this one
  letters_from: Size,  // in the phrase's letters
  text_from: Size,     // in its text
  text_to: Size,
  is_in_minor_word: Bool,
  leftover: Leftover?,       // that's all that's left of its word, from here
  article: Article? = none,  // that comes straight before it, with only white space between
} where article is none or letters_from > 0

// Words that are said so lightly that nobody would hear a pun on them.
const minor_words: List<Text> = [
  "a", "an", "and", "as", "at", "by", "for", "in", "is", "it", "its", "of", "on", "or", "the", "to",
]

pub type Phrase {
  pub readonly text: Text,
  // The words that were sounded out, as the letters a to z with nothing between them.
  pub readonly letters: List<u8>,
  // For each letter, the joint before it if it starts a word, and otherwise :fused.
  pub readonly word_starts: List<Joint>,
  pub readonly segments: List<Segment>,
  pub readonly fault: Fault?,
} where are_in_order(segments, letters.size), word_starts.size == letters.size

fn are_in_order(segments: [Segment], letter_count: Size) -> Bool {
  claim if result {
    every j, later in segments {
      later.letters_from <= letter_count
        and every i in 0..j { segments[i].letters_from <= later.letters_from }
    }
  }

  var previous = 0
  for at, segment in segments {
    invariant every j in 0..at {
      segments[j].letters_from <= previous
        and every i in 0..j { segments[i].letters_from <= segments[j].letters_from }
    }

    if segment.letters_from < previous { return false }
    previous = segment.letters_from
  }

  previous <= letter_count
}

// A phrase that's being read.
type Draft {
  letters: List<u8> = [],
  word_starts: List<Joint> = [],
  segments: List<Segment> = [],
  fault: Fault? = none,
  last_article: (Article, Size)? = none,  // if the last word was one, and where it ends in the text
}

// A word that's being read. An apostrophe or an accent doesn't end one. But an apostrophe before
// its first letter or after its last may be a quotation mark, so that's a pause.
type Token {
  letters: List<u8> = [],
  spans: List<(Size, Size)> = [],  // where each letter is in the text
  is_unreadable: Bool = false,
  ends_in_apostrophe: Bool = false,
}

// Where its letters start and end in the text.
fn Token.span(self) -> (Size, Size) { (@spans[0].0, @spans[@spans.size - 1].1) }

pub fn Phrase.new(text: Str) -> Phrase {
  var draft = Draft {}, token = Token {}, joint = Joint.pause
  draft.letters.reserve(text.size)
  draft.word_starts.reserve(text.size)
  draft.segments.reserve(text.size)
  for (at, c) in unicode.char_indices(text) {
    end = at + c.utf8_size()
    match kind_of(c) {
      :letter(letter) => {
        token.letters.push(letter)
        token.spans.push((at, end))
        token.ends_in_apostrophe = false
      }
      :unreadable => token.is_unreadable = true
      :accent => if edit token.spans.last() is some(span) and span.1 == at { span.1 = end }
      :apostrophe if token.letters.is_empty() => joint = :pause
      :apostrophe => token.ends_in_apostrophe = true
      :space => joint = draft.finish_word(text, edit token, joint)
      :punctuation => {
        _ = draft.finish_word(text, edit token, joint)
        joint = :pause
      }
    }
  }

  _ = draft.finish_word(text, edit token, joint)
  Draft { letters, word_starts, segments, fault, .. } = take draft
  Phrase { text, letters, word_starts, segments, fault }
}

// Adds the token's sounds after `joint`, empties the token, and returns the joint that follows it.
fn Draft.finish_word(edit self, text: Str, edit token: Token, joint: Joint) -> Joint {
  size_before = @segments.size
  if not token.is_unreadable { @add_sounds(text, token, joint) }
  var next = joint
  if @segments.size > size_before {
    (from, to) = token.span()
    if @last_article is some((article, end)) and unicode.trim(text[end..from]).is_empty() {
      @segments[size_before].article = article
    }

    @last_article = Article.of(text, from, to).map(article => (article, to))
    next = if token.ends_in_apostrophe { :pause } else { :space }
  } else if token.is_unreadable {
    @fault = :unreadable
    next = :pause
  } else if not token.letters.is_empty() {
    (from, to) = token.span()
    if @fault is none { @fault = :silent(from, to) }
    next = :pause
  }

  token.letters.clear()
  token.spans.clear()
  token.is_unreadable = false
  token.ends_in_apostrophe = false
  next
}

// Silent letters go with the sound before them, or at the start of a word, with the one after.
fn Draft.add_sounds(edit self, text: Str, token: Token, joint: Joint) {
  first = @segments.size
  is_in_minor_word =
    token.letters.size <= 3 and minor_words.any(word => word.bytes == token.letters)
  spelling.read_word(token.letters, (from, to, made) => {
    text_to = token.spans[to - 1].1
    if made.is_empty() and @segments.size > first {
      @segments[@segments.size - 1].text_to = text_to
    }

    for sound in made {
      is_first = @segments.size == first
      start = if is_first { 0 } else { from }
      @segments.push(Segment {
        sound,
        joint: if is_first { joint } else { :fused },
        letters_from: @letters.size + start,
        text_from: token.spans[start].0,
        text_to,
        is_in_minor_word,
        leftover: Leftover.of(text, token.letters, token.spans, start),
      })
    }
  })

  if @segments.size == first { return }
  @letters.extend(token.letters)
  @word_starts.push(joint)
  @word_starts.grow_to(@letters.size, :fused)
  is_plural =
    token.letters.size > 3 and token.letters is [.., previous, 's'] and previous is not 'i' | 'u'
  mark_cuts(edit @segments[first..], if is_plural { @letters.size - 1 } else { none })
}

// Finds where a word can be cut. `final_s` is the position of its last letter, if it's a plural.
fn mark_cuts(edit word: [Segment], final_s: Int?) {
  first_vowel = word.find_where(segment => is_vowel(segment.sound)) else return
  for at in first_vowel + 1..word.size {
    // Letters that make two sounds, such as "x", can't be split.
    if word[at].text_from < word[at - 1].text_to { continue }
    if word[at].letters_from == final_s {
      word[at].joint = :plural
    } else if starts_syllable(word[at..]) {
      word[at].joint = :syllable
    }
  }
}

// A syllable starts with a vowel, with one consonant before that, or with a pair such as "br".
fn starts_syllable(rest: [Segment]) -> Bool {
  match rest.first_items(3).find_where(segment => is_vowel(segment.sound)) {
    some(0) | some(1) => true
    some(2) => sounds.is_blend(rest[0].sound, rest[1].sound)
    else => false
  }
}

// The joint before the sound at this position. After the last sound, there's a pause.
pub fn Phrase.joint(self, at: Size) -> Joint {
  require at <= @segments.size

  if at == @segments.size { :pause } else { @segments[at].joint }
}

// How many letters come before the sound at this position.
pub fn Phrase.letters_before(self, at: Size) -> Size {
  require at <= @segments.size

  if at == @segments.size { @letters.size } else { @segments[at].letters_from }
}

// The article that comes straight before a stretch that starts here.
pub fn Phrase.article_before(self, at: Size) -> Article? {
  if at < @segments.size { @segments[at].article } else { none }
}

// What a stretch that ends here leaves of its last word, if a name doesn't keep that as it is.
pub fn Phrase.leftover_at(self, at: Size) -> Leftover? {
  if at < @segments.size { @segments[at].leftover } else { none }
}

// Where a name goes on with the saying after a stretch that ends here, which is past what goes of
// any leftover.
pub fn Phrase.past_leftover(self, at: Size) -> Size {
  require at <= @segments.size

  match @leftover_at(at) {
    some(:plural) => @next_word(at + 1)
    some(:possessive) => at + 1
    none => at
  }
}

// The first sound from here on that starts a word, or else where the phrase ends.
pub fn Phrase.next_word(self, at: Size) -> Size {
  rest = @segments[at..]
  at + (rest.find_where(segment => segment.joint.is_word_edge()) else rest.size)
}

pub fn Joint.is_word_edge(self) -> Bool { self is :pause | :space }

// Whether a word starts or ends after this many letters.
pub fn Phrase.has_word_edge(self, letter_count: Size) -> Bool {
  require letter_count <= @letters.size

  letter_count == @letters.size or @word_starts[letter_count].is_word_edge()
}

// The sounds by name, with dots inside a word.
pub fn Phrase.pronunciation(self) -> Text {
  var out = ""
  for at, segment in @segments {
    if at > 0 {
      out.add(if segment.joint.is_word_edge() { " " } else { "." })
    }

    out.add(sounds.name_of(segment.sound))
  }

  out
}
