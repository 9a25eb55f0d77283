// A line of text, with its sounds and where each of them is spelled.
part reading, syllables

import ./articles { Article }
import ./leftovers { Leftover }
import ./sounds { Sound, is_vowel }

// What lies between two sounds. A name can only cut its saying at some of these.
pub type Joint =
  | pause     // either end of the phrase, punctuation, or a word that can't be sounded out
  | space     // a space or a hyphen
  | syllable  // the start of a syllable, inside a word
  | plural    // just before the "s" of what looks like a plural
  | fused     // anywhere else in a word

// Why some of a phrase can't be sounded out.
pub type Fault =
  | unreadable                    // a word has a digit, or a letter of another alphabet
  | silent(from: Size, to: Size)  // none has, but this part of the text is the first with no sound

pub data Segment {
  sound: Sound,
  joint: Joint,        // between the sound before and this one
  letters_from: Size,  // in the phrase's letters
  text_from: Size,     // in its text
  text_to: Size,
  is_in_minor_word: Bool,
  leftover: Leftover?,       // that's all that's left of its word, from here
  article: Article? = none,  // that comes straight before it, with only white space between
} where article is none or letters_from > 0

pub type Phrase {
  pub readonly text: Text,
  // The words that were sounded out, as the letters a to z with nothing between them.
  pub readonly letters: List<u8>,
  // For each letter, the joint before it if it starts a word, and otherwise :fused.
  pub readonly word_starts: List<Joint>,
  pub readonly segments: List<Segment>,
  pub readonly fault: Fault?,
} where are_in_order(segments, letters.size), word_starts.size == letters.size

fn are_in_order(segments: [Segment], letter_count: Size) -> Bool {
  claim if result {
    every j, later in segments {
      later.letters_from <= letter_count
        and every i in 0..j { segments[i].letters_from <= later.letters_from }
    }
  }

  var previous = 0
  for at, segment in segments {
    invariant every j in 0..at {
      segments[j].letters_from <= previous
        and every i in 0..j { segments[i].letters_from <= segments[j].letters_from }
    }

    if segment.letters_from < previous { return false }
    previous = segment.letters_from
  }

  previous <= letter_count
}

// The joint before the sound at this position. After the last sound, there's a pause.
pub fn Phrase.joint(self, at: Size) -> Joint {
  require at <= @segments.size

  if at == @segments.size { :pause } else { @segments[at].joint }
}

// How many letters come before the sound at this position.
pub fn Phrase.letters_before(self, at: Size) -> Size {
  require at <= @segments.size

  if at == @segments.size { @letters.size } else { @segments[at].letters_from }
}

// The article that comes straight before a stretch that starts here.
pub fn Phrase.article_before(self, at: Size) -> Article? {
  if at < @segments.size { @segments[at].article } else { none }
}

// What a stretch that ends here leaves of its last word, if a name doesn't keep that as it is.
pub fn Phrase.leftover_at(self, at: Size) -> Leftover? {
  if at < @segments.size { @segments[at].leftover } else { none }
}

// Where a name goes on with the saying after a stretch that ends here, which is past what goes of
// any leftover.
pub fn Phrase.past_leftover(self, at: Size) -> Size {
  require at <= @segments.size

  match @leftover_at(at) {
    some(:plural) => @next_word(at + 1)
    some(:possessive) => at + 1
    none => at
  }
}

// The first sound from here on that starts a word, or else where the phrase ends.
pub fn Phrase.next_word(self, at: Size) -> Size {
  rest = @segments[at..]
  at + (rest.find_where(segment => segment.joint.is_word_edge()) else rest.size)
}

pub fn Joint.is_word_edge(self) -> Bool { self is :pause | :space }

// Whether a word starts or ends after this many letters.
pub fn Phrase.has_word_edge(self, letter_count: Size) -> Bool {
  require letter_count <= @letters.size

  letter_count == @letters.size or @word_starts[letter_count].is_word_edge()
}

// The sounds by name, with dots inside a word.
pub fn Phrase.pronunciation(self) -> Text {
  var out = ""
  for at, segment in @segments {
    if at > 0 {
      out.add(if segment.joint.is_word_edge() { " " } else { "." })
    }

    out.add(sounds.name_of(segment.sound))
  }

  out
}
