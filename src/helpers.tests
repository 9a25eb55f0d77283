import random
import ./phrases { Phrase }
import ./scoring { Word }

pub fn words_of(texts: [Str]) -> List<Word> {
  texts.map(text => Word.of(text) else panic("can't sound out {text}"))
}

pub fn sayings_of(texts: [Str]) -> List<Phrase> { texts.map(text => Phrase(text)) }

// Few pieces, so that near matches and ties are common. Together they make every kind of joint.
const word_pieces: List<Text> = [
  "b", "r", "s", "t", "n", "l", "x", "a", "ee", "o", "er", "ro", "ba", "the", "ick", " ", "h",
]

const saying_pieces: List<Text> = word_pieces + [" ", " ", "s ", ", ", "-", "'", "é", "4", " of "]

fn jumble(edit rng: random.Rng, pieces: [Text], max_pieces: Int) -> Text {
  var text = ""
  for _ in 0..rng.between(0, max_pieces) { text.add(pieces[rng.below(pieces.size)]) }
  text
}

pub fn jumbled_words(edit rng: random.Rng) -> List<Word> {
  var words = List<Word>()
  for _ in 0..6 {
    if Word.of(jumble(edit rng, word_pieces, 6)) is some(word) { words.push(word) }
  }

  words
}

pub fn jumbled_sayings(edit rng: random.Rng) -> List<Phrase> {
  var sayings = List<Phrase>()
  for _ in 0..rng.below(40) { sayings.push(Phrase(jumble(edit rng, saying_pieces, 14))) }
  sayings
}
