import ./phrases { Phrase }
import ./scoring { Word }

pub fn words_of(texts: [Str]) -> List<Word> {
  texts.map(text => Word.of(text) else panic("can't sound out {text}"))
}

pub fn sayings_of(texts: [Str]) -> List<Phrase> { texts.map(text => Phrase(text)) }
