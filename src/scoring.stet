// What a match is, and the terms of its score. Both searches are built from these.
//
// A *stretch* is a run of one saying's sounds, as long as the word or one longer or shorter. Its
// cost is the distance between the sounds that pair up, plus the gap cost of the one that's left
// over, plus the cost of cutting the saying there.
import ./endings
import ./model
import ./phrases { Joint, Phrase, Segment }
import ./plurals
import ./sounds { Role, is_vowel }
import ./swaps { Swap }
import ./terms { Term }

// A cost that no match can have. Sums that saturate here stay too high for any word.
pub const impossible: u8 = 255

// A score of 100 is a whole word that sounds just the same.
pub type Score = Int where 0 <= it <= 100

// The cost at which a word's score falls to 0. A longer word survives more damage.
pub type Weight = Int where 0 < it < impossible

pub data WordSound { role: Role, gap_cost: u8 }

// One of the trade's words, which may be a term such as "cold brew".
pub data Word {
  phrase: Phrase,
  plural: Phrase,
  sounds: List<WordSound>,
  forms: List<List<u8>>,  // its letters, as they are and with other endings
  term: Term?,            // the same for each of its words, if it has several
} where sounds.size > 0, phrase.segments.size > 0, forms.has(phrase.letters)

// Why a text can't be one of the trade's words. One with nothing to hear is unreadable too.
pub data UnreadableWord { text: Text }
pub data SilentWord { term: Text, word: Text }

pub fn Word.new(text: Str) -> Word {
  phrase = Phrase(text)
  if phrase.fault is some(:silent(from, to)) {
    fail SilentWord { term: text, word: text[from..to] }
  }

  if phrase.fault is not none or phrase.segments.is_empty() { fail UnreadableWord { text } }
  var word_sounds = List<WordSound>(), opens_word = true
  for segment in phrase.segments {
    if is_vowel(segment.sound) { opens_word = false }
    word_sounds.push(WordSound {
      role: sounds.role_of(segment.sound, opens_word),
      gap_cost: sounds.gap_costs.cost(segment.sound),
    })
  }

  term = Term.of(phrase)
  Word {
    forms: endings.forms(phrase.letters, is_one_word: term is none),
    term,
    plural: plurals.plural_of(phrase),
    phrase,
    sounds: word_sounds,
  }
}

// How the word is written in place of a stretch that ends here.
pub fn Word.written(self, saying: Phrase, end: Size) -> read Phrase {
  if saying.leftover_at(end) is some(:plural) { @plural } else { @phrase }
}

pub fn Word.weight(self) -> Weight { 30 + 20 * min(@sounds.size, 11) }

// Returns none if the cost is above the word's weight.
pub fn score(cost: Int, weight: Weight) -> Score? {
  require cost >= 0

  // Only a match that costs nothing is perfect.
  claim (result == 100) == (cost == 0)

  if cost > weight { return none }
  100 * (weight - cost) / weight
}

// The lowest cost that's too high for a word. At 0, the word isn't wanted anywhere.
pub type Ceiling = u8

// The ceiling that admits the costs that earn `min_score`. That may be more than any match earns.
pub fn ceiling(weight: Weight, min_score: Int) -> Ceiling {
  require min_score >= 0

  claim every cost: u8 {
    (cost < result) == (score(cost, weight) is some(earned) and earned >= min_score)
  }

  if min_score > 100 { 0 } else { u8((100 - min_score) * weight / 100 + 1) }
}

pub fn ceilings(words: [Word], min_score: Score) -> List<Ceiling> {
  words.map(word => ceiling(word.weight(), min_score))
}

// What it costs for a stretch to start at a joint, to run across it, and to end at it.
pub data JointCosts { start: u8, cross: u8, end: u8 }

pub table joint_costs(joint: Joint) -> JointCosts {
  :pause    => JointCosts { start: 0, cross: impossible, end: 0 }
  :space    => JointCosts { start: 0, cross: 14, end: 0 }
  :syllable => JointCosts { start: 20, cross: 0, end: 14 }
  :plural   => JointCosts { start: impossible, cross: 0, end: 3 }
  :fused    => JointCosts { start: impossible, cross: 0, end: impossible }
}

pub fn start_cost(first: Segment) -> Int {
  Int(joint_costs(first.joint).start) + if first.is_in_minor_word { 16 } else { 0 }
}

// Whether putting the word in place of this stretch gives a reader something new. It doesn't if the
// saying already spells the word there ("roll" in "rolling"), if it only adds a plural, if the
// word's plural gives the saying back ("berry" in "strawberries"), if the word and its article do
// ("nice" in "an ice"), or if the word would replace any of itself, with whatever endings.
pub fn changes_saying(word: Word, saying: Phrase, start: Size, end: Size) -> Bool {
  require start <= end <= saying.segments.size

  claim result == model.is_change(word, saying, start, end)

  (from, to) = (saying.letters_before(start), saying.letters_before(end))
  swap = Swap(word, saying, start, end)
  not is_spelled_there(word.phrase.letters, saying, from, to)
    and word.phrase.letters.strip_suffix("s") != saying.letters[from..to]
    and not swap.without_agreement().gives_saying_back()
    and not swap.gives_saying_back()
    and not word.forms.any(form => overlaps_whole(form, saying, from, to))
    and not (word.term is some(term) and term.overlaps(saying, from, to))
}

// The spelling may go on past `to`, but not into another word, so "so what" doesn't spell "sow".
fn is_spelled_there(word: [u8], saying: Phrase, from: Size, to: Size) -> Bool {
  require from <= to <= saying.letters.size

  saying.letters[from..].starts_with(word)
    and every at in to..from + word.size { not saying.has_word_edge(at) }
}

// Whether whole words of the saying spell this one, and have any letters in `from..to`.
fn overlaps_whole(word: [u8], saying: Phrase, from: Size, to: Size) -> Bool {
  require to <= saying.letters.size
  claim result == any at in from - word.size + 1..to { model.has_whole(saying, word, at) }

  any at in max(from - word.size + 1, 0)..to {
    saying.has_word_edge(at)
      and saying.letters[at..].starts_with(word)
      and saying.has_word_edge(at + word.size)
  }
}

// A word, and the stretch of a saying that it can replace. Both are positions in their lists.
pub data Match { score: Score, word: Size, saying: Size, start: Size, end: Size }

// Of two places for a word in one saying, the better has the higher score, then comes first, and
// then is the shorter.
pub fn Match.beats(self, other: Match) -> Bool {
  (-@score, @start, @end) < (-other.score, other.start, other.end)
}

// Matches are ranked by this, lowest first: by score, then with longer words first as they're the
// rarer find, and then in the order that the sayings and the words were given.
pub type Rank = (Int, Int, Int, Int)

pub fn rank(earned: Score, sound_count: Size, saying: Size, word: Size) -> Rank {
  (-earned, -sound_count, saying, word)
}

pub fn Match.rank(self, words: [Word]) -> Rank {
  rank(@score, words[@word].sounds.size, @saying, @word)
}

pub fn sort_by_rank(edit matches: List<Match>, words: [Word]) {
  proved require every found in matches { found.word < words.size }
  claim never panics
  claim is_permutation(matches, old matches)
  claim every j in 0..matches.size {
    every i in 0..j { not model.ranks_before(matches[j], matches[i], words) }
  }

  matches.sort_by(found => found.rank(words))
}
