// What a match is, and the terms of its score. Both searches are built from these.
//
// A *stretch* is a run of one saying's sounds, as long as the word or one longer or shorter. Its
// cost is the distance between the sounds that pair up, plus the gap cost of the one that's left
// over, plus the cost of cutting the saying there.
import ./model
import ./phrases { Joint, Phrase, Segment }
import ./plurals
import ./sounds { Role, is_vowel }
import ./word_forms { Forms }

// A cost that no match can have. Sums that saturate here stay too high for any word.
pub const impossible: u8 = 255

// A score of 100 is a whole word that sounds just the same.
pub type Score = Int where 0 <= it <= 100

// The cost at which a word's score falls to 0. A longer word survives more damage.
pub type Weight = Int where 0 < it < impossible

pub data WordSound { role: Role, gap_cost: u8 }

// One of the trade's words, which may be a term such as "cold brew".
pub data Word { phrase: Phrase, plural: Phrase, sounds: List<WordSound>, forms: Forms }
  where sounds.size > 0, phrase.segments.size > 0, forms.whole.has(phrase.letters)

// Why a text can't be one of the trade's words. One with nothing to hear is unreadable too.
pub data UnreadableWord { text: Text }
pub data SilentWord { term: Text, word: Text }

pub fn Word.new(text: Str) -> Word {
  phrase = Phrase(text)
  if phrase.fault is some(:silent(from, to)) {
    fail SilentWord { term: text, word: text[from..to] }
  }

  if phrase.fault is not none or phrase.segments.is_empty() { fail UnreadableWord { text } }
  var word_sounds = List<WordSound>(), opens_word = true
  for segment in phrase.segments {
    if is_vowel(segment.sound) { opens_word = false }
    word_sounds.push(WordSound {
      role: sounds.role_of(segment.sound, opens_word),
      gap_cost: sounds.gap_costs.cost(segment.sound),
    })
  }

  Word { forms: Forms(phrase), plural: plurals.plural_of(phrase), phrase, sounds: word_sounds }
}

// How the word is written in place of a stretch that ends here.
pub fn Word.written(self, saying: Phrase, end: Size) -> read Phrase {
  if saying.leftover_at(end) is some(:plural) { @plural } else { @phrase }
}

pub fn Word.weight(self) -> Weight { 30 + 20 * min(@sounds.size, 11) }

// Returns none if the cost is above the word's weight.
pub fn score(cost: Int, weight: Weight) -> Score? {
  require cost >= 0

  // Only a match that costs nothing is perfect.
  claim (result == 100) == (cost == 0)

  if cost > weight { return none }
  100 * (weight - cost) / weight
}

// The lowest cost that's too high for a word. At 0, the word isn't wanted anywhere.
pub type Ceiling = u8

// The ceiling that admits the costs that earn `min_score`. That may be more than any match earns.
pub fn ceiling(weight: Weight, min_score: Int) -> Ceiling {
  require min_score >= 0

  claim every cost: u8 {
    (cost < result) == (score(cost, weight) is some(earned) and earned >= min_score)
  }

  if min_score > 100 { 0 } else { u8((100 - min_score) * weight / 100 + 1) }
}

pub fn ceilings(words: [Word], min_score: Score) -> List<Ceiling> {
  words.map(word => ceiling(word.weight(), min_score))
}

// What it costs for a stretch to start at a joint, to run across it, and to end at it.
pub data JointCosts { start: u8, cross: u8, end: u8 }

pub table joint_costs(joint: Joint) -> JointCosts {
  :pause    => JointCosts { start: 0, cross: impossible, end: 0 }
  :space    => JointCosts { start: 0, cross: 14, end: 0 }
  :syllable => JointCosts { start: 20, cross: 0, end: 14 }
  :plural   => JointCosts { start: impossible, cross: 0, end: 3 }
  :fused    => JointCosts { start: impossible, cross: 0, end: impossible }
}

pub fn start_cost(first: Segment) -> Int {
  Int(joint_costs(first.joint).start) + if first.is_in_minor_word { 16 } else { 0 }
}

// A word, and the stretch of a saying that it can replace. Both are positions in their lists.
pub data Match { score: Score, word: Size, saying: Size, start: Size, end: Size }

// Of two places for a word in one saying, the better has the higher score, then comes first, and
// then is the shorter.
pub fn Match.beats(self, other: Match) -> Bool {
  (-@score, @start, @end) < (-other.score, other.start, other.end)
}

// Matches are ranked by this, lowest first: by score, then with longer words first as they're the
// rarer find, and then in the order that the sayings and the words were given.
pub type Rank = (Int, Int, Int, Int)

pub fn rank(earned: Score, sound_count: Size, saying: Size, word: Size) -> Rank {
  (-earned, -sound_count, saying, word)
}

pub fn Match.rank(self, words: [Word]) -> Rank {
  rank(@score, words[@word].sounds.size, @saying, @word)
}

pub fn sort_by_rank(edit matches: List<Match>, words: [Word]) {
  proved require every found in matches { found.word < words.size }
  claim never panics
  claim is_permutation(matches, old matches)
  claim every j in 0..matches.size {
    every i in 0..j { not model.ranks_before(matches[j], matches[i], words) }
  }

  matches.sort_by(found => found.rank(words))
}
