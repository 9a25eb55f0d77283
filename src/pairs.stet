// Which two puns make a pair, and how pairs are ranked.
import ./pairing
import ./phrases { Phrase }
import ./scoring { Agreement, Score, Word }

// One of the trade's words at one place in a saying.
pub data Pun { score: Score, word: Size, start: Size, end: Size }

// The letters of the pun's stretch, without any leftover.
pub fn Pun.letters(self, saying: Phrase) -> [u8] {
  claim result == pairing.letters_of(self, saying)

  saying.letters[saying.letters_before(@start)..saying.letters_before(@end)]
}

pub data Pair { saying: Size, left: Pun, right: Pun }

pub fn Pair.score(self) -> Score { (@left.score + @right.score) / 2 }

// A word that's used twice has to stand for the same letters both times.
pub fn Pair.is_consistent(self, saying: Phrase) -> Bool {
  @left.word != @right.word or @left.letters(saying) == @right.letters(saying)
}

// What the two puns do to the articles before them. The left pun may have replaced the right's.
pub fn Pair.agreements(self, saying: Phrase, words: [Word]) -> (Agreement, Agreement) {
  left = words[@left.word].agreement(saying, @left.start)
  if @left.end == @right.start { return (left, :unchanged) }
  (left, words[@right.word].agreement(saying, @right.start))
}

// Two real changes can cancel out, as "sow" and "hole" do in "so whole". An article that changes
// doesn't make up for that, and can itself give the saying back: "An Ow Hole" for "a no whole".
pub fn Pair.changes_saying(self, saying: Phrase, words: [Word]) -> Bool {
  claim if pairing.go_together(self, saying, words) {
    result == pairing.is_change(self, saying, words)
  }

  (left, right) = @agreements(saying, words)
  @changes_letters(saying, words, :unchanged, :unchanged)
    and @changes_letters(saying, words, left, right)
}

// Whether the name has other letters than the saying, if this is what becomes of the two articles.
fn Pair.changes_letters(
  self,
  saying: Phrase,
  words: [Word],
  left: Agreement,
  right: Agreement,
) -> Bool {
  left_rest = saying.letters_before(saying.past_leftover(@left.end))
  right_rest = saying.letters_before(saying.past_leftover(@right.end))
  replaced = saying.letters[saying.letters_before(@left.start) - left.dropped..right_rest]
  between = saying.letters[left_rest..saying.letters_before(@right.start) - right.dropped]
  first = words[@left.word].written(saying, @left.end).letters
  second = words[@right.word].written(saying, @right.end).letters
  from_first = replaced.strip_prefix(left.added) else return true
  rest = from_first.strip_prefix(first) else return true
  before_second = rest.strip_suffix(second) else return true
  before_second.strip_suffix(right.added) != between
}

// Pairs are ranked by this, lowest first: by score, then with more sounds first, and then in the
// order that the sayings, the left words and the right words were given.
pub type Rank = (Int, Int, Int, Int, Int)

pub fn Pair.rank(self, words: [Word]) -> Rank {
  claim result == pairing.rank_of(self, words), @left.word < words.size, @right.word < words.size

  sound_count = words[@left.word].sounds.size + words[@right.word].sounds.size
  (-@score(), -sound_count, @saying, @left.word, @right.word)
}

// A saying, a left word and a right word. Of the pairs that share these, just the best is kept.
pub type Choice = (Size, Size, Size)

pub fn Pair.choice(self) -> Choice { (@saying, @left.word, @right.word) }

// Pairs with the same rank are the same words in other places. The better one's left stretch then
// starts first, or is the shorter, and then the same goes for the right.
pub fn Pair.beats(self, other: Pair, words: [Word]) -> Bool {
  (@rank(words), @places()) < (other.rank(words), other.places())
}

pub fn Pair.places(self) -> (Size, Size, Size, Size) {
  (@left.start, @left.end, @right.start, @right.end)
}
