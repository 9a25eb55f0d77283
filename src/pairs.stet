// Which two puns make a pair, and how pairs are ranked.
import ./doubles_model
import ./phrases { Phrase }
import ./scoring { Score, Word }
import ./swaps { Swap, cancel_out }

// One of the trade's words at one place in a saying.
pub data Pun { score: Score, word: Size, start: Size, end: Size }

// The letters of the pun's stretch, without any leftover.
pub fn Pun.letters(self, saying: Phrase) -> [u8] {
  claim result == doubles_model.letters_of(self, saying)

  saying.letters[saying.letters_before(@start)..saying.letters_before(@end)]
}

pub data Pair { saying: Size, left: Pun, right: Pun }

pub fn Pair.score(self) -> Score { (@left.score + @right.score) / 2 }

// A word that's used twice has to stand for the same letters both times.
pub fn Pair.is_consistent(self, saying: Phrase) -> Bool {
  @left.word != @right.word or @left.letters(saying) == @right.letters(saying)
}

// If the left pun has replaced the right one's article, there's none to make agree.
pub fn Pair.swaps(self, saying: read Phrase, words: [Word]) -> (Swap, Swap) {
  left = Swap(words[@left.word], saying, @left.start, @left.end)
  right = Swap(words[@right.word], saying, @right.start, @right.end)
  (left, if @left.end == @right.start { right.without_agreement() } else { right })
}

// Two real changes can cancel out, as "sow" and "hole" do in "so whole". An article that changes
// doesn't make up for that, and can itself give the saying back: "An Ow Hole" for "a no whole".
pub fn Pair.changes_saying(self, saying: Phrase, words: [Word]) -> Bool {
  claim if doubles_model.go_together(self, saying, words) {
    result == doubles_model.is_change(self, saying, words)
  }

  (left, right) = @swaps(saying, words)
  not cancel_out(left.without_agreement(), right.without_agreement())
    and not cancel_out(left, right)
}

// Pairs are ranked by this, lowest first: by score, then with more sounds first, and then in the
// order that the sayings, the left words and the right words were given.
pub type Rank = (Int, Int, Int, Int, Int)

pub fn Pair.rank(self, words: [Word]) -> Rank {
  claim result == doubles_model.rank_of(self, words),
    @left.word < words.size,
    @right.word < words.size

  sound_count = words[@left.word].sounds.size + words[@right.word].sounds.size
  (-@score(), -sound_count, @saying, @left.word, @right.word)
}

// A saying, a left word and a right word. Of the pairs that share these, just the best is kept.
pub type Choice = (Size, Size, Size)

pub fn Pair.choice(self) -> Choice { (@saying, @left.word, @right.word) }

// Pairs with the same rank are the same words in other places. The better one's left stretch then
// starts first, or is the shorter, and then the same goes for the right.
pub fn Pair.beats(self, other: Pair, words: [Word]) -> Bool {
  (@rank(words), @places()) < (other.rank(words), other.places())
}

pub fn Pair.places(self) -> (Size, Size, Size, Size) {
  (@left.start, @left.end, @right.start, @right.end)
}
