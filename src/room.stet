// How far down the ranking of pairs a list has room for each word.
import ./pairs { Pair, Rank }
import ./scoring { Word }

// This ranks after every pair.
const never_closed: Rank = (1, 0, 0, 0, 0)

// For each word, the rank at which it had its share or the list was full.
pub data Room { closed_at: List<Rank> }

pub fn Room.new(word_count: Size) -> Room {
  Room { closed_at: List.filled(word_count, never_closed) }
}

// Leaves no room for the word after this rank.
pub fn Room.close(edit self, word: Size, rank: Rank) {
  @closed_at[word] = min(@closed_at[word], rank)
}

pub fn Room.close_all(edit self, rank: Rank) {
  for edit closed in @closed_at { closed = min(closed, rank) }
}

pub fn Room.admits(self, pair: Pair, words: [Word]) -> Bool {
  rank = pair.rank(words)
  rank <= @closed_at[pair.left.word] and rank <= @closed_at[pair.right.word]
}

// No pair that has this word is admitted if it scores less than this.
pub fn Room.least_score(self, word: Size) -> Int { -@closed_at[word].0 }
