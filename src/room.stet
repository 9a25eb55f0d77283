// How far down the ranking of pairs a list has room for each word.
import ./doubles_model
import ./pairs { Pair, Pun, Rank }
import ./scoring { Ceiling, Score, Word }

// This ranks after every pair.
pub const never_closed: Rank = (1, 0, 0, 0, 0)

// For each word, the rank at which it had its share or the list was full.
pub data Room { closed_at: List<Rank> }

pub fn Room.new(word_count: Size) -> Room {
  Room { closed_at: List.filled(word_count, never_closed) }
}

// Leaves no room for the word after this rank.
pub fn Room.close(edit self, word: Size, rank: Rank) {
  @closed_at[word] = min(@closed_at[word], rank)
}

pub fn Room.close_all(edit self, rank: Rank) {
  for edit closed in @closed_at { closed = min(closed, rank) }
}

// Leaves only the room that both have.
pub fn Room.narrow(edit self, other: Room) {
  for word, rank in other.closed_at { @close(word, rank) }
}

pub fn Room.is_within(self, other: Room) -> Bool {
  every word, rank in @closed_at { rank <= other.closed_at[word] }
}

pub spec fn Room.has_room(self, pair: Pair, words: [Word]) -> Bool {
  pair.left.word < @closed_at.size
    and pair.right.word < @closed_at.size
    and doubles_model.rank_of(pair, words) <= @closed_at[pair.left.word]
    and doubles_model.rank_of(pair, words) <= @closed_at[pair.right.word]
}

pub fn Room.admits(self, pair: Pair, words: [Word]) -> Bool {
  claim result == @has_room(pair, words)

  rank = pair.rank(words)
  rank <= @closed_at[pair.left.word] and rank <= @closed_at[pair.right.word]
}

// No pair that has this word is admitted if it scores less than this.
pub fn Room.least_score(self, word: Size) -> Int { -@closed_at[word].0 }

// Both puns of an admitted pair cost less than these, as neither's partner can be over 100.
pub fn Room.ceilings(self, words: [Word], min_score: Score) -> List<Ceiling> {
  claim every pair: Pair {
    if @has_room(pair, words) {
      lets_in(result, pair.left, words, min_score) and lets_in(result, pair.right, words, min_score)
    }
  }

  List.filled_by(words.size, word => {
    scoring.ceiling(words[word].weight(), max(min_score, 2 * @least_score(word) - 100))
  })
}

// In the lines from `line_start` on, at least one pun of an admitted pair costs less than these,
// which are far lower. That's because the better pun would rank no worse if it were paired with
// itself.
pub fn Room.lead_ceilings(
  self,
  words: [Word],
  min_score: Score,
  line_start: Size,
) -> List<Ceiling> {
  claim every pair: Pair {
    if @has_room(pair, words) and pair.saying >= line_start {
      lets_in(result, pair.left, words, min_score) or lets_in(result, pair.right, words, min_score)
    }
  }

  List.filled_by(words.size, word => {
    (_, sounds, saying, _, _) = @closed_at[word]
    loses_tie = (-2 * words[word].sounds.size, line_start) > (sounds, saying)
    scoring.ceiling(words[word].weight(), max(min_score, @least_score(word) + Int(loses_tie)))
  })
}

// Whether the pun costs less than its word's ceiling, supposing that it earns `min_score`.
spec fn lets_in(ceilings: [Ceiling], pun: Pun, words: [Word], min_score: Score) -> Bool {
  every cost: u8 {
    if pun.word < words.size
        and pun.score >= min_score
        and scoring.score(cost, words[pun.word].weight()) == pun.score {
      pun.word < ceilings.size and cost < ceilings[pun.word]
    }
  }
}
