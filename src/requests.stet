// What the user asks of a list, with one pun to a name or two.
import ./scoring { Score }

pub data Request {
  count: Int,
  per_word: Int,
  min_score: Score,
  is_double: Bool = false,  // whether each name has two puns
} where count >= 1, per_word >= 1

// How often a word may appear unless the user says: twice, or more if there are too few words to
// fill the list that way.
pub fn fair_share(pun_count: Int, word_count: Size) -> Int {
  require word_count > 0

  max(2, pun_count.ceil_div(word_count))
}
