import random
import ./changes
import ./helpers { jumbled_tokens, jumbled_words, words_of }
import ./plain
import ./scoring { Score, Word }

// The best score for a real change, found by following the word from token to token.
fn best_score(word: Word, tokens: [Text], min_score: Score) -> Score? {
  ceiling = scoring.ceiling(word.weight(), min_score)
  saying = Phrase(tokens.join(" "))
  var under_way = List<(Partial, Size)>(), scores = List<Score>(), token_start: Size = 0
  for text in tokens {
    token = Phrase(text)
    var heard = List<Heard>()
    add_heard(edit heard, token)
    for at, segment in token.segments {
      if u8.of(scoring.start_cost(segment)) is some(cost) {
        under_way.push((Partial { word: 0, cost }, token_start + at))
      }
    }

    for (partial, start) in under_way.take() {
      follow(partial, word.sounds, heard[max(start - token_start, 0)..], ceiling, (next, left) => {
        if not next.has_ended {
          under_way.push((next, start))
        } else if changes.changes_saying(word, saying, start, token_start + heard.size - left) {
          scores.push(scoring.score(next.cost, word.weight()) else panic("it's under the ceiling"))
        }
      })
    }

    token_start += heard.size
  }

  scores.max()
}

expect best_score(words_of(["karpet"])[0], ["my", "car", "pit"], 65) == 90
expect best_score(words_of(["bread"])[0], ["dead"], 65) == 73
expect best_score(words_of(["bread"])[0], ["dead"], 74) is none

test "following tokens gives the plain search's scores" (seed: u32, min_score: Score) {
  var rng = random.new(seed)
  tokens = jumbled_tokens(edit rng)
  for word in jumbled_words(edit rng) {
    found = plain.search([word], [Phrase(tokens.join(" "))], min_score)
    expect best_score(word, tokens, min_score) == found.first()?.score
  }
}
