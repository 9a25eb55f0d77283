import random
import ./helpers { jumbled_tokens, jumbled_words, words_of }
import ./input
import ./phrases { Phrase }
import ./stock

fn heard_in(text: Str) -> List<Heard> {
  var heard = List<Heard>()
  partials.add_heard(edit heard, Phrase(text))
  heard
}

fn reached(partial: Partial, word: Word, heard: [Heard], ceiling: Ceiling) -> List<Partial> {
  var found = List<Partial>()
  partials.follow(partial, word.sounds, heard, ceiling, (next, _) => found.push(next))
  found
}

fn Lineup.starters(self, ceilings: [Ceiling], heard: [Heard], start: Size, cost: u8) -> List<u32> {
  var found = List<u32>()
  @find_starters(@arrange(ceilings), Steps(heard), start, cost, edit found)
  found
}

// Whatever can be followed from the first token, or on into the second, has to be named.
fn check_none_missed(words: [Word], ceilings: [Ceiling], first: [Heard], second: [Heard]) {
  lineup = Lineup(words)
  continuations = lineup.continuations(lineup.arrange(ceilings), Steps(second))
  for start in 0..first.size {
    starters = lineup.starters(ceilings, first, start, 0)
    for index, word in words {
      for next in reached(
        Partial { word: u32(index), cost: 0 },
        word,
        first[start..],
        ceilings[index],
      ) {
        expect starters.has(u32(index))
        if not next.has_ended and not reached(next, word, second, ceilings[index]).is_empty() {
          expect continuations & bit_of(next, words) != 0
        }
      }
    }
  }
}

test "no match is missed in jumbled tokens" (seed: u32) {
  var rng = random.new(seed)
  words = jumbled_words(edit rng)
  highest = rng.between(1, if rng.below(2) == 0 { 33 } else { 130 })
  ceilings = words.map(_ => u8(rng.between(highest / 2, highest)))
  tokens = jumbled_tokens(edit rng)
  for at in 1..tokens.size {
    check_none_missed(words, ceilings, heard_in(tokens[at - 1]), heard_in(tokens[at]))
  }
}

test "no match is missed with several groups of words" {
  words = input.words(stock.Trade.all.map(trade => trade.words()).join("\n"))
  (first, second) = each(("be", "gull"), ("so", "a"), ("puzzle", "it"))
  check_none_missed(words, List.filled(words.size, u8(36)), heard_in(first), heard_in(second))
}

test "no match is missed for a word that's too long to lay out" {
  word = "ba".repeat(each(8, 9, 17, 18, 30))
  token = heard_in("ba".repeat(8))
  check_none_missed(words_of([word, "r" + word]), [60, 60], token, token)
}

test "words that a token is nothing like aren't named" {
  lineup = Lineup(words_of(["flour", "knead", "karpet"]))
  ceilings: List<Ceiling> = [20, 20, 20]
  expect lineup.starters(ceilings, heard_in("need"), 0, 0) == [1]
  expect lineup.starters(ceilings, heard_in("car"), 0, 0) == [2]
  expect lineup.continuations(lineup.arrange(ceilings), Steps(heard_in("moon"))) == 0
}
