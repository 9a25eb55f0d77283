// Makes up a large sample from the built-in stock. It's the same on every run.
import random
import ./stock { Trade }

const saying_count = 10_000

// The words of every trade, which come to about 300.
pub fn words() -> Text { Trade.all.map(trade => trade.words()).join("\n") }

// Makes different sayings, each from the start of one in the stock and the end of another. They're
// joined at a word that both have, so that most still read as English.
pub fn sayings() -> Text {
  text = stock.sayings()
  var by_word = Map<Text, List<(Str, Str)>>()
  for line in text.lines() {
    var at: Size = 0
    for word in line.split(' ') {
      end = at + word.size
      by_word.get_or_insert(word.lower_ascii(), []).push((line[..end], line[end..]))
      at = end + 1
    }
  }

  var made = Set<Text>()
  for _, halves in by_word {
    for (start, _) in halves {
      for (_, end) in halves { made.add("{start}{end}") }
    }
  }

  var rng = random.new(1)
  rng.sample(made.keys(), saying_count).join("\n")
}
