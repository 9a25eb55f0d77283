// Spells a shop name, with one pun or with two.
import ./capitals { title_case }
import ./changes
import ./pairs { Pair }
import ./phrases { Phrase }
import ./scoring { Word }
import ./swaps { Swap }

pub fn shop_name(word: Word, saying: Phrase, start: Size, end: Size) -> Text {
  require is_pun(word, saying, start, end)

  pun = Swap(word, saying, start, end).splice()
  title_case("{saying.text[..pun.from]}{pun.text}{saying.text[pun.to..]}")
}

pub fn double_name(pair: Pair, words: [Word], saying: Phrase) -> Text {
  require is_pun(words[pair.left.word], saying, pair.left.start, pair.left.end)
  require is_pun(words[pair.right.word], saying, pair.right.start, pair.right.end)

  (first, second) = pair.swaps(saying, words)
  (left, right) = (first.splice(), second.splice())
  between = saying.text[left.to..right.from]
  title_case("{saying.text[..left.from]}{left.text}{between}{right.text}{saying.text[right.to..]}")
}

// The searches are proved to meet this. It's checked as well, since on long input a match and its
// saying get here by way of code that isn't proved.
fn is_pun(word: Word, saying: Phrase, start: Size, end: Size) -> Bool {
  start < end <= saying.segments.size and changes.changes_saying(word, saying, start, end)
}
