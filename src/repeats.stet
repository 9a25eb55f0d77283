// How a scanner knows a saying that it has met lately.
import ./phrases { Phrase }
import ./tokens { block_size }

const max_remembered = 4096
const max_remembered_bytes = max_remembered * block_size

// A set that starts afresh whenever it's full.
pub type Recent { keys: Set<Text> = Set(), bytes: Int = 0 }

pub fn Recent.new() -> Recent { Recent {} }

// Returns false if it remembers the key.
pub fn Recent.add(edit self, key: Str) -> Bool {
  if @keys.has(key) { return false }
  if @keys.size == max_remembered or @bytes > max_remembered_bytes {
    @keys.clear()
    @bytes = 0
  }

  @bytes += key.size
  @keys.add(key)
}

// The letters, with a comma for each pause and a space between other words, and then where the
// leftovers and articles are, which tells "cats" from "cat's", and "a leg" from "a-leg". Sayings
// with the same wording have the same matches, and those give names with the same letters.
pub fn wording(saying: Phrase) -> Text {
  var out = ""
  out.reserve(saying.text.size)
  for at, letter in saying.letters {
    if saying.word_starts[at] is :pause { out.push(',') }
    if saying.word_starts[at] is :space { out.push(' ') }
    out.push(letter)
  }

  for segment in saying.segments {
    if segment.leftover is none and segment.article is none { continue }
    out.push(if segment.leftover is some(:possessive) { '\'' } else { '+' })
    out.add_int(segment.letters_from)
  }

  out
}
