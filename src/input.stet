// Reads the lists of words and of sayings.
import unicode
import ./phrases { Phrase }
import ./scoring { Word }

// Words are separated by commas or lines, so that a term can have a space in it. A word that's
// given again is left out, or it would get a second share of the list.
pub fn words(text: Str) -> List<Word> {
  var list = List<Word>(), seen = Set<List<u8>>()
  for line in lines(text) {
    for item in line.split(',') {
      term = unicode.trim(item)
      if term.is_empty() { continue }
      word = Word(term)
      if seen.has(word.phrase.letters) { continue }
      seen.add(word.phrase.letters)
      list.push(word)
    }
  }

  list
}

// There's one saying on each line.
pub fn sayings(text: Str) -> List<Phrase> { lines(text).map(line => Phrase(line)) }

// Leaves out blank lines, and the byte-order mark that some editors start a file with.
fn lines(text: Str) -> List<Str> {
  text.trim_prefix("\u{feff}")
    .split_in(ascii_set("\r\n"))
    .map(line => unicode.trim(line))
    .filter(line => not line.is_empty())
}

// Numbers the sayings by their positions, as a search does.
pub fn numbered<T>(take sayings: List<T>) -> Map<Size, T> {
  claim every position: Size { identical(result.get(position), (old sayings).get(position)) }

  var by_position = Map<Size, T>()
  for position, saying in take sayings { by_position[position] = saying }
  by_position
}
