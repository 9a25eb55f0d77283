// Writes matches out as shop names, and picks a varied list of them.
import unicode
import ./phrases { Phrase }
import ./scoring { Match, Score, Word }

pub data Suggestion { found: Match, name: Text }

// What the user asked of the list.
pub data Request { count: Int, per_word: Int, min_score: Score } where count >= 1, per_word >= 1

// The names to print, and the sayings that their matches refer to.
pub data Listing { list: List<Suggestion>, sayings: Map<Size, Phrase> }

// A word that replaces only part of another is set off by hyphens, as in "Hair-itage".
pub fn shop_name(word: Word, saying: Phrase, start: Size, end: Size) -> Text {
  require start < end <= saying.segments.size

  before = saying.text[..saying.segments[start].text_from]
  after = saying.text[saying.segments[end - 1].text_to..]
  opening = if saying.joint(start) is :syllable { "-" } else { "" }
  closing = if saying.joint(end) is :syllable { "-" } else { "" }
  title_case("{before}{opening}{title_case(word.phrase.text)}{closing}{after}")
}

// Capitalizes the first letter after each space, and leaves the others as they are.
fn title_case(text: Str) -> Text {
  var out = "", is_pending = true
  for c in text.chars {
    out.push_char(if is_pending { unicode.title_char(c) } else { c })
    if c.is_space() {
      is_pending = true
    } else if unicode.is_letter(c) or unicode.is_digit(c) {
      is_pending = false
    }
  }

  out
}

// How often a word may appear unless the user says: twice, or more if there are too few words to
// fill the list that way.
pub fn fair_share(count: Int, word_count: Size) -> Int {
  require word_count > 0

  max(2, count.ceil_div(word_count))
}

// Goes down the ranking, and passes over a match if its saying or its name is already listed, or
// if its word has had its share. The sayings are by the numbers that the matches have for them.
pub fn pick(
  ranked: [Match],
  words: [Word],
  take sayings: Map<Size, Phrase>,
  request: Request,
) -> Listing {
  claim result.list.size <= request.count
  claim every chosen in result.list { ranked.has(chosen.found) }
  claim every saying: Size {
    result.list.count(chosen => chosen.found.saying == saying) <= 1
  }

  claim every word: Size {
    result.list.count(chosen => chosen.found.word == word) <= request.per_word
  }

  var list = List<Suggestion>(), uses = List.filled(words.size, 0), taken = Set<Size>()
  var seen_sayings = Set<List<u8>>(), seen_names = Set<List<u8>>()
  for found in ranked {
    invariant every index: Size {
      list.count(chosen => chosen.found.saying == index) == Int(taken.has(index))
    }

    invariant every index: Size {
      list.count(chosen => chosen.found.word == index)
        == (uses.get(index) else 0)
        <= request.per_word
    }

    if list.size == request.count { break }
    if uses[found.word] >= request.per_word or taken.has(found.saying) { continue }
    saying = sayings[found.saying]
    name = shop_name(words[found.word], saying, found.start, found.end)

    // Comparing letters catches a saying that's given twice, even with other punctuation.
    name_letters = Phrase(name).letters
    if seen_sayings.has(saying.letters) or seen_names.has(name_letters) { continue }
    seen_sayings.add(saying.letters)
    seen_names.add(name_letters)
    taken.add(found.saying)
    uses[found.word] += 1
    list.push(Suggestion { found, name })
  }

  Listing { list, sayings }
}

// Numbers the sayings by their positions, as a search does.
pub fn numbered(take sayings: List<Phrase>) -> Map<Size, Phrase> {
  var by_position = Map<Size, Phrase>()
  for position, saying in take sayings { by_position[position] = saying }
  by_position
}

pub fn Listing.format(self) -> Text {
  var rows: List<List<Text>> = [["Score", "Shop name", "Saying"]]
  for chosen in @list {
    rows.push(["{chosen.found.score}", chosen.name, @sayings[chosen.found.saying].text])
  }

  unicode.format_table(rows, [:right])
}
