// The ways to get from words and sayings to a list of names. They all give the same list, or none
// if there are no sayings.
import unicode
import ./fast
import ./input
import ./names { Listing, Request }
import ./phrases { Phrase }
import ./plain
import ./scanner { Scanner, Shared }
import ./scoring { Match, Word }
import ./shortlist { Shortlist }

// Up to this many bytes of sayings, it's quickest to find every match.
const short_size = 4096

// Finds every match, one stretch at a time, and then picks among them.
pub fn plainly(words: [Word], text: Str, request: Request) -> Listing? {
  sayings = input.sayings(text)
  pick_from_all(plain.search(words, sayings, request.min_score), words, sayings, request)
}

pub fn of_text(words: [Word], text: Str, request: Request) -> Listing? {
  if text.size > short_size { return shortlisted(words, text, request) }
  sayings = input.sayings(text)
  pick_from_all(fast.search(words, sayings, request.min_score), words, sayings, request)
}

fn pick_from_all(
  ranked: [Match],
  words: [Word],
  take sayings: List<Phrase>,
  request: Request,
) -> Listing? {
  if sayings.is_empty() { return none }
  Listing { list: names.pick(ranked, words, sayings, request.count, request.per_word), sayings }
}

// Keeps only the matches that may make the list. In the rare case that it was wrong about one, it
// starts again with a wider margin, and one that's wide enough drops nothing.
fn shortlisted(words: [Word], text: Str, request: Request) -> Listing? {
  lines = text.trim_prefix("\u{feff}")
  if unicode.trim(lines).is_empty() { return none }
  var margin = 1
  loop {
    with Shared = Shortlist.new(words, request, margin) {
      var reader = Scanner.new()
      reader.add(words, lines, 0)
      if Shared.finish(words) is some(found) { return found }
    }

    margin *= 4
  }
}
