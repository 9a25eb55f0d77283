// Reads lines of sayings, and searches them a few at a time for what the shortlist still wants.
import unicode
import ./fast { Searcher }
import ./phrases { Phrase }
import ./pieces { line_ends }
import ./scoring { Ceiling, Word }
import ./shortlist { Candidate, Shortlist }

pub locked port Shared = Shortlist { add, ceilings, finish }

// Enough lines to fill a few blocks of the vector search.
const batch_size = 16

pub type Scanner {
  searcher: Searcher,
  ceilings: List<Ceiling>,
  sayings: List<Phrase> = [],  // the batch that's waiting to be searched
  line_starts: List<Size> = [],
}

pub fn Scanner.new() -> Scanner {
  Scanner { searcher: Searcher.new(), ceilings: Shared.ceilings(0) }
}

// Takes whole lines, which start at `offset` in the input. Each call's have to follow the last's.
pub fn Scanner.add(edit self, words: [Word], lines: Str, offset: Size) {
  var at: Size = 0
  while at < lines.size {
    end = at + lines.bytes[at..].find_in_or_end(line_ends)
    @add_saying(words, unicode.trim(lines[at..end]), offset + at)
    at = end + 1
  }

  @search_batch(words)
}

fn Scanner.add_saying(edit self, words: [Word], text: Str, line_start: Size) {
  @sayings.push(Phrase(text))
  @line_starts.push(line_start)
  if @sayings.size == batch_size { @search_batch(words) }
}

fn Scanner.search_batch(edit self, words: [Word]) {
  last_start = @line_starts.last() else return
  matches = @searcher.find(words, @ceilings, @sayings)
  candidates = matches.map(found => {
    Candidate(found, words[found.word], @sayings[found.saying], @line_starts[found.saying])
  })

  var texts = List<(Size, Text)>()
  for index, saying in @sayings {
    if matches.any(found => found.saying == index) {
      texts.push((@line_starts[index], saying.text))
    }
  }

  if not matches.is_empty() { Shared.add(candidates, texts) }
  @ceilings = Shared.ceilings(last_start)
  @sayings.clear()
  @line_starts.clear()
}
