// One core's work: it sifts lines of sayings, and searches those that get through a few at a time,
// for what the shortlist still wants, or with two puns to a name, the pool.
import unicode
import ./fast { Searcher }
import ./lineup { Lineup }
import ./pairs { Choice }
import ./phrases { Phrase }
import ./pieces { line_ends }
import ./pool { Pool }
import ./prospects { Prospect, Wanted }
import ./repeats { Recent }
import ./scoring { Score, Word }
import ./shortlist { Candidate, Shortlist }
import ./sieve { Sieve }
import ./tokens { block_size }
import ./vocabulary { Vocabulary }

pub locked port SharedShortlist = Shortlist { add, ceilings, finish }
pub locked port SharedPool = Pool { add, room, finish }

// Enough lines to fill a few blocks of the vector search.
const batch_size = 16

pub type Scanner {
  words: [Word],
  known: Vocabulary,
  sieve: Sieve,
  searcher: Searcher,
  seen_lines: Recent = Recent.new(),
  seen_wordings: Recent = Recent.new(),
  sayings: List<Phrase> = [],  // the batch that's waiting to be searched
  line_starts: List<Size> = [],
}

pub fn Scanner.new(words: [Word], lineup: read Lineup) -> Scanner {
  known = Vocabulary(words, lineup, scoring.ceilings(words, 0))
  Scanner { words, known, sieve: Sieve.new(), searcher: Searcher.new() }
}

// Takes whole lines, which start at `offset` in the input. Each call's have to follow the last's.
pub fn Scanner.add_for_singles(edit self, lines: Str, offset: Size) {
  @known.lower_ceilings(SharedShortlist.ceilings(offset))
  @sift(lines, offset, (edit reader) => reader.search_for_singles())
}

// The same, for names with two puns.
pub fn Scanner.add_for_doubles(edit self, lines: Str, offset: Size, min_score: Score) {
  @known.lower_ceilings(SharedPool.room().lead_ceilings(@words, min_score, offset))
  @sift(lines, offset, (edit reader) => reader.search_for_doubles(min_score))
}

// Calls `search` on each batch of the lines that get through, which it has to leave empty.
fn Scanner.sift(edit self, lines: Str, offset: Size, search: fn(edit Scanner)) {
  var at: Size = 0
  while at < lines.size and @known.ceilings.any(ceiling => ceiling > 0) {
    rest = lines.bytes[at..]
    size = if rest.size <= block_size { rest.size } else { sieve.line_start(rest[..block_size]) }
    if size > 0 {
      @add_block(lines[at..at + size], offset + at, search)
      at += size
    } else {
      // A line that's longer than a block isn't sifted.
      end = at + rest.find_in_or_end(line_ends)
      @add_saying(lines[at..end], offset + at)
      search(edit self)
      at = end
    }
  }

  search(edit self)
}

fn Scanner.add_block(edit self, block: Str, offset: Size, search: fn(edit Scanner)) {
  @sieve.load(block)
  while @sieve.next_line(block, edit @known) is some((start, end)) {
    @add_saying(block[start..end], offset + start)
    if @sayings.size == batch_size { search(edit self) }
  }
}

fn Scanner.add_saying(edit self, line: Str, line_start: Size) {
  // A repeat of a saying can't make the list, since each of its matches ranks after the first's. An
  // exact one needn't even be sounded out.
  if not @seen_lines.add(line) { return }
  saying = Phrase(unicode.trim(line))
  if not @seen_wordings.add(repeats.wording(saying)) { return }

  @sayings.push(saying)
  @line_starts.push(line_start)
}

fn Scanner.search_for_singles(edit self) {
  last_start = @line_starts.last() else return
  matches = @searcher.find(@words, @known.ceilings, @sayings, :best)
  candidates = matches.map(found => {
    Candidate(found, @words[found.word], @sayings[found.saying], @line_starts[found.saying])
  })

  var texts = List<(Size, Text)>()
  for index, saying in @sayings {
    if matches.any(found => found.saying == index) {
      texts.push((@line_starts[index], saying.text))
    }
  }

  if not matches.is_empty() { SharedShortlist.add(candidates, texts) }
  @known.lower_ceilings(SharedShortlist.ceilings(last_start))
  @sayings.clear()
  @line_starts.clear()
}

// Finds which sayings have a pair that there's room for. The pool gets those with all their puns,
// since any of them may be needed later.
fn Scanner.search_for_doubles(edit self, min_score: Score) {
  last_start = @line_starts.last() else return
  searched_size = @sayings.sum(saying => saying.text.size)
  (room, passed) = (SharedPool.room(), Set<Choice>())
  likely = @searcher.find(@words, room.ceilings(@words, min_score), @sayings, :all)
  var kept = List<Phrase>(), kept_starts = List<Size>()
  for at, prospect in prospects.gather(likely, @sayings.take()) {
    wanted = Wanted { saying: @line_starts[at], words: @words, room, passed }
    if prospect.best_pair(wanted) is none { continue }
    kept.push(prospect.saying)
    kept_starts.push(@line_starts[at])
  }

  places = @searcher.find(@words, scoring.ceilings(@words, min_score), kept, :all)
  var found = List<(Size, Prospect)>()
  for at, prospect in take prospects.gather(places, kept) {
    found.push((kept_starts[at], prospect))
  }

  SharedPool.add(found, searched_size, @words)
  @known.lower_ceilings(SharedPool.room().lead_ceilings(@words, min_score, last_start))
  @line_starts.clear()
}
