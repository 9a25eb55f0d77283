// The ways to get from words and sayings to a list of names. They all give the same list, or none
// if there are no sayings.
import cores
import io
import unicode
import ./doubles { Double, Doubles }
import ./fast
import ./input
import ./lineup { Lineup }
import ./model
import ./phrases { Phrase }
import ./pieces { Dealer, NotUtf8, Pieces }
import ./plain
import ./pool { Pool }
import ./prospects
import ./requests { Request }
import ./scanner { SharedPool, Scanner, SharedShortlist }
import ./scoring { Match, Word }
import ./shortlist { Shortlist }
import ./singles { Single, Singles }
import ./singles_model
import ./tables

// Up to this many bytes of sayings, it's quickest to find every match.
const short_size = 4096

// A piece is large enough to be worth a read, and small enough to stay in a core's cache.
const piece_size = 64 * 1024

pub type Listing = singles(Singles) | doubles(Doubles)

pub fn Listing.is_empty(self) -> Bool {
  match self {
    :singles(picked) => picked.list.is_empty()
    :doubles(picked) => picked.list.is_empty()
  }
}

// Each name is shown between its score and its saying.
pub fn Listing.format(self) -> Text {
  var rows: List<List<Text>> = [["Score", "Shop name", "Saying"]]
  match self {
    :singles(picked) => for Single { found, name } in picked.list {
      rows.push(["{found.score}", name, picked.sayings[found.saying].text])
    }
    :doubles(picked) => for Double { pair, name, saying } in picked.list {
      rows.push(["{pair.score()}", name, saying])
    }
  }

  tables.format(rows, [:right])
}

// Finds every match, one stretch at a time, and then picks among them.
pub fn plainly(words: [Word], text: Str, request: Request) -> Listing? {
  sayings = input.sayings(text)
  if request.is_double {
    return pick_doubles(
      plain.all_places(words, sayings, request.min_score),
      words,
      sayings,
      request,
    )
  }

  pick_singles(plain.search(words, sayings, request.min_score), words, sayings, request)
}

pub fn of_text(words: [Word], text: Str, request: Request) -> Listing? {
  if text.size > short_size { return of_long_text(words, text, request, piece_size) }

  sayings = input.sayings(text)
  if request.is_double {
    return pick_doubles(fast.all_places(words, sayings, request.min_score), words, sayings, request)
  }

  pick_singles(fast.search(words, sayings, request.min_score), words, sayings, request)
}

fn of_long_text(words: [Word], text: Str, request: Request, size: Size) -> Listing? {
  of_pieces(words, request, Sizes { input: text.size, piece: size }, (at, edit buffer) => {
    pieces.copy_out(text, at, edit buffer)
  }) catch NotUtf8(_) {
    panic("whole lines of text are UTF-8")
  }
}

// Reads a long file in pieces. Anything else is read whole, and so is a file that changes
// meanwhile.
pub fn of_file(words: [Word], file: io.File, request: Request) -> Listing? {
  stat = file.stat()
  if stat.kind is :file and stat.size > piece_size {
    _ = {
      return file.fail_if_changed(() => {
        sizes = Sizes { input: file.size(), piece: piece_size }
        of_pieces(words, request, sizes, (at, edit buffer) => {
          file.read_at(at, edit buffer)
        }) catch NotUtf8(_) {
          fail file.error(:not_utf8)
        }
      })
    } catch io.Error { reason: :changed, .. } {}
  }

  of_text(words, file.read_all().into_text() else fail file.error(:not_utf8), request)
}

fn pick_singles(
  ranked: [Match],
  words: [Word],
  take sayings: List<Phrase>,
  request: Request,
) -> Listing? {
  proved require singles_model.is_in_order(ranked, words)

  if sayings.is_empty() { return none }
  :singles(singles.pick(ranked, words, input.numbered(sayings), request))
}

fn pick_doubles(
  places: [Match],
  words: [Word],
  take sayings: List<Phrase>,
  request: Request,
) -> Listing? {
  proved require model.are_all_places(places, words, sayings, request.min_score)

  if sayings.is_empty() { return none }
  :doubles(doubles.pick(prospects.numbered(places, sayings), words, request))
}

// In bytes, of a long input and of the pieces that it's read in.
data Sizes { input: Size, piece: Size }

// A core has to learn the tokens for itself, so it only pays if it gets a good many pieces.
fn Sizes.core_count(self) -> Int {
  useful_cores = @input / (16 * @piece)
  if useful_cores < 2 { 1 } else { min(cores.count(), useful_cores) }
}

// Keeps only what may make the list, and reads the input again if it was wrong about that.
fn of_pieces<E: Copy>(
  words: [Word],
  request: Request,
  sizes: Sizes,
  read_at: concurrent fn(Size, edit [u8]) -> Size fails E,
) -> Listing? {
  if request.is_double {
    :doubles(try doubles_of_pieces(words, request, sizes, read_at))
  } else {
    :singles(try singles_of_pieces(words, request, sizes, read_at))
  }
}

fn singles_of_pieces<E: Copy>(
  words: [Word],
  request: Request,
  sizes: Sizes,
  read_at: concurrent fn(Size, edit [u8]) -> Size fails E,
) -> Singles? {
  lineup = Lineup(words)

  // A shortlist is seldom wrong. It then starts again with a wider margin, and one that's wide
  // enough drops nothing.
  var margin = 1
  loop {
    with SharedShortlist = Shortlist.new(words, request, margin) {
      has_sayings = scan_input(words, lineup, sizes, read_at, (edit reader, lines, at) => {
        reader.add_for_singles(lines, at)
      })

      if not has_sayings { return none }
      if SharedShortlist.finish(words) is some(picked) { return picked }
    }

    margin *= 4
  }
}

// The pool keeps its sayings from one reading to the next.
fn doubles_of_pieces<E: Copy>(
  words: [Word],
  request: Request,
  sizes: Sizes,
  read_at: concurrent fn(Size, edit [u8]) -> Size fails E,
) -> Doubles? {
  lineup = Lineup(words)
  with SharedPool = Pool.new(words, request) {
    loop {
      has_sayings = scan_input(words, lineup, sizes, read_at, (edit reader, lines, at) => {
        reader.add_for_doubles(lines, at, request.min_score)
      })

      if not has_sayings { return none }
      if SharedPool.finish(words) is some(picked) { return picked }
    }
  }
}

// Reads the input once. Each core has its own scanner, and calls `add` with it for each piece that
// it takes. Returns whether any line wasn't blank.
fn scan_input<E: Copy>(
  words: [Word],
  lineup: Lineup,
  sizes: Sizes,
  read_at: concurrent fn(Size, edit [u8]) -> Size fails E,
  add: concurrent fn(edit Scanner, Str, Size),
) -> Bool {
  with Pieces = Dealer.new(sizes.input, sizes.piece) {
    saw_sayings = cores.map(List.filled(sizes.core_count(), 0), _ => {
      var reader = Scanner(words, lineup), saw_saying = false
      pieces.take_turns(read_at, (lines, offset) => {
        saw_saying = saw_saying or not unicode.trim(lines).is_empty()
        add(edit reader, lines, offset)
      })

      saw_saying
    })

    saw_sayings.has(true)
  }
}
