// Deals a long input out to the cores, in pieces that hold whole lines.

pub const line_ends = ascii_set("\r\n")

// How far to read past a piece at first, to find where its last line ends.
const overrun = 256

pub data NotUtf8 {}

pub type Dealer { next_start: Size = 0, size: Size, piece_size: Size }

pub fn Dealer.new(size: Size, piece_size: Size) -> Dealer {
  require piece_size > 0

  Dealer { size, piece_size }
}

// A piece has the lines that start from `start` up to `end`, however far the last one goes on.
pub data Piece { start: Size, end: Size, input_size: Size } where start < end <= input_size

pub fn Dealer.next(edit self) -> Piece? {
  start = @next_start
  if start >= @size { return none }
  @next_start = min(start + @piece_size, @size)
  Piece { start, end: @next_start, input_size: @size }
}

pub locked port Pieces = Dealer { next }

// Takes pieces until there are none left, and passes on each one's lines and where they start.
// `read_at` fills a buffer from an offset, and returns how many bytes there were.
pub fn take_turns<E>(read_at: fn(Size, edit [u8]) -> Size fails E, add: fn(Str, Size)) {
  var buffer = List<u8>()
  while Pieces.next() is some(piece) {
    // The byte before the piece says whether a line starts right at it.
    from = max(piece.start - 1, 0)
    last = piece.end - 1 - from
    if buffer.is_empty() { buffer.reserve_exact(piece.end - piece.start + overrun) }
    var filled = read_more(edit buffer, 0, last + overrun, from, piece.input_size, read_at)
    var first: Size = 0
    if piece.start > 0 {
      first = (buffer[..min(last, filled)].find_in(line_ends) else continue) + 1
    }

    var end = min(last, filled)
    loop {
      end += buffer[end..filled].find_in_or_end(line_ends)
      if end < filled { break }
      filled = read_more(edit buffer, filled, 2 * filled, from, piece.input_size, read_at)
      if end == filled { break }
    }

    lines = buffer[first..end].utf8() else fail NotUtf8 {}
    add(if piece.start == 0 { lines.trim_prefix("\u{feff}") } else { lines }, from + first)
  }
}

// The buffer holds `filled` bytes of the input from `from`. This reads on until it holds `wanted`
// or the input ends, and returns how many it holds.
fn read_more<E>(
  edit buffer: List<u8>,
  filled: Size,
  wanted: Size,
  from: Size,
  input_size: Size,
  read_at: fn(Size, edit [u8]) -> Size fails E,
) -> Size {
  size = min(wanted, input_size - from)
  buffer.grow_to(size, 0)
  filled + read_at(from + filled, edit buffer[filled..size])
}

// A `read_at` for input that's already in memory.
pub fn copy_out(bytes: [u8], at: Size, edit buffer: [u8]) -> Size {
  buffer.copy_from(bytes[at..at + buffer.size])
  buffer.size
}
