// Deals a long input out to the cores, in pieces that hold whole lines.

pub const line_ends = ascii_set("\r\n")

// How far to read past a piece at first, to find where its last line ends.
const overrun = 256

pub data NotUtf8 {}

pub type Dealer { next_start: Size = 0, size: Size, piece_size: Size } where piece_size > 0

pub fn Dealer.new(size: Size, piece_size: Size) -> Dealer {
  require piece_size > 0

  Dealer { size, piece_size }
}

// A piece has the lines that start from `start` up to `end`, however far the last one goes on.
pub data Piece { start: Size, end: Size, input_size: Size } where start < end <= input_size

pub fn Dealer.next(edit self) -> Piece? {
  // Each piece starts where the last one ended, and they go on to the end of the input.
  claim @size == old @size
  claim match result {
    some(piece) => piece == Piece { start: old @next_start, end: @next_start, input_size: @size }
    none => @next_start == old @next_start and @next_start >= @size
  }

  start = @next_start
  if start >= @size { return none }
  @next_start = min(start + @piece_size, @size)
  Piece { start, end: @next_start, input_size: @size }
}

pub locked port Pieces = Dealer { next }

// Takes pieces until there are none left, and passes on each one's lines and where they start.
// `read_at` fills a buffer from an offset, and returns how many bytes there were.
pub fn take_turns<E>(read_at: fn(Size, edit [u8]) -> Size fails E, add: fn(Str, Size)) {
  var buffer = List<u8>()
  while Pieces.next() is some(piece) {
    Lines { from, first, end } = read_lines(piece, edit buffer, read_at) else continue
    lines = buffer[first..end].utf8() else fail NotUtf8 {}
    add(if piece.start == 0 { lines.trim_prefix("\u{feff}") } else { lines }, from + first)
  }
}

// The buffer holds the input from `from` on, and a piece's lines are in `first..end` of it.
data Lines { from: Size, first: Size, end: Size }

// Returns none if no line starts in the piece.
fn read_lines<E>(
  piece: Piece,
  edit buffer: List<u8>,
  read_at: fn(Size, edit [u8]) -> Size fails E,
) -> Lines? {
  // It gets just the lines that start in the piece, each of them whole.
  claim every input: List<u8> {
    if succeeds and input.size == piece.input_size and reads_agree(input) {
      match result {
        some(lines) => holds(buffer, lines.end, input, lines.from)
          and has_lines_of(piece, input, lines.from + lines.first, lines.from + lines.end)
        none => every at in piece.start..piece.end { not starts_line(input, at) }
      }
    }
  }

  // The byte before the piece says whether a line starts right at it.
  from = max(piece.start - 1, 0)
  last = piece.end - 1 - from
  if buffer.is_empty() { buffer.reserve_exact(piece.end - piece.start + overrun) }
  var filled = read_more(edit buffer, 0, last + overrun, from, piece.input_size, read_at)
  var first: Size = 0
  if piece.start > 0 {
    first = (try buffer[..min(last, filled)].find_in(line_ends)) + 1
  }

  var end = min(last, filled)
  loop {
    invariant every input: List<u8> {
      if input.size == piece.input_size and reads_agree(input) {
        holds(buffer, filled, input, from)
          and last <= end <= filled
          and last < filled
          and is_first_line(piece, input, from + first)
          and every at in piece.end - 1..from + end { not line_ends.has(input[at]) }
      }
    }

    end += buffer[end..filled].find_in_or_end(line_ends)
    if end < filled { break }
    filled = read_more(edit buffer, filled, 2 * filled, from, piece.input_size, read_at)
    if end == filled { break }
  }

  Lines { from, first, end }
}

// The buffer holds `filled` bytes of the input from `from`. This reads on until it holds `wanted`
// or the input ends, and returns how many it holds.
fn read_more<E>(
  edit buffer: List<u8>,
  filled: Size,
  wanted: Size,
  from: Size,
  input_size: Size,
  read_at: fn(Size, edit [u8]) -> Size fails E,
) -> Size {
  claim every input: List<u8> {
    if succeeds and reads_agree(input) and holds(old buffer, filled, input, from) {
      result == min(wanted, input_size - from) and holds(buffer, result, input, from)
    }
  }

  size = min(wanted, input_size - from)
  buffer.grow_to(size, 0)
  filled + read_part(from + filled, edit buffer[filled..size], read_at)
}

// Every read goes through here, so that claims can say what it's taken to do.
fn read_part<E>(at: Size, edit part: [u8], read_at: fn(Size, edit [u8]) -> Size fails E) -> Size {
  read_at(at, edit part)
}

// Each read so far has filled its part of the buffer with what the input has there.
spec fn reads_agree(input: [u8]) -> Bool {
  every read_part(at, part, _) returned size { size == part.size and holds(part, size, input, at) }
}

spec fn holds(buffer: [u8], size: Int, input: [u8], from: Int) -> Bool {
  0 <= size <= buffer.size
    and 0 <= from <= input.size - size
    and buffer[..size] == input[from..from + size]
}

spec fn starts_line(input: [u8], at: Int) -> Bool {
  at == 0 or (0 < at <= input.size and line_ends.has(input[at - 1]))
}

spec fn is_first_line(piece: Piece, input: [u8], start: Int) -> Bool {
  piece.start <= start < piece.end
    and starts_line(input, start)
    and every at in piece.start..start { not starts_line(input, at) }
}

// Whether `start..end` runs from the first line that starts in the piece to the end of the last.
spec fn has_lines_of(piece: Piece, input: [u8], start: Int, end: Int) -> Bool {
  is_first_line(piece, input, start)
    and piece.end - 1 <= end <= input.size
    and (end == input.size or starts_line(input, end + 1))
    and every at in piece.end..end + 1 { not starts_line(input, at) }
}

// A `read_at` for input that's already in memory.
pub fn copy_out(bytes: [u8], at: Size, edit buffer: [u8]) -> Size {
  claim result == buffer.size, holds(buffer, result, bytes, at)

  buffer.copy_from(bytes[at..at + buffer.size])
  buffer.size
}
