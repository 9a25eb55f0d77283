import random
import ./helpers { jumbled_lines }

fn pieces_of(bytes: [u8], piece_size: Size) -> List<(Text, Size)> {
  var found = List<(Text, Size)>()
  with Pieces = Dealer.new(bytes.size, piece_size) {
    take_turns(
      (at, edit buffer) => copy_out(bytes, at, edit buffer),
      (lines, start) => { found.push((lines, start)) },
    )
  }

  found
}

fn full_lines(text: Str) -> List<Text> {
  text.split_in(line_ends).filter(line => not line.is_empty()).map(line => "{line}")
}

expect pieces_of("ab\ncd\nef", 3) == [("ab", 0), ("cd", 3), ("ef", 6)]
expect pieces_of("ab\ncd\nef", 4) == [("ab\ncd", 0), ("ef", 6)]
expect pieces_of("", 4).is_empty()

test "every line is in one piece, in order, wherever the cuts fall" (seed: u32, size: u8) {
  var rng = random.new(seed)
  text = jumbled_lines(edit rng, 30)
  found = pieces_of(text, Int(size) + 1)
  expect found.flat_map(piece => full_lines(piece.0)) == full_lines(text.trim_prefix("\u{feff}"))
  for (lines, start) in found {
    if start > 0 { expect text.bytes[start..].starts_with(lines) }
  }
}

test "a line can be far longer than a piece" {
  line = "é".repeat(1000)
  expect pieces_of("{line}\nb" + each("", "\n"), 7) == [(line, 0), ("b", 2001)]
}

test "only the input's first byte-order mark is dropped" {
  expect pieces_of("\u{feff}a\n\u{feff}b", 2) == [("a", 0), ("\u{feff}b", 5)]
}

test "a bad byte is noticed wherever it is" {
  var bytes = copy "abc\nde\n\nfghij\n".bytes
  bytes[each(0..14)] = 0xe9
  expect pieces_of(bytes, each(1..6)) fails NotUtf8 {}
}
