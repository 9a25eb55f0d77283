// Rules out nearly every line by looking its tokens up, so that few have to be sounded out and
// searched. It can let through a line that has no match, but never holds back one that has.
import masks
import ./partials { Partial }
import ./pieces { line_ends }
import ./rows { lane_count }
import ./vocabulary { Entry, Key, Token, Vocabulary, inside_bit, key_size }

// Lines are sifted in blocks of up to this many bytes, which stay in the fastest cache.
pub const block_size = 4096

// A row can have a token at every other byte, and its starts are written out 16 at a time.
const max_starts = block_size / 2 + 16 + 1

type Offset = u16 where it <= block_size + lane_count

pub type Sieve {
  // The block in lower case, with 0 for each byte that's between tokens.
  folded: [u8; block_size + lane_count + key_size] = [0; block_size + lane_count + key_size],
  starts: [Offset; max_starts] = [0; max_starts],  // of each token, and then of the block's end
  count: Size = 0,
  next: Size = 0,  // the first token that hasn't been sifted
  under_way: List<Partial> = [],
}

pub fn Sieve.new() -> Sieve { Sieve {} }

// A token has letters, apostrophes and anything outside ASCII. A digit silences its whole word, so
// cutting there can only add matches.
inline fn fold(byte: u8) -> u8 {
  lower = byte | 0x20
  if lower -% 'a' < 26 { lower } else if (byte >= 0x80) | (byte == '\'') { byte } else { 0 }
}

// Finds the tokens of a block, which has to hold whole lines.
pub simd fn Sieve.load(edit self, block: [u8]) {
  require block.size <= block_size

  padded_size = block.size.round_up(lane_count)
  @folded[..block.size].copy_from(block)
  @folded[block.size..padded_size].fill(0)
  var count = 0, carry: u64 = 0
  for base in 0..padded_size by lane_count {
    var row = [u8(0); lane_count]
    for k in 0..lane_count { row[k] = fold(@folded[base + k]) }
    for k in 0..lane_count { @folded[base + k] = row[k] }
    inside = masks.bitmask_x64(k => row[k] != 0)
    var firsts = inside & ~(inside <<% 1 | carry)
    carry = inside >> 63

    // Writing more starts than there are saves a branch that would be hard to predict.
    var at = count
    count += firsts.count_ones()
    loop {
      edit out = @starts[at..at + 16]
      for k in 0..16 {
        out[k] = Offset(base + firsts.trailing_zeros())
        firsts &= firsts -% 1
      }

      if firsts == 0 { break }
      at += 16
    }
  }

  @starts[count] = Offset(block.size)
  (@count, @next) = (count, 0)
}

// For each size of token, the bits of its key that it fills.
const key_masks: [Key; key_size + 1] = {
  var all = [Key { low: 0, high: 0 }; key_size + 1]
  for size in 0..=key_size {
    var bytes = [u8(0); key_size]
    bytes[..size].fill(0xff)
    all[size] = Key { low: bytes.load_le64(0), high: bytes.load_le64(8) }
  }

  all
}

// All that's between a token and the next is zeros, which do as padding.
inline fn Sieve.key(self, start: Offset, next_start: Offset) -> Key {
  mask = key_masks[min(next_start -% start, key_size)]
  Key {
    low: @folded.load_le64(start) & mask.low,
    high: @folded.load_le64(Int(start) + 8) & mask.high,
  }
}

// This is the hot loop. It passes over the tokens that are in their first slots and raise no alarm,
// and returns the next one, with the `opens` of the token before it.
simd fn Sieve.skip_quiet(self, slots: [Token], entries: [Entry], first_opens: u64) -> (Size, u64) {
  starts = @starts[..@count + 1]
  var opens = first_opens
  for at in @next..@count {
    key = @key(starts[at], starts[at + 1])
    entry = entries[slots[key.first_slot(slots.size)]]
    if (entry.key.low ^ key.low) | (entry.key.high ^ key.high) | (entry.closes & opens) != 0 {
      return (at, opens)
    }

    opens = entry.opens
  }

  (@count, opens)
}

// Returns where the block's next line that may have a match starts and ends.
pub fn Sieve.next_line(edit self, block: [u8], edit known: Vocabulary) -> (Size, Size)? {
  known.make_room(@count)
  var opens = inside_bit
  loop {
    (at, opens_before) = @skip_quiet(known.slots, known.entries, opens)
    if at == @count { return none }
    @next = at + 1
    token = @token(at, edit known)
    if known.entries[token].closes & opens_before != 0 {
      closes = known.current(token).closes
      if closes & inside_bit != 0 { return @skip_line(block, at) }
      if closes & opens_before != 0 and @has_match_from(at - 1, closes, block, edit known) {
        return @skip_line(block, at)
      }
    }

    opens = known.entries[token].opens
  }
}

fn Sieve.token(self, at: Size, edit known: Vocabulary) -> Token {
  known.find(@key(@starts[at], @starts[at + 1]))
}

// No stretch runs across a line's end, a digit or any of ASCII's other marks.
const pauses = ascii_set_where(c => fold(c) == 0 and c is not ' ' | '\t' | '-')

// Whether a match starts in this token, with one of these bits, and ends in a later one.
fn Sieve.has_match_from(
  edit self,
  first: Size,
  bits: u64,
  block: [u8],
  edit known: Vocabulary,
) -> Bool {
  token = @token(first, edit known)
  if known.current(token).opens & bits == 0 { return false }
  @under_way.clear()
  known.add_leaving(token, bits, edit @under_way)
  for at in first + 1..@count {
    if @under_way.is_empty() or block[@starts[at - 1]..@starts[at]].find_in(pauses) is not none {
      break
    }

    if known.carry_through(@token(at, edit known), edit @under_way) { return true }
  }

  false
}

// Moves on past the line that has this token, and returns where that starts and ends.
fn Sieve.skip_line(edit self, block: [u8], at: Size) -> (Size, Size) {
  inside = Int(@starts[at])
  end = inside + block[inside..].find_in_or_end(line_ends)
  while @next < @count and @starts[@next] < end { @next += 1 }
  (line_start(block[..inside]), end)
}

// Where the last line starts, which is at the end if it's empty.
pub fn line_start(text: [u8]) -> Size {
  text.find_last_where(byte => line_ends.has(byte)).map(at => at + 1) else 0
}
