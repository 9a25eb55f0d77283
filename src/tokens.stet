// Cuts a block of text into tokens, and hashes them, with vector instructions.
part proofs/hashes, proofs/starts

import masks
import ./hashing
import ./rows { lane_count }

// A block is small enough to stay in the fastest cache.
pub const block_size = 4096
const max_count = block_size / 2
const row_count = block_size / lane_count

// Each byte of a token has a code of five bits, and the bytes between tokens have 0. The letters
// are 1 to 26 in either case. A digit silences its whole word, so cutting there only adds matches.
const apostrophe: u8 = 27
const foreign: u8 = 31  // any byte outside ASCII

inline fn code_of(byte: u8) -> u8 {
  claim result <= foreign

  letter = (byte | 0x20) -% 'a'
  if letter < 26 {
    letter + 1
  } else if byte >= 0x80 {
    foreign
  } else if byte == '\'' {
    apostrophe
  } else {
    0
  }
}

// No stretch runs across a line's end, a digit or any of ASCII's other marks.
pub const pauses = ascii_set_where(c => code_of(c) == 0 and c is not ' ' | '\t' | '-')

// A token is *simple* if it's ASCII and has fewer bytes than this. A hash is made from this many
// codes and loses none of their bits, so no other token has a simple one's hash.
const hashed_size = 12

// `low` has the first eight codes, and `high` has the next four twice.
inline fn hash_of(low: u64, high: u64) -> u64 {
  proved require are_codes(low, high)
  claim every at in 0..8 { code_in(result, at) == byte_of(low, at) }
  claim every at in 0..4 { code_in(result, 8 + at) == byte_of(high, at) }

  packed = pack(low, high)
  proof unmixing_undoes(packed)
  proof packing_loses_nothing(low, high, packed)
  packed *% hashing.multiplier
}

// Each of `low`'s codes leaves the top three bits of its byte spare. The first four bytes take the
// lower three bits of each of `high`'s codes, and the last four take the other two.
inline fn pack(low: u64, high: u64) -> u64 {
  low | (high & 0x0707_0707) << 5 | (high & 0x1818_1818_0000_0000) << 2
}

type Offset = u16

// The arrays have room for the loops to run past the last token.
pub type Tokens {
  codes: [u8; block_size + 2 * lane_count] = [0; block_size + 2 * lane_count],
  starts: [Offset; max_count + 32] = [0; max_count + 32],  // and after those, the block's end
  // A hash may be made up, but then it's never that of a simple token.
  pub readonly hashes: [u64; max_count + 8] = [0; max_count + 8],
  pub readonly count: Size = 0,
} where count <= max_count
  claim every code in @codes { code <= foreign }

pub fn Tokens.new() -> Tokens { Tokens {} }

pub simd fn Tokens.load(edit self, block: [u8]) {
  require block.size <= block_size
  claim @is_loaded(block)

  var firsts = [u64(0); row_count]
  rows_used = encode(block, edit @codes, edit firsts)
  count = list_starts(firsts, rows_used, edit @starts)
  @starts[count] = Offset(block.size)
  @count = count
  for first in 0..count by 8 {
    invariant every at in 0..min(first, count) {
      is_hash_of(@hashes[at], @codes, @starts[at], @starts[at + 1])
    }

    hash_eight(@codes, @starts[first..first + 16], edit @hashes[first..first + 8])
  }
}

// Sets a bit in `firsts` for each byte that starts a token, and returns how many rows there are.
inline fn encode(block: [u8], edit codes: [u8], edit firsts: [u64; row_count]) -> Size {
  require block.size <= block_size <= codes.size
  proved require every code in codes { code <= foreign }
  proved require every mask in firsts { mask == 0 }
  claim every code in codes { code <= foreign }
  claim result == block.size.ceil_div(lane_count), is_encoded(codes, firsts, block, result)

  whole_rows = block.size / lane_count
  var carry: u64 = 0
  for row in 0..whole_rows {
    invariant is_encoded(codes, firsts, block, row),
      carry == u64(code_at(block, row * lane_count - 1) != 0)

    firsts[row] =
      encode_row(block.chunk(row, lane_count), edit codes.chunk(row, lane_count), edit carry)
  }

  rest = block[whole_rows * lane_count..]
  if rest.is_empty() { return whole_rows }
  var padded = [u8(0); lane_count]
  padded[..rest.size].copy_from(rest)
  firsts[whole_rows] = encode_row(padded, edit codes.chunk(whole_rows, lane_count), edit carry)
  whole_rows + 1
}

// `carry` is 1 if the byte before the row is in a token.
inline fn encode_row(bytes: [u8], edit codes: [u8], edit carry: u64) -> u64 {
  require bytes.size == lane_count, codes.size == lane_count
  claim every k in 0..lane_count { codes[k] == code_of(bytes[k]) }
  proved require carry <= 1
  claim carry == u64(code_of(bytes[lane_count - 1]) != 0)
  claim every k in 0..lane_count {
    has_bit(result, k)
      == (code_of(bytes[k]) != 0
        and if k == 0 { old carry == 0 } else { code_of(bytes[k - 1]) == 0 })
  }

  var row = [u8(0); lane_count]
  for k in 0..lane_count { row[k] = code_of(bytes[k]) }
  for k in 0..lane_count { codes[k] = row[k] }
  inside = masks.bitmask_x64(k => row[k] != 0)
  firsts = inside & ~(inside <<% 1 | carry)
  carry = inside >> 63
  firsts
}

// Turns the bits into offsets, for eight rows at a time, and returns how many there are. It writes
// sixteen for each row, since a branch on the real number would be hard to predict.
inline fn list_starts(firsts: [u64; row_count], rows_used: Size, edit starts: [Offset]) -> Size {
  require rows_used <= row_count
  proved require every row in rows_used..row_count { firsts[row] == 0 }
  claim result <= starts.size, are_listed(starts[..result], firsts, rows_used * lane_count)

  var count: Size = 0
  for first_row in 0..rows_used by 8 {
    var rest = [u64(0); 8]
    for k in 0..8 { rest[k] = firsts[first_row + k] }
    early = take_eight_bits(edit rest)
    late = take_eight_bits(edit rest)
    for row in 0..8 {
      // What's written past `count` is spare, and the next row writes over it.
      invariant count <= starts.size,
        are_listed(starts[..count], firsts, (first_row + row) * lane_count)

      base = u16((first_row + row) * lane_count)
      spec mask = firsts[first_row + row]
      proof {
        dropping_adds_up(mask, 8, 8)
        later_eight(mask)
      }

      var offsets = [u16(0); 16]
      for k in 0..16 {
        invariant every n in 0..k { offsets[n] == base + nth_bit(mask, n) }

        offsets[k] = base + if k < 8 { early[8 * row + k % 8] } else { late[8 * row + k % 8] }
      }

      write_starts(offsets, rest[row], base, count, edit starts, proof_only(mask))
      proof row_is_listed(starts, count, firsts, first_row + row, mask.count_ones())
      count += firsts[first_row + row].count_ones()
    }
  }

  count
}

// Writes a row's first sixteen offsets from `from` on, and then those of any bits that are left.
inline fn write_starts(
  offsets: [u16; 16],
  rest: u64,
  base: u16,
  from: Size,
  edit starts: [Offset],
  mask: ProofOnly<u64>,
) {
  proved require rest == without_bits(mask, 16),
    every n in 0..16 { offsets[n] == base + nth_bit(mask, n) }
  claim from + mask.count_ones() <= starts.size, starts[..from] == (old starts)[..from]
  claim every n in 0..mask.count_ones() { starts[from + n] == base + nth_bit(mask, n) }

  edit out = starts[from..from + 16]
  for k in 0..16 { out[k] = offsets[k] }
  var at = from + 16, left = rest
  while left != 0 {
    invariant from + 16 <= at <= starts.size, left == without_bits(mask, at - from)
    invariant every n in 0..at - from { starts[from + n] == base + nth_bit(mask, n) }

    starts[at] = Offset(base + masks.first_set_bit(left))
    left = masks.clear_first_set_bit(left)
    at += 1
  }

  proof bits_run_out(mask, at - from)
}

// Clears the lowest eight bits that are set in each mask, and returns where they were.
inline fn take_eight_bits(edit bits: [u64; 8]) -> [u8; lane_count] {
  claim every k in 0..8 {
    bits[k] == without_bits((old bits)[k], 8)
      and every n in 0..8 { result[8 * k + n] == nth_bit((old bits)[k], n) }
  }

  var packed = [u64(0); 8], places = [u8(0); lane_count]
  for n in 0..8 {
    invariant every k in 0..8 { has_taken(packed[k], bits[k], (old bits)[k], n) }

    for k in 0..8 {
      proof taking_one_more(packed[k], bits[k], (old bits)[k], n)
      below = bits[k] -% 1
      packed[k] |= u64((below & ~bits[k]).count_ones()) << (8 * n)
      bits[k] &= below
    }
  }

  for k in 0..8 {
    invariant every i in 0..k {
      every n in 0..8 { places[8 * i + n] == byte_of(packed[i], n) }
    }

    places.store_le64(8 * k, packed[k])
  }

  places
}

// Shuffles eight tokens out of the row that starts with the first. One that runs past that row gets
// a foreign code. All that's between a token and the next is zeros, which do as padding.
inline fn hash_eight(codes: [u8], starts: [Offset], edit hashes: [u64]) {
  require codes.size == block_size + 2 * lane_count, starts.size == 16, hashes.size == 8
  proved require every code in codes { code <= foreign }
  claim every n in 0..8 {
    if starts[0] <= starts[n] <= starts[n + 1] {
      is_hash_of(hashes[n], codes, starts[n], starts[n + 1])
    }
  }

  base = starts[0]
  window = codes[base..Int(base) + lane_count]
  var row = [u8(0); lane_count], places = [u8(0); 16]
  for k in 0..lane_count {
    row[k] = window[k] | if k == lane_count - 1 { foreign } else { 0 }
  }

  for k in 0..16 { places[k] = u8(min(starts[k] -% base, 2 * lane_count)) }

  var low = [u8(0); lane_count], high = [u8(0); lane_count]
  for k in 0..lane_count {
    (start, end) = (places[k / 8], places[k / 8 + 1])
    (near, far) = (start +% u8(k % 8), start +% u8(8 + k % 4))
    low[k] = if near < end { row[Int(min(near, 63))] } else { 0 }
    high[k] = if far < end { row[Int(min(far, 63))] } else { 0 }
  }

  for k in 0..8 {
    invariant every n in 0..k { is_shuffled(hashes[n], row, places, n) }

    proof {
      loaded_word_has_bytes(low, 8 * k)
      loaded_word_has_bytes(high, 8 * k)
    }

    prove every at in 0..8 {
      low[8 * k + at] == shuffled(row, places, k, at)
        and high[8 * k + at] == shuffled(row, places, k, 8 + at % 4)
    }

    proof words_are_codes(low.load_le64(8 * k), high.load_le64(8 * k), row, places, k)
    hashes[k] = hash_of(low.load_le64(8 * k), high.load_le64(8 * k))
    proof words_are_shuffled(hashes[k], low.load_le64(8 * k), high.load_le64(8 * k), row, places, k)
  }

  prove every n in 0..8 {
    if starts[0] <= starts[n] <= starts[n + 1] {
      is_hash_of(hashes[n], codes, starts[n], starts[n + 1])
    }
  } by {
    shuffling_is_safe(hashes[n], codes, starts, row, places, n)
  }
}

// Where a token starts. After the last one, this is the block's end.
pub fn Tokens.start(self, at: Size) -> Size { @starts[at] }

pub fn Tokens.end(self, at: Size) -> Size {
  @starts[at] + @codes[@starts[at]..@starts[at + 1]].find_or_end(0)
}

// Returns none if the token isn't simple.
pub fn simple_hash(token: [u8]) -> u64? {
  claim (result is not none) == (token.size < hashed_size and token.is_ascii())
  claim if result is some(hash) {
    every at in 0..hashed_size { code_in(hash, at) == code_at(token, at) }
  }

  if token.size >= hashed_size or not token.is_ascii() { return none }
  var codes = [u8(0); hashed_size]
  for at, byte in token {
    invariant every i in 0..hashed_size { codes[i] == code_at(token[..at], i) }

    codes[at] = code_of(byte)
  }

  proof doubling_repeats_bytes(codes)
  hash_of(codes.load_le64(0), u64(codes.load_le32(8)) * 0x1_0000_0001)
}

// The code of this byte of some text, or 0 if it's past either end.
spec fn code_at(text: [u8], at: Int) -> u8 {
  claim result <= foreign

  if 0 <= at < text.size { code_of(text[at]) } else { 0 }
}

// Two tokens only have the same simple hash if they differ in nothing but case.
pub proof fn simple_hashes_differ(a: [u8], b: [u8]) {
  require every byte in a + b { code_of(byte) != 0 }
  require simple_hash(a) is not none, simple_hash(a) == simple_hash(b)
  claim a.size == b.size and every at in 0..a.size { a[at].lower_ascii() == b[at].lower_ascii() }

  prove every at in 0..hashed_size { code_at(a, at) == code_at(b, at) }
  prove code_at(a, b.size) == 0 and code_at(b, a.size) == 0
}

spec fn starts_token(block: [u8], at: Int) -> Bool {
  code_at(block, at) != 0 and code_at(block, at - 1) == 0
}

// It has each of the block's tokens, in order, with its hash.
spec fn Tokens.is_loaded(self, block: [u8]) -> Bool {
  block.size <= block_size
    and @starts[@count] == block.size
    and are_tokens(@starts[..@count], block)
    and (every at, byte in block { @codes[at] == code_of(byte) })
    and every at in 0..@count {
      is_hash_of(@hashes[at], @codes, @starts[at], @starts[at + 1])
    }
}

spec fn are_tokens(starts: [Offset], block: [u8]) -> Bool {
  (every j, start in starts {
    starts_token(block, start) and every i in 0..j { starts[i] < start }
  })
    and every at in 0..block.size {
      if starts_token(block, at) {
        any start in starts { start == at }
      }
    }
}

// If one of a block's tokens has a simple token's hash, it's that token, apart from case.
pub proof fn no_other_token_has_its_hash(loaded: Tokens, block: [u8], index: Size, simple: [u8]) {
  require loaded.is_loaded(block), index < loaded.count
  require simple.size > 0, every byte in simple { code_of(byte) != 0 }
  require simple_hash(simple) == loaded.hashes[index]

  spec start = Int(loaded.starts[index])
  claim start + simple.size <= block.size, code_at(block, start + simple.size) == 0
  claim every at, byte in simple { block[start + at].lower_ascii() == byte.lower_ascii() }

  spec end = Int(loaded.starts[index + 1])
  prove start < end <= block.size, end == block.size or starts_token(block, end)
  prove every at in 0..hashed_size {
    code_in(loaded.hashes[index], at) == code_at(simple, at) and code_at(simple, at) != foreign
  }

  prove code_at(simple, 0) != 0
  prove every at in 0..hashed_size {
    code_at(simple, at) == if start + at < end { code_at(block, start + at) } else { 0 }
  }

  prove every at in 0..simple.size { code_at(simple, at) == code_at(block, start + at) }
}
