// Why a hash loses none of its codes.
part of tokens

spec fn are_codes(low: u64, high: u64) -> Bool {
  opaque

  (every at in 0..8 { byte_of(low, at) <= foreign and byte_of(high, at) <= foreign })
    and every at in 0..4 { byte_of(high, at + 4) == byte_of(high, at) }
}

// Multiplying by this undoes `hashing.multiplier`, as their product is 1 once it has wrapped around
// `inverse_wraps` times.
const inverse: u64 = 0xf1de_83e1_9937_733d
const inverse_wraps: u64 = 0x957b_bf35_006e_d677

spec fn unmixed(hash: u64) -> u64 {
  opaque

  hash *% inverse
}

proof fn unmixing_undoes(packed: u64) {
  claim unmixed(packed *% hashing.multiplier) == packed

  spec hash = packed *% hashing.multiplier
  spec wraps = Int(packed) * hashing.multiplier / (1 << 64)
  spec total_wraps = Int(packed) * inverse_wraps - wraps * inverse
  wraps_to(hash, inverse, packed, total_wraps)
}

proof fn wraps_to(a: u64, b: u64, rest: u64, wraps: Int) {
  require Int(a) * b == rest + wraps * (1 << 64)
  claim a *% b == rest
}

spec fn unpacked(packed: u64, at: Int) -> u8 {
  require 0 <= at < hashed_size

  if at < 8 {
    byte_of(packed, at) & 31
  } else {
    byte_of(packed, at - 8) >> 5 | (byte_of(packed, at - 4) >> 5 & 3) << 3
  }
}

proof fn packing_loses_nothing(low: u64, high: u64, packed: u64) {
  require are_codes(low, high)
  require packed == pack(low, high)
  claim every at in 0..8 { unpacked(packed, at) == byte_of(low, at) }
  claim every at in 0..4 { unpacked(packed, 8 + at) == byte_of(high, at) }

  prove every at in 0..4 {
    byte_of(packed, at) == byte_of(low, at) | (byte_of(high, at) & 7) << 5
  } by bits

  prove every at in 4..8 {
    byte_of(packed, at) == byte_of(low, at) | (byte_of(high, at) & 0x18) << 2
  } by bits
}

// Reads one of the codes back out of a hash.
spec fn code_in(hash: u64, at: Int) -> u8 {
  require 0 <= at < hashed_size

  unpacked(unmixed(hash), at)
}

proof fn doubling_repeats_bytes(codes: [u8; hashed_size]) {
  claim every at in 0..8 {
    byte_of(u64(codes.load_le32(8)) * 0x1_0000_0001, at) == codes[8 + at % 4]
  }
}

// Either the hash has the codes from `start` up to `end`, or it's one that no simple token has.
spec fn is_hash_of(hash: u64, codes: [u8], start: Int, end: Int) -> Bool {
  code_in(hash, 0) == 0
    or (any at in 0..hashed_size { code_in(hash, at) == foreign })
    or every at in 0..hashed_size {
      code_in(hash, at) == if start + at < end { codes.get(start + at) else 0 } else { 0 }
    }
}

// The code that `hash_eight` takes for this byte of its `n`th token.
spec fn shuffled(row: [u8; lane_count], places: [u8; 16], n: Int, at: Int) -> u8 {
  require 0 <= n < 8, at >= 0

  if places[n] + at < places[n + 1] { row[min(places[n] + at, 63)] } else { 0 }
}

// A token that starts far past the row gets no codes, and one that runs past it gets a foreign one.
proof fn shuffling_is_safe(
  hash: u64,
  codes: [u8],
  starts: [Offset],
  row: [u8; lane_count],
  places: [u8; 16],
  n: Int,
) {
  require 0 <= n < 8,
    starts.size == 16,
    starts[0] <= starts[n] <= starts[n + 1],
    starts[0] + lane_count <= codes.size
  require row[63] == foreign, every k in 0..63 { row[k] == codes[starts[0] + k] }
  require places[n] == min(starts[n] - starts[0], 128),
    places[n + 1] == min(starts[n + 1] - starts[0], 128)
  require is_shuffled(hash, row, places, n)
  claim is_hash_of(hash, codes, starts[n], starts[n + 1])
}

spec fn is_shuffled(hash: u64, row: [u8; lane_count], places: [u8; 16], n: Int) -> Bool {
  opaque

  require 0 <= n < 8

  every at in 0..hashed_size { code_in(hash, at) == shuffled(row, places, n, at) }
}

proof fn words_are_codes(low: u64, high: u64, row: [u8; lane_count], places: [u8; 16], n: Int) {
  require 0 <= n < 8, every code in row { code <= foreign }
  require every at in 0..8 { byte_of(low, at) == shuffled(row, places, n, at) }
  require every at in 0..8 { byte_of(high, at) == shuffled(row, places, n, 8 + at % 4) }
  claim are_codes(low, high)
}

proof fn words_are_shuffled(
  hash: u64,
  low: u64,
  high: u64,
  row: [u8; lane_count],
  places: [u8; 16],
  n: Int,
) {
  require 0 <= n < 8
  require every at in 0..8 {
    code_in(hash, at) == byte_of(low, at) == shuffled(row, places, n, at)
  }

  require every at in 0..4 {
    code_in(hash, 8 + at) == byte_of(high, at) == shuffled(row, places, n, 8 + at)
  }

  claim is_shuffled(hash, row, places, n)
}
