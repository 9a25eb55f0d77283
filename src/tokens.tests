import random

// Finds the same tokens a byte at a time.
fn plain_spans(block: [u8]) -> List<(Size, Size)> {
  var spans = List<(Size, Size)>()
  for at, byte in block {
    if not byte.is_letter() and byte != '\'' and byte < 0x80 { continue }
    if edit spans.last() is some(span) and span.1 == at {
      span.1 += 1
    } else {
      spans.push((at, at + 1))
    }
  }

  spans
}

fn check_load(edit tokens: Tokens, block: [u8]) {
  tokens.load(block)
  spans = plain_spans(block)
  expect List.filled_by(tokens.count, at => (tokens.start(at), tokens.end(at))) == spans
  for at, (start, end) in spans {
    hash = simple_hash(block[start..end])
    is_in_reach = tokens.start(at + 1) - tokens.start(at - at % 8) < lane_count
    if hash is not none and is_in_reach { expect tokens.hashes[at] == hash }
    if tokens.hashes[at] != hash { expect not is_simple_hash(tokens.hashes[at]) }
  }
}

// Undoes a hash, to see whether a simple token could have it.
fn is_simple_hash(hash: u64) -> Bool {
  bytes = (hash *% inverse).le_bytes()
  codes = List.filled_by(hashed_size, at => {
    if at < 8 { bytes[at] & 31 } else { bytes[at - 8] >> 5 | bytes[at - 4] >> 5 << 3 }
  })

  codes[0] != 0 and codes[hashed_size - 1] == 0 and not codes.has(foreign)
}

expect simple_hash(each("a", "don't", "zzzzzzzzzzz")) is some(hash) and is_simple_hash(hash)
expect simple_hash(each("café", "abcdefghijkl")) is none
expect simple_hash("Need") == simple_hash("nEED")

test "a simple token's hash changes with any of its bytes" {
  var seen = Set<u64>()
  for size in 1..hashed_size {
    for at in 0..size {
      for byte in "bcdefghijklmnopqrstuvwxyz'".bytes {
        var token = List.filled(size, u8('a'))
        token[at] = byte
        expect seen.add(simple_hash(token) else panic("it's simple"))
      }
    }
  }
}

test "any bytes are cut and hashed as they would be one at a time" (block: List<u8>) {
  var tokens = Tokens.new()
  check_load(edit tokens, block.first_items(block_size))
}

test "tokens and gaps of any size are found, whatever was loaded before" (seed: u32) {
  var rng = random.new(seed), tokens = Tokens.new()
  for _ in 0..2 {
    (longest_token, longest_gap) = (rng.between(1, 20), 1 << rng.below(8))
    var block = List<u8>()
    for _ in 0..rng.below(150) {
      for _ in 0..rng.between(1, longest_token) {
        block.push("azAZ'eeeeeeeeeeeeeeeé"[rng.below(21)])
      }

      for _ in 0..rng.between(1, longest_gap) { block.push(" \n,4@[`\{"[rng.below(8)]) }
    }

    check_load(edit tokens, block.first_items(block_size))
  }
}

test "a block can be full of tokens, or be all one" {
  var tokens = Tokens.new()
  check_load(edit tokens, each("a ", " a", "aa").repeat(block_size / 2))
}
