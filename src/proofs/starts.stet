// Why the vector code lists each token's start once, and in order.
part of tokens

// The first rows have their codes and their bits, and the others have no bits.
spec fn is_encoded(codes: [u8], firsts: [u64; row_count], block: [u8], rows_done: Int) -> Bool {
  (every at in 0..min(block.size, rows_done * lane_count) { codes.get(at) == code_at(block, at) })
    and every row, mask in firsts {
      if row < rows_done {
        every k in 0..lane_count {
          has_bit(mask, k) == starts_token(block, row * lane_count + k)
        }
      } else {
        mask == 0
      }
    }
}

// The mask without the lowest `count` of its bits that are set.
spec fn without_bits(mask: u64, count: Int) -> u64 {
  decreases count

  if count <= 0 { mask } else { masks.clear_first_set_bit(without_bits(mask, count - 1)) }
}

// This is 64 if there are too few.
spec fn nth_bit(mask: u64, n: Int) -> Int {
  claim 0 <= result <= 64

  masks.first_set_bit(without_bits(mask, n))
}

proof fn dropping_adds_up(mask: u64, first: Int, more: Int) {
  require first >= 0, more >= 0
  claim without_bits(without_bits(mask, first), more) == without_bits(mask, first + more)
}

proof fn later_eight(mask: u64) {
  claim every n in 8..16 { nth_bit(mask, n) == nth_bit(without_bits(mask, 8), n - 8) }
}

proof fn clearing_takes_one(mask: u64) {
  claim masks.clear_first_set_bit(mask).count_ones() == max(mask.count_ones() - 1, 0) by bits
  claim (mask == 0) == (mask.count_ones() == 0) by bits
}

proof fn bits_run_out(mask: u64, n: Int) {
  require n >= 0
  decreases n
  claim without_bits(mask, n).count_ones() == max(mask.count_ones() - n, 0)
  claim (without_bits(mask, n) == 0) == (n >= mask.count_ones())

  clearing_takes_one(without_bits(mask, n))
  if n > 0 {
    bits_run_out(mask, n - 1)
    clearing_takes_one(without_bits(mask, n - 1))
  }
}

proof fn later_bits_are_left(mask: u64, n: Int) {
  require n >= 0
  decreases n
  claim every k in 0..64 {
    has_bit(without_bits(mask, n), k) == (has_bit(mask, k) and k >= nth_bit(mask, n))
  }

  if n > 0 { later_bits_are_left(mask, n - 1) }
}

// `packed` has the places of the mask's first `n` bits in its bytes, and `left` has the other bits.
spec fn has_taken(packed: u64, left: u64, mask: u64, n: Int) -> Bool {
  opaque

  left == without_bits(mask, n) and every i in 0..8 {
    byte_of(packed, i) == if i < n { nth_bit(mask, i) } else { 0 }
  }
}

proof fn taking_one_more(packed: u64, left: u64, mask: u64, n: Int) {
  require 0 <= n < 8, has_taken(packed, left, mask, n)

  spec place = ((left -% 1) & ~left).count_ones()
  claim has_taken(packed | u64(place) << (8 * n), left & (left -% 1), mask, n + 1)

  prove place == masks.first_set_bit(left) by bits
  setting_a_byte(packed, u8(place), n)
}

proof fn setting_a_byte(word: u64, byte: u8, n: Int) {
  require 0 <= n < 8
  claim every i in 0..8 {
    byte_of(word | u64(byte) << (8 * n), i)
      == if i == n { byte_of(word, i) | byte } else { byte_of(word, i) }
  }
}

spec fn is_set(firsts: [u64; row_count], at: Int) -> Bool {
  0 <= at < block_size and has_bit(firsts[at / lane_count], at % lane_count)
}

// These are the places of the bits that are set before `end`, in order.
spec fn are_listed(starts: [Offset], firsts: [u64; row_count], end: Int) -> Bool {
  (every j, start in starts {
    start < end and is_set(firsts, start) and every i in 0..j { starts[i] < start }
  })
    and every at in 0..end {
      if is_set(firsts, at) {
        any start in starts { start == at }
      }
    }
}

proof fn row_is_listed(
  starts: [Offset],
  from: Int,
  firsts: [u64; row_count],
  row: Int,
  count: Int,
) {
  require 0 <= row < row_count,
    0 <= count <= firsts[row].count_ones(),
    0 <= from <= starts.size - count
  require are_listed(starts[..from], firsts, row * lane_count)
  require every n in 0..count {
    starts[from + n] == row * lane_count + nth_bit(firsts[row], n)
  }

  decreases count
  claim are_listed(starts[..from + count], firsts, row * lane_count + nth_bit(firsts[row], count))
  claim if count == firsts[row].count_ones() { nth_bit(firsts[row], count) == lane_count }

  spec mask = firsts[row]
  spec base = row * lane_count
  bits_run_out(mask, count)
  if count > 0 {
    row_is_listed(starts, from, firsts, row, count - 1)
    bits_run_out(mask, count - 1)
    later_bits_are_left(mask, count - 1)
    spec last = nth_bit(mask, count - 1)
    prove last < nth_bit(mask, count), has_bit(mask, last), starts[from + count - 1] == base + last
    listing_one_more(starts[..from + count], firsts, base + nth_bit(mask, count))
  }
}

proof fn listing_one_more(starts: [Offset], firsts: [u64; row_count], end: Int) {
  require starts.size > 0

  spec last = Int(starts[starts.size - 1])

  require are_listed(starts[..starts.size - 1], firsts, last), is_set(firsts, last), last < end
  require every at in last + 1..end { not is_set(firsts, at) }

  claim are_listed(starts, firsts, end)
}
