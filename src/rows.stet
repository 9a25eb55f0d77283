// Rows of 64 costs. In a `simd fn`, each of these is one vector instruction.
import masks
import ./scoring { impossible }

pub const lane_count = 64

// A cost for each lane. Sums saturate at `impossible`, which no ceiling admits.
pub type Row = [u8; lane_count]

pub const impossible_row: Row = [impossible; lane_count]

pub inline fn sum(a: Row, b: Row) -> Row {
  claim every k in 0..lane_count { result[k] == min(a[k] + b[k], impossible) }

  var row = [u8(0); lane_count]
  for k in 0..lane_count { row[k] = a[k].saturating_add(b[k]) }
  row
}

pub inline fn plus(a: Row, cost: u8) -> Row { sum(a, [cost; lane_count]) }

pub inline fn least(a: Row, b: Row) -> Row {
  claim every k in 0..lane_count { result[k] == min(a[k], b[k]) }

  var row = [u8(0); lane_count]
  for k in 0..lane_count { row[k] = min(a[k], b[k]) }
  row
}

// Has a bit for each lane in which `a` is the lower.
pub inline fn lanes_below(a: Row, b: Row) -> u64 { masks.bitmask_x64(k => a[k] < b[k]) }

pub inline fn each_lane(lanes: u64, visit: fn(Int)) {
  var rest = lanes
  while rest != 0 {
    visit(masks.first_set_bit(rest))
    rest = masks.clear_first_set_bit(rest)
  }
}
