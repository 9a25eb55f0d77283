// Tries one token against 64 of the trade's words at a time, to find the few that it may be part of
// a match for. It can name too many, but never too few.
import ./hashing
import ./partials { Heard, Partial }
import ./rows { Row, impossible_row, lane_count, least, plus, sum }
import ./scoring { Ceiling, Word, WordSound, impossible, joint_costs }
import ./sounds { Role, Sound, role_count, sound_count }

// The most sounds that a token can have here.
pub const max_heard = 16

// The most of a word's sounds that can be behind a match when it leaves its first token. The next
// token takes at most as many again, so the rest of a longer word isn't laid out.
const max_done = max_heard + 1
const max_depth = 2 * max_done + 1

const space_cost = joint_costs(:space).cross

// One position in each of a group's words. Past a word's end, its costs are `impossible`.
type Position {
  distances: [Row; sound_count],  // from each sound that a token can have
  gap: Row,
  is_end: Row,  // 0 where the word has no more sounds
  bit_numbers: Row,
}

// Up to 64 words of about the same length, one in each lane.
type Group { words: List<u32>, positions: List<Position> }

pub type Lineup { groups: List<Group> }

// For each sound, its distance from each role. The entries after those are for "no sound".
const distances_by_sound: List<Row> = List.filled_by(sound_count, sound => {
  var row = impossible_row
  for role in 0..role_count { row[role] = sounds.distances[role].cost(u8(sound)) }
  row
})

pub fn Lineup.new(words: [Word]) -> Lineup {
  order = List.filled_by(words.size, word => u32(word)).sorted_by(word => words[word].sounds.size)
  Lineup { groups: order.chunks(lane_count).map(members => lay_out(members, words)) }
}

simd fn lay_out(members: [u32], words: [Word]) -> Group {
  depth = min(words[members[members.size - 1]].sounds.size, max_depth)
  var positions = List<Position>()
  positions.reserve_exact(depth + 1)
  for done in 0..=depth {
    var roles = [u8(role_count); lane_count], gap = impossible_row, is_end = impossible_row
    var bit_numbers = [u8(0); lane_count]
    for lane, word in members {
      rest = words[word].sounds.slice(done, words[word].sounds.size) else continue
      bit_numbers[lane] = bit_number(rest)
      if rest.first() is some(sound) {
        (roles[lane], gap[lane]) = (sound.role, sound.gap_cost)
      } else {
        is_end[lane] = 0
      }
    }

    var distances = [impossible_row; sound_count]
    for sound in 0..sound_count {
      table = distances_by_sound[sound]
      for k in 0..lane_count { distances[sound][k] = table[Int(roles[k] & 63)] }
    }

    positions.push(Position { distances, gap, is_end, bit_numbers })
  }

  Group { words: members, positions }
}

// A group's ceilings, each in its word's lane.
pub type GroupCeilings { row: Row, highest: Ceiling }

pub fn Lineup.arrange(self, ceilings: [Ceiling]) -> List<GroupCeilings> {
  @groups.map(group => {
    var row = [u8(0); lane_count]
    for lane, word in group.words { row[lane] = ceilings[word] }
    GroupCeilings { row, highest: row.max() else 0 }
  })
}

// A token's sound with its costs. `leave` is for going on into the next token after it.
type Step { sound: Sound = 0, gap: u8 = impossible, end: u8 = impossible, leave: u8 = impossible }

// A token's sounds from index 1 on, with enough blank steps around them that no loop has to stop
// short.
pub type Steps { steps: [Step; max_heard + 3], size: Size } where size <= max_heard

pub fn Steps.new(heard: [Heard]) -> Steps {
  require heard.size <= max_heard

  var steps = [Step {}; max_heard + 3]
  for at, next in heard {
    steps[at + 1] = Step {
      sound: next.sound,
      gap: sounds.gap_costs.cost(next.sound),
      end: next.end,
    }
  }

  if not heard.is_empty() { steps[heard.size].leave = space_cost }
  Steps { steps, size: heard.size }
}

// Adds the words that may have a match that starts at this sound of the token, at this cost.
pub simd fn Lineup.find_starters(
  self,
  ceilings: [GroupCeilings],
  token: Steps,
  start: Size,
  cost: u8,
  edit found: List<u32>,
) {
  require start < token.size

  for index, group in @groups {
    lanes =
      hopeful_lanes(group.positions, ceilings[index], token.steps[start..token.size + 3], cost)
    rows.each_lane(lanes, lane => found.push(group.words[lane]))
  }
}

// Has the bit of each match that may go on in this token after starting in the one before it.
pub simd fn Lineup.continuations(self, ceilings: [GroupCeilings], token: Steps) -> u64 {
  var bits: u64 = 0
  for index, group in @groups {
    if ceilings[index].highest <= space_cost { continue }
    for done in 0..min(group.positions.size, max_done + 1) {
      // A match that has none of its word behind it has had its gap.
      cost = if done == 0 { space_cost + sounds.least_gap_cost } else { space_cost }
      positions = group.positions[done..]
      lanes = hopeful_lanes(positions, ceilings[index], token.steps[..token.size + 3], cost)
      rows.each_lane(lanes, lane => { bits |= u64(1) << positions[0].bit_numbers[lane] })
    }
  }

  // Bit 0 comes from lanes that are past their word's end, where no match can be.
  bits & ~u64(1)
}

// Which of bits 1 to 63 stands for a match that has these sounds to come. Words that end alike go
// on in the same tokens, so giving them one bit leaves the others clear.
fn bit_number(rest: [WordSound]) -> u8 {
  var hash: u64 = 0
  for sound in rest.first_items(3) { hash = (hash +% u64(sound.role + 1)) *% hashing.multiplier }

  u8(1 + hash.mul_high(63))
}

pub fn bit_of(partial: Partial, words: [Word]) -> u64 {
  u64(1) << bit_number(words[partial.word].sounds[partial.done..])
}

// The words that can end in the token or leave it under their ceilings, having cost this much up to
// the first of these positions and the second of these steps.
inline fn hopeful_lanes(
  positions: [Position],
  ceilings: GroupCeilings,
  steps: [Step],
  cost: u8,
) -> u64 {
  if cost >= ceilings.highest { return 0 }
  costs = if ceilings.highest - cost > sounds.least_gap_cost {
    least_costs(positions, steps, cost)
  } else {
    least_costs_with_no_gap(positions, steps, cost)
  }

  rows.lanes_below(costs, ceilings.row)
}

inline fn least_costs_with_no_gap(positions: [Position], steps: [Step], cost: u8) -> Row {
  var level = [cost; lane_count], best = impossible_row
  for n in 1..min(positions.size, steps.size - 2) {
    step = steps[n]
    level = sum(level, positions[n - 1].distances[step.sound])
    stop = least(plus(positions[n].is_end, step.end), [step.leave; lane_count])
    best = least(best, sum(level, stop))
  }

  best
}

// The three alignments are those of `fast.costs_of`.
inline fn least_costs(positions: [Position], steps: [Step], cost: u8) -> Row {
  require positions.size > 0, steps.size >= 3

  var short = impossible_row, level = [cost; lane_count], long = plus(level, steps[1].gap)
  var best = sum(long, least(plus(positions[0].is_end, steps[1].end), [steps[1].leave; lane_count]))
  for n in 0..min(positions.size - 1, steps.size - 2) {
    position = positions[n]
    (behind, here, ahead) = (steps[n], steps[n + 1], steps[n + 2])
    short = least(sum(short, position.distances[behind.sound]), sum(level, position.gap))
    level = sum(level, position.distances[here.sound])
    long = least(sum(long, position.distances[ahead.sound]), plus(level, ahead.gap))

    ends = least(least(plus(short, behind.end), plus(level, here.end)), plus(long, ahead.end))
    leaves =
      least(least(plus(short, behind.leave), plus(level, here.leave)), plus(long, ahead.leave))
    best = least(best, least(sum(ends, positions[n + 1].is_end), leaves))
  }

  best
}
