// Follows a trade's word through a saying one *token* at a time. A token is what's between two
// spaces or marks of punctuation, and it sounds the same in every saying.
import ./phrases { Phrase }
import ./scoring { Ceiling, WordSound, joint_costs }
import ./sounds { Sound }

// One of a token's sounds, with what it costs for a stretch to go on after it, and to end there.
pub data Heard { sound: Sound, cross: u8, end: u8 }

// The token is taken to have a space after it, which costs no more than anything else that could.
pub fn add_heard(edit heard: List<Heard>, token: Phrase) {
  for at, segment in token.segments {
    costs = joint_costs(if at + 1 == token.segments.size { :space } else { token.joint(at + 1) })
    heard.push(Heard { sound: segment.sound, cross: costs.cross, end: costs.end })
  }
}

// A match that's under way, or that has just ended.
pub data Partial {
  word: u32,
  done: u16 = 0,  // how many of the word's sounds are behind it
  cost: u8,
  has_gap: Bool = false,
  has_ended: Bool = false,
}

// Passes on each way that `partial` can end among these sounds or get past the last of them, while
// it costs less than `ceiling`, and how many of them are left over.
pub fn follow(
  partial: Partial,
  word: [WordSound],
  heard: [Heard],
  ceiling: Ceiling,
  reach: fn(Partial, Size),
) {
  if partial.cost >= ceiling { return }
  [next, ..] = heard else {
    if partial.can_go_on(word, ceiling) { reach(partial, 0) }
    return
  }

  if not partial.has_gap {
    go_past(partial.with_gap(0, sounds.gap_costs.cost(next.sound)), word, heard, ceiling, reach)
  }

  sound = word.get(partial.done) else return
  if not partial.has_gap {
    follow(partial.with_gap(1, sound.gap_cost), word, heard, ceiling, reach)
  }

  go_past(
    partial.plus(1, sounds.distances[sound.role].cost(next.sound)),
    word,
    heard,
    ceiling,
    reach,
  )
}

// Goes on from just after the first of these sounds, which `partial` has paid for.
inline fn go_past(
  partial: Partial,
  word: [WordSound],
  heard: [Heard],
  ceiling: Ceiling,
  reach: fn(Partial, Size),
) {
  if partial.cost >= ceiling { return }
  if partial.ending(word, heard[0].end) is some(ended) and ended.cost < ceiling {
    reach(ended, heard.size - 1)
  }

  follow(partial.plus(0, heard[0].cross), word, heard[1..], ceiling, reach)
}

// A match can end once the word is done, or with the word's last sound as its gap.
fn Partial.ending(self, word: [WordSound], cut_cost: u8) -> Partial? {
  ended = Partial { ..@plus(0, cut_cost), has_ended: true }
  match word[@done..] {
    [] => ended
    [last] if not @has_gap => ended.with_gap(1, last.gap_cost)
    else => none
  }
}

// Once the word is done, a stretch can only go on by having its gap.
fn Partial.can_go_on(self, word: [WordSound], ceiling: Ceiling) -> Bool {
  @done < word.size or (not @has_gap and Int(@cost) + sounds.least_gap_cost < ceiling)
}

// Costs saturate at `scoring.impossible`, as they do in the vector search.
fn Partial.plus(self, sound_count: u8, cost: u8) -> Partial {
  Partial { ..self, done: @done + sound_count, cost: @cost.saturating_add(cost) }
}

fn Partial.with_gap(self, sound_count: u8, cost: u8) -> Partial {
  Partial { ..@plus(sound_count, cost), has_gap: true }
}
