// Why each lane of the vector search has the model's costs.
part of fast

spec fn capped(cost: Int) -> Int { min(cost, Int(impossible)) }

// Whether a stretch from this place can run on as far as the sound in column `n`.
spec fn is_open(place: Place, sayings: [Phrase], n: Int) -> Bool {
  place.saying < sayings.size
    and model.is_inside(sayings[place.saying], place.start, place.start + n + 1)
    and model.running_cost(sayings[place.saying], place.start, place.start + n + 1) < impossible
}

spec fn are_closed(places: [Place], sayings: [Phrase], from: Int, to: Int) -> Bool {
  every place in places {
    every n in from..to { not is_open(place, sayings, n) }
  }
}

// Column `n` has the sounds and cuts of the first `count` lanes, and no other stretch ends in it.
spec fn is_filled(column: Column, n: Int, block: [Place], sayings: [Phrase], count: Int) -> Bool {
  every k in 0..lane_count {
    if k < count and k < block.size and is_open(block[k], sayings, n) {
      (saying, start) = (sayings[block[k].saying], block[k].start)
      column.sounds[k] == saying.segments[start + n].sound
        and column.cut[k] == capped(model.cutting_cost(saying, start, start + n + 1))
    } else {
      column.cut[k] == impossible
    }
  }
}

spec fn has_costs(row: Row, tables: Tables, heard: [Sound; lane_count]) -> Bool {
  every k in 0..lane_count { row[k] == tables.cost(heard[k]) }
}

spec fn is_looked_up(column: Column) -> Bool {
  opaque

  has_costs(column.gap, sounds.gap_costs, column.sounds) and every role in 0..role_count {
    has_costs(column.distances[role], sounds.distances[role], column.sounds)
  }
}

proof fn looked_up(column: Column, sound: WordSound) {
  require is_looked_up(column)
  claim every k in 0..lane_count {
    column.gap[k] == model.gap_cost(column.sounds[k])
      and column.distances[sound.role][k] == model.distance(sound, column.sounds[k])
  }
}

spec fn lane_sounds(columns: [Column], k: Int) -> [Sound] {
  require 0 <= k < lane_count

  columns.map(column => column.sounds[k])
}

spec fn lane_pairing(word: [WordSound], columns: [Column], k: Int, n: Int, m: Int) -> Int {
  require 0 <= k < lane_count

  model.pairing_cost(word, lane_sounds(columns, k), n, m)
}

// The cost of a lane's stretch of `size` sounds, going by what's in the columns.
spec fn lane_cost(word: [WordSound], columns: [Column], k: Int, size: Int) -> Int {
  require 0 <= k < lane_count

  if not (0 < size <= columns.size) { return impossible }
  capped(lane_pairing(word, columns, k, word.size, size) + columns[size - 1].cut[k])
}

spec fn are_ready(columns: [Column], block: [Place], sayings: [Phrase]) -> Bool {
  every n, column in columns {
    is_looked_up(column) and is_filled(column, n, block, sayings, block.size)
  }
}

// The cost of a lane's stretch of `size` sounds, going by its saying.
spec fn place_cost(word: Word, block: [Place], sayings: [Phrase], k: Int, size: Int) -> Int {
  if not (0 <= k < block.size) or block[k].saying >= sayings.size { return impossible }
  (saying, start) = (sayings[block[k].saying], block[k].start)
  if not model.is_inside(saying, start, start + size) { return impossible }
  capped(model.stretch_cost(word, saying, start, start + size))
}

spec fn has_lane_costs(
  costs: Costs,
  k: Int,
  word: Word,
  block: [Place],
  sayings: [Phrase],
) -> Bool {
  require 0 <= k < lane_count

  costs[0][k] == place_cost(word, block, sayings, k, word.sounds.size - 1)
    and costs[1][k] == place_cost(word, block, sayings, k, word.sounds.size)
    and costs[2][k] == place_cost(word, block, sayings, k, word.sounds.size + 1)
}

// What's heard after a stretch makes no difference, so a column's leftovers do no harm.
proof fn later_sounds_are_ignored(word: [WordSound], a: [Sound], b: [Sound], n: Int, m: Int) {
  require 0 <= n, 0 <= m <= min(a.size, b.size), every i in 0..m { a[i] == b[i] }
  decreases n + m
  claim model.pairing_cost(word, a, n, m) == model.pairing_cost(word, b, n, m)

  if n > 0 { later_sounds_are_ignored(word, a, b, n - 1, m) }
  if m > 0 { later_sounds_are_ignored(word, a, b, n, m - 1) }
  if n > 0 and m > 0 { later_sounds_are_ignored(word, a, b, n - 1, m - 1) }
}

proof fn lane_is_stretch(
  word: Word,
  columns: [Column],
  k: Int,
  size: Int,
  block: [Place],
  sayings: [Phrase],
) {
  require 0 <= k < lane_count, 0 <= size <= columns.size, are_ready(columns, block, sayings)
  claim lane_cost(word.sounds, columns, k, size) == place_cost(word, block, sayings, k, size)

  if size > 0 and k < block.size and is_open(block[k], sayings, size - 1) {
    spec heard =
      model.sounds_of(sayings[block[k].saying].segments[block[k].start..block[k].start + size])

    later_sounds_are_ignored(word.sounds, lane_sounds(columns, k), heard, word.sounds.size, size)
  }
}
