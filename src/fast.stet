// The vector search. It finds just what plain.search does, for 64 starting places at a time.
//
// Each lane holds one place where a stretch can start. The sounds that follow those places are laid
// out in columns, and each column is put through every role's tables once. That work is shared by
// all the words, and leaves only loads, saturating additions and minimums for each of them.
part proofs/columns, proofs/offers

import masks
import ./changes
import ./model { are_rivals }
import ./phrases { Phrase }
import ./plain
import ./rows { Row, impossible_row, lane_count, least, plus, sum }
import ./scoring { Ceiling, Match, Score, Word, WordSound, impossible, joint_costs }
import ./sounds { Sound, Tables, role_count }

// Room is made for up to this many columns at once, so that they seldom have to be moved.
const usual_depth = 32

data Place { saying: Size, start: Size }

// Which of a word's places in a saying are wanted.
pub type Keep = best | all

// What one search is for.
data Query { words: [Word], ceilings: [Ceiling], sayings: [Phrase], keep: Keep }

// Column n is about the sound that's n after each lane's start.
type Column {
  sounds: [Sound; lane_count] = [0; lane_count],
  // The cost of cutting out a stretch that ends with this sound. It's `impossible` past the end of
  // the lane's saying, which is what makes it safe for the other rows to hold leftovers there.
  cut: Row = impossible_row,
  gap: Row = impossible_row,
  distances: [Row; role_count] = [impossible_row; role_count],
}

// The costs of the stretches that are one sound shorter than a word, as long, and one longer.
type Costs = [Row; 3]

// The best match so far for each pair of a word and a saying, or else all of them.
type Collector {
  keep: Keep,
  matches: List<Match> = [],
  latest: List<Size?>,  // for each word, where its last match is in `matches`
}
  claim @keep is :all or model.has_no_rivals(@matches)
  claim every word, last in @latest {
    if last is some(at) { at < @matches.size and @matches[at].word == word }
  }
  claim every kept in @matches {
    kept.word < @latest.size
      and @latest[kept.word] is some(at)
      and at < @matches.size
      and kept.saying <= @matches[at].saying
  }

fn Collector.offer(edit self, found: Match) {
  // A word's matches have to be offered in the order of their sayings.
  proved require found.word < @latest.size, ends_by(@matches, found.word, found.saying)
  claim @latest.size == (old @latest).size, @keep == old @keep
  claim covers(@matches, found, @keep), covers_all(@matches, old @matches, @keep)
  claim every kept in @matches { kept == found or (old @matches).has(kept) }

  if @keep is :best and @latest[found.word] is some(at) and @matches[at].saying == found.saying {
    if found.beats(@matches[at]) { @matches[at] = found }
  } else {
    @latest[found.word] = @matches.size
    @matches.push(found)
  }
}

pub fn search(words: [Word], sayings: [Phrase], min_score: Score) -> List<Match> {
  claim same as plain.search
  claim model.are_best_places(result, words, sayings, min_score), model.is_ranked(result, words)

  ceilings = scoring.ceilings(words, min_score)
  var searcher = Searcher.new(), matches = searcher.find(words, ceilings, sayings, :best)
  proof model.ceilings_keep_scores(matches, words, ceilings, sayings, min_score)
  spec unranked = matches
  scoring.sort_by_rank(edit matches, words)
  proof model.sorting_ranks(matches, unranked, words, sayings, min_score)
  proof model.only_one_ranking(
    matches,
    plain.search(words, sayings, min_score),
    words,
    sayings,
    min_score,
  )
  matches
}

// Finds what plain.all_places does, in another order.
pub fn all_places(words: [Word], sayings: [Phrase], min_score: Score) -> List<Match> {
  claim model.are_all_places(result, words, sayings, min_score)

  ceilings = scoring.ceilings(words, min_score)
  var searcher = Searcher.new()
  searcher.find(words, ceilings, sayings, :all)
}

// Keeps its columns from one search to the next, since they're large.
pub type Searcher { columns: List<Column> }

pub fn Searcher.new() -> Searcher { Searcher { columns: [] } }

// Returns each word's places in each saying that cost less than its ceiling, or just the best of
// them. They aren't in rank order.
pub fn Searcher.find(
  edit self,
  words: [Word],
  ceilings: [Ceiling],
  sayings: [Phrase],
  keep: Keep,
) -> List<Match> {
  require ceilings.size == words.size
  require every index, word in words { ceilings[index] <= word.weight() + 1 }
  claim if keep is :best { model.are_best_under(result, words, ceilings, sayings) }
  claim if keep is :all {
    every found: Match {
      result.has(found) == model.is_under_ceiling(found, words, ceilings, sayings)
    }
  }

  var longest_word = 0
  for index, word in words {
    invariant longest_word >= 0,
      every earlier in words[..index] { earlier.sounds.size <= longest_word }

    longest_word = max(longest_word, word.sounds.size)
  }

  if @columns.is_empty() { @columns.reserve_exact(min(longest_word + 1, usual_depth)) }
  var collector = Collector { keep, latest: List.filled(words.size, none) }
  query = Query { words, ceilings, sayings, keep }
  places = starting_places(sayings)
  for first in 0..places.size by lane_count {
    invariant covers_places(collector.matches, places[..min(first, places.size)], query)

    block = places[first..].first_items(lane_count)
    depth = fill_columns(edit @columns, block, sayings, longest_word + 1)
    look_up_costs(edit @columns[..depth])
    scan(query, @columns[..depth], block, edit collector)
  }

  take collector.matches
}

fn starting_places(sayings: [Phrase]) -> List<Place> {
  claim are_in_order(result), every place in result { is_open(place, sayings, 0) }
  claim every place: Place {
    if is_open(place, sayings, 0) { result.has(place) }
  }

  var places = List<Place>()
  for saying, phrase in sayings {
    for start, segment in phrase.segments {
      invariant are_in_order(places),
        every place in places { place.saying <= saying and is_open(place, sayings, 0) }
      invariant every place: Place {
        if is_open(place, sayings, 0) and (place.saying, place.start) < (saying, start) {
          places.has(place)
        }
      }

      if scoring.start_cost(segment) < impossible { places.push(Place { saying, start }) }
    }
  }

  places
}

// Fills in the sounds and the cuts for stretches of up to `max_size` sounds, and returns how many
// columns are in use. A word that needs more than that can't match anywhere in the block.
fn fill_columns(
  edit columns: List<Column>,
  block: [Place],
  sayings: [Phrase],
  max_size: Int,
) -> Int {
  require block.size <= lane_count
  proved require max_size > 0, every place in block { is_open(place, sayings, 0) }
  claim 0 < result <= min(max_size, columns.size)
  claim every n in 0..result { is_filled(columns[n], n, block, sayings, block.size) }
  claim if result < max_size {
    result >= 2 and are_closed(block, sayings, result - 2, max_size)
  }

  var reach = 0
  for lane, place in block {
    invariant every n in 0..reach { is_filled(columns[n], n, block, sayings, lane) }
    invariant are_closed(block[..lane], sayings, reach, max_size)

    saying = sayings[place.saying]
    var cost = scoring.start_cost(saying.segments[place.start])
    for n, segment in saying.segments[place.start..].first_items(max_size) {
      invariant n <= reach <= min(max_size, columns.size)
      invariant every m in 0..reach {
        is_filled(columns[m], m, block, sayings, if m < n { lane + 1 } else { lane })
      }

      invariant if place.start + n < saying.segments.size {
        cost == model.running_cost(saying, place.start, place.start + n + 1)
      }

      if cost >= impossible { break }
      if n == reach {
        open_column(edit columns, n)
        reach += 1
      }

      next = joint_costs(saying.joint(place.start + n + 1))
      columns[n].sounds[lane] = segment.sound
      columns[n].cut[lane] = u8(min(cost + next.end, Int(impossible)))
      cost += next.cross
    }
  }

  // A word can be one longer than its stretch, and `costs_of` reads one column past the word.
  depth = min(max_size, reach + 2)
  for n in reach..depth {
    invariant every m in 0..n { is_filled(columns[m], m, block, sayings, block.size) }

    open_column(edit columns, n)
  }

  depth
}

// Readies a column for a new block. No stretch ends in it until a lane says so.
fn open_column(edit columns: List<Column>, n: Int) {
  require 0 <= n <= columns.size

  if n == columns.size { columns.push(Column {}) } else { columns[n].cut = impossible_row }
}

simd fn look_up_costs(edit columns: [Column]) {
  claim columns.size == (old columns).size
  claim every n, column in columns {
    is_looked_up(column)
      and column.sounds == (old columns)[n].sounds
      and column.cut == (old columns)[n].cut
  }

  for edit column in columns { look_up_column(edit column) }
}

inline fn look_up_column(edit column: Column) {
  claim is_looked_up(column), column.sounds == old column.sounds, column.cut == old column.cut

  heard = column.sounds
  column.gap = look_up(sounds.gap_costs, heard)
  for role in 0..role_count {
    column.distances[role] = look_up(sounds.distances[role], heard)
  }
}

// Each sixteen-entry table is read by a byte shuffle.
inline fn look_up(tables: Tables, heard: [Sound; lane_count]) -> Row {
  claim has_costs(result, tables, heard)

  vowels = tables.vowels
  consonants = tables.consonants
  var row = [u8(0); lane_count]
  for k in 0..lane_count {
    class = Int(heard[k] & 15)
    row[k] = if heard[k] < sounds.class_count { vowels[class] } else { consonants[class] }
  }

  row
}

simd fn scan(query: Query, columns: [Column], block: [Place], edit collector: Collector) {
  proved require query.is_valid(),
    collector.keep == query.keep,
    0 < block.size <= lane_count,
    are_in_order(block),
    are_ready(columns, block, query.sayings)
  proved require every word in query.words {
    is_deep_enough(columns.size, word, block, query.sayings)
  }

  proved require collector.latest.size == query.words.size,
    every kept in collector.matches { kept.saying <= block[0].saying }
  spec last_saying = block[block.size - 1].saying
  claim collector.latest.size == (old collector.latest).size, collector.keep == query.keep
  claim adds_only(collector.matches, old collector.matches, 0, query.words.size, last_saying, query)
  claim covers_places(collector.matches, block, query)

  for index, word in query.words {
    invariant adds_only(collector.matches, old collector.matches, 0, index, last_saying, query)

    // The earlier words have had all their stretches in this block offered.
    invariant every found: Match {
      if found.word < index and starts_in(found, block) and query.wants(found) {
        covers(collector.matches, found, query.keep)
      }
    }

    ceiling = query.ceilings[index]
    if ceiling == 0 or word.sounds.size >= columns.size { continue }
    costs = costs_of(word.sounds, columns)
    prove every k in 0..lane_count { has_lane_costs(costs, k, word, block, query.sayings) } by {
      lane_is_stretch(word, columns, k, word.sounds.size - 1, block, query.sayings)
      lane_is_stretch(word, columns, k, word.sounds.size, block, query.sayings)
      lane_is_stretch(word, columns, k, word.sounds.size + 1, block, query.sayings)
    }

    offer_lanes(costs, index, query, block, edit collector)
  }
}

// Offers one word's stretches, from the lanes in which any of them is under its ceiling.
inline fn offer_lanes(
  costs: Costs,
  index: Size,
  query: Query,
  block: [Place],
  edit collector: Collector,
) {
  proved require 0 < block.size <= lane_count,
    are_in_order(block),
    index < query.words.size,
    query.is_valid(),
    collector.keep == query.keep
  proved require every k in 0..lane_count {
    has_lane_costs(costs, k, query.words[index], block, query.sayings)
  }

  proved require index < collector.latest.size, ends_by(collector.matches, index, block[0].saying)
  spec last_saying = block[block.size - 1].saying
  claim collector.latest.size == (old collector.latest).size, collector.keep == query.keep
  claim adds_only(collector.matches, old collector.matches, index, index + 1, last_saying, query)
  claim every found: Match {
    if found.word == index and starts_in(found, block) and query.wants(found) {
      covers(collector.matches, found, query.keep)
    }
  }

  ceiling = query.ceilings[index]
  lowest = least(least(costs[0], costs[1]), costs[2])
  var lanes = masks.bitmask_x64(k => lowest[k] < ceiling)
  spec var from = 0
  while lanes != 0 {
    invariant every k in 0..lane_count { has_bit(lanes, k) == (k >= from and lowest[k] < ceiling) }

    spec reached = block[max(from - 1, 0)].saying

    invariant adds_only(collector.matches, old collector.matches, index, index + 1, reached, query)
    invariant every k in 0..from {
      if lowest[k] < ceiling { covers_place(collector.matches, index, block[k], query) }
    }

    lane = masks.first_set_bit(lanes)
    lanes = masks.clear_first_set_bit(lanes)
    spec from = lane + 1
    offer_lane(costs, lane, index, query, block, edit collector)
  }
}

inline fn offer_lane(
  costs: Costs,
  lane: Int,
  index: Size,
  query: Query,
  block: [Place],
  edit collector: Collector,
) {
  proved require 0 <= lane < min(block.size, lane_count),
    index < query.words.size,
    query.is_valid(),
    collector.keep == query.keep
  proved require has_lane_costs(costs, lane, query.words[index], block, query.sayings)
  proved require index < collector.latest.size,
    ends_by(collector.matches, index, block[lane].saying)
  claim collector.latest.size == (old collector.latest).size, collector.keep == query.keep
  claim adds_only(
    collector.matches,
    old collector.matches,
    index,
    index + 1,
    block[lane].saying,
    query,
  )
  claim covers_place(collector.matches, index, block[lane], query)

  word = query.words[index]
  Place { saying, start } = block[lane]
  for extra in 0..3 {
    invariant adds_only(collector.matches, old collector.matches, index, index + 1, saying, query)
    invariant every found: Match {
      if (found.word, found.saying, found.start) == (index, saying, start)
          and found.end < start + word.sounds.size - 1 + extra
          and query.wants(found) {
        covers(collector.matches, found, query.keep)
      }
    }

    cost = costs[extra][lane]
    end = start + word.sounds.size - 1 + extra
    if cost >= query.ceilings[index]
        or not changes.changes_saying(word, query.sayings[saying], start, end) {
      continue
    }

    score = scoring.score(cost, word.weight()) else panic("a ceiling is within its weight")
    collector.offer(Match { score, word: index, saying, start, end })
  }
}

// Follows three alignments through the word. `level` has no gap, `short` has left out one of the
// word's sounds, and `long` has left out one of the saying's. Each step takes the cheaper of having
// the gap here and having had it earlier.
inline fn costs_of(word: [WordSound], columns: [Column]) -> Costs {
  require 0 < word.size < columns.size
  proved require every column in columns { is_looked_up(column) }
  claim every k in 0..lane_count {
    result[0][k] == lane_cost(word, columns, k, word.size - 1)
      and result[1][k] == lane_cost(word, columns, k, word.size)
      and result[2][k] == lane_cost(word, columns, k, word.size + 1)
  }

  first = word[0]
  proof {
    looked_up(columns[0], first)
    looked_up(columns[1], first)
  }

  var short = [first.gap_cost; lane_count], level = columns[0].distances[first.role]
  var long = sum(columns[0].gap, columns[1].distances[first.role])
  for n in 1..word.size {
    invariant every k in 0..lane_count {
      short[k] == capped(lane_pairing(word, columns, k, n, n - 1))
    }

    invariant every k in 0..lane_count { level[k] == capped(lane_pairing(word, columns, k, n, n)) }
    invariant every k in 0..lane_count {
      min(long[k], Int(level[k]) + columns[n].gap[k])
        == capped(lane_pairing(word, columns, k, n, n + 1))
    }

    sound = word[n]
    proof {
      looked_up(columns[n - 1], sound)
      looked_up(columns[n], sound)
      looked_up(columns[n + 1], sound)
    }

    short = least(sum(short, columns[n - 1].distances[sound.role]), plus(level, sound.gap_cost))
    long = sum(least(long, sum(level, columns[n].gap)), columns[n + 1].distances[sound.role])
    level = sum(level, columns[n].distances[sound.role])
  }

  long = least(long, sum(level, columns[word.size].gap))
  [
    if word.size > 1 { sum(short, columns[word.size - 2].cut) } else { impossible_row },
    sum(level, columns[word.size - 1].cut),
    sum(long, columns[word.size].cut),
  ]
}
