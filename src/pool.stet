// The sayings that may give a name with two puns, while a long input is being read.
//
// Every so often it picks a list from what it has, and from then on it only wants a saying with a
// pair that the list had room for. That's a bet, and it's often lost: a better name takes one word
// from a listed pair, and so frees the other. The input is then read again, for the room that the
// list has now. The pool keeps every saying, so each reading has less to add, and one that adds
// nothing is the last.
import ./doubles { Doubles }
import ./doubles_model
import ./pairs { Pair }
import ./prospects { Prospect }
import ./requests { Request }
import ./room { Room }
import ./scoring { Word }

pub type Pool {
  request: Request,
  sayings: Map<Size, Prospect> = Map(),  // by where each line starts in the input
  wanted: Room,
  // In bytes of text: the pool's sayings, those that it last picked from, and the sayings that have
  // been searched since.
  size: Int = 0,
  picked_size: Int = 0,
  searched_size: Int = 0,
}

pub fn Pool.new(words: [Word], request: Request) -> Pool {
  Pool { request, wanted: Room(words.size) }
}

// This only narrows during a reading.
pub fn Pool.room(self) -> Room { @wanted }

// Takes the sayings that were worth keeping, out of this many bytes that were searched.
pub fn Pool.add(edit self, take found: List<(Size, Prospect)>, searched_size: Size, words: [Word]) {
  claim @request == old @request, @wanted.closed_at.size == (old @wanted).closed_at.size
  claim every word, rank in @wanted.closed_at { rank <= (old @wanted).closed_at[word] }
  claim every line_start: Size {
    @sayings.has(line_start)
      == ((old @sayings).has(line_start) or any given in old found { given.0 == line_start })
  }

  for (line_start, prospect) in take found {
    if @sayings.has(line_start) { continue }
    @size += prospect.saying.text.size
    @sayings[line_start] = prospect
  }

  // Picking holds the other cores up, so it waits for the pool to double, or else for the search to
  // have done far more work than picking will.
  @searched_size += searched_size
  if @size > @picked_size and (@searched_size >= 16 * @picked_size or @size >= 2 * @picked_size) {
    @wanted.narrow(@pick(words).room)
  }
}

fn Pool.pick(edit self, words: [Word]) -> Doubles {
  (@picked_size, @searched_size) = (@size, 0)
  doubles.pick(@sayings, words, @request)
}

// Ends a reading. Returns none if the list has room for a pair that may not have been looked for.
pub fn Pool.finish(edit self, words: [Word]) -> Doubles? {
  require @wanted.closed_at.size == words.size
  claim identical(@sayings, old @sayings), @request == old @request
  claim if result is some(done) { @wanted == old @wanted and @has_finished_with(done, words) }

  found = @pick(words)
  if found.room.is_within(@wanted) { return found }
  @wanted = found.room
  none
}

// The list is the one for the pool's sayings, and has no room for a pair that wasn't wanted.
spec fn Pool.has_finished_with(self, found: Doubles, words: [Word]) -> Bool {
  doubles_model.is_the_list(found.list, words, @sayings, @request) and every pair: Pair {
    if pair.left.word < words.size
        and pair.right.word < words.size
        and not @wanted.has_room(pair, words) {
      doubles_model.has_no_room(pair, found.list, words, @request)
    }
  }
}

// A pool that finishes has lost no name. Its list is the one that's picked from all the sayings, as
// long as it was given each of those that has a pair that it wants.
pub proof fn no_double_is_lost(
  kept: Pool,
  found: Doubles,
  words: [Word],
  sayings: Map<Size, Prospect>,
) {
  require kept.has_finished_with(found, words), doubles_model.is_part_of(kept.sayings, sayings)
  require every pair: Pair {
    if doubles_model.is_pair(pair, words, sayings) and kept.wanted.has_room(pair, words) {
      kept.sayings.has(pair.saying)
    }
  }

  claim if doubles.pick(sayings, words, kept.request) returns whole { found.list == whole.list }

  doubles_model.more_sayings_change_nothing(found.list, words, kept.sayings, sayings, kept.request)
  if doubles.pick(sayings, words, kept.request) returns whole {
    doubles_model.only_one_list(found.list, whole.list, words, sayings, kept.request)
  }
}
