// The sayings that may give a name with two puns, while a long input is being read.
//
// Every so often it picks a list from what it has, and from then on it only wants a saying with a
// pair that the list had room for. That's a bet, and it's often lost: a better name takes one word
// from a listed pair, and so frees the other. The input is then read again, for the room that the
// list has now. The pool keeps every saying, so each reading has less to add, and one that adds
// nothing is the last.
import ./doubles { Doubles }
import ./names { Request }
import ./prospects { Prospect }
import ./room { Room }
import ./scoring { Word }

pub type Pool {
  request: Request,
  sayings: Map<Size, Prospect> = Map(),  // by where each line starts in the input
  wanted: Room,
  // In bytes of text: the pool's sayings, those that it last picked from, and the sayings that have
  // been searched since.
  size: Int = 0,
  picked_size: Int = 0,
  searched_size: Int = 0,
}

pub fn Pool.new(words: [Word], request: Request) -> Pool {
  Pool { request, wanted: Room(words.size) }
}

// This only narrows during a reading.
pub fn Pool.room(self) -> Room { @wanted }

// Takes the sayings that were worth keeping, out of this many bytes that were searched.
pub fn Pool.add(edit self, take found: List<(Size, Prospect)>, searched_size: Size, words: [Word]) {
  for (line_start, prospect) in take found {
    if @sayings.has(line_start) { continue }
    @size += prospect.saying.text.size
    @sayings[line_start] = prospect
  }

  // Picking holds the other cores up, so it waits for the pool to double, or else for the search to
  // have done far more work than picking will.
  @searched_size += searched_size
  if @size > @picked_size and (@searched_size >= 16 * @picked_size or @size >= 2 * @picked_size) {
    @wanted.narrow(@pick(words).room)
  }
}

fn Pool.pick(edit self, words: [Word]) -> Doubles {
  (@picked_size, @searched_size) = (@size, 0)
  doubles.pick(@sayings, words, @request)
}

// Ends a reading. Returns none if the list has room for a pair that may not have been looked for.
pub fn Pool.finish(edit self, words: [Word]) -> Doubles? {
  found = @pick(words)
  if found.room.is_within(@wanted) { return found }
  @wanted = found.room
  none
}
