// Picks a varied list of names that have two puns.
part proofs/doubles

import ./doubles_model { is_kept, letters_of_name, rank_of, uses_of }
import ./names
import ./pairs { Choice, Pair, Rank }
import ./phrases { Phrase }
import ./prospects { Prospect, Wanted }
import ./requests { Request }
import ./room { Room, never_closed }
import ./scoring { Word }

pub data Double { pair: Pair, name: Text, saying: Text }

// The names to print, and the room that they left for others.
pub type Doubles { pub readonly list: List<Double>, pub readonly room: Room }

// A list that's being picked.
type Picker {
  list: List<Double> = [],
  room: Room,
  uses: List<Int>,
  seen_sayings: Set<List<u8>> = Set(),
  seen_names: Set<List<u8>> = Set(),
  passed: Set<Choice> = Set(),  // because the name was already listed
}

// A pair that's waiting to be listed or passed over.
data Turn { rank: Rank, pair: Pair }

fn is_sooner(a: Turn, b: Turn) -> Bool { a.rank < b.rank }

// Goes down the ranking, and passes over a pair if its saying or its name is already listed, or if
// either of its words has had its share. Each saying waits its turn with just its best pair, and
// looks for another if that's passed over.
pub fn pick(sayings: Map<Size, Prospect>, words: [Word], request: Request) -> Doubles {
  claim doubles_model.is_the_list(result.list, words, sayings, request)
  claim result.room.closed_at.size == words.size
  claim every word, rank in result.room.closed_at {
    rank == never_closed or doubles_model.is_full_at(rank, word, result.list, words, request)
  }

  var picker = Picker { room: Room(words.size), uses: List.filled(words.size, 0) }
  var queue = Heap<Turn>()
  for number, _ in sayings {
    invariant is_heap(queue.items(), is_sooner)
    invariant every pair: Pair {
      if picker.is_open(pair, words, sayings) and not _rest.has(pair.saying) {
        is_waiting(pair, queue.items(), words)
      }
    }

    if picker.next_turn(number, words, sayings) is some(turn) { queue.push(turn, is_sooner) }
  }

  while picker.list.size < request.count {
    invariant picker.is_sound(words, sayings, request)
    invariant is_heap(queue.items(), is_sooner)
    invariant every turn in queue.items() { turn.is_valid(words, sayings) }
    invariant every pair: Pair {
      if picker.is_open(pair, words, sayings) { is_waiting(pair, queue.items(), words) }
    }

    first = queue.pop(is_sooner) else break
    picker.offer(first.pair, words, sayings, request)
    if picker.next_turn(first.pair.saying, words, sayings) is some(turn) {
      queue.push(turn, is_sooner)
    }
  }

  proof nothing_is_left(picker, words, sayings, request)
  Doubles { list: take picker.list, room: take picker.room }
}

fn Picker.wanted(self, number: Size, words: [Word]) -> Wanted {
  Wanted { saying: number, words, room: @room, passed: @passed }
}

// The saying's best pair of those that haven't been ruled out.
fn Picker.next_turn(self, number: Size, words: [Word], sayings: Map<Size, Prospect>) -> Turn? {
  claim if result is some(turn) { turn.is_valid(words, sayings) and turn.pair.saying == number }
  claim every pair: Pair {
    if @is_open(pair, words, sayings) and pair.saying == number {
      result is some(turn) and turn.rank <= rank_of(pair, words)
    }
  }

  prospect = sayings[number]
  if @seen_sayings.has(prospect.saying.letters) { return none }
  best = try prospect.best_pair(@wanted(number, words))
  Turn { rank: best.rank(words), pair: best }
}

// Lists the pair that's next in the ranking, unless it has to be passed over.
fn Picker.offer(
  edit self,
  pair: Pair,
  words: [Word],
  sayings: Map<Size, Prospect>,
  request: Request,
) {
  proved require @is_sound(words, sayings, request),
    @list.size < request.count,
    is_kept(pair, words, sayings)
  proved require every other: Pair {
    if @is_open(other, words, sayings) { rank_of(pair, words) <= rank_of(other, words) }
  }

  claim @is_sound(words, sayings, request)
  claim every other: Pair {
    if @is_open(other, words, sayings) { (old self).is_open(other, words, sayings) }
  }

  saying = sayings[pair.saying].saying
  if not @wanted(pair.saying, words).has(pair) or @seen_sayings.has(saying.letters) { return }
  prove @is_open(pair, words, sayings), ranks_after(pair, @list, words)
  name = names.double_name(pair, words, saying)
  name_letters = Phrase(name).letters
  prove letters_of_name(pair, words, sayings) == name_letters
  if @seen_names.has(name_letters) {
    prove doubles_model.is_like_listed(pair, @list, words, sayings)
    prove every other: Pair {
      if is_kept(other, words, sayings) and other.choice() == pair.choice() { other == pair }
    }

    @passed.add(pair.choice())
    return
  }

  chosen = Double { pair, name, saying: saying.text }
  prove doubles_model.is_well_made(chosen, words, sayings)
  prove every earlier in @list {
    not doubles_model.are_alike(earlier.pair, pair, words, sayings)
  }

  @seen_sayings.add(saying.letters)
  @seen_names.add(name_letters)
  @push(chosen, words, request)
}

fn Picker.push(edit self, take chosen: Double, words: [Word], request: Request) {
  proved require are_counted(@list, @uses, @room, words, request)
  proved require ranks_after(chosen.pair, @list, words), @room.has_room(chosen.pair, words)
  claim @list == old @list + [old chosen], are_counted(@list, @uses, @room, words, request)
  claim every word in 0..words.size {
    @room.closed_at[word] <= (old @room).closed_at[word]
      and @uses[word] <= max((old @uses)[word], request.per_word)
  }

  (left, right, rank) = (chosen.pair.left.word, chosen.pair.right.word, chosen.pair.rank(words))
  @list.push(chosen)
  @uses[left] += 1
  if right != left { @uses[right] += 1 }
  if @uses[left] == request.per_word { @room.close(left, rank) }
  if @uses[right] == request.per_word { @room.close(right, rank) }
  if @list.size == request.count { @room.close_all(rank) }
}
