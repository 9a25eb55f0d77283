// Picks a varied list of names that have two puns.
import ./names { Request }
import ./pairs { Choice, Pair }
import ./phrases { Phrase }
import ./prospects { Prospect, Wanted }
import ./room { Room }
import ./scoring { Word }

pub data Double { pair: Pair, name: Text, saying: Text }

// The names to print, and the room that they left for others.
pub type Doubles { pub readonly list: List<Double>, pub readonly room: Room }

// A list that's being picked.
type Picker {
  list: List<Double> = [],
  room: Room,
  uses: List<Int>,
  seen_sayings: Set<List<u8>> = Set(),
  seen_names: Set<List<u8>> = Set(),
  passed: Set<Choice> = Set(),  // because the name was already listed
}

// Goes down the ranking, and passes over a pair if its saying or its name is already listed, or if
// either of its words has had its share. Each saying waits its turn with just its best pair, and
// looks for another if that's passed over.
pub fn pick(sayings: Map<Size, Prospect>, words: [Word], request: Request) -> Doubles {
  var picker = Picker { room: Room(words.size), uses: List.filled(words.size, 0) }
  var queue = Heap<Pair>()
  for number, prospect in sayings { picker.queue_best(number, prospect, words, edit queue) }
  while picker.list.size < request.count and queue.pop((a, b) => a.beats(b, words)) is some(pair) {
    prospect = sayings[pair.saying]
    picker.offer(pair, prospect.saying, words, request)
    picker.queue_best(pair.saying, prospect, words, edit queue)
  }

  Doubles { list: take picker.list, room: take picker.room }
}

fn Picker.wanted(self, number: Size, words: [Word]) -> Wanted {
  Wanted { saying: number, words, room: @room, passed: @passed }
}

fn Picker.queue_best(
  self,
  number: Size,
  prospect: Prospect,
  words: [Word],
  edit queue: Heap<Pair>,
) {
  if @seen_sayings.has(prospect.saying.letters) { return }
  pair = prospect.best_pair(@wanted(number, words)) else return
  queue.push(pair, (a, b) => a.beats(b, words))
}

fn Picker.offer(edit self, pair: Pair, saying: Phrase, words: [Word], request: Request) {
  if not @wanted(pair.saying, words).has(pair) or @seen_sayings.has(saying.letters) { return }
  name = names.double_name(pair, words, saying)
  if not @seen_names.add(Phrase(name).letters) {
    @passed.add(pair.choice())
    return
  }

  @seen_sayings.add(saying.letters)
  @list.push(Double { pair, name, saying: saying.text })
  @uses[pair.left.word] += 1
  if pair.right.word != pair.left.word { @uses[pair.right.word] += 1 }
  rank = pair.rank(words)
  if @uses[pair.left.word] == request.per_word { @room.close(pair.left.word, rank) }
  if @uses[pair.right.word] == request.per_word { @room.close(pair.right.word, rank) }
  if @list.size == request.count { @room.close_all(rank) }
}

pub fn Doubles.format(self) -> Text {
  names.format_table(@list.map(chosen => (chosen.pair.score(), chosen.name, chosen.saying)))
}
