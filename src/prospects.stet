// A saying with all of its puns. It can have thousands of those, and so millions of pairs, which is
// why a pair is only made when it's asked for.
import ./pairs { Choice, Pair, Pun }
import ./phrases { Phrase }
import ./room { Room }
import ./scoring { Match, Word }

// The puns with higher scores come first, and then they go by word and by place.
pub type Prospect { pub readonly saying: Phrase, puns: List<Pun> }

pub fn Prospect.new(take saying: Phrase, take puns: List<Pun>) -> Prospect {
  puns.sort_by(pun => (-pun.score, pun.word, pun.start, pun.end))
  Prospect { saying, puns }
}

// Gives each saying the places that a search found in it.
pub fn gather(places: [Match], take sayings: List<Phrase>) -> List<Prospect> {
  var puns = List.filled(sayings.size, List<Pun>()), gathered = List<Prospect>()
  for Match { score, word, saying, start, end } in places {
    puns[saying].push(Pun { score, word, start, end })
  }

  for at, saying in take sayings { gathered.push(Prospect(saying, puns[at].take())) }
  gathered
}

// What's asked of a saying, which is known by this number: a pair that there's room for, and that
// hasn't been passed over.
pub data Wanted { saying: Size, words: [Word], room: read Room, passed: read Set<Choice> }

pub fn Wanted.has(self, pair: Pair) -> Bool {
  @room.admits(pair, @words) and not @passed.has(pair.choice())
}

pub fn Prospect.best_pair(self, wanted: Wanted) -> Pair? {
  var best: Pair? = none, tried = List<Pun>()
  for left in @puns {
    // A long saying has the same puns again and again, and only the first need be tried as a left.
    if tried.last() is some(last) and (last.score, last.word) != (left.score, left.word) {
      tried.clear()
    }

    if tried.any(earlier => stands_for(earlier, left, @saying)) { continue }
    if @try_rights(left, wanted, edit best) { tried.push(left) }
  }

  best
}

// Whether the earlier pun is just like the later, so that it goes with any right pun that the later
// does, and makes the better pair.
fn stands_for(earlier: Pun, later: Pun, saying: Phrase) -> Bool {
  (earlier.score, earlier.word) == (later.score, later.word)
    and earlier.start <= later.start
    and earlier.end <= later.end
    and earlier.letters(saying) == later.letters(saying)
}

// Improves on `best` with the pairs that have this left pun. Returns whether it can stand for
// others like it, which it can't if a right pun canceled it out.
fn Prospect.try_rights(self, left: Pun, wanted: Wanted, edit best: Pair?) -> Bool {
  next_word = left.next_word(@saying)
  var is_typical = true
  for right in @puns {
    pair = Pair { saying: wanted.saying, left, right }
    if pair.score() < wanted.room.least_score(left.word) { break }
    if best is some(other) {
      if pair.score() < other.score() { break }
      if not pair.beats(other, wanted.words) { continue }
    }

    if right.start < next_word or not wanted.has(pair) or not pair.is_consistent(@saying) {
      continue
    }

    if pair.changes_saying(@saying, wanted.words) { best = pair } else { is_typical = false }
  }

  is_typical
}
