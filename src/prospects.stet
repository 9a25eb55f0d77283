// A saying with all of its puns. It can have thousands of those, and so millions of pairs, which is
// why a pair is only made when it's asked for.
part proofs/prospects

import ./doubles_model { go_together, is_pair_in, rank_of }
import ./input
import ./model
import ./pairs { Choice, Pair, Pun }
import ./phrases { Phrase }
import ./room { Room }
import ./scoring { Match, Word }

// The puns with higher scores come first, and then they go by word and by place.
pub type Prospect { pub readonly saying: Phrase, pub readonly puns: List<Pun> }
  claim every j in 0..@puns.size {
    every i in 0..j { @puns[i].score >= @puns[j].score }
  }
  claim every pun in @puns { model.is_inside(@saying, pun.start, pun.end) }
  claim have_one_score(@puns)

pub fn Prospect.new(take saying: Phrase, take puns: List<Pun>) -> Prospect {
  require every pun in puns { pun.start < pun.end <= saying.segments.size }
  proved require have_one_score(puns)
  claim result.saying == old saying, is_permutation(result.puns, old puns)

  puns.sort_by(pun => (-pun.score, pun.word, pun.start, pun.end))
  Prospect { saying, puns }
}

// Gives each saying the places that a search found in it.
pub fn gather(places: [Match], take sayings: List<Phrase>) -> List<Prospect> {
  proved require are_scored_once(places)
  claim result.size == (old sayings).size
  claim every at, prospect in result {
    prospect.saying == (old sayings)[at] and are_puns_of(prospect.puns, at, places)
  }

  var puns = List.filled(sayings.size, List<Pun>()), gathered = List<Prospect>()
  for done, Match { score, word, saying, start, end } in places {
    invariant puns.size == sayings.size,
      every at, list in puns { are_puns_of(list, at, places[..done]) }

    puns[saying].push(Pun { score, word, start, end })
  }

  for done, saying in take sayings {
    invariant gathered.size == done, puns.size == (old sayings).size
    invariant every at in done..puns.size { are_puns_of(puns[at], at, places) }
    invariant every at, prospect in gathered {
      prospect.saying == (old sayings)[at] and are_puns_of(prospect.puns, at, places)
    }

    gathered.push(Prospect(saying, puns[done].take()))
  }

  gathered
}

// The same, numbered as the search has them.
pub fn numbered(places: [Match], take sayings: List<Phrase>) -> Map<Size, Prospect> {
  proved require are_scored_once(places)
  claim are_gathered(result, places, old sayings)

  input.numbered(gather(places, sayings))
}

// What's asked of a saying, which is known by this number: a pair that there's room for, and that
// hasn't been passed over.
pub data Wanted { saying: Size, words: [Word], room: read Room, passed: read Set<Choice> }

pub fn Wanted.has(self, pair: Pair) -> Bool {
  @room.admits(pair, @words) and not @passed.has(pair.choice())
}

pub fn Prospect.best_pair(self, wanted: Wanted) -> Pair? {
  claim @is_wanted_pair(result, wanted)
  claim every pair: Pair {
    if is_pair_in(pair, self, wanted.words) and wanted.includes(pair) {
      is_no_worse(result, pair, wanted.words)
    }
  }

  var best: Pair? = none, tried = List<Pun>()
  for at, left in @puns {
    // The best so far is a real pair, and one that was asked for.
    invariant @is_wanted_pair(best, wanted)
    invariant every earlier in tried {
      @puns.has(earlier) and @has_tried(earlier, @puns, true, best, wanted)
    }

    invariant every earlier in @puns[..at] { @has_tried(earlier, @puns, false, best, wanted) }

    // A long saying has the same puns again and again, and only the first need be tried as a left.
    if tried.last() is some(last) and (last.score, last.word) != (left.score, left.word) {
      tried.clear()
    }

    if tried.any(earlier => stands_for(earlier, left, @saying)) { continue }
    if @try_rights(left, wanted, edit best) { tried.push(left) }
  }

  best
}

// Whether the earlier pun is just like the later, so that it goes with any right pun that the later
// does, and makes the better pair.
fn stands_for(earlier: Pun, later: Pun, saying: Phrase) -> Bool {
  (earlier.score, earlier.word) == (later.score, later.word)
    and earlier.start <= later.start
    and earlier.end <= later.end
    and earlier.letters(saying) == later.letters(saying)
}

// Improves on `best` with the pairs that have this left pun. Returns whether it can stand for
// others like it, which it can't if a right pun canceled it out.
fn Prospect.try_rights(self, left: Pun, wanted: Wanted, edit best: Pair?) -> Bool {
  proved require @puns.has(left), @is_wanted_pair(best, wanted)
  claim @is_wanted_pair(best, wanted), @has_tried(left, @puns, result, best, wanted)
  claim if old best is some(earlier) { is_no_worse(best, earlier, wanted.words) }

  next_word = @saying.next_word(left.end)
  var is_typical = true
  for at, right in @puns {
    invariant @is_wanted_pair(best, wanted), @has_tried(left, @puns[..at], is_typical, best, wanted)
    invariant if old best is some(earlier) { is_no_worse(best, earlier, wanted.words) }

    pair = Pair { saying: wanted.saying, left, right }
    if pair.score() < wanted.room.least_score(left.word) { break }
    if best is some(other) {
      if pair.score() < other.score() { break }
      if not pair.beats(other, wanted.words) { continue }
    }

    if right.start < next_word or not wanted.has(pair) or not pair.is_consistent(@saying) {
      continue
    }

    if pair.changes_saying(@saying, wanted.words) { best = pair } else { is_typical = false }
  }

  is_typical
}
