// Why the vector search keeps each word's best place in each saying, or all of them, and nothing
// else.
part of fast

spec fn Query.is_valid(self) -> Bool {
  @ceilings.size == @words.size
    and every index, word in @words { @ceilings[index] <= word.weight() + 1 }
}

spec fn Query.wants(self, found: Match) -> Bool {
  model.is_under_ceiling(found, @words, @ceilings, @sayings)
}

spec fn are_in_order(places: [Place]) -> Bool {
  every j in 0..places.size {
    every i in 0..j { places[i].saying <= places[j].saying }
  }
}

// None of this word's matches is in a later saying than this one.
spec fn ends_by(matches: [Match], word: Int, saying: Int) -> Bool {
  every kept in matches { kept.word != word or kept.saying <= saying }
}

spec fn covers(matches: [Match], found: Match, keep: Keep) -> Bool {
  if keep is :all { matches.has(found) } else { model.covers(matches, found) }
}

spec fn covers_all(matches: [Match], earlier: [Match], keep: Keep) -> Bool {
  every found: Match {
    if covers(earlier, found, keep) { covers(matches, found, keep) }
  }
}

// No earlier match has been lost except to a better one, and the new ones are under their ceilings.
// They're for the words in this range, and for sayings up to this one.
spec fn adds_only(
  matches: [Match],
  earlier: [Match],
  from: Int,
  to: Int,
  saying: Int,
  query: Query,
) -> Bool {
  covers_all(matches, earlier, query.keep) and every kept in matches {
    earlier.has(kept) or (from <= kept.word < to and kept.saying <= saying and query.wants(kept))
  }
}

spec fn starts_in(found: Match, places: [Place]) -> Bool {
  places.has(Place { saying: found.saying, start: found.start })
}

spec fn covers_place(matches: [Match], word: Int, place: Place, query: Query) -> Bool {
  every found: Match {
    if (found.word, found.saying, found.start) == (word, place.saying, place.start)
        and query.wants(found) {
      covers(matches, found, query.keep)
    }
  }
}

spec fn covers_places(matches: [Match], places: [Place], query: Query) -> Bool {
  every found: Match {
    if starts_in(found, places) and query.wants(found) { covers(matches, found, query.keep) }
  }
}

// Either the columns go past the word's end, or even its shortest stretch is too long for the
// block.
spec fn is_deep_enough(depth: Int, word: Word, block: [Place], sayings: [Phrase]) -> Bool {
  word.sounds.size < depth
    or (word.sounds.size >= 2
      and are_closed(block, sayings, word.sounds.size - 2, word.sounds.size + 1))
}
