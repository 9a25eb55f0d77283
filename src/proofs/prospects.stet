// Why a saying's best pair is found, though most of its pairs are never made.
part of prospects

spec fn have_one_score(puns: [Pun]) -> Bool {
  every a in puns {
    every b in puns {
      a == b or (a.word, a.start, a.end) != (b.word, b.start, b.end)
    }
  }
}

pub spec fn are_scored_once(places: [Match]) -> Bool {
  every a in places {
    every b in places { a == b or Match { ..a, score: b.score } != b }
  }
}

pub spec fn are_gathered(
  gathered: Map<Size, Prospect>,
  places: [Match],
  sayings: [Phrase],
) -> Bool {
  every number: Size {
    match gathered.get(number) {
      some(prospect) => number < sayings.size
        and prospect.saying == sayings[number]
        and are_puns_of(prospect.puns, number, places)
      none => number >= sayings.size
    }
  }
}

// Whether these are just the places that are in this saying.
pub spec fn are_puns_of(puns: [Pun], saying: Size, places: [Match]) -> Bool {
  every pun: Pun {
    puns.has(pun) == places.has(doubles_model.match_of(pun, saying))
  }
}

pub spec fn Wanted.includes(self, pair: Pair) -> Bool {
  pair.saying == @saying and @room.has_room(pair, @words) and not @passed.has(pair.choice())
}

pub spec fn Prospect.is_wanted_pair(self, best: Pair?, wanted: Wanted) -> Bool {
  if best is some(pair) {
    is_pair_in(pair, self, wanted.words) and wanted.includes(pair)
  }
}

pub spec fn is_no_worse(best: Pair?, pair: Pair, words: [Word]) -> Bool {
  best is some(kept)
    and (rank_of(kept, words), kept.places()) <= (rank_of(pair, words), pair.places())
}

// No wanted pair of this left pun and one of these right ones beats `best`. If the left is typical,
// that even goes for those that cancel out.
spec fn Prospect.has_tried(
  self,
  left: Pun,
  rights: [Pun],
  is_typical: Bool,
  best: Pair?,
  wanted: Wanted,
) -> Bool {
  every right in rights {
    pair = Pair { saying: wanted.saying, left, right }
    if wanted.includes(pair)
        and go_together(pair, @saying, wanted.words)
        and (is_typical or doubles_model.is_change(pair, @saying, wanted.words)) {
      is_no_worse(best, pair, wanted.words)
    }
  }
}
