// Why a shortlist loses no name.
part of shortlist

spec fn are_in_order(candidates: [Candidate]) -> Bool {
  every j in 0..candidates.size {
    every i in 0..j { candidates[i].rank() <= candidates[j].rank() }
  }
}

spec fn has_kept(candidates: [Candidate], given: [Match], limits: Cutoffs) -> Bool {
  (every candidate in candidates { given.has(candidate.found) }) and every found in given {
    limits.excludes(found) or any candidate in candidates { candidate.found == found }
  }
}

// A picked list only holds the sayings of its candidates, but the others would make no difference.
proof fn more_sayings_change_nothing(
  picked: Singles,
  other: [Single],
  words: [Word],
  sayings: Map<Size, Phrase>,
  request: Request,
) {
  require every line_start, saying in picked.sayings { sayings.get(line_start) == saying }
  require singles_model.is_varied(picked.list, words, picked.sayings, request)
  require singles_model.accounts_for_all(other, picked.list, words, picked.sayings, request)
  claim singles_model.is_varied(picked.list, words, sayings, request)
  claim singles_model.accounts_for_all(other, picked.list, words, sayings, request)

  prove every chosen in picked.list { picked.sayings.has(chosen.found.saying) }
}
