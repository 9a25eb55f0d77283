// The matches that may still make the list, while the sayings are being read.
//
// Every so often it tries picking a list from what it has. Where that list fills up, or a word gets
// its share, it sets a *cutoff*, and nothing that ranks after a cutoff is kept or looked for again.
// That's a bet, since a later saying can knock two names off the list and add only one. So `finish`
// checks that no cutoff made a difference.
part proofs/shortlist

import xxh
import ./cutoffs { Cutoffs, no_cutoff }
import ./model
import ./phrases { Phrase }
import ./requests { Request }
import ./scoring { Ceiling, Match, Rank, Word }
import ./singles { Singles, Single }
import ./singles_model
import ./swaps { Swap }

// A match, whose saying is known by where its line starts in the input.
pub type Candidate {
  found: Match,
  sound_count: Size,
  // Hashes of the letters, which are near enough to what `singles.pick` compares to bet on.
  saying_hash: u64,
  name_hash: u64,
}

// A huge saying can have a match for every word, so only this much of each part of it is hashed.
const hashed_letters = 256

pub fn Candidate.new(found: Match, word: Word, saying: Phrase, line_start: Size) -> Candidate {
  swap = Swap(word, saying, found.start, found.end)
  Candidate {
    found: Match { ..found, saying: line_start },
    sound_count: word.sounds.size,
    saying_hash: xxh.xxh64(saying.letters.first_items(hashed_letters), u64(saying.letters.size)),
    name_hash: xxh.xxh64(swap.letters_around(hashed_letters)),
  }
}

fn Candidate.rank(self) -> Rank {
  scoring.rank(@found.score, @sound_count, @found.saying, @found.word)
}

pub type Shortlist {
  request: Request,
  margin: Int,  // cutoffs are set for a list, and for shares, this many times as large
  pub readonly cutoffs: Cutoffs,
  candidates: List<Candidate> = [],
  tried_count: Size = 0,  // how many candidates were left after the last try
  sayings: Map<Size, Text> = Map(),
  late_ceilings: List<Ceiling>,
  given: ProofOnly<List<Match>> = proof_only([]),
}
  // It keeps each match that it has been given, unless that's past its cutoff, and makes none up.
  claim has_kept(@candidates, @given, @cutoffs)
  claim @cutoffs.has_ceilings(@late_ceilings, @cutoffs.late_start)
  claim every candidate in @candidates { candidate.is_for(@cutoffs) }
  claim every method { @cutoffs.follows(old @cutoffs) and @request == old @request }

fn Candidate.is_for(self, limits: Cutoffs) -> Bool {
  @found.score >= limits.min_score
    and limits.standings.get(@found.word)?.sound_count == @sound_count
}

pub fn Shortlist.new(words: [Word], request: Request, margin: Int) -> Shortlist {
  claim result.request == request, result.given.is_empty()
  claim result.cutoffs.is_for(words), result.cutoffs.min_score == request.min_score

  limits = Cutoffs(words, request.min_score)
  Shortlist { request, margin, late_ceilings: limits.ceilings(limits.late_start), cutoffs: limits }
}

// What each word has to cost less than, in the lines that start at `line_start` or later.
pub fn Shortlist.ceilings(self, line_start: Size) -> List<Ceiling> {
  claim @cutoffs.has_ceilings(result, line_start)

  if line_start < @cutoffs.late_start { return @cutoffs.ceilings(line_start) }
  @late_ceilings
}

// Takes some matches, and the text of their sayings by where each line starts.
pub fn Shortlist.add(edit self, candidates: [Candidate], take sayings: List<(Size, Text)>) {
  claim @given == old @given + candidates.map(candidate => candidate.found)

  if not candidates.all(candidate => candidate.is_for(@cutoffs)) {
    panic("a match is from another search")
  }

  @candidates.extend(candidates)
  @given = proof_only(@given + candidates.map(candidate => candidate.found))
  for (line_start, text) in take sayings { @sayings.put(line_start, text) }

  // No cutoff can be set until there are sayings enough to fill the list or a share.
  if @sayings.size < min(@request.count, @request.per_word) { return }

  if @candidates.size - @tried_count > wait_after(@tried_count) { @try_picking() }
}

// A try with about this many candidates is quick, as it mostly just sorts them.
const quick_try_size = 2000

// How many new candidates to wait for, after a try that left this many. A try holds the other cores
// up, so it waits for a quarter more, or once tries aren't quick, for the shortlist to about
// double.
fn wait_after(tried_count: Size) -> Int { max(tried_count / 4, tried_count - quick_try_size) }

// Follows `singles.pick` to bring the cutoffs forward, and drops the candidates that are past them.
fn Shortlist.try_picking(edit self) {
  claim are_in_order(@candidates), @cutoffs.follows(old @cutoffs)
  claim @given == old @given, @request == old @request, identical(@sayings, old @sayings)
  claim every candidate in @candidates { not @cutoffs.excludes(candidate.found) }

  @candidates.sort_by(candidate => candidate.rank())
  var uses = List.filled(@cutoffs.standings.size, 0), listed = 0
  var seen_sayings = Set<u64>(), seen_names = Set<u64>()
  seen_sayings.reserve(@candidates.size)
  seen_names.reserve(@candidates.size)
  var kept: Size = 0
  spec sorted = @candidates
  for at in 0..@candidates.size {
    invariant @cutoffs.follows(old @cutoffs)
    invariant kept <= at, @candidates.size == sorted.size
    invariant every i in at..sorted.size { @candidates[i] == sorted[i] }
    invariant are_in_order(@candidates[..kept])
    invariant every i in 0..kept { sorted[..at].has(@candidates[i]) }
    invariant every i in 0..kept { not @cutoffs.excludes(@candidates[i].found) }
    invariant every candidate in sorted[..at] {
      @candidates[..kept].has(candidate) or @cutoffs.excludes(candidate.found)
    }

    candidate = @candidates[at]
    rank = candidate.rank()
    word = candidate.found.word
    if rank > @cutoffs.overall { break }
    if rank > @cutoffs.of(word) { continue }
    @candidates[kept] = candidate
    kept += 1

    if seen_sayings.has(candidate.saying_hash) or not seen_names.add(candidate.name_hash) {
      continue
    }

    seen_sayings.add(candidate.saying_hash)
    uses[word] += 1
    listed += 1
    if uses[word] == @request.per_word.saturating_mul(@margin) {
      @cutoffs.cut_at(candidate.found, is_for_all: false)
    }

    if listed == @request.count.saturating_mul(@margin) {
      @cutoffs.cut_at(candidate.found, is_for_all: true)
    }
  }

  @candidates.truncate(kept)
  prove every candidate in sorted {
    @candidates.has(candidate) or @cutoffs.excludes(candidate.found)
  }

  @tried_count = kept
  @late_ceilings = @cutoffs.ceilings(@cutoffs.late_start)
}

// Picks the list. Returns none if a match that was passed over might have belonged in it.
pub fn Shortlist.finish(edit self, words: [Word]) -> Singles? {
  require @cutoffs.is_for(words)
  claim @given == old @given
  claim if result is some(picked) { @has_finished_with(picked, words) }

  // It only gives up because of a cutoff.
  claim if result is none {
    any word in 0..words.size { @cutoffs.of(word) < no_cutoff }
  }

  @try_picking()
  var sayings = Map<Size, Phrase>()
  ranked = @candidates.map(candidate => candidate.found)
  for found in ranked {
    invariant @has_texts_of(sayings)

    if not sayings.has(found.saying) { sayings[found.saying] = Phrase(@sayings[found.saying]) }
  }

  picked = singles.pick(ranked, words, sayings, @request)
  if @cutoffs_hold(picked.list, words) { picked } else { none }
}

// Whether, by each cutoff, the list was full or the word had its share, so that `singles.pick`
// would have refused all that came after. No pick is past its cutoffs, as those have been dropped.
fn Shortlist.cutoffs_hold(self, list: [Single], words: [Word]) -> Bool {
  proved require @cutoffs.is_for(words),
    singles_model.is_in_order(list.map(chosen => chosen.found), words)
  proved require every chosen in list { not @cutoffs.excludes(chosen.found) }
  claim if result {
    every found: Match {
      if @cutoffs.excludes(found) { singles_model.has_no_room(found, list, words, @request) }
    }
  }

  claim result or any word in 0..words.size { @cutoffs.of(word) < no_cutoff }

  full_at = if list.size == @request.count {
    list[list.size - 1].found.rank(words)
  } else {
    no_cutoff
  }

  var uses = List.filled(words.size, 0)
  for at, chosen in list {
    invariant every word in 0..words.size { uses[word] == singles_model.uses_of(word, list[..at]) }

    uses[chosen.found.word] += 1
  }

  for word, use_count in uses {
    invariant every done in 0..word {
      uses[done] >= @request.per_word or @cutoffs.of(done) >= full_at
    }

    if use_count < @request.per_word and @cutoffs.of(word) < full_at { return false }
  }

  true
}

// The list is of matches that were given. Every other match that was given, or that's past a cutoff
// and so may never have been looked for, has a reason to be left off.
spec fn Shortlist.has_finished_with(self, picked: Singles, words: [Word]) -> Bool {
  picked.words == words
    and singles_model.is_varied(picked.list, words, picked.sayings, @request)
    and @has_texts_of(picked.sayings)
    and (every chosen in picked.list { @given.has(chosen.found) })
    and every found: Match {
      if @given.has(found) or @cutoffs.excludes(found) {
        singles_model.accounts_for(found, picked.list, words, picked.sayings, @request)
      }
    }
}

spec fn Shortlist.has_texts_of(self, sayings: Map<Size, Phrase>) -> Bool {
  every line_start, saying in sayings {
    @sayings.get(line_start) is some(text) and phrase_if_any(text) == saying
  }
}

// To a proof, this is none if the call doesn't return.
fn phrase_if_any(text: Str) -> Phrase? { Phrase(text) }

// A shortlist that finishes has lost no name. Its list is the one that's picked from all the
// matches, as long as it was given each of those that isn't past a cutoff, and their sayings.
pub proof fn no_name_is_lost(
  kept: Shortlist,
  picked: Singles,
  ranked: [Match],
  words: [Word],
  sayings: Map<Size, Phrase>,
) {
  require kept.has_finished_with(picked, words)
  require singles_model.is_in_order(ranked, words), model.has_no_rivals(ranked)
  require every found in kept.given { ranked.has(found) }
  require every found in ranked { kept.given.has(found) or kept.cutoffs.excludes(found) }
  require every line_start, text in kept.sayings { sayings.get(line_start) == phrase_if_any(text) }
  claim if singles.pick(ranked, words, sayings, kept.request) returns whole {
    picked.list == whole.list
  }

  if singles.pick(ranked, words, sayings, kept.request) returns whole {
    more_sayings_change_nothing(picked, whole.list, words, sayings, kept.request)
    prove every x in picked.list {
      every y in whole.list { not model.are_rivals(x.found, y.found) or x.found == y.found }
    }

    // Both lists write a match as the same name.
    prove every x in picked.list {
      every y in whole.list { x.found != y.found or x.name == y.name }
    }

    singles_model.only_one_list(picked.list, whole.list, words, sayings, kept.request)
  }
}
