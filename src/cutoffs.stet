// The ranks past which no match is wanted, and the cost ceilings that they come to.
import ./scoring { Ceiling, Match, Rank, Score, Weight, Word }

// This ranks after every match.
pub const no_cutoff: Rank = (1, 0, 0, 0)

// What's known of one of the trade's words.
pub data Standing { sound_count: Size, weight: Weight }

// A saying is known here by where its line starts in the input.
pub type Cutoffs {
  pub readonly min_score: Score,
  pub readonly standings: List<Standing>,
  by_word: List<Rank>,
  pub readonly overall: Rank = no_cutoff,
  // Lines from here on come after every cutoff's saying, so they all have the same ceilings.
  pub readonly late_start: Size = 0,
}
  claim @by_word.size == @standings.size
  claim is_cutoff(@overall, @min_score, @late_start)
  claim every cutoff in @by_word { is_cutoff(cutoff, @min_score, @late_start) }

spec fn is_cutoff(rank: Rank, min_score: Score, late_start: Size) -> Bool {
  rank == no_cutoff or (min_score <= -rank.0 <= 100 and rank.2 < late_start)
}

pub fn Cutoffs.new(words: [Word], min_score: Score) -> Cutoffs {
  claim result.is_for(words), result.min_score == min_score
  claim every word in 0..words.size { result.of(word) == no_cutoff }

  standings = words.map(word => Standing { sound_count: word.sounds.size, weight: word.weight() })
  Cutoffs { min_score, standings, by_word: List.filled(words.size, no_cutoff) }
}

pub fn Cutoffs.is_for(self, words: [Word]) -> Bool {
  @standings.size == words.size and every index, word in words {
    @standings[index] == Standing { sound_count: word.sounds.size, weight: word.weight() }
  }
}

// The last rank that's wanted of this word.
pub fn Cutoffs.of(self, word: Size) -> Rank { min(@by_word[word], @overall) }

pub spec fn Cutoffs.rank(self, found: Match) -> Rank {
  require found.word < @standings.size

  scoring.rank(found.score, @standings[found.word].sound_count, found.saying, found.word)
}

pub spec fn Cutoffs.excludes(self, found: Match) -> Bool {
  found.word < @standings.size and @rank(found) > @of(found.word)
}

// Whether these are for the same search as the earlier ones, and no cutoff has moved back.
pub spec fn Cutoffs.follows(self, earlier: Cutoffs) -> Bool {
  @min_score == earlier.min_score
    and @standings == earlier.standings
    and every word in 0..@standings.size { @of(word) <= earlier.of(word) }
}

// Nothing after this rank is wanted of its word, or if `is_for_all`, of any word.
pub fn Cutoffs.cut_at(edit self, found: Match, is_for_all: Bool) {
  proved require found.word < @standings.size, found.score >= @min_score, not @excludes(found)
  claim @follows(old self)
  claim every word in 0..@standings.size {
    @of(word) == (old self).of(word) or @of(word) == @rank(found)
  }

  rank = scoring.rank(found.score, @standings[found.word].sound_count, found.saying, found.word)
  @late_start = max(@late_start, found.saying + 1)
  if is_for_all { @overall = rank } else { @by_word[found.word] = rank }
}

// What the word has to score in the lines that start at `line_start` or later. It may be over 100.
pub fn Cutoffs.needed_score(self, word: Size, line_start: Size) -> Int {
  proved require word < @standings.size
  claim @min_score <= result <= 101

  // It's just what a match in that line needs, so as not to be past its cutoff.
  claim every found: Match {
    if found.word == word and found.saying == line_start {
      (found.score >= result) == (found.score >= @min_score and not @excludes(found))
    }
  }

  cutoff = @of(word)
  tying_score = Score.of(-cutoff.0) else return @min_score
  wins_tie = scoring.rank(tying_score, @standings[word].sound_count, line_start, word) <= cutoff
  if wins_tie { tying_score } else { tying_score + 1 }
}

pub fn Cutoffs.ceiling(self, word: Size, line_start: Size) -> Ceiling {
  proved require word < @standings.size

  scoring.ceiling(@standings[word].weight, @needed_score(word, line_start))
}

pub spec fn Cutoffs.has_ceilings(self, ceilings: [Ceiling], line_start: Size) -> Bool {
  ceilings.size == @standings.size
    and every word, ceiling in ceilings { ceiling == @ceiling(word, line_start) }
}

pub fn Cutoffs.ceilings(self, line_start: Size) -> List<Ceiling> {
  claim @has_ceilings(result, line_start)

  List.filled_by(@standings.size, word => @ceiling(word, line_start))
}

// A word's ceiling is never higher later in the run, or further on in the input.
pub proof fn ceilings_only_fall(
  earlier: Cutoffs,
  later: Cutoffs,
  word: Size,
  from: Size,
  to: Size,
) {
  require later.follows(earlier), word < later.standings.size, from <= to
  claim later.ceiling(word, to) <= earlier.ceiling(word, from)
}

// A ceiling for some line keeps out no match from there on, unless it scores too little or is past
// its cutoff. And it lets in none that scores too little.
pub proof fn ceilings_lose_nothing(cutoffs: Cutoffs, line_start: Size, found: Match, cost: u8) {
  require found.word < cutoffs.standings.size, found.saying >= line_start
  require scoring.score(cost, cutoffs.standings[found.word].weight) == found.score
  claim if cost < cutoffs.ceiling(found.word, line_start) {
    found.score >= cutoffs.min_score
  } else {
    found.score < cutoffs.min_score or cutoffs.excludes(found)
  }
}
