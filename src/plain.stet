// The plain search, which checks one stretch at a time. It defines what the fast search has to
// find, so keep it obvious, and don't share its loops.
part proofs/plain

import ./changes
import ./model { covers, is_match, sounds_of }
import ./phrases { Phrase, Segment }
import ./scoring { Match, Score, Word, WordSound, joint_costs }
import ./sounds { Sound }

// Returns each word's best place in each saying, if it earns `min_score`, in rank order.
pub fn search(words: [Word], sayings: [Phrase], min_score: Score) -> List<Match> {
  claim model.are_best_places(result, words, sayings, min_score)
  claim model.is_ranked(result, words)

  var matches = List<Match>()
  for saying_index, saying in sayings {
    for word_index, word in words {
      invariant are_best_before(matches, words, sayings, min_score, (saying_index, word_index))

      spec pair = (saying_index, word_index)
      var best: Match? = none
      for start in 0..saying.segments.size {
        invariant is_best_before(best, words, sayings, min_score, pair, (start, 0))

        for end in start + word.sounds.size - 1..start + word.sounds.size + 2 {
          invariant is_best_before(best, words, sayings, min_score, pair, (start, end))

          score = score_stretch(word, saying, start, end) else continue
          if score < min_score { continue }
          found = Match { score, word: word_index, saying: saying_index, start, end }
          if best is some(other) and not found.beats(other) { continue }
          best = found
        }
      }

      if best is some(found) { matches.push(found) }
    }
  }

  scoring.sort_by_rank(edit matches, words)
  matches
}

// Returns every place that earns `min_score`, for each word in each saying.
pub fn all_places(words: [Word], sayings: [Phrase], min_score: Score) -> List<Match> {
  claim model.are_all_places(result, words, sayings, min_score)

  var matches = List<Match>()
  for saying_index, saying in sayings {
    for word_index, word in words {
      // It has all the places of the earlier sayings, and of the earlier words in this one.
      invariant are_all_before(matches, words, sayings, min_score, (saying_index, word_index, 0, 0))

      for start in 0..saying.segments.size {
        for end in start + word.sounds.size - 1..start + word.sounds.size + 2 {
          invariant are_all_before(
            matches,
            words,
            sayings,
            min_score,
            (saying_index, word_index, start, end),
          )

          score = score_stretch(word, saying, start, end) else continue
          if score < min_score { continue }
          matches.push(Match { score, word: word_index, saying: saying_index, start, end })
        }
      }
    }
  }

  matches
}

// Returns none if the word can't go there.
fn score_stretch(word: Word, saying: Phrase, start: Size, end: Size) -> Score? {
  require (end - start - word.sounds.size).abs() <= 1

  // A stretch stays inside its saying.
  claim if result is not none { start < end <= saying.segments.size }
  claim result == model.stretch_score(word, saying, start, end)

  if start == end or end > saying.segments.size { return none }
  cost = cutting_cost(saying, start, end) + sound_cost(word.sounds, saying.segments[start..end])
  score = try scoring.score(cost, word.weight())
  if changes.changes_saying(word, saying, start, end) { score } else { none }
}

fn cutting_cost(saying: Phrase, start: Size, end: Size) -> Int {
  proved require model.is_inside(saying, start, end)
  claim result == model.cutting_cost(saying, start, end)

  scoring.start_cost(saying.segments[start])
    + saying.segments[start + 1..end].sum(segment => Int(joint_costs(segment.joint).cross))
    + joint_costs(saying.joint(end)).end
}

// If one side is longer, this tries leaving out each of its sounds.
fn sound_cost(word: [WordSound], stretch: [Segment]) -> Int {
  proved require -1 <= word.size - stretch.size <= 1
  claim result == model.pairing_cost(word, sounds_of(stretch), word.size, stretch.size)

  spec heard = sounds_of(stretch)
  proof pairing_is_least(word, heard, word.size, heard.size)
  if word.size == stretch.size { return paired_cost(word, stretch) }
  var best = Int.max_value()
  for gap in 0..max(word.size, stretch.size) {
    invariant if gap == 0 {
      best == Int.max_value()
    } else {
      best == least_with_gap(word, heard, word.size, heard.size, gap)
    }

    proof paired_part(word, stretch, 0, 0, gap)
    proof if word.size > stretch.size {
      paired_part(word, stretch, gap + 1, gap, stretch.size - gap)
    } else {
      paired_part(word, stretch, gap, gap + 1, word.size - gap)
    }

    rest = if word.size > stretch.size {
      word[gap].gap_cost + paired_cost(word[gap + 1..], stretch[gap..])
    } else {
      sounds.gap_costs.cost(stretch[gap].sound) + paired_cost(word[gap..], stretch[gap + 1..])
    }

    best = min(best, paired_cost(word[..gap], stretch[..gap]) + rest)
  }

  best
}

fn paired_cost(word: [WordSound], stretch: [Segment]) -> Int {
  require word.size == stretch.size
  claim result == paired(word, sounds_of(stretch), 0, 0, word.size)

  var cost = 0
  for i, sound in word { cost += sounds.distances[sound.role].cost(stretch[i].sound) }

  cost
}
