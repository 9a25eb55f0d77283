// What each token that a core has met can do for the trade's words. A million sayings use the same
// few thousand tokens again and again, so each is sounded out and tried just once.
import ./changes
import ./lineup { GroupCeilings, Lineup, Steps, bit_of, max_heard }
import ./partials { Heard, Partial }
import ./phrases { Phrase }
import ./scoring { Ceiling, Word }
import ./token_index { Token, TokenIndex, max_tokens, no_hash, no_token }
import ./tokens

// Two neighbors can only be part of a match if the first's `opens` and the second's `closes` have a
// bit in common. Bit 0 is for a match inside the second, and the rest are from `bit_of`.
pub data Entry { hash: u64, opens: u64 = inside_bit, closes: u64 }

pub const inside_bit: u64 = 1

// This stands for any token that's too long to judge, and its entry always raises an alarm. It has
// the number that marks an empty slot, so that the sieve's hot loop can look up the entry for any
// guess, with no test for that.
const unjudged_token = no_token
const unjudged_entry = Entry { hash: no_hash, closes: inside_bit }

data Span { from: u32 = 0, to: u32 = 0 }

type Details {
  heard: Span = Span {},
  partials: Span = Span {},  // the matches that start in the token, and end in it or leave it
  version: u32 = 0,          // of the ceilings that it was last judged by
}

// A longer token is let through without being sounded out.
const max_token_size = 48

const max_partials = 1 << 20

pub type Vocabulary {
  words: [Word],
  lineup: read Lineup,
  pub readonly ceilings: List<Ceiling>,
  arranged: List<GroupCeilings>,
  version: u32 = 0,
  pub readonly index: TokenIndex = TokenIndex.new(),
  others: Map<Text, Token> = Map(),  // the tokens that aren't simple
  pub readonly entries: List<Entry> = [unjudged_entry],
  details: List<Details> = [Details {}],
  heard: List<Heard> = [],
  partials: List<Partial> = [],
  starters: List<u32> = [],  // scratch space
}

pub fn Vocabulary.new(
  words: [Word],
  lineup: read Lineup,
  take ceilings: List<Ceiling>,
) -> Vocabulary {
  var known = Vocabulary { words, lineup, arranged: lineup.arrange(ceilings), ceilings }

  // Room costs no memory until it's used, while a list that grows leaves its old blocks behind.
  known.entries.reserve(max_tokens)
  known.details.reserve(max_tokens)
  known.heard.reserve(4 * max_tokens)
  known.partials.reserve(max_tokens)
  known
}

// No ceiling may be higher than it was. What's known of a token then stays safe to go by, and is
// only brought up to date once it raises an alarm.
pub fn Vocabulary.lower_ceilings(edit self, take ceilings: List<Ceiling>) {
  if ceilings == @ceilings { return }
  for word, ceiling in ceilings {
    if ceiling > @ceilings[word] {
      panic("a ceiling has risen, so a known token may be misjudged")
    }
  }

  @arranged = @lineup.arrange(ceilings)
  @ceilings = ceilings
  @version += 1
}

// Forgets every token but `unjudged_token`, if there may not be room for this many more.
pub fn Vocabulary.make_room(edit self, token_count: Size) {
  if @entries.size + token_count <= max_tokens and @partials.size <= max_partials { return }
  @index = TokenIndex.new()
  @others.clear()
  @entries.truncate(1)
  @details.truncate(1)
  @heard.clear()
  @partials.clear()
}

// Learns the token if it's new.
pub fn Vocabulary.find(edit self, text: Str) -> Token {
  if text.size > max_token_size { return unjudged_token }
  hash = tokens.simple_hash(text)
  found = if hash is some(simple) { @index.find(simple) } else { @others.get(text) }
  if found is some(token) { return token }

  token = @index.add(hash)
  if hash is none { @others[text] = token }
  @learn(Phrase(text), hash else no_hash)
  token
}

fn Vocabulary.learn(edit self, token: Phrase, hash: u64) {
  if token.segments.size > max_heard { return @add_unheard(hash, inside_bit) }

  // A match may be able to run across a token that makes no sound, such as a no-break space.
  if token.segments.is_empty() { return @add_unheard(hash, ~inside_bit) }

  (heard_from, partials_from) = (u32(@heard.size), u32(@partials.size))
  partials.add_heard(edit @heard, token)
  heard = Span { from: heard_from, to: u32(@heard.size) }
  steps = Steps(@heard[heard_from..])
  for start in 0..token.segments.size { @add_partials(token, heard, steps, start) }
  @details.push(Details { heard, partials: Span { from: partials_from, to: u32(@partials.size) } })
  @entries.push(Entry { hash, closes: 0 })
  @judge(Token(@entries.size - 1), steps)
}

fn Vocabulary.add_unheard(edit self, hash: u64, closes: u64) {
  @entries.push(Entry { hash, closes })
  @details.push(Details {})
}

// Adds the matches that start at one of the token's sounds.
fn Vocabulary.add_partials(edit self, token: Phrase, heard: Span, steps: Steps, start: Size) {
  cost = u8.of(scoring.start_cost(token.segments[start])) else return
  if cost == scoring.impossible { return }
  @starters.clear()
  @lineup.find_starters(@arranged, steps, start, cost, edit @starters)
  rest = @heard[heard.from + start..heard.to]
  for index in @starters {
    word = @words[index]
    partials.follow(
      Partial { word: index, cost },
      word.sounds,
      rest,
      @ceilings[index],
      (partial, left) => {
        // What isn't a real change to a word alone isn't one in any saying. If the token has more
        // words, a digit after it may silence the last, so that its letters don't count.
        if not partial.has_ended
            or token.segments[1..].any(segment => segment.joint.is_word_edge())
            or changes.changes_saying(word, token, start, token.segments.size - left) {
          @partials.push(partial)
        }
      },
    )
  }
}

// Drops the token's matches that cost too much by now, and works out its bits.
fn Vocabulary.judge(edit self, token: Token, steps: Steps) {
  edit details = @details[token]
  var opens = inside_bit, closes = @lineup.continuations(@arranged, steps)
  var kept = details.partials.from
  for at in details.partials.from..details.partials.to {
    partial = @partials[at]
    if partial.cost >= @ceilings[partial.word] { continue }
    @partials[kept] = partial
    kept += 1
    if partial.has_ended { closes |= inside_bit } else { opens |= bit_of(partial, @words) }
  }

  details.partials.to = kept
  details.version = @version
  (@entries[token].opens, @entries[token].closes) = (opens, closes)
}

// Returns the token's entry as the present ceilings make it.
pub fn Vocabulary.current(edit self, token: Token) -> Entry {
  Details { heard, version, .. } = @details[token]
  if version != @version and heard.from < heard.to {
    @judge(token, Steps(@heard[heard.from..heard.to]))
  }

  @entries[token]
}

// Adds the matches that leave the token and have one of these bits.
pub fn Vocabulary.add_leaving(self, token: Token, bits: u64, edit under_way: List<Partial>) {
  span = @details[token].partials
  for partial in @partials[span.from..span.to] {
    if not partial.has_ended and bit_of(partial, @words) & bits != 0 { under_way.push(partial) }
  }
}

// Replaces the matches with those that get past the token, and returns whether any ended in it.
pub fn Vocabulary.carry_through(self, token: Token, edit under_way: List<Partial>) -> Bool {
  span = @details[token].heard
  count = under_way.size
  var has_match = false
  for at in 0..count {
    partial = under_way[at]
    word = @words[partial.word].sounds
    partials.follow(
      partial,
      word,
      @heard[span.from..span.to],
      @ceilings[partial.word],
      (next, _) => {
        if next.has_ended { has_match = true } else { under_way.push(next) }
      },
    )
  }

  under_way.remove_range(0, count)
  has_match
}
