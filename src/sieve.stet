// Rules out nearly every line by looking its tokens up, so that few have to be sounded out and
// searched. It can let through a line that has no match, but never holds back one that has.
import ./partials { Partial }
import ./pieces { line_ends }
import ./token_index { Token, TokenIndex, no_token }
import ./tokens { Tokens, block_size, pauses }
import ./vocabulary { Entry, Vocabulary, inside_bit }

pub type Sieve {
  tokens: Tokens = Tokens.new(),
  next: Size = 0,  // the first token that hasn't been sifted
  under_way: List<Partial> = [],
  effort: Size = 0,  // how many partial matches have been followed in this block
}

// Following this many takes about as long as searching a whole block does. That only happens when
// the words are long and the ceilings high, and then it's quicker to let the lines through.
const max_effort = block_size / 4

pub fn Sieve.new() -> Sieve { Sieve {} }

// Starts on a block, which has to hold whole lines.
pub fn Sieve.load(edit self, block: [u8]) {
  require block.size <= block_size

  @tokens.load(block)
  (@next, @effort) = (0, 0)
}

// This is the hot loop. It counts the tokens that are known and raise no alarm, and returns that
// with the `opens` of the last of them.
simd fn count_quiet(
  hashes: [u64],
  index: TokenIndex,
  entries: [Entry],
  first_opens: u64,
) -> (Size, u64) {
  var opens = first_opens
  for at, hash in hashes {
    entry = entries[index.guess(hash)]
    if entry.hash != hash or entry.closes & opens != 0 { return (at, opens) }
    opens = entry.opens
  }

  (hashes.size, opens)
}

// Returns where the block's next line that may have a match starts and ends.
pub fn Sieve.next_line(edit self, block: Str, edit known: Vocabulary) -> (Size, Size)? {
  known.make_room(@tokens.count)
  var opens = inside_bit
  loop {
    hashes = @tokens.hashes[@next..@tokens.count]
    (quiet_count, opens_before) = count_quiet(hashes, known.index, known.entries, opens)
    at = @next + quiet_count
    if at == @tokens.count { return none }
    @next = at + 1
    token = @token(at, block, edit known)
    if known.entries[token].closes & opens_before != 0 {
      closes = known.current(token).closes
      if closes & inside_bit != 0 { return @skip_line(block, at) }
      if closes & opens_before != 0 and @may_match_from(at - 1, closes, block, edit known) {
        return @skip_line(block, at)
      }
    }

    opens = known.entries[token].opens
  }
}

fn Sieve.token(self, at: Size, block: Str, edit known: Vocabulary) -> Token {
  guess = known.index.guess(@tokens.hashes[at])
  if guess != no_token and known.entries[guess].hash == @tokens.hashes[at] { return guess }
  known.find(block[@tokens.start(at)..@tokens.end(at)])
}

// Whether a match may start in this token, with one of these bits, and end in a later one.
fn Sieve.may_match_from(
  edit self,
  first: Size,
  bits: u64,
  block: Str,
  edit known: Vocabulary,
) -> Bool {
  if @effort > max_effort { return true }
  token = @token(first, block, edit known)
  if known.current(token).opens & bits == 0 { return false }
  @under_way.clear()
  known.add_leaving(token, bits, edit @under_way)
  for at in first + 1..@tokens.count {
    @effort += @under_way.size
    if @under_way.is_empty() or @has_pause_before(at, block) { break }
    if known.carry_through(@token(at, block, edit known), edit @under_way) { return true }
  }

  false
}

// Whether there's sure to be a pause between this token and the one before it. An apostrophe is
// part of a token, but makes a pause at either end of one.
fn Sieve.has_pause_before(self, at: Size, block: [u8]) -> Bool {
  if block[@tokens.start(at - 1)..@tokens.start(at)].find_in(pauses) is not none { return true }
  (before, after) = (block[..@tokens.end(at - 1)], block[@tokens.start(at)..])
  before.ends_with("'") or before.ends_with("’") or after.starts_with("'") or after.starts_with("’")
}

// Moves on past the line that has this token, and returns where that starts and ends.
fn Sieve.skip_line(edit self, block: [u8], at: Size) -> (Size, Size) {
  inside = @tokens.start(at)
  end = inside + block[inside..].find_in_or_end(line_ends)
  while @next < @tokens.count and @tokens.start(@next) < end { @next += 1 }
  (line_start(block[..inside]), end)
}

// Where the last line starts, which is at the end if it's empty.
pub fn line_start(text: [u8]) -> Size {
  text.find_last_where(byte => line_ends.has(byte)).map(at => at + 1) else 0
}
