// Numbers the tokens, and finds a simple token's number from its hash with no search.
//
// A hash picks a bucket, and that bucket's seed picks a slot for it. When two tokens want the same
// slot, the newer one's bucket gets another seed. So the hot loop never has to try a second slot.
import ./hashing

pub type Token = u16

// No token gets this number. It marks an empty slot, and the end of a bucket.
pub const no_token: Token = 0

// This is kept for a token that isn't simple. No simple one has it.
pub const no_hash: u64 = 0

pub const max_tokens = Int(Token.max_value())

// There are this many bits in a bucket's number, and one more in a slot's.
type Bits = Int where 0 < it <= 16

const first_bits = 10
const max_tries = 200

// A seed is a multiplier too, so the first is the top of one that's known to spread numbers well.
const first_seed = u16(hashing.multiplier >> 48)

// A linear congruential generator, with a well-known pair of constants. It goes through all 65,536
// seeds before it repeats one.
const seed_multiplier: u16 = 25_173
const seed_increment: u16 = 13_849

fn next_seed(seed: u16) -> u16 { seed *% seed_multiplier +% seed_increment }

pub type TokenIndex {
  bits: Bits = first_bits,
  seeds: List<u16> = List.filled(1 << first_bits, first_seed),
  slots: List<Token> = List.filled(2 << first_bits, no_token),
  newest: List<Token> = List.filled(1 << first_bits, no_token),  // in each bucket
  older: List<Token> = [no_token],  // for each token, the next in its bucket
  hashes: List<u64> = [no_hash],  // of each token
} where seeds.size == 1 << bits, slots.size == 2 << bits

pub fn TokenIndex.new() -> TokenIndex {
  var index = TokenIndex {}
  index.older.reserve(max_tokens)
  index.hashes.reserve(max_tokens)
  index
}

inline fn TokenIndex.bucket_of(self, hash: u64) -> Int { Int(hash >> (64 - @bits)) }

inline fn TokenIndex.slot_of(self, hash: u64, seed: u16) -> Int {
  Int((hash *% u64(seed)) >> (63 - @bits))
}

// The token with this hash, nearly always. If there isn't one, it's any token or `no_token`.
pub inline fn TokenIndex.guess(self, hash: u64) -> Token {
  @slots[@slot_of(hash, @seeds[@bucket_of(hash)])]
}

pub fn TokenIndex.find(self, hash: u64) -> Token? {
  var token = @newest[@bucket_of(hash)]
  while token != no_token {
    if @hashes[token] == hash { return token }
    token = @older[token]
  }

  none
}

// Gives the next number to a new token, which has no hash unless it's simple.
pub fn TokenIndex.add(edit self, hash: u64?) -> Token {
  token = Token(@hashes.size)
  @hashes.push(hash else no_hash)
  @older.push(no_token)
  if @hashes.size <= @seeds.size {
    @place(token)
    return token
  }

  bits = Bits(@bits + 1)
  self = TokenIndex {
    bits,
    seeds: List.filled(1 << bits, first_seed),
    slots: List.filled(2 << bits, no_token),
    newest: List.filled(1 << bits, no_token),
    older: @older.take(),
    hashes: @hashes.take(),
  }

  for known in 1..@hashes.size { @place(Token(known)) }
  token
}

fn TokenIndex.place(edit self, token: Token) {
  hash = @hashes[token]
  if hash == no_hash { return }
  bucket = @bucket_of(hash)
  @older[token] = @newest[bucket]
  @newest[bucket] = token
  if @claim_slot(token, @seeds[bucket]) { return }

  // If no seed will do, the bucket's tokens go without slots, and only `find` knows them.
  @release_slots(bucket)
  for _ in 0..max_tries {
    @seeds[bucket] = next_seed(@seeds[bucket])
    var member = token
    while member != no_token and @claim_slot(member, @seeds[bucket]) { member = @older[member] }
    if member == no_token { return }
    @release_slots(bucket)
  }
}

fn TokenIndex.claim_slot(edit self, token: Token, seed: u16) -> Bool {
  slot = @slot_of(@hashes[token], seed)
  if @slots[slot] != no_token { return false }
  @slots[slot] = token
  true
}

fn TokenIndex.release_slots(edit self, bucket: Size) {
  var member = @newest[bucket]
  while member != no_token {
    slot = @slot_of(@hashes[member], @seeds[bucket])
    if @slots[slot] == member { @slots[slot] = no_token }
    member = @older[member]
  }
}
