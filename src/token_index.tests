import random
import ./hashing

test "every token is found, and guessed, as the index grows" {
  var rng = random.new(1), index = TokenIndex.new()
  hashes = List.filled_by(2500, _ => u64(rng.below(1 << 60) + 1) *% hashing.multiplier)
  for at, hash in hashes {
    expect index.find(hash) is none
    expect index.add(hash) == 2 * at + 1 and index.add(none) == 2 * at + 2
  }

  for at, hash in hashes {
    expect index.find(hash) == Token(2 * at + 1) and index.guess(hash) == 2 * at + 1
  }
}

test "hashes that no seed can part are still found" {
  var index = TokenIndex.new()
  for hash in 1..=5 { _ = index.add(u64(hash)) }
  for hash in 1..=5 { expect index.find(u64(hash)) == Token(hash) }
}
