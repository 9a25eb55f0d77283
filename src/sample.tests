import ./input

test "the sample has a few hundred words and ten thousand different sayings" {
  expect 300 <= input.words(words()).size <= 400
  text = sayings()
  expect text.lines().size == 10_000 and Set.of(text.lines()).size == 10_000
}
