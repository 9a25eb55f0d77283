import ./helpers { sayings_of, words_of }
import ./plain

test "it goes on narrowing its room while every saying that's searched is kept" {
  words = words_of(["bee", "thyme"])
  var kept = Pool.new(words, Request { count: 3, per_word: 3, min_score: 65, is_double: true })
  for line in 1..=8 {
    sayings = sayings_of(["be time" + " oh".repeat(line)])
    prospect = prospects.gather(plain.all_places(words, sayings, 65), sayings)[0]
    kept.add([(100 * line, prospect)], sayings[0].text.size, words)
  }

  expect kept.room().least_score(0) == 100
}
