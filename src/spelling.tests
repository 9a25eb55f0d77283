type Letter = u8 where 'a' <= it <= 'z'

fn say(word: Str) -> Text {
  var names = List<Text>()
  read_word(word, (_, _, made) => {
    for sound in made { names.push(sounds.name_of(sound)) }
  })

  names.join(" ")
}

expect say("bread") == "b r e d"
expect say("baking") == "b ay k i n"
expect say("loaves") == "l oh f s"
expect say("nation") == "n ay sh uh n"
expect say("apple") == "a p uh l"
expect say("boxes") == "b o k s i s"
expect say("tough") == "t u f"
expect say("through") == "th r oo"
expect say("beautiful") == "b y oo t i f uh l"

test "homophones sound the same" {
  (a, b) = each(
    ("knead", "need"),
    ("flour", "flower"),
    ("dough", "doe"),
    ("thyme", "time"),
    ("hair", "hare"),
    ("sole", "soul"),
    ("plaice", "place"),
    ("dye", "die"),
    ("rye", "wry"),
    ("tail", "tale"),
    ("mane", "main"),
    ("sew", "so"),
    ("right", "write"),
    ("won", "one"),
    ("two", "too"),
    ("whey", "way"),
    ("steak", "stake"),
    ("pour", "poor"),
    ("bean", "been"),
    ("leek", "leak"),
    ("buoy", "boy"),
    ("chai", "shy"),
    ("donut", "doughnut"),
  )

  expect say(a) == say(b)
}

test "every letter of any word is read once, in order" (word: List<Letter>) {
  var done = 0
  read_word(word.map(letter => u8(letter)), (from, to, _) => {
    expect from == done and to > from
    done = to
  })

  expect done == word.size
}

test "each letter's last rule fits anywhere" {
  for group in rules {
    expect group.last() is some(rule) and rule.letters.size == 1 and rule.before + rule.after == ""
  }
}

test "looking rules up by two letters misses none that fit" (word: List<Letter>) {
  letters = word.map(letter => u8(letter))
  for at in 0..letters.size {
    expect rules_by_pair[pair_index(letters, at)].filter(rule => rule.fits(letters, at))
      == rules[letters[at] - 'a'].filter(rule => rule.fits(letters, at))
  }
}
