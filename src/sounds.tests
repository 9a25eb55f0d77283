fn distance(a: Str, b: Str, opens_word: Bool = false) -> u8 {
  role = role_of(named(a) else panic("no such sound"), opens_word)
  distances[role].cost(named(b) else panic("no such sound"))
}

test "there are sixteen vowels and sixteen consonants, each with its own name" {
  expect Vowel.all.size == 16 and Consonant.all.size == 16
  sound = u8(each(0..32))
  expect named(name_of(sound)) == sound
}

test "a sound is closest to itself, and likeness goes both ways" {
  opens_word = each(false, true)
  for a in 0..32 {
    for b in 0..32 {
      expect distances[a].cost(u8(b)) == distances[b].cost(u8(a))
      expect (distances[role_of(u8(a), opens_word)].cost(u8(b)) == 0) == (a == b)
    }
  }
}

expect distance("ee", "i") < distance("ee", "aw")
expect distance("p", "b") < distance("p", "k") < distance("p", "l") < distance("p", "a")
expect distance("b", "f", opens_word: true) < distance("b", "f")
