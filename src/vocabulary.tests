import sim
import tasks
import ./helpers { words_of }

fn Vocabulary.entry_of(edit self, text: Str) -> Entry { @current(@find(text)) }

fn Vocabulary.has_match_inside(edit self, text: Str) -> Bool {
  @entry_of(text).closes & inside_bit != 0
}

test "a token has a match inside while a real change to it is cheap enough" {
  words = words_of(["loaf"])
  lineup = Lineup(words)
  var known = Vocabulary(words, lineup, [21])
  expect known.has_match_inside("love")
  expect known.has_match_inside("LÖVE")
  expect not known.has_match_inside("loaf") and not known.has_match_inside("moon")
  known.lower_ceilings([20])
  expect not known.has_match_inside("love")
}

fn change_ceilings(take from: List<Ceiling>, take to: List<Ceiling>) {
  words = words_of(["loaf", "knead"])
  lineup = Lineup(words)
  var known = Vocabulary(words, lineup, from)
  known.lower_ceilings(to)
}

test "a ceiling can't be raised" {
  sim.allow_panics(1)
  expect tasks.isolated(() => change_ceilings([21, 21], [20, 21])) succeeds
  expect tasks.isolated(() => change_ceilings([21, 21], [20, 22])) fails _
}

test "a token that's too long to judge is taken to have a match" {
  words = words_of(["loaf"])
  lineup = Lineup(words)
  var known = Vocabulary(words, lineup, [21])
  expect known.has_match_inside(each("a".repeat(49), "axxxxxxxxx"))
}

test "a match is carried from token to token until it ends" {
  words = words_of(["karpeto"])
  lineup = Lineup(words)
  var known = Vocabulary(words, lineup, [29]), under_way = List<Partial>()
  expect known.entry_of("car").opens & known.entry_of("pet").closes != 0
  known.add_leaving(known.find("car"), known.entry_of("pet").closes, edit under_way)
  expect not known.carry_through(known.find("pet"), edit under_way)
  expect not known.carry_through(known.find("\u{a0}"), edit under_way)
  expect known.carry_through(known.find("oh"), edit under_way)
}

fn spelled(n: Size) -> Text {
  Text.from_latin1("{n}".bytes.map(digit => digit - '0' + 'a'))
}

test "tokens keep their numbers as the table grows, until room has to be made" {
  lineup = Lineup([])
  var known = Vocabulary([], lineup, [])
  for _ in 0..2 {
    for n in 1..1200 { expect known.find(spelled(n)) == n }
  }

  known.make_room(100)
  expect known.find(spelled(7)) == 7
  known.make_room(65_000)
  expect known.find(spelled(7)) == 1
}
