import random
import unicode
import ./fast
import ./helpers { any_request, jumbled_sayings, jumbled_words, punny_lines, punny_words }
import ./helpers { bare, sayings_of, words_of }
import ./input
import ./pairs { Pun }
import ./plain
import ./scoring { Match }

fn picked(words: [Word], sayings: [Phrase], request: Request) -> List<Double> {
  places = fast.all_places(words, sayings, request.min_score)
  pick(prospects.numbered(places, sayings), words, request).list
}

fn listed(word_texts: [Str], saying_texts: [Str], per_word: Size = 9) -> Text {
  picked(words_of(word_texts), sayings_of(saying_texts), Request {
    count: 9,
    per_word,
    min_score: 65,
  })
    .map(chosen => chosen.name)
    .join("; ")
}

test "ties go to more sounds, the earlier saying, and the earlier left and then right word" {
  expect listed(["bee", "thyme"], ["be time", "time be", "time time"])
    == "Thyme Thyme; Bee Thyme; Thyme Bee"
  expect listed(["yew", "sow", "bee"], ["be so you"]) == "Be Sow Yew"
  expect listed(["bee", "yew", "sow"], ["be so you"]) == "Bee So Yew"
}

test "a saying whose pair is passed over gets on with other words, but not with other places" {
  expect listed(["sole", "bee"], ["soul be", "sol be be"]) == "Sole Bee; Sol Bee Bee"
  expect listed(["sole", "loaf"], ["soul love love", "sol love love"])
    == "Sole Loaf Love; Sol Loaf Loaf"
  expect listed(["sole", "bee", "pea"], ["soul be", "sol be"]) == "Sole Bee; Sole Pea"
}

test "a name counts once toward the share of a word that it has twice" {
  expect listed(["bee"], ["be a be", "be or be", "be to be"], 2) == "Bee A Bee; Bee Or Bee"
}

test "an article that the left pun replaces isn't there for the right" {
  expect listed(["flora", "egg"], ["a floor a leg"]) == "A Flora Egg"
  expect listed(["egg", "rye"], ["a leg an eye"]) == "An Egg A Rye"
  expect listed(["tin can", "rye"], ["think an eye"]) == "Tin Can Rye"
}

// What follows is a slow model of the rules for --double in README.md and NOTES.md. It makes every
// pair, and goes by the saying's text and by the names that each pun gives alone.

fn span(found: Match, saying: Phrase) -> (Size, Size) {
  (saying.segments[found.start].text_from, saying.segments[found.end - 1].text_to)
}

fn parts_words(c: Char) -> Bool {
  not unicode.is_letter(c) and not unicode.is_digit(c) and c is not '\'' | '’' | '\u{301}'
}

// Joins the start of the left pun's own name to the end of the right's. In these tests, a capital
// has as many bytes as its small letter.
fn model_name(left: Match, right: Match, words: [Word], saying: Phrase) -> Text? {
  ((left_from, left_to), (right_from, right_to)) = (span(left, saying), span(right, saying))
  if left_to > right_from { return none }
  if not saying.text[left_to..right_from].char_list().any(c => parts_words(c)) { return none }
  if left.word == right.word
      and bare(saying.text[left_from..left_to]) != bare(saying.text[right_from..right_to]) {
    return none
  }

  // A pun changes no capital before it, unless it leaves what looks like the contraction "'re". It
  // may change the end of an article, if the left pun hasn't replaced that.
  before = saying.text[..right_from]
  agreed = helpers.with_article_for(words[right.word], before)
  word_end = unicode.split_suffix_where(before, c => c.is_space()).0.size
  (cut, second_cut) = if agreed != before and left_to < word_end {
    same_up_to = word_end - Int(agreed.size < before.size)
    (same_up_to, same_up_to)
  } else if before.ends_with("'re") or before.ends_with("’re") {
    (right_from - 2, right_from - 2)
  } else {
    (right_from, agreed.size)
  }

  first = names.shop_name(words[left.word], saying, left.start, left.end)
  second = names.shop_name(words[right.word], saying, right.start, right.end)
  name = first[..first.size - (saying.text.size - cut)] + second[second_cut..]
  unchanged = [name, without_agreement(left, right, words, saying)].any(text => {
    bare(text) == bare(saying.text) or Phrase(text).letters == saying.letters
  })

  if unchanged { none } else { name }
}

// The saying with just the two words slipped in, since an article isn't a pun.
fn without_agreement(left: Match, right: Match, words: [Word], saying: Phrase) -> Text {
  var text = "", done = 0
  for found in [left, right] {
    text.add(saying.text[done..span(found, saying).0])
    text.add(words[found.word].written(saying, found.end).text)
    done = saying.segments[saying.past_leftover(found.end) - 1].text_to
  }

  text + saying.text[done..]
}

fn pun_of(found: Match) -> Pun {
  Pun { score: found.score, word: found.word, start: found.start, end: found.end }
}

fn model_ranking(words: [Word], sayings: [Phrase], request: Request) -> List<Double> {
  var ranked = List<Double>()
  for number, saying in sayings {
    places = plain.all_places(words, [saying], request.min_score)
    for left in places {
      for right in places {
        name = model_name(left, right, words, saying) else continue
        pair = Pair { saying: number, left: pun_of(left), right: pun_of(right) }
        ranked.push(Double { pair, name, saying: saying.text })
      }
    }
  }

  ranked.sort_by(double => {
    Pair { saying, left, right } = double.pair
    sound_count = words[left.word].sounds.size + words[right.word].sounds.size
    (
      (-((left.score + right.score) / 2), -sound_count, saying, left.word, right.word),
      (left.start, left.end - left.start, right.start, right.end - right.start),
    )
  })

  var seen = Set<(Size, Size, Size)>()
  ranked.retain(next => seen.add((next.pair.saying, next.pair.left.word, next.pair.right.word)))
  ranked
}

fn model_list(words: [Word], sayings: [Phrase], request: Request) -> List<Double> {
  var list = List<Double>(), letters = List<(List<u8>, List<u8>)>()
  for next in model_ranking(words, sayings, request) {
    has_had_share = [next.pair.left.word, next.pair.right.word].any(word => {
      list.count(chosen => chosen.pair.left.word == word or chosen.pair.right.word == word)
        >= request.per_word
    })

    saying = sayings[next.pair.saying].letters
    if has_had_share or letters.any(seen => seen.0 == saying) { continue }
    name = Phrase(next.name).letters
    if letters.any(seen => seen.1 == name) { continue }
    letters.push((saying, name))
    list.push(next)
  }

  list.first_items(request.count)
}

test "the list is the model's, for jumbled words and sayings" (seed: u32) {
  var rng = random.new(seed)
  (words, sayings, request) =
    (jumbled_words(edit rng), jumbled_sayings(edit rng), any_request(edit rng))
  expect picked(words, sayings, request) == model_list(words, sayings, request)
}

test "the list is the model's, for sayings that are full of puns" (seed: u32, is_whole: Bool) {
  var rng = random.new(seed), request = any_request(edit rng)
  if is_whole { request = Request { ..request, count: 99, per_word: 99 } }

  words = punny_words(edit rng)
  sayings = input.sayings(punny_lines(edit rng, 20))
  expect picked(words, sayings, request) == model_list(words, sayings, request)
}

test "the list is the model's, for sayings that are full of articles" (seed: u32) {
  var rng = random.new(seed)
  sayings = List.filled_by(10, _ => Phrase(helpers.saying_with_articles(edit rng)))
  (words, request) =
    (helpers.words_for_articles(), Request { count: 99, per_word: 99, min_score: 50 })
  expect picked(words, sayings, request) == model_list(words, sayings, request)
}

test "a left pun gives the next word the capital that it would alone" {
  (words, sayings) = (words_of([each("fry !", "fry "), "thyme"]), sayings_of(["fly-by time"]))
  request = Request { count: 1, per_word: 1, min_score: 65 }
  expect picked(words, sayings, request)[0].name.ends_with("-By Thyme")
  expect picked(words, sayings, request) == model_list(words, sayings, request)
}

test "a number between two puns that cancel out doesn't give the name other letters" {
  expect listed(["sow", "hole"], ["so 4 whole"]) == ""
}

test "a saying doesn't get on with a lower score for the same two words" {
  (words, sayings) = (words_of(["berry", "purr"]), sayings_of(["pee beyou", "be 4 beyou"]))
  request = Request { count: 9, per_word: 9, min_score: 30 }
  expect picked(words, sayings, request).all(chosen => chosen.name != "Purr 4 Berry")
  expect picked(words, sayings, request) == model_list(words, sayings, request)
}
