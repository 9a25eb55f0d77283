import random
import ./helpers { jumbled_words, sayings_of, words_of, words_with_endings }

// Lists each match as its score, its word and the text that it replaces.
fn found(word_texts: [Str], saying_texts: [Str], min_score: Score = 60) -> Text {
  search(words_of(word_texts), sayings_of(saying_texts), min_score)
    .map(found => {
      saying = Phrase(saying_texts[found.saying])
      from = saying.segments[found.start].text_from
      replaced = saying.text[from..saying.segments[found.end - 1].text_to]
      "{found.score} {word_texts[found.word]}/{replaced}"
    })
    .join(", ")
}

expect found(["knead"], ["All you need is love"]) == "100 knead/need"

// These were worked out by hand. A word of three sounds weighs 90, and one of four weighs 110.
expect found(["loaf"], ["love"]) == "77 loaf/love"          // oh for u costs 20
expect found(["bread"], ["dead"]) == "73 bread/dead"        // b for d costs 13, and the extra r 16
expect found(["wheat"], ["sweet"]) == "77 wheat/sweet"      // the dropped s costs 20
expect found(["knead"], ["needs"]) == "96 knead/need"       // cutting before a plural costs 3
expect found(["hair"], ["heritage"]) == "84 hair/her"       // cutting at a syllable costs 14
expect found(["latte"], ["lat tay"]) == "61 latte/lat tay"  // a space costs 14, and a t 28

test "a word doesn't reach across sayings, punctuation or what can't be read" {
  expect found(["carpet"], ["car pet"], 80) == ""  // It's spelled the same.
  expect found(["karpet"], ["car pit"], 80) == "90 karpet/car pit"
  expect found(["karpet"], ["car", "pit"], 80) == ""
  expect found(["karpet"], [each("car, pit", "car 54 pit")], 80) == ""
}

test "a word reaches across an apostrophe only inside a word" {
  mark = each("'", "’")
  expect found(["doughnut"], ["don{mark}t"], 0) != ""
  expect found(["karpet"], ["{mark}car pit{mark}"], 80) == "90 karpet/car pit"
  for saying in ["car' pit", "car 'pit", "car ' pit", "car'-pit", "car-'pit", "car'' pit"] {
    expect found(["karpet"], [saying.replace("'", mark)], 80) == ""
  }

  expect found(["rokken"], ["Rock {mark}n{mark} roll"], 65) == ""
  expect found(["babysday"], ["Babies{mark} day"], 65) == ""
}

// Each word is bare, or has a single quote before it, after it or both.
test "single quotes give the same places as double ones" (seed: u32) {
  var rng = random.new(seed), single = "", double = ""
  words = jumbled_words(edit rng)
  for token in helpers.jumbled_tokens(edit rng) {
    gap = [" ", " ", "-", "\u{a0}", " ' "][rng.below(5)]
    quoted = ["{token}", "{token}", "'{token}", "{token}'", "'{token}'"][rng.below(5)] + gap
    single.add(if rng.below(2) == 0 { quoted } else { quoted.replace("'", "’") })
    double.add(quoted.replace("'", "\""))
  }

  expect all_places(words, [Phrase(single)], 0) == all_places(words, [Phrase(double)], 0)
}

test "a word reaches across a non-breaking hyphen" {
  expect found(["karpet"], ["car\u{2011}pit"], 80) == "90 karpet/car\u{2011}pit"
}

test "a word that's already there isn't a pun" {
  expect found(["roll"], [each("Roll", "rolls", "rolling", "RÖLL")]) == ""
  expect found(["rolls"], ["roll"]) == ""
  expect found(["roll"], ["roll for a role"]) == "100 roll/role"
}

test "a word that's already there isn't a pun a sound earlier or later" {
  expect found(["cappuccino"], ["I need a cappuccino"]) == ""
  expect found(["T-shirt"], ["got the T-shirt"]) == ""
}

test "a word with another ending isn't a pun" {
  expect found(["daisy"], ["pushing up daisies"]) == ""
  expect found(["bake"], ["baking"]) == ""
  expect found(["rolled"], ["rock and roll"]) == ""
}

test "no form of a word is a pun on another, at any score" {
  for line in words_with_endings {
    for word in line.words() {
      for form in line.words() {
        expect found([word], [form], 0) == ""
        expect found(["hot {word}"], ["hot {form}"], 0) == ""
      }
    }
  }
}

test "a term replaces none of itself, whichever of its words have other endings" (seed: u32) {
  var rng = random.new(seed)
  term = helpers.any_term(edit rng)
  words = words_of([helpers.with_any_endings(edit rng, term, [" ", "-"])])
  itself = helpers.with_any_endings(edit rng, term, [" ", " ", "-", ", ", ""])
  (before, after) = (each("", "tie ", "so we "), each("", " us", " rolls"))
  saying = Phrase(before + itself + after)
  expect all_places(words, [saying], 0).all(place => {
    saying.segments[place.end - 1].text_to <= before.size
      or saying.segments[place.start].text_from >= before.size + itself.size
  })
}

test "a term is still a pun where one of its words is another word" {
  (term, saying) = each(
    ("iced coffee", "ice toffee"),
    ("sliced bread", "spiced bread"),
    ("iced coffee", "ice coffeepot"),
    ("cup of tea", "cups of sea"),
    ("ice cream", "ice scream"),
    ("tea pot", "tea spot"),
    ("hair dye", "hair dying"),
    ("sugar freed", "sugar free"),
    ("poppy seed", "poppy see"),
    ("seed cake", "see cake"),
  )

  expect found([term], [saying], 0) != ""
}

test "a long term is found in a saying that spells it in a great many ways" {
  expect found(["s ".repeat(60) + "roll"], ["s ".repeat(90) + "rolling"], 0) == ""
}

test "a term that's already there is still a pun elsewhere in the saying" {
  expect found(["iced coffee"], [each("ice coffee, iced toffee", "iced toffee, ice coffee")])
    == "80 iced coffee/iced toffee"
}

test "a word whose plural ends a longer word isn't a pun there" {
  (word, saying) = each(("berry", "blueberries"), ("wife", "midwives"), ("leaf", "flyleaves"))
  expect found([word], [saying], 65) == ""
}

test "a word isn't a pun where its article would give the saying back, or be all that changes" {
  expect found(["nice"], [each("an ice", "AN\u{a0}ICE", "an ices")], 50) == ""
  expect found(["ice"], [each("a nice", "a nices", "a ice")], 50) == ""
  expect found(["nice"], [each("a ice", "an-ice", "pan ice")], 68) == "68 nice/ice"
  expect found(["ice"], [each("an nice", "a, nice", "Grade-A nice")]) == "60 ice/nice"
}

test "a word isn't a pun where its article and a possessive would give the saying back" {
  expect found(["nice"], ["an ice's"], 50) == ""
  expect found(["ice"], ["a nice’s"], 50) == ""
}

test "a word that only seems to have another's ending is still a pun on it" {
  pair = each(
    "seed see",
    "freed free",
    "shed she",
    "beard bear",
    "butter but",
    "manes man",
    "wined win",
    "mane manning",
    "dye dying",
    "bee being",
    "toes to",
    "rise surprising",
  )

  [word, saying] = pair.words().list() else panic("it's a pair")
  expect found([word], [saying], 0) != ""
}

test "a pun isn't lost because the next word starts with its last letter" {
  expect found(["sow"], ["So what"], 90) == "100 sow/So"
  expect found(["bee"], [each("be excellent", "let it be, everyone")], 90) == "100 bee/be"
}

fn best_score(word: Word, saying: Str) -> Int {
  search([word], [Phrase(saying)], 0).first()?.score else -1
}

// The new word goes on spelling the trade's word, but doesn't end where that does.
test "adding a word to a saying takes no pun away" (seed: u32) {
  var rng = random.new(seed)
  for word in jumbled_words(edit rng) {
    text = word.phrase.text
    for cut in 1..text.size {
      for between in [" ", "-", ", ", " 4 "] {
        longer = "{text[..cut]}{between}{text[cut..].replace(" ", "")}um"
        expect best_score(word, longer) >= best_score(word, text[..cut])
      }
    }
  }
}

test "ties go to the longer word, the earlier saying, the earlier word and the earlier place" {
  expect found(["dough", "knead"], ["doe", "need"], 90) == "100 knead/need, 100 dough/doe"
  expect found(["flour", "knead"], ["need", "flower"], 90) == "100 flour/flower, 100 knead/need"
  expect found(["sole", "knead"], ["need", "soul"], 90) == "100 knead/need, 100 sole/soul"
  expect found(["sole", "knead"], ["need soul"], 90) == "100 sole/soul, 100 knead/need"
  expect found(["sew"], ["so sow"], 90) == "100 sew/so"
}
