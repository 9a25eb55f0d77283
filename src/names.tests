import random
import unicode
import ./fast
import ./helpers { bare, jumbled_sayings, jumbled_words, sayings_of, words_of }
import ./input
import ./requests { Request }
import ./singles { listed }

expect listed(["knead"], ["All you need is love"]) == "All You Knead Is Love"
expect listed(["knead"], ["\"needs must,\" she said"]) == "\"Kneads Must,\" She Said"
expect listed(["hair"], ["our heritage"]) == "Our Hair-itage"
expect listed(["bean"], ["don't be a has-been"]) == "Don't Be A Has-Bean"
expect listed(["fish"], ["it's official"]) == "It's O-Fish-al"
expect listed(["thyme"], ["élan, 2nd time"]) == "Élan, 2nd Thyme"
expect listed(["ice cream"], ["I scream"]) == "Ice Cream"

// The name in which the word takes the place of the part of the saying that's in square brackets.
fn slipped_in(word: Str, marked: Str) -> Text? {
  (from, to) = (try marked.find('['), try marked.find(']') - 1)
  saying = Phrase(marked.replace("[", "").replace("]", ""))
  start = try saying.segments.find_where(segment => segment.text_from == from)
  last = try saying.segments.find_last_where(segment => segment.text_to == to)
  shop_name(Word(word), saying, start, last + 1)
}

// Each line has words that one of the five rules fits, and the last two have near misses too.
const plurals: List<Text> = [
  "Bangs/Bangs, Fries/Fries, SUDS/SUDS, Luigi's/Luigi's, Bakers'/Bakers'",
  "Tress/Tresses, Iris/Irises, Crocus/Crocuses, Wax/Waxes, Buzz/Buzzes, Perch/Perches, FISH/FISHes",
  "Fry/Fries, PUPPY/PUPPies, Stir-fry/Stir-fries, Fry!/Fries!, Lac\u{327}y/Lac\u{327}ies",
  "Leaf/Leaves, Calf/Calves, KNIFE/KNIves, Meat Loaf/Meat Loaves, Wife\u{301}/Wives",
  "Buoy/Buoys, RAY/RAYs, Whey/Wheys, Guy/Guys, Plan Y/Plan Ys, Bath/Baths, Proof/Proofs",
  "Puff/Puffs, Motif/Motifs, Cafe\u{301}/Cafe\u{301}s, Afro/Afros, Plaice/Plaices, Mouse/Mouses",
]

test "a word is a plural where just s or es is left, and nowhere else" {
  follows = each("", "'", "'\u{301}", "’ Day", " Go", "-by", "!", ", 4")
  for pair in plurals.join(", ").split_text(", ") {
    (word, some(plural)) = pair.cut('/') else panic("it's a pair")
    for saying in [
      "[cat]s", "[flie]s", "[FLIE]S", "[plac]es", "[BOX]ES", "[glac]és", "[rock'er]s",
    ] {
      expect slipped_in(word, saying + follows) == plural + follows
    }

    expect slipped_in(word, "Car[pet]s{follows}") == "Car-{plural}{follows}"
    for (saying, left) in [
      ("[cats]", ""),
      ("[baby]'s", "'s"),
      ("[BABY]’S", "’S"),
      ("[plac]e's", "'s"),
      ("[PLAC]E’S", "’S"),
      ("[glac]é's", "'s"),
      ("[glac]e\u{301}'s", "'s"),
      ("[wast]e'd", "-e'd"),
      ("[plac]'e's", "-'e's"),
      ("[plac]e''s", "-e''s"),
      ("[bab]ie's", "-ie's"),
      ("[box]'es", "-'es"),
      ("[cat]-s", "-s"),
      ("[bab]ies", "-ies"),
      ("[host]ess", "-ess"),
    ] {
      expect slipped_in(word, saying + follows) == "{word}{left}{follows}"
    }
  }
}

test "every mark but a hyphen or an apostrophe starts a word, in a saying or a term" {
  for code in 0..0x2_0000 {
    c = Char.of(u32(code)) else continue
    if unicode.category(c).label[0] is not 'P' | 'S' | 'Z' { continue }
    next = if c is '-' | '\u{2010}' | '\u{2011}' | '\'' | '’' { "él" } else { "Él" }
    first = unicode.title_char(c)  // A symbol such as ⓐ has a capital of its own.
    word = Word("rye{c}él")
    expect shop_name(word, Phrase("oh so{c}él so{c} él {c}él {c}2nd"), 0, 1)
      == "Rye{c}{next} So{c}{next} So{c} Él {first}Él {first}2nd"
  }
}

test "a quoted word gets its capital, and the rest of a word gets none" {
  for text in [
    "Said,'Do'",
    "So—’Tis",
    "Jr.'s",
    "O.K.’d",
    "(Yahoo!)'s",
    "U.S.-made",
    "Re\u{301}sume\u{301}s",
    "Won\u{ad}der",
  ] {
    expect slipped_in("knead", "[need] {text.lower_ascii()}") == "Knead {text}"
  }
}

test "an article gains or loses its n, and keeps its case and the space after it" {
  space = each(" ", "  ", "\t", "\u{a0}", "\u{2028}")
  for (article, before_vowel, before_consonant) in [
    ("a", "An", "A"),
    ("A", "An", "A"),
    ("an", "An", "A"),
    ("AN", "AN", "A"),
    ("aN", "AN", "A"),
  ] {
    saying = "an ear, {article}{space}[leg] a ear"
    expect slipped_in("hour", saying) == "An Ear, {before_vowel}{space}Hour A Ear"
    expect slipped_in("yew", saying) == "An Ear, {before_consonant}{space}Yew A Ear"
  }
}

expect slipped_in("egg", "a [leg]s") == "An Eggs"
expect slipped_in("'ello", "a [yellow]") == "An 'Ello"
expect slipped_in("egg", "[a leg]") == "Egg" and slipped_in("egg", "a [a] leg") == "An Egg Leg"

// A slow model of the rules in README.md and NOTES.md for a leftover "s", "es" or "e's". It takes
// the saying's text after a stretch, and gives the name's from the word on, but for capitals and a
// hyphen after the word.
fn from_word_on(word: Word, after: Str) -> (Text, Text) {
  (left, _) = unicode.split_prefix_where(after, c => {
    unicode.is_letter(c) or c is '0'..='9' | '\'' | '’' | '\u{301}'
  })

  (leftover, _) = unicode.split_suffix_where(left, c => c is '\'' | '’' | '\u{301}')
  match unicode.nfd(leftover).replace("\u{301}", "").replace("’", "'").lower_ascii() {
    "s" | "es" => (word.plural.text, after[leftover.size..])
    "e's" => (word.phrase.text, unicode.split_prefix_where(after, c => c is not '\'' | '’').1)
    else => (word.phrase.text, after)
  }
}

// Checks the names as they're printed. A match's position only says what text it replaces.
fn check_names(words: [Word], take sayings: List<Phrase>) {
  ranked = fast.search(words, sayings, 0)
  for found in ranked {
    (word, saying) = (words[found.word], sayings[found.saying])
    from = saying.segments[found.start].text_from
    before = helpers.with_article_for(word, saying.text[..from])
    (written, after) = from_word_on(word, saying.text[saying.segments[found.end - 1].text_to..])
    name = shop_name(word, saying, found.start, found.end)
    expect bare(name) != bare(before + saying.text[from..]) and bare(name) != bare(saying.text)
    expect bare(name) == bare(before + written + after)

    // A hyphen only sets the word off from another syllable.
    if after.lower_ascii() is "'s" | "’s" {
      expect name.lower_ascii().ends_with((written + after).lower_ascii())
    }
  }

  list = singles.pick(ranked, words, input.numbered(sayings), Request {
    count: 10,
    per_word: 2,
    min_score: 0,
  }).list

  expect list.is_empty() == ranked.is_empty()
  expect list.map(chosen => -chosen.found.score).is_sorted()
  expect Set.of(list.map(chosen => bare(chosen.name))).size == list.size
}

test "a name is its saying with one word slipped in, and differs from it" (seed: u32) {
  var rng = random.new(seed)
  words = jumbled_words(edit rng)
  check_names(words, jumbled_sayings(edit rng))
}

test "a name with a plural differs from its saying, and from the other names" (seed: u32) {
  var rng = random.new(seed)
  check_names(
    helpers.words_for_leftovers(),
    List.filled_by(20, _ => Phrase(helpers.saying_with_leftovers(edit rng))),
  )
}

test "a name with an article differs from its saying, and from the other names" (seed: u32) {
  var rng = random.new(seed)
  check_names(
    helpers.words_for_articles(),
    List.filled_by(20, _ => Phrase(helpers.saying_with_articles(edit rng))),
  )
}

// It goes by the text alone: whatever a pun replaces, a reader sees as words.
test "a pun removes no punctuation but hyphens, and apostrophes inside a word" (seed: u32) {
  var rng = random.new(seed)
  (words, sayings) = (jumbled_words(edit rng), jumbled_sayings(edit rng))
  var removed = List<Text>()
  for found in fast.all_places(words, sayings, 0) {
    (word, saying) = (words[found.word], sayings[found.saying])
    pun = Swap(word, saying, found.start, found.end).splice()
    text = unicode.nfd(saying.text[pun.from..pun.to]).replace("\u{301}", "").replace("’", "'")
    for piece in text.replace("\u{a0}", " ").replace("-", " ").words() { removed.push(piece) }
  }

  expect removed.filter(piece => not is_one_word(piece)) == []
}

fn is_one_word(text: Str) -> Bool {
  text.bytes.all(c => c.is_letter() or c == '\'') and text == text.trim_chars("'")
}

test "names that differ in the letters of another alphabet are both listed" {
  check_names(words_of(["s"]), sayings_of(["o—, h’s, ", "寿寿o-ls"]))
}
