import random
import unicode
import ./capitals
import ./phrases { Phrase }
import ./requests { Request }
import ./scoring { Word }
import ./sounds

pub fn words_of(texts: [Str]) -> List<Word> {
  texts.map(text => Word(text) catch _ { panic("can't sound out {text}") })
}

pub fn sayings_of(texts: [Str]) -> List<Phrase> { texts.map(text => Phrase(text)) }

// Few pieces, so that near matches and ties are common. Together they make every kind of joint.
const word_pieces: List<Text> = [
  "b", "r", "s", "t", "n", "l", "x", "a", "ee", "o", "er", "ro", "ba", "the", "ick", " ", "h",
]

const saying_pieces: List<Text> = word_pieces
  + [" ", " ", "s ", ", ", "-", "'", "é", "4", " of ", "—", "\u{a0}", "’", "寿", "\u{301}", "R"]

fn jumble(edit rng: random.Rng, pieces: [Text], max_pieces: Int) -> Text {
  var text = ""
  for _ in 0..rng.between(0, max_pieces) { text.add(pieces[rng.below(pieces.size)]) }
  text
}

pub fn jumbled_words(edit rng: random.Rng) -> List<Word> {
  var words = List<Word>()
  for _ in 0..6 {
    word = Word(jumble(edit rng, word_pieces, 6)) catch _ { continue }
    words.push(word)
  }

  words
}

pub fn jumbled_sayings(edit rng: random.Rng) -> List<Phrase> {
  var sayings = List<Phrase>()
  for _ in 0..rng.below(40) { sayings.push(Phrase(jumble(edit rng, saying_pieces, 14))) }
  sayings
}

const line_breaks: List<Text> = ["\n", "\n", "\n", "\r\n", "\r", " \n\n "]

// A file of sayings, in which some lines come again, as they were or with other spacing.
pub fn jumbled_lines(edit rng: random.Rng, max_lines: Int) -> Text {
  var lines = List<Text>(), text = if rng.below(4) == 0 { "\u{feff}" } else { "" }
  for _ in 0..rng.between(0, max_lines) {
    line = match rng.below(8) {
      0 if not lines.is_empty() => copy lines[rng.below(lines.size)]
      1 if not lines.is_empty() => lines[rng.below(lines.size)].replace(" ", "")
      else => jumble(edit rng, saying_pieces, 14)
    }

    text.add(line + line_breaks[rng.below(line_breaks.size)])
    lines.push(line)
  }

  if rng.below(2) == 0 { text.trim_end() } else { text }
}

pub fn any_request(edit rng: random.Rng) -> Request {
  min_score = if rng.below(2) == 0 { 65 } else { rng.between(0, 100) }
  Request { count: rng.between(1, 12), per_word: rng.between(1, 3), min_score }
}

// Short runs of letters, each of which makes a sound.
pub fn jumbled_tokens(edit rng: random.Rng) -> List<Text> {
  List
    .filled_by(8, _ => jumble(edit rng, word_pieces, 4).replace(" ", ""))
    .filter(token => not Phrase(token).segments.is_empty())
}

// Each of its words has one piece from each of the lists.
fn assembled_saying(edit rng: random.Rng, lists: [List<Text>], max_words: Int) -> Text {
  var text = ""
  for _ in 0..rng.between(1, max_words) {
    for pieces in lists { text.add(pieces[rng.below(pieces.size)]) }
    text.add(" ")
  }

  text.trim_end()
}

// Between them, these are made plural by every rule.
pub fn words_for_leftovers() -> List<Word> {
  words_of(["berry", "ferry", "leaf", "wife", "leash", "plaice", "bangs"])
}

const stems: List<Text> = ["berri", "berry", "harri", "leav", "wiv", "liv", "plac", "leash", "bang"]
const prefixes: List<Text> = ["", "", "straw", "mid", "so ", "so—"]

const suffixes: List<Text> = [
  "", "s", "es", "es", "ES", "és", "'s", "e’s", "E'S", "é's", "e's'", "e's4", "'es", "es'", "es4",
]

// One or two words that are like `words_for_leftovers`, and end in a plural's "s" or "es", a
// possessive, or something close to one of those.
pub fn saying_with_leftovers(edit rng: random.Rng) -> Text {
  assembled_saying(edit rng, [prefixes, stems, suffixes], max_words: 2)
}

// Each line has the forms of one word. There's a word for each regular way that English spells -s,
// -ed and -ing.
pub const words_with_endings: List<Text> = [
  "roll rolls rolled rolling",
  "bake bakes baked baking",
  "brush brushes brushed brushing",
  "mix mixes mixed mixing",
  "buzz buzzes buzzed buzzing",
  "press presses pressed pressing",
  "trim trims trimmed trimming",
  "quip quips quipped quipping",
  "fry fries fried frying",
  "spray sprays sprayed spraying",
  "steam steams steamed steaming",
  "dye dyes dyed dyeing",
  "tie ties tied tying",
  "untie unties untied untying",
  "agree agrees agreed agreeing",
  "purée purées puréed puréeing",
  "kennel kennels kenneled kennelled kenneling kennelling",
  "tomato tomatoes",
  "loaf loaves",
  "knife knives",
]

// Two to four lines of `words_with_endings`, in the order that a term has their words.
pub fn any_term(edit rng: random.Rng) -> List<Text> {
  List.filled_by(
    rng.between(2, 4),
    _ => copy words_with_endings[rng.below(words_with_endings.size)],
  )
}

// The term with any ending on each of its words, and any of these between them.
pub fn with_any_endings(edit rng: random.Rng, term: [Text], separators: [Str]) -> Text {
  var text = ""
  for at, line in term {
    if at > 0 { text.add(separators[rng.below(separators.size)]) }
    forms = line.words().list()
    text.add(forms[rng.below(forms.size)])
  }

  text
}

// With an article's "n", or without their own, most of these spell another: "an ice", "a nice".
pub fn words_for_articles() -> List<Word> {
  words_of(["ice", "nice", "ape", "nape", "owl", "nowl", "tin can"])
}

const leads: List<Text> = [
  "a ",
  "an ",
  "AN\u{a0}",
  "a\u{2028}",
  "x-a ",
  "x-an ",
  "a-",
  "an, ",
  "à ",
  "",
]

const stems_after_articles: List<Text> = [
  "ice", "nice", "ices", "nices", "ice's", "nice's", "ape", "napes", "owl", "nowler", "think",
]

// A few words that are like `words_for_articles`, each after an article or something close to one.
pub fn saying_with_articles(edit rng: random.Rng) -> Text {
  assembled_saying(edit rng, [leads, stems_after_articles], max_words: 3)
}

// Each has a trade's words, and then what they can replace. Some give the same names, some cancel
// out, and some have scores that only tie once their mean is rounded down.
const words_and_their_targets: List<(Text, Text)> = [
  ("sow,sew,hole", "so,so whole,whole,sews,hull"),
  ("thyme,vine", "time,times,TÍME,time's,dime,bedtime,fine,line"),
  ("sole,bread", "soul,sol,sole,bed,bred,dead,red"),
  ("fry!,berry", "flies,fly,trys,try's,harry,strawberries"),
  ("ice cream,karpet,purr", "I scream,car pit,car,perfect,per"),
  ("bee,pea,yew", "be,bees,you,pee,beyou"),
  ("egg,rye,flora", "leg,a leg,eye,AN eye,ordeal,floor a,floor a leg"),
  ("plaice,quince", "place,places,place's,PRINCE’S,princes"),
  ("ow,whey", "a no whole,an no,no,way"),
]

pub fn punny_words(edit rng: random.Rng) -> List<Word> {
  all = words_and_their_targets.map(((words, _)) => words).join(",")
  words_of(rng.sample(all.split(',').list(), rng.between(1, 10)))
}

const gaps: List<Text> = [" ", " ", " ", "-", ", ", "'", "", " 4 ", " a ", " an ", "-An "]

// Lines of a few words, most of which can be replaced by some of `punny_words`.
pub fn punny_lines(edit rng: random.Rng, line_count: Int) -> Text {
  chosen =
    rng.sample(words_and_their_targets, rng.between(1, 4)).map(((_, targets)) => targets).join(",")
  parts = chosen.split(',').list()
  var text = ""
  for _ in 0..line_count {
    for _ in 0..rng.between(1, 4) {
      text.add(parts[rng.below(parts.size)] + gaps[rng.below(gaps.size)])
    }

    text.add("\n")
  }

  text
}

// What a reader would notice of a text, which leaves out case, accents, spacing and punctuation.
pub fn bare(text: Str) -> List<u8> {
  var kept = ""
  for c in unicode.nfd(text).lower_ascii().chars {
    if unicode.is_letter(c) or unicode.is_digit(c) { kept.push_char(c) }
  }

  kept.into_bytes()
}

// A slow model of the rules for articles in README.md and NOTES.md. It takes the saying's text up
// to a pun, and makes any article at the end of that agree with the word.
pub fn with_article_for(word: Word, before: Str) -> Text {
  (rest, space) = unicode.split_suffix_where(before, c => c.is_space())
  (start, last) = unicode.split_suffix_where(rest, c => unicode.is_letter(c))
  gets_capital = capitals.title_case("{start}a").ends_with("A")
  if space.is_empty() or last.lower_ascii() is not "a" | "an" or not gets_capital { return before }
  first_sound = word.phrase.pronunciation().replace(" ", ".").cut('.').0
  if sounds.Vowel.from_name(first_sound) is none { return "{start}{last[..1]}{space}" }
  if last.size == 1 { "{rest}n{space}" } else { before }
}
