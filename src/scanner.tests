import random
import ./helpers { any_request, jumbled_lines, jumbled_tokens, jumbled_words, words_of }
import ./helpers { punny_lines, punny_words }
import ./listing { Listing }
import ./requests { Request }

// Whole lines, and where they start in the input.
type Part { lines: Text, offset: Size }

fn parts_of(texts: [Text]) -> List<Part> {
  List.filled_by(texts.size, at => {
    Part { lines: texts[at], offset: texts[..at].sum(text => text.size) }
  })
}

// Gives each part to a scanner of its own, in this order, as if that many cores had raced.
fn check_agree(words: [Word], texts: [Text], order: [Size], request: Request) {
  lineup = Lineup(words)
  parts = parts_of(texts)
  var margin = 1
  loop {
    with SharedShortlist = Shortlist.new(words, request, margin) {
      for at in order {
        var reader = Scanner(words, lineup)
        reader.add_for_singles(parts[at].lines, parts[at].offset)
      }

      if SharedShortlist.finish(words) is some(found) {
        expect Listing.singles(found).format()
          == listing.plainly(words, texts.join(""), request)?.format()
        return
      }
    }

    margin *= 4
  }
}

test "the parts of the input can be scanned in any order" (seed: u32) {
  var rng = random.new(seed), order: List<Size> = [0, 1, 2, 3]
  words = jumbled_words(edit rng)
  texts =
    List.filled_by(4, _ => "oh\n" + jumbled_lines(edit rng, 30).replace("\u{feff}", "") + "\n")
  rng.shuffle(edit order)
  check_agree(words, texts, order, any_request(edit rng))
}

// The weaker lines fill a batch, after which the scanner asks for the ceilings again.
test "an earlier line wins a tie with one that another core has already found" {
  weaker = List.filled_by(each(0, 2 * batch_size), n => "love {n}\n").join("")
  texts: List<Text> = ["{weaker}need me\n", "need you\nneed us\n"]
  request = Request { count: 3, per_word: 2, min_score: 65 }
  check_agree(words_of(["knead", "loaf"]), texts, [1, 0], request)
}

test "an earlier line wins a tie with the very next one, even for a later word" {
  request = Request { count: 1, per_word: 1, min_score: 65 }
  check_agree(words_of(["knead", "sole"]), ["soul\n", "need\n"], [1, 0], request)
}

test "a line that's longer than a block keeps its place among ties" {
  long_line = "oh ".repeat(block_size / 3) + "need\n"
  texts: List<Text> = ["oh\nneed me\n", long_line, "need you\n"]
  request = Request { count: 3, per_word: 3, min_score: 65 }
  check_agree(words_of(["knead"]), texts, [2, 1, 0], request)
}

test "it goes on looking while only a perfect match will do" {
  request = Request { count: 2, per_word: 2, min_score: 100 }
  check_agree(words_of(["knead"]), ["neat\nneed me\n", "need you\n"], [0, 1], request)
}

fn count_passed_on(words: [Word], lines: Str) -> Int {
  lineup = Lineup(words)
  request = Request { count: 1000, per_word: 1000, min_score: 50 }
  with SharedShortlist = Shortlist.new(words, request, 1) {
    earlier = SharedShortlist.add.calls.size
    var reader = Scanner(words, lineup)
    reader.add_for_singles(lines, 0)
    SharedShortlist.add.calls[earlier..].sum(call => call.args.candidates.size)
  }
}

const blanks: List<Text> = [" ", "  ", "\t", "\u{a0}"]
const spaces: List<Text> = blanks + ["-", " - "]
const labels: List<Text> = ["", "12. ", "a3f9 ", "寿司 ", "“", "* "]

// The same saying, written in another way that sounds no different. Only white space after an
// article keeps it one.
fn disguised(edit rng: random.Rng, tokens: [Text]) -> Text {
  gaps = if tokens.any(token => token is "a" | "an") { blanks } else { spaces }
  text = labels[rng.below(labels.size)] + tokens.join(gaps[rng.below(gaps.size)])
  if rng.below(2) == 0 { text.upper_ascii() } else { text.replace("e", "é") }
}

test "a saying's matches are passed on once, however it's written again" (seed: u32) {
  var rng = random.new(seed), tokens = jumbled_tokens(edit rng)
  if rng.below(8) == 0 { tokens.push("4".repeat(block_size)) }
  words = jumbled_words(edit rng)
  lines = List.filled_by(5, _ => disguised(edit rng, tokens))
  expect count_passed_on(words, lines.join("\n")) == count_passed_on(words, lines[0])
}

test "a saying with the same letters but other words or pauses is still searched" {
  request = Request { count: 1, per_word: 1, min_score: 50 }
  first = each("love car, pit", "love car' pit", "love car ’pit", "love car 4 pit", "love ca rpit")
  check_agree(words_of(["karpet", "loaf"]), ["{first}\nlove car pit"], [0], request)
}

test "a saying isn't a repeat if an apostrophe changes its name" {
  request = Request { count: 2, per_word: 2, min_score: 65 }
  lines = each("flies\ntrys\ntry's", "fly's\ntry's\ntrys")
  check_agree(words_of(["fry"]), [lines], [0], request)
}

test "a saying isn't a repeat if one has a possessive where the other has a plural" {
  request = Request { count: 3, per_word: 3, min_score: 50 }
  leftovers: List<Str> = ["es", "e's", "'es"]
  lines = "plac{each(leftovers)}\nplac{each(leftovers)}\nplac{each(leftovers)}"
  check_agree(words_of(["plass"]), [lines], [0], request)
}

test "a saying isn't a repeat if its article isn't one in the first" {
  request = Request { count: 2, per_word: 2, min_score: 65 }
  lines = each("a-nice\na nice", "a nice\na-nice", "an leg\na leg\na-leg", "a-peg\na-leg\na leg")
  check_agree(words_of(["ice", "egg"]), [lines], [0], request)
}

test "the parts of the input can be scanned for pairs in any order" (seed: u32) {
  var rng = random.new(seed)
  words = punny_words(edit rng)
  texts = List.filled_by(6, _ => punny_lines(edit rng, 1 << rng.below(5)))
  request = Request { ..any_request(edit rng), is_double: true }
  lineup = Lineup(words)
  var parts = parts_of(texts)
  with SharedPool = Pool.new(words, request) {
    loop {
      rng.shuffle(edit parts)
      for part in parts {
        var reader = Scanner(words, lineup)
        reader.add_for_doubles(part.lines, part.offset, request.min_score)
      }

      if SharedPool.finish(words) is some(found) {
        expect Listing.doubles(found).format()
          == listing.plainly(words, texts.join(""), request)?.format()
        return
      }
    }
  }
}
