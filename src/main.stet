// The command: reads the words and the sayings, and prints the best shop names.
import cli
import io
import system
import ./input
import ./listing { Listing }
import ./requests { Request }
import ./sample
import ./scoring { Score, Word }
import ./stock { Trade }
import ./tables

type Count = Int where it >= 1

// It's a list so that a second file is noticed, where an optional would keep just the last.
type OneFile = List<cli.FileOrDash> where it.size <= 1, "can only be given once"

// Slips a trade's words into familiar sayings, and ranks the shop names that result.
data Options {
  words: List<Text>,  // the trade's words
  words_files: List<cli.File>,  // read more words, separated by commas or lines
  trades: List<Trade>,  // add the built-in words of a trade
  sayings_files: OneFile,  // read sayings, one on each line, in place of the built-in ones
  count: Count = 20,  // how many names to list
  per_word: Count?,  // how often a word may appear (twice, or its even share of the puns)
  min_score: Score = 65,  // leave out names that score less
  double: Bool,  // list only names with two puns
  sample: Bool,  // search 10,000 made-up sayings, with every trade's words if none are given
  plain: Bool,  // check one stretch at a time, which gives the same list slowly
  sounds: Bool,  // show how the words are sounded out, instead of listing names
} where not sample or sayings_files.is_empty(), "--sample and --sayings can't be used together"

Options is cli.Cli {
  words as "WORD"
  words_files as "-w --words FILE"
  trades as "-t --trade"
  sayings_files as "-s --sayings FILE"
  count as "-n --count"
}

type Problem = no_words | no_sayings | no_names | input_not_utf8

// The order settles ties, and which spelling of a repeated word is kept.
fn words_text(options: Options) -> Text {
  var lists = copy options.words
  for file in options.words_files { lists.push(io.read_text(file.path())) }
  for trade in options.trades { lists.push(trade.words()) }
  if options.sample and lists.is_empty() { return sample.words() }
  lists.map(list => list.trim_prefix("\u{feff}")).join("\n")
}

fn sayings_text(options: Options) -> Text {
  if options.sample { return sample.sayings() }
  file = options.sayings_files.first() else return stock.sayings()
  if file.path() is some(path) { return io.read_text(path) }
  io.read_stdin().into_text() else fail Problem.input_not_utf8
}

fn search(words: [Word], options: Options, request: Request) -> Listing? {
  if options.plain {
    return listing.plainly(words, sayings_text(options), request)
  }

  if options.sayings_files.first() is some(file) {
    if file.path() is some(path) { return listing.of_file(words, io.open(path), request) }
    if io.open_stdin() is some(redirected) {
      return listing.of_file(words, redirected, request) catch io.Error { reason: :not_utf8, .. } {
        fail Problem.input_not_utf8
      }
    }
  }

  listing.of_text(words, sayings_text(options), request)
}

fn run(options: Options) -> Text {
  words = input.words(words_text(options))
  if words.is_empty() { fail Problem.no_words }
  if options.sounds {
    rows: List<List<Text>> = words.map(word => [word.phrase.text, word.phrase.pronunciation()])
    return tables.format(rows, [])
  }

  // No list is long enough to tell a saturated count from the exact one.
  pun_count = options.count.saturating_mul(if options.double { 2 } else { 1 })
  request = Request {
    count: options.count,
    per_word: options.per_word else requests.fair_share(pun_count, words.size),
    min_score: options.min_score,
    is_double: options.double,
  }

  list = search(words, options, request) else fail Problem.no_sayings
  if list.is_empty() { fail Problem.no_names }
  list.format()
}

fn report(exit_code: u8, message: Str) -> u8 {
  io.report(exit_code, "punshop: {system.unquoted_line(message)}")
}

// The generated help says that every list can be repeated, which isn't so of `OneFile`.
fn print_help(lines: [LogLine]) {
  for line in lines {
    text = line.unquoted()
    is_sayings = text.trim_start().starts_with("-s,")
    Console.print(if is_sayings { text.trim_suffix(" (can be repeated)") } else { text })
  }
}

fn main() -> u8 {
  options = cli.read<Options>("punshop", prints_help: false) catch e {
    if e.reason is not :help { return cli.report(e) }
    print_help(e.help)
    return 0
  }

  output = run(options) catch e {
    return match e {
      Problem(:no_names) => report(1, "no puns found: try more words, or a lower --min-score")
      Problem(:no_words) => report(2, "give some words, or try --trade baker (see --help)")
      Problem(:no_sayings) => report(2, "there are no sayings to search")
      Problem(:input_not_utf8) => report(2, "standard input isn't UTF-8 text")
      scoring.UnreadableWord(word) =>
        report(2, "can't sound out \"{word.text}\": spell it with the letters a to z")
      scoring.SilentWord(silent) =>
        report(2, "can't sound out \"{silent.term}\": \"{silent.word}\" has no sound")
      io.Error(reason) => report(2, "{reason}")
    }
  }

  io.with_stdout(add => add(output)) catch e { return report(3, "the output is incomplete: {e}") }
  0
}
