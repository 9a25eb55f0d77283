// Where the words and the sayings come from.
import random
import server/scenarios { run_command, write_file }
import ../main { printed, with_tool }
import ../stock { Trade }

test "words can be arguments, and sayings can be piped in" with scenarios {
  with_tool(() => {
    expect run_command("rye flour -s -", input: "Flower power\u{1b}") == printed([
      "Score  Shop name     Saying",
      "  100  Flour Power\u{fffd}  Flower power\u{fffd}",
    ])
  })
}

test "a second trade adds its words" with scenarios {
  with_tool(() => {
    lines = "Flower power\nWhere have you been\n"
    expect run_command("-t baker -t cafe -s -", input: lines) == printed([
      "Score  Shop name            Saying",
      "  100  Flour Power          Flower power",
      "  100  Where Have You Bean  Where have you been",
    ])
  })
}

test "a second file adds its words, and the first wins ties and repeats" with scenarios {
  with_tool(() => {
    write_file("a.txt", "sow, FLOUR\nthyme\n")
    write_file("b.txt", "sew\nflour\n")
    lines = "Flower power\nSo long\nTime out\n"
    expect run_command("-w b.txt -w a.txt -s -", input: lines) == printed([
      "Score  Shop name    Saying",
      "  100  Flour Power  Flower power",
      "  100  Thyme Out    Time out",
      "  100  Sew Long     So long",
    ])
  })
}

type Source = typed | file | trade

// Some of these are a trade's too, or each other, in another case.
const own_words: List<Text> = ["FLOUR", "flour", "Bean", "sew", "sow", "thyme", "cold-brew"]

// The first column of --sounds has the words in the order that settles ties.
test "every word that's given is used: typed ones, then files, then trades" (seed: u32)
    with scenarios {
  var rng = random.new(seed), arguments = "--sounds", given = List<(Source, Text)>()
  with_tool(() => {
    for n in 0..rng.between(1, 6) {
      source = Source.all[rng.below(Source.all.size)]
      trade = Trade.all[rng.below(Trade.all.size)]
      list = if source is :trade { trade.words() } else { rng.sample(own_words, 2).join(",") }
      given.push((source, list))
      write_file("list{n}", if rng.below(2) == 0 { list } else { "\u{feff}{list}\n" })
      arguments.add(match source {
        :typed => " {list}"
        :file => " -w list{n}"
        :trade => " -t {trade.name}"
      })
    }

    var expected = List<Text>(), seen = Set<List<u8>>()
    for (_, list) in given.sorted_by(next => Int(next.0)) {
      for term in list.trim().split_in(ascii_set(",\n")).map(item => item.trim()) {
        letters = term.lower_ascii().bytes.filter(byte => byte.is_letter())
        if not letters.is_empty() and seen.add(letters) { expected.push(term) }
      }
    }

    expect run_command(arguments).stdout.lines().map(row => copy row.cut_text("  ").0) == expected
  })
}

test "the built-in stock has the baker's sign" with scenarios {
  with_tool(() => {
    expect run_command("knead").stdout.contains("  100  All You Knead Is Love  ")
    expect run_command("--trade baker -s sayings").stdout.contains("Loaf At First Sight")
  })
}

test "a file may have a byte-order mark, CR LF, blank lines and spaces" with scenarios {
  with_tool(() => {
    write_file("words.txt", "\u{feff}flour, loaf\r\n\r\nFlour\r\n")
    write_file("sayings.txt", "\u{feff}1\tFlower power\r\n\r\n  Love at first sight \r\n")
    expect run_command("-w words.txt -s sayings.txt") == printed([
      "Score  Shop name            Saying",
      "  100  1 Flour Power        1 Flower power",
      "   77  Loaf At First Sight  Love at first sight",
    ])
  })
}
