// These tests run the real main on a simulated machine.
import random
import sim
import server/scenarios { CommandResult, run_command, start_command, write_file }

fn with_tool(scene: fn()) {
  scenarios.run(
    main,
    autostart: false,
    files: [
      ("words", "\u{feff}knead, loaf\r\n\r\nKnead\n"),
      ("sayings", "\u{feff}All you need is love\r\n\r\n  Love at first sight \nIn need\n"),
      ("blank", " \n"),
    ],
    scene,
  )
}

fn printed(lines: [Str]) -> CommandResult { CommandResult { stdout: lines.join("\n") + "\n" } }

fn refused(exit_code: u8, message: Str) -> CommandResult {
  CommandResult { exit_code, stderr: "punshop: {message}\n" }
}

fn no_puns() -> CommandResult {
  refused(1, "no puns found: try more words, or a lower --min-score")
}

// Pipes the sayings to the fast search and to the plain one, which have to give the same result.
fn run_both_searches(arguments: Str, sayings: Str) -> CommandResult {
  var result = CommandResult {}
  with_tool(() => {
    result = run_command("{arguments} -s -", input: sayings)
    expect run_command("{arguments} --plain -s -", input: sayings) == result
  })

  result
}

test "names are ranked, each beside its saying" with scenarios {
  with_tool(() => {
    expect run_command("-w words -s sayings") == printed([
      "Score  Shop name              Saying",
      "  100  All You Knead Is Love  All you need is love",
      "  100  In Knead               In need",
      "   77  Loaf At First Sight    Love at first sight",
    ])
  })
}

test "options shorten the list" with scenarios {
  with_tool(() => {
    option = each("-n 1", "--per-word 1 --min-score 80")
    expect run_command("-w words -s sayings {option}") == printed([
      "Score  Shop name              Saying",
      "  100  All You Knead Is Love  All you need is love",
    ])
  })
}

test "any count can be asked for" with scenarios {
  with_tool(() => {
    expect run_command("knead -s sayings -n {Int.max_value()}").stdout.lines().size == 3
  })
}

test "words can be arguments, and sayings can be piped in" with scenarios {
  with_tool(() => {
    expect run_command("rye flour -s -", input: "Flower power\u{1b}") == printed([
      "Score  Shop name     Saying",
      "  100  Flour Power\u{fffd}  Flower power\u{fffd}",
    ])
  })
}

test "a second trade adds its words" with scenarios {
  with_tool(() => {
    lines = "Flower power\nWhere have you been\n"
    expect run_command("-t baker -t cafe -s -", input: lines) == printed([
      "Score  Shop name            Saying",
      "  100  Flour Power          Flower power",
      "  100  Where Have You Bean  Where have you been",
    ])
  })
}

test "a second file adds its words, and the first wins ties and repeats" with scenarios {
  with_tool(() => {
    write_file("a.txt", "sow, FLOUR\nthyme\n")
    write_file("b.txt", "sew\nflour\n")
    lines = "Flower power\nSo long\nTime out\n"
    expect run_command("-w b.txt -w a.txt -s -", input: lines) == printed([
      "Score  Shop name    Saying",
      "  100  Flour Power  Flower power",
      "  100  Thyme Out    Time out",
      "  100  Sew Long     So long",
    ])
  })
}

type Source = typed | file | trade

// Some of these are a trade's too, or each other, in another case.
const own_words: List<Text> = ["FLOUR", "flour", "Bean", "sew", "sow", "thyme", "cold-brew"]

// The first column of --sounds has the words in the order that settles ties.
test "every word that's given is used: typed ones, then files, then trades" (seed: u32)
    with scenarios {
  var rng = random.new(seed), arguments = "--sounds", given = List<(Source, Text)>()
  with_tool(() => {
    for n in 0..rng.between(1, 6) {
      source = Source.all[rng.below(Source.all.size)]
      trade = Trade.all[rng.below(Trade.all.size)]
      list = if source is :trade { trade.words() } else { rng.sample(own_words, 2).join(",") }
      given.push((source, list))
      write_file("list{n}", if rng.below(2) == 0 { list } else { "\u{feff}{list}\n" })
      arguments.add(match source {
        :typed => " {list}"
        :file => " -w list{n}"
        :trade => " -t {trade.name}"
      })
    }

    var expected = List<Text>(), seen = Set<List<u8>>()
    for (_, list) in given.sorted_by(next => Int(next.0)) {
      for term in list.trim().split_in(ascii_set(",\n")).map(item => item.trim()) {
        letters = term.lower_ascii().bytes.filter(byte => byte.is_letter())
        if not letters.is_empty() and seen.add(letters) { expected.push(term) }
      }
    }

    expect run_command(arguments).stdout.lines().map(row => copy row.cut_text("  ").0) == expected
  })
}

test "any other option that's repeated keeps its last value" with scenarios {
  with_tool(() => {
    (first, last) = each(
      ("-n 1", "-n 2"),
      ("--per-word 2", "--per-word 1"),
      ("--min-score 0", "--min-score 90"),
      ("--double", "--double"),
    )

    expect run_command("-w words -s sayings {first} {last}")
      == run_command("-w words -s sayings {last}")
  })
}

test "a second file of sayings is refused" with scenarios {
  with_tool(() => {
    result = run_command("knead -s sayings {each("-s blank", "--sayings sayings", "-s -")}")
    expect result.exit_code == 2 and result.stdout == ""
    expect result.stderr.contains("--sayings")
  })
}

test "the help says just which options can be repeated" with scenarios {
  with_tool(() => {
    result = run_command(each("--help", "-h"))
    expect result.exit_code == 0 and result.stderr == ""
    repeatable = result.stdout.lines().filter(line => line.contains("repeated"))
    expect repeatable.map(line => line.trim().cut(',').0).join(" ") == "-w -t"
  })
}

test "a tab is printed as a space" with scenarios {
  with_tool(() => {
    expect run_command("flour -s -", input: "1\tFlower power")
      == printed(["Score  Shop name      Saying", "  100  1 Flour Power  1 Flower power"])
  })
}

test "no kind of blank is printed as a broken character, in either table" with scenarios {
  blanks = List
    .filled_by(0x3001, code => Char.of(u32(code)) else panic("it's no surrogate"))
    .filter(c => c.is_space() and c is not '\n' | '\r')
  with_tool(() => {
    for blank in blanks {
      write_file("term", "ice{blank}cream")
      for options in ["-s -", "--sounds"] {
        result = run_command("-w term {options}", input: "so{blank}I scream")
        expect result.exit_code == 0
        expect not result.stdout.contains("\u{fffd}")
      }
    }
  })
}

test "a plural is respelled, and other leftovers aren't" with scenarios {
  expect run_both_searches("fry puppy buoy", "Time flies\nTall poppies\nBoys will be boys\n")
    == printed([
      "Score  Shop name           Saying",
      "   95  Buoys Will Be Boys  Boys will be boys",
      "   86  Time Fries          Time flies",
      "   76  Tall Puppies        Tall poppies",
    ])

  expect run_both_searches(
    "leash leaf knife proof",
    "Autumn leaves\nThick as thieves\nNine lives\nRaise the roofs\n",
  )
    == printed([
      "Score  Shop name         Saying",
      "   76  Nine Knives       Nine lives",
      "   75  Thick As Leaves   Thick as thieves",
      "   71  Raise The Proofs  Raise the roofs",
      "   68  Autumn Leashes    Autumn leaves",
    ])

  expect run_both_searches(
    "plaice bangs brush tress",
    "Going places\nSecond chances\nTeenage crushes\nParty dresses\n",
  )
    == printed([
      "Score  Shop name        Saying",
      "   87  Going Plaices    Going places",
      "   79  Party Tresses    Party dresses",
      "   73  Teenage Brushes  Teenage crushes",
      "   66  Second Bangs     Second chances",
    ])

  expect run_both_searches(
    "tabby hair",
    "Babies' day out\nBaby's first step\nThere's no place like home\nA proud heritage\n",
  )
    == printed([
      "Score  Shop name                  Saying",
      "   85  Tabbies' Day Out           Babies' day out",
      "   85  Tabby's First Step         Baby's first step",
      "   84  A Proud Hair-itage         A proud heritage",
      "   80  Hair's No Place Like Home  There's no place like home",
    ])

  expect run_both_searches("fry", "TIME FLIES\n")
    == printed(["Score  Shop name   Saying", "   86  TIME Fries  TIME FLIES"])
}

test "a possessive leaves no stray e" with scenarios {
  expect run_both_searches(
    "plaice hoarse fudge",
    "The place's history\nStraight from the horse’s mouth\nTHE JUDGE'S DECISION\nThe places' future\n",
  )
    == printed([
      "Score  Shop name                         Saying",
      "   87  The Plaice's History              The place's history",
      "   87  Straight From The Hoarse’s Mouth  Straight from the horse’s mouth",
      "   87  The Plaices' Future               The places' future",
      "   67  THE Fudge'S DECISION              THE JUDGE'S DECISION",
    ])

  expect run_both_searches("--double quince crust", "The prince's trust\n") == printed([
    "Score  Shop name           Saying",
    "   80  The Quince's Crust  The prince's trust",
  ])
}

test "a plural that only spells the saying isn't a pun" with scenarios {
  expect run_both_searches("berry", "Wild strawberries\n") == no_puns()

  expect run_both_searches("berry", "Strawberries for Harry\n") == printed([
    "Score  Shop name               Saying",
    "   77  Strawberries For Berry  Strawberries for Harry",
  ])
}

test "a word or a term with another ending isn't a pun on itself" with scenarios {
  expect run_both_searches(
    "tie agreed seed 'iced coffee' 'cup of tea'",
    "Tying the knot\nAgree to differ\nIce coffee\nCups of tea\nSee you\nIced toffee\n",
  )
    == printed([
      "Score  Shop name    Saying",
      "   80  Iced Coffee  Iced toffee",
      "   68  Seed You     See you",
    ])

  expect run_both_searches("--double tie thyme", "Tying the knot in time\n") == no_puns()
}

test "a pun doesn't swallow a single quotation mark" with scenarios {
  expect run_both_searches(
    "'ice cream' icing knead --per-word 5",
    "There's no ‘I’ in team\n'I' scream for you\nI 'scream' at you\n'I scream' with joy\n'Need' is all\n",
  )
    == printed([
      "Score  Shop name             Saying",
      "  100  'Knead' Is All        'Need' is all",
      "   90  'Ice Cream' With Joy  'I scream' with joy",
    ])

  expect run_both_searches("--double 'ice cream' yew", "I 'scream' for you\n") == no_puns()
}

test "a word gets a capital after punctuation, even with no space" with scenarios {
  expect run_both_searches(
    "knead",
    "What I need—love\nNeed it/want it\nWe need...more\nYou need a well-made plan, don't you\n",
  )
    == printed([
      "Score  Shop name                              Saying",
      "  100  What I Knead—Love                      What I need—love",
      "  100  Knead It/Want It                       Need it/want it",
      "  100  We Knead...More                        We need...more",
      "  100  You Knead A Well-made Plan, Don't You  You need a well-made plan, don't you",
    ])
}

test "--double lists only names with two puns" with scenarios {
  sayings = "Flower power\nAll you need is love\n"
  expect run_both_searches("--double knead loaf flour", sayings) == printed([
    "Score  Shop name              Saying",
    "   88  All You Knead Is Loaf  All you need is love",
  ])
}

test "a perfect pun can't carry a poor one" with scenarios {
  sayings = "All you need is love\n"
  expect run_both_searches("--double knead loaf --min-score 78", sayings) == no_puns()
}

test "a word is only used twice for the same letters, and never three times" with scenarios {
  sayings = "A fine line\nTo be or not to be\nTime after time after time\n"
  expect run_both_searches("--double thyme vine bee --per-word 1", sayings) == printed([
    "Score  Shop name                     Saying",
    "  100  Thyme After Thyme After Time  Time after time after time",
    "  100  To Bee Or Not To Bee          To be or not to be",
  ])
}

test "two puns don't share a word of the saying" with scenarios {
  sayings = "Bedtime\nTime for bed\n"
  expect run_both_searches("--double bread thyme", sayings)
    == printed(["Score  Shop name        Saying", "   92  Thyme For Bread  Time for bed"])
}

test "each of two puns keeps its plural and its hyphens" with scenarios {
  sayings = "The main heritage\nTime flies\n"
  expect run_both_searches("--double thyme fry hair mane", sayings) == printed([
    "Score  Shop name            Saying",
    "   93  Thyme Fries          Time flies",
    "   92  The Mane Hair-itage  The main heritage",
  ])
}

test "a double name counts once toward each of its words' shares" with scenarios {
  sayings = "Time after time\nSo be on time\nYou be you\n"
  expect run_both_searches("--double bee yew thyme sow --per-word 1", sayings) == printed([
    "Score  Shop name          Saying",
    "  100  Thyme After Thyme  Time after time",
    "  100  Sow Bee On Time    So be on time",
    "  100  Yew Be Yew         You be you",
  ])
}

test "the usual share is twice as large with --double" with scenarios {
  sayings = "Be on time\nTime for you\nTime to be going\nYou have time\n"
  expect run_both_searches("--double thyme bee yew -n 4", sayings) == printed([
    "Score  Shop name           Saying",
    "  100  Bee On Thyme        Be on time",
    "  100  Thyme For Yew       Time for you",
    "  100  Thyme To Bee Going  Time to be going",
  ])
}

test "without --double a name has one pun, and only whole words are the word itself"
    with scenarios {
  sayings = "Time after time\nWild strawberries\n"
  expect run_both_searches("thyme berry --min-score 63", sayings) == printed([
    "Score  Shop name         Saying",
    "  100  Thyme After Time  Time after time",
    "   63  Wild Straw-Berry  Wild strawberries",
  ])
}

test "\"a\" and \"an\" agree with the word" with scenarios {
  sayings = "An eye for an eye\n"
  expect run_both_searches("rye", sayings)
    == printed(["Score  Shop name         Saying", "   77  A Rye For An Eye  An eye for an eye"])
}

test "only the article straight before a pun changes" with scenarios {
  sayings = "Get a leg up\nA big leg\nA real gem\n"
  expect run_both_searches("egg eel", sayings) == printed([
    "Score  Shop name      Saying",
    "   77  Get An Egg Up  Get a leg up",
    "   77  A Big Egg      A big leg",
    "   77  An Eel Gem     A real gem",
  ])
}

test "an article goes by the first sound, and not the first letter" with scenarios {
  sayings = "A tower of strength\nAn ooh and an aah\n"
  expect run_both_searches("hour yew --min-score 60", sayings) == printed([
    "Score  Shop name            Saying",
    "   77  A Yew And An Aah     An ooh and an aah",
    "   60  An Hour Of Strength  A tower of strength",
  ])
}

test "a wrong article is only mended before a pun that starts a word" with scenarios {
  sayings = "An heritage site\nA ordeal\nA oak tree\n"
  expect run_both_searches("hair eel oat", sayings) == printed([
    "Score  Shop name          Saying",
    "   84  A Hair-itage Site  An heritage site",
    "   72  An Oat Tree        A oak tree",
    "   71  A Ord-Eel          A ordeal",
  ])
}

test "an article keeps its case, and a new n is a small one" with scenarios {
  sayings = "GET A LEG UP\nAN EYE OPENER\n\"A leg to stand on\"\n"
  expect run_both_searches("egg rye", sayings) == printed([
    "Score  Shop name             Saying",
    "   77  GET An Egg UP         GET A LEG UP",
    "   77  A Rye OPENER          AN EYE OPENER",
    "   77  \"An Egg To Stand On\"  \"A leg to stand on\"",
  ])
}

test "an article is a whole word, with only white space after it" with scenarios {
  sayings = "Grade-A heel\nPlan A: heel\nA \"real\" gem\nSanta heel\n"
  expect run_both_searches("eel --per-word 4", sayings) == printed([
    "Score  Shop name    Saying",
    "   77  Grade-A Eel  Grade-A heel",
    "   77  Plan A: Eel  Plan A: heel",
    "   77  A \"Eel\" Gem  A \"real\" gem",
    "   77  Santa Eel    Santa heel",
  ])
}

test "a name that only moves an article's n isn't a pun" with scenarios {
  sayings = "An ice house\nA nice day\n"
  expect run_both_searches("nice ice --min-score 60", sayings) == no_puns()

  // The word keeps the best of its other places.
  expect run_both_searches("nice ice --min-score 50", sayings)
    == printed(["Score  Shop name    Saying", "   51  An Ice Nice  An ice house"])
}

test "each of two puns makes its own article agree" with scenarios {
  sayings = "An eye for an eye\nAn eye and a leg\n"
  expect run_both_searches("--double rye egg", sayings) == printed([
    "Score  Shop name         Saying",
    "   77  A Rye For A Rye   An eye for an eye",
    "   77  A Rye And An Egg  An eye and a leg",
  ])
}

test "one word replaces both \"time\" and \"times\", but not \"place\" and \"places\""
    with scenarios {
  sayings = "A place for places\nTime and times\n"
  expect run_both_searches("--double plaice thyme", sayings)
    == printed(["Score  Shop name         Saying", "   98  Thyme And Thymes  Time and times"])
}

test "--double is in the help, and goes with the other options" with scenarios {
  with_tool(() => {
    expect run_command("--help").stdout.contains("--double")
    expect run_command("--double --sounds -w words") == run_command("--sounds -w words")
    expect run_command("--double -w words -n {Int.max_value()}").stdout.contains("Knead Is Loaf")
    expect run_command("--double rye -s blank") == refused(2, "there are no sayings to search")
  })
}

test "the built-in stock has the baker's sign" with scenarios {
  with_tool(() => {
    expect run_command("knead").stdout.contains("  100  All You Knead Is Love  ")
    expect run_command("--trade baker -s sayings").stdout.contains("Loaf At First Sight")
  })
}

test "--sounds shows what was heard" with scenarios {
  with_tool(() => {
    expect run_command("--sounds -w words") == printed(["knead  n.ee.d", "loaf   l.oh.f"])
  })
}

test "each way to get no names says why" with scenarios {
  with_tool(() => {
    expect run_command("pumpernickel -s sayings") == no_puns()
    expect run_command("-w blank -s sayings")
      == refused(2, "give some words, or try --trade baker (see --help)")
    expect run_command("rye -s blank") == refused(2, "there are no sayings to search")
    expect run_command("rye -s x") == refused(2, "\"x\": no such file or folder")
    expect run_command("7up -s sayings")
      == refused(2, "can't sound out \"7up\": spell it with the letters a to z")
    write_file("latin1", [u8(0xe9)])
    expect run_command("rye -s latin1") == refused(2, "\"latin1\": it isn't UTF-8 text")
    for option in ["-n 0", "--per-word 0", "--min-score 101", "--sample"] {
      expect run_command("rye -s sayings {option}").exit_code == 2
    }
  })
}

test "a term with a word that makes no sound is refused for that" with scenarios {
  with_tool(() => {
    expect run_command("'vitamin h' -s -", input: "Flower power\n")
      == refused(2, "can't sound out \"vitamin h\": \"h\" has no sound")
  })
}

const heard_words: List<Text> = ["vitamin", "Café", "h's"]
const silent_words: List<Text> = ["h", "H", "hh", "h'H", "ĥ", "h\u{302}"]
const unreadable_words: List<Text> = ["7up", "h2", "smørrebrød", "寿司"]

test "a refusal names the first silent word, unless the term has another fault" (seed: u32)
    with scenarios {
  var rng = random.new(seed), term = ""
  all = heard_words + heard_words + silent_words + unreadable_words
  words = rng.sample(all, rng.between(1, 4))
  for word in words {
    term.add([" {word}", "-{word}", " ({word})", " '{word}'"][rng.below(4)])
  }

  term = copy term.trim()
  expected = if words.any(word => unreadable_words.has(word)) {
    refused(2, "can't sound out \"{term}\": spell it with the letters a to z")
  } else if words.first_where(word => silent_words.has(word)) is some(word) {
    refused(2, "can't sound out \"{term}\": \"{word}\" has no sound")
  } else {
    CommandResult {}
  }

  with_tool(() => {
    write_file("term", term)
    expect CommandResult { ..run_command("--sounds -w term"), stdout: "" } == expected
  })
}

test "a term with no words is told to use letters" with scenarios {
  with_tool(() => {
    expect run_command("'?!'")
      == refused(2, "can't sound out \"?!\": spell it with the letters a to z")
  })
}

// It's longer than one of the pieces that a file is read in.
fn long_file(last_line: Str) -> Text { "{" ".repeat(999)}\n".repeat(70) + last_line }

test "a long file is read to its end, and refused for the same faults" with scenarios {
  with_tool(() => {
    write_file("long", long_file("In need"))
    expect run_command("knead -s long").stdout.ends_with("  100  In Knead   In need\n")
    write_file("long", long_file(""))
    expect run_command("knead -s long") == refused(2, "there are no sayings to search")
    write_file("long", concat([long_file("In need"), [u8(0xe9)]]))
    expect run_command("knead -s long") == refused(2, "\"long\": it isn't UTF-8 text")
  })
}

test "a long file that's rewritten during a run isn't mixed with the old one" with scenarios {
  with_tool(() => {
    write_file("long", "need me\n" + long_file("need you"))
    operation = each(1..=12)
    (result, rewrite) = sim.pause_at_file_operation(
      operation,
      1m,
      () => run_command("knead -s long"),
      _ => write_file("long", "need it\n" + long_file("need them")),
    )

    if operation == 12 { expect rewrite is none }  // So no operation was left out.
    expect result.exit_code == 0
    expect result.stdout.contains("Knead Me") == result.stdout.contains("Knead You")
    expect result.stdout.contains("Knead It") == result.stdout.contains("Knead Them")
    expect result.stdout.lines().size == 3
  })
}

test "a reader that goes away ends the tool with 141" with scenarios {
  with_tool(() => {
    process = start_command("knead -s sayings")
    process.close_output()
    expect process.wait_for_exit(1m) == 141
  })
}
