// The messages and exit codes when there's no list to print.
import random
import server/scenarios { CommandResult, run_command, write_file }
import ../main { no_puns, refused, run_both_searches, with_tool }

test "each way to get no names says why" with scenarios {
  with_tool(() => {
    expect run_command("pumpernickel -s sayings") == no_puns()
    expect run_command("-w blank -s sayings")
      == refused(2, "give some words, or try --trade baker (see --help)")
    expect run_command("rye -s blank") == refused(2, "there are no sayings to search")
    expect run_command("rye -s x") == refused(2, "\"x\": no such file or folder")
    expect run_command("7up -s sayings")
      == refused(2, "can't sound out \"7up\": spell it with the letters a to z")
    write_file("latin1", [u8(0xe9)])
    expect run_command("rye -s latin1") == refused(2, "\"latin1\": it isn't UTF-8 text")
    for option in ["-n 0", "--per-word 0", "--min-score 101", "--sample"] {
      expect run_command("rye -s sayings {option}").exit_code == 2
    }
  })
}

test "a term with a word that makes no sound is refused for that" with scenarios {
  with_tool(() => {
    expect run_command("'vitamin h' -s -", input: "Flower power\n")
      == refused(2, "can't sound out \"vitamin h\": \"h\" has no sound")
  })
}

const heard_words: List<Text> = ["vitamin", "Café", "h's"]
const silent_words: List<Text> = ["h", "H", "hh", "h'H", "ĥ", "h\u{302}"]
const unreadable_words: List<Text> = ["7up", "h2", "smørrebrød", "寿司"]

test "a refusal names the first silent word, unless the term has another fault" (seed: u32)
    with scenarios {
  var rng = random.new(seed), term = ""
  all = heard_words + heard_words + silent_words + unreadable_words
  words = rng.sample(all, rng.between(1, 4))
  for word in words {
    term.add([" {word}", "-{word}", " ({word})", " '{word}'"][rng.below(4)])
  }

  term = copy term.trim()
  expected = if words.any(word => unreadable_words.has(word)) {
    refused(2, "can't sound out \"{term}\": spell it with the letters a to z")
  } else if words.first_where(word => silent_words.has(word)) is some(word) {
    refused(2, "can't sound out \"{term}\": \"{word}\" has no sound")
  } else {
    CommandResult {}
  }

  with_tool(() => {
    write_file("term", term)
    expect CommandResult { ..run_command("--sounds -w term"), stdout: "" } == expected
  })
}

test "a term with no words is told to use letters" with scenarios {
  with_tool(() => {
    expect run_command("'?!'")
      == refused(2, "can't sound out \"?!\": spell it with the letters a to z")
  })
}

test "a digit in a term is the reason that's given, and not its silent word" with scenarios {
  expect run_both_searches("flour '7up h'", "Flower power\n")
    == refused(2, "can't sound out \"7up h\": spell it with the letters a to z")
}

test "blank lines that are piped in aren't sayings" with scenarios {
  expect run_both_searches("flour", " \n\n") == refused(2, "there are no sayings to search")
}
