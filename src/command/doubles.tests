// Names with two puns.
import server/scenarios { run_command }
import ../main { no_puns, printed, refused, run_both_searches, with_tool }

test "--double lists only names with two puns" with scenarios {
  sayings = "Flower power\nAll you need is love\n"
  expect run_both_searches("--double knead loaf flour", sayings) == printed([
    "Score  Shop name              Saying",
    "   88  All You Knead Is Loaf  All you need is love",
  ])
}

test "a perfect pun can't carry a poor one" with scenarios {
  sayings = "All you need is love\n"
  expect run_both_searches("--double knead loaf --min-score 78", sayings) == no_puns()
}

test "a word is only used twice for the same letters, and never three times" with scenarios {
  sayings = "A fine line\nTo be or not to be\nTime after time after time\n"
  expect run_both_searches("--double thyme vine bee --per-word 1", sayings) == printed([
    "Score  Shop name                     Saying",
    "  100  Thyme After Thyme After Time  Time after time after time",
    "  100  To Bee Or Not To Bee          To be or not to be",
  ])
}

test "one word replaces both \"time\" and \"times\", but not \"place\" and \"places\""
    with scenarios {
  sayings = "A place for places\nTime and times\n"
  expect run_both_searches("--double plaice thyme", sayings)
    == printed(["Score  Shop name         Saying", "   98  Thyme And Thymes  Time and times"])
}

test "two puns don't share a word of the saying" with scenarios {
  sayings = "Bedtime\nTime for bed\n"
  expect run_both_searches("--double bread thyme", sayings)
    == printed(["Score  Shop name        Saying", "   92  Thyme For Bread  Time for bed"])
}

test "each of two puns keeps its plural and its hyphens" with scenarios {
  sayings = "The main heritage\nTime flies\n"
  expect run_both_searches("--double thyme fry hair mane", sayings) == printed([
    "Score  Shop name            Saying",
    "   93  Thyme Fries          Time flies",
    "   92  The Mane Hair-itage  The main heritage",
  ])
}

test "each of two puns makes its own article agree" with scenarios {
  sayings = "An eye for an eye\nAn eye and a leg\n"
  expect run_both_searches("--double rye egg", sayings) == printed([
    "Score  Shop name         Saying",
    "   77  A Rye For A Rye   An eye for an eye",
    "   77  A Rye And An Egg  An eye and a leg",
  ])
}

test "a double name counts once toward each of its words' shares" with scenarios {
  sayings = "Time after time\nSo be on time\nYou be you\n"
  expect run_both_searches("--double bee yew thyme sow --per-word 1", sayings) == printed([
    "Score  Shop name          Saying",
    "  100  Thyme After Thyme  Time after time",
    "  100  Sow Bee On Time    So be on time",
    "  100  Yew Be Yew         You be you",
  ])
}

test "the usual share is twice as large with --double" with scenarios {
  sayings = "Be on time\nTime for you\nTime to be going\nYou have time\n"
  expect run_both_searches("--double thyme bee yew -n 4", sayings) == printed([
    "Score  Shop name           Saying",
    "  100  Bee On Thyme        Be on time",
    "  100  Thyme For Yew       Time for you",
    "  100  Thyme To Bee Going  Time to be going",
  ])
}

test "--double is in the help, and goes with the other options" with scenarios {
  with_tool(() => {
    expect run_command("--help").stdout.contains("--double")
    expect run_command("--double --sounds -w words") == run_command("--sounds -w words")
    expect run_command("--double -w words -n {Int.max_value()}").stdout.contains("Knead Is Loaf")
    expect run_command("--double rye -s blank") == refused(2, "there are no sayings to search")
  })
}

test "two puns that together give the saying back aren't a pair" with scenarios {
  expect run_both_searches("--double sow hole", "So whole\nSo very whole\n")
    == printed(["Score  Shop name      Saying", "  100  Sow Very Hole  So very whole"])
}
