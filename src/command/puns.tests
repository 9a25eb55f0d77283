// What counts as a pun.
import server/scenarios
import ../main { no_puns, printed, run_both_searches }

test "a plural that only spells the saying isn't a pun" with scenarios {
  expect run_both_searches("berry", "Wild strawberries\n") == no_puns()

  expect run_both_searches("berry", "Strawberries for Harry\n") == printed([
    "Score  Shop name               Saying",
    "   77  Strawberries For Berry  Strawberries for Harry",
  ])
}

test "a word or a term with another ending isn't a pun on itself" with scenarios {
  expect run_both_searches(
    "tie agreed seed 'iced coffee' 'cup of tea'",
    "Tying the knot\nAgree to differ\nIce coffee\nCups of tea\nSee you\nIced toffee\n",
  )
    == printed([
      "Score  Shop name    Saying",
      "   80  Iced Coffee  Iced toffee",
      "   68  Seed You     See you",
    ])

  expect run_both_searches("--double tie thyme", "Tying the knot in time\n") == no_puns()
}

test "a pun doesn't swallow a single quotation mark" with scenarios {
  expect run_both_searches(
    "'ice cream' icing knead --per-word 5",
    "There's no ‘I’ in team\n'I' scream for you\nI 'scream' at you\n'I scream' with joy\n'Need' is all\n",
  )
    == printed([
      "Score  Shop name             Saying",
      "  100  'Knead' Is All        'Need' is all",
      "   90  'Ice Cream' With Joy  'I scream' with joy",
    ])

  expect run_both_searches("--double 'ice cream' yew", "I 'scream' for you\n") == no_puns()
}

test "without --double a name has one pun, and only whole words are the word itself"
    with scenarios {
  sayings = "Time after time\nWild strawberries\n"
  expect run_both_searches("thyme berry --min-score 63", sayings) == printed([
    "Score  Shop name         Saying",
    "  100  Thyme After Time  Time after time",
    "   63  Wild Straw-Berry  Wild strawberries",
  ])
}

test "a term is itself where its words are joined, but the next word isn't an ending"
    with scenarios {
  expect run_both_searches("'ice cream' passer-by", "Ice scream\nPassersby\nIced cream\n")
    == printed(["Score  Shop name  Saying", "   77  Ice Cream  Ice scream"])
}
