// How "a" and "an" agree with a pun.
import server/scenarios
import ../main { no_puns, printed, run_both_searches }

test "\"a\" and \"an\" agree with the word" with scenarios {
  sayings = "An eye for an eye\n"
  expect run_both_searches("rye", sayings)
    == printed(["Score  Shop name         Saying", "   77  A Rye For An Eye  An eye for an eye"])
}

test "only the article straight before a pun changes" with scenarios {
  sayings = "Get a leg up\nA big leg\nA real gem\n"
  expect run_both_searches("egg eel", sayings) == printed([
    "Score  Shop name      Saying",
    "   77  Get An Egg Up  Get a leg up",
    "   77  A Big Egg      A big leg",
    "   77  An Eel Gem     A real gem",
  ])
}

test "an article goes by the first sound, and not the first letter" with scenarios {
  sayings = "A tower of strength\nAn ooh and an aah\n"
  expect run_both_searches("hour yew --min-score 60", sayings) == printed([
    "Score  Shop name            Saying",
    "   77  A Yew And An Aah     An ooh and an aah",
    "   60  An Hour Of Strength  A tower of strength",
  ])
}

test "a wrong article is only mended before a pun that starts a word" with scenarios {
  sayings = "An heritage site\nA ordeal\nA oak tree\n"
  expect run_both_searches("hair eel oat", sayings) == printed([
    "Score  Shop name          Saying",
    "   84  A Hair-itage Site  An heritage site",
    "   72  An Oat Tree        A oak tree",
    "   71  A Ord-Eel          A ordeal",
  ])
}

test "an article keeps its case, and a new n is a small one" with scenarios {
  sayings = "GET A LEG UP\nAN EYE OPENER\n\"A leg to stand on\"\n"
  expect run_both_searches("egg rye", sayings) == printed([
    "Score  Shop name             Saying",
    "   77  GET An Egg UP         GET A LEG UP",
    "   77  A Rye OPENER          AN EYE OPENER",
    "   77  \"An Egg To Stand On\"  \"A leg to stand on\"",
  ])
}

test "an article is a whole word, with only white space after it" with scenarios {
  sayings = "Grade-A heel\nPlan A: heel\nA \"real\" gem\nSanta heel\n"
  expect run_both_searches("eel --per-word 4", sayings) == printed([
    "Score  Shop name    Saying",
    "   77  Grade-A Eel  Grade-A heel",
    "   77  Plan A: Eel  Plan A: heel",
    "   77  A \"Eel\" Gem  A \"real\" gem",
    "   77  Santa Eel    Santa heel",
  ])
}

test "a name that only moves an article's n isn't a pun" with scenarios {
  sayings = "An ice house\nA nice day\n"
  expect run_both_searches("nice ice --min-score 60", sayings) == no_puns()

  // The word keeps the best of its other places.
  expect run_both_searches("nice ice --min-score 50", sayings)
    == printed(["Score  Shop name    Saying", "   51  An Ice Nice  An ice house"])
}

test "an article doesn't give or take an n to spell the saying again" with scenarios {
  expect run_both_searches("nice ocean", "An ice house\nA notion\n") == no_puns()
}
