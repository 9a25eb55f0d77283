// How a name is spelled.
import server/scenarios
import ../main { printed, run_both_searches }

test "a plural is respelled, and other leftovers aren't" with scenarios {
  expect run_both_searches("fry puppy buoy", "Time flies\nTall poppies\nBoys will be boys\n")
    == printed([
      "Score  Shop name           Saying",
      "   95  Buoys Will Be Boys  Boys will be boys",
      "   86  Time Fries          Time flies",
      "   76  Tall Puppies        Tall poppies",
    ])

  expect run_both_searches(
    "leash leaf knife proof",
    "Autumn leaves\nThick as thieves\nNine lives\nRaise the roofs\n",
  )
    == printed([
      "Score  Shop name         Saying",
      "   76  Nine Knives       Nine lives",
      "   75  Thick As Leaves   Thick as thieves",
      "   71  Raise The Proofs  Raise the roofs",
      "   68  Autumn Leashes    Autumn leaves",
    ])

  expect run_both_searches(
    "plaice bangs brush tress",
    "Going places\nSecond chances\nTeenage crushes\nParty dresses\n",
  )
    == printed([
      "Score  Shop name        Saying",
      "   87  Going Plaices    Going places",
      "   79  Party Tresses    Party dresses",
      "   73  Teenage Brushes  Teenage crushes",
      "   66  Second Bangs     Second chances",
    ])

  expect run_both_searches(
    "tabby hair",
    "Babies' day out\nBaby's first step\nThere's no place like home\nA proud heritage\n",
  )
    == printed([
      "Score  Shop name                  Saying",
      "   85  Tabbies' Day Out           Babies' day out",
      "   85  Tabby's First Step         Baby's first step",
      "   84  A Proud Hair-itage         A proud heritage",
      "   80  Hair's No Place Like Home  There's no place like home",
    ])

  expect run_both_searches("fry", "TIME FLIES\n")
    == printed(["Score  Shop name   Saying", "   86  TIME Fries  TIME FLIES"])
}

test "a possessive leaves no stray e" with scenarios {
  expect run_both_searches(
    "plaice hoarse fudge",
    "The place's history\nStraight from the horse’s mouth\nTHE JUDGE'S DECISION\nThe places' future\n",
  )
    == printed([
      "Score  Shop name                         Saying",
      "   87  The Plaice's History              The place's history",
      "   87  Straight From The Hoarse’s Mouth  Straight from the horse’s mouth",
      "   87  The Plaices' Future               The places' future",
      "   67  THE Fudge'S DECISION              THE JUDGE'S DECISION",
    ])

  expect run_both_searches("--double quince crust", "The prince's trust\n") == printed([
    "Score  Shop name           Saying",
    "   80  The Quince's Crust  The prince's trust",
  ])
}

test "a word gets a capital after punctuation, even with no space" with scenarios {
  expect run_both_searches(
    "knead",
    "What I need—love\nNeed it/want it\nWe need...more\nYou need a well-made plan, don't you\n",
  )
    == printed([
      "Score  Shop name                              Saying",
      "  100  What I Knead—Love                      What I need—love",
      "  100  Knead It/Want It                       Need it/want it",
      "  100  We Knead...More                        We need...more",
      "  100  You Knead A Well-made Plan, Don't You  You need a well-made plan, don't you",
    ])
}
