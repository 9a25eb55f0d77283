// The table that's printed.
import server/scenarios { run_command, start_command, write_file }
import ../main { printed, run_both_searches, with_tool }

test "names are ranked, each beside its saying" with scenarios {
  with_tool(() => {
    expect run_command("-w words -s sayings") == printed([
      "Score  Shop name              Saying",
      "  100  All You Knead Is Love  All you need is love",
      "  100  In Knead               In need",
      "   77  Loaf At First Sight    Love at first sight",
    ])
  })
}

test "a tab is printed as a space" with scenarios {
  with_tool(() => {
    expect run_command("flour -s -", input: "1\tFlower power")
      == printed(["Score  Shop name      Saying", "  100  1 Flour Power  1 Flower power"])
  })
}

test "no kind of blank is printed as a broken character, in either table" with scenarios {
  blanks = List
    .filled_by(0x3001, code => Char.of(u32(code)) else panic("it's no surrogate"))
    .filter(c => c.is_space() and c is not '\n' | '\r')
  with_tool(() => {
    for blank in blanks {
      write_file("term", "ice{blank}cream")
      for options in ["-s -", "--sounds"] {
        result = run_command("-w term {options}", input: "so{blank}I scream")
        expect result.exit_code == 0
        expect not result.stdout.contains("\u{fffd}")
      }
    }
  })
}

test "a reader that goes away ends the tool with 141" with scenarios {
  with_tool(() => {
    process = start_command("knead -s sayings")
    process.close_output()
    expect process.wait_for_exit(1m) == 141
  })
}

test "sayings that differ only in a number count as one, and a name comes once" with scenarios {
  sayings = "7 deadly sins\n9 deadly sins\nMy soul\nMy sol\n"
  expect run_both_searches("fin sole", sayings) == printed([
    "Score  Shop name      Saying",
    "  100  My Sole        My soul",
    "   82  7 Deadly Fins  7 deadly sins",
  ])
}
