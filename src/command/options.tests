// The options, and the help that lists them.
import server/scenarios { run_command }
import ../main { printed, with_tool }

test "options shorten the list" with scenarios {
  with_tool(() => {
    option = each("-n 1", "--per-word 1 --min-score 80")
    expect run_command("-w words -s sayings {option}") == printed([
      "Score  Shop name              Saying",
      "  100  All You Knead Is Love  All you need is love",
    ])
  })
}

test "any count can be asked for" with scenarios {
  with_tool(() => {
    expect run_command("knead -s sayings -n {Int.max_value()}").stdout.lines().size == 3
  })
}

test "any other option that's repeated keeps its last value" with scenarios {
  with_tool(() => {
    (first, last) = each(
      ("-n 1", "-n 2"),
      ("--per-word 2", "--per-word 1"),
      ("--min-score 0", "--min-score 90"),
      ("--double", "--double"),
    )

    expect run_command("-w words -s sayings {first} {last}")
      == run_command("-w words -s sayings {last}")
  })
}

test "a second file of sayings is refused" with scenarios {
  with_tool(() => {
    result = run_command("knead -s sayings {each("-s blank", "--sayings sayings", "-s -")}")
    expect result.exit_code == 2 and result.stdout == ""
    expect result.stderr.contains("--sayings")
  })
}

test "the help says just which options can be repeated" with scenarios {
  with_tool(() => {
    result = run_command(each("--help", "-h"))
    expect result.exit_code == 0 and result.stderr == ""
    repeatable = result.stdout.lines().filter(line => line.contains("repeated"))
    expect repeatable.map(line => line.trim().cut(',').0).join(" ") == "-w -t"
  })
}

test "--sounds shows what was heard" with scenarios {
  with_tool(() => {
    expect run_command("--sounds -w words") == printed(["knead  n.ee.d", "loaf   l.oh.f"])
  })
}

test "--sounds parts a term's words, and shows a repeated word once" with scenarios {
  with_tool(() => {
    expect run_command("--sounds knead 'cold brew' KNEAD loaf")
      == printed(["knead      n.ee.d", "cold brew  k.oh.l.d b.r.oo", "loaf       l.oh.f"])
  })
}
