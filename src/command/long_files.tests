// Files of sayings that are read in pieces.
import sim
import server/scenarios { run_command, write_file }
import ../main { refused, with_tool }

// It's longer than one of the pieces that a file is read in.
fn long_file(last_line: Str) -> Text { "{" ".repeat(999)}\n".repeat(70) + last_line }

test "a long file is read to its end, and refused for the same faults" with scenarios {
  with_tool(() => {
    write_file("long", long_file("In need"))
    expect run_command("knead -s long").stdout.ends_with("  100  In Knead   In need\n")
    write_file("long", long_file(""))
    expect run_command("knead -s long") == refused(2, "there are no sayings to search")
    write_file("long", concat([long_file("In need"), [u8(0xe9)]]))
    expect run_command("knead -s long") == refused(2, "\"long\": it isn't UTF-8 text")
  })
}

test "a long file that's rewritten during a run isn't mixed with the old one" with scenarios {
  with_tool(() => {
    write_file("long", "need me\n" + long_file("need you"))
    operation = each(1..=12)
    (result, rewrite) = sim.pause_at_file_operation(
      operation,
      1m,
      () => run_command("knead -s long"),
      _ => write_file("long", "need it\n" + long_file("need them")),
    )

    if operation == 12 { expect rewrite is none }  // So no operation was left out.
    expect result.exit_code == 0
    expect result.stdout.contains("Knead Me") == result.stdout.contains("Knead You")
    expect result.stdout.contains("Knead It") == result.stdout.contains("Knead Them")
    expect result.stdout.lines().size == 3
  })
}
