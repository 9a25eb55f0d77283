// What the tests in command/ share. They run the real main on a simulated machine.
import server/scenarios { CommandResult, run_command }

pub fn with_tool(scene: fn()) {
  scenarios.run(
    main,
    autostart: false,
    files: [
      ("words", "\u{feff}knead, loaf\r\n\r\nKnead\n"),
      ("sayings", "\u{feff}All you need is love\r\n\r\n  Love at first sight \nIn need\n"),
      ("blank", " \n"),
    ],
    scene,
  )
}

pub fn printed(lines: [Str]) -> CommandResult { CommandResult { stdout: lines.join("\n") + "\n" } }

pub fn refused(exit_code: u8, message: Str) -> CommandResult {
  CommandResult { exit_code, stderr: "punshop: {message}\n" }
}

pub fn no_puns() -> CommandResult {
  refused(1, "no puns found: try more words, or a lower --min-score")
}

// Pipes the sayings to the fast search and to the plain one, which have to give the same result.
pub fn run_both_searches(arguments: Str, sayings: Str) -> CommandResult {
  var result = CommandResult {}
  with_tool(() => {
    result = run_command("{arguments} -s -", input: sayings)
    expect run_command("{arguments} --plain -s -", input: sayings) == result
  })

  result
}
