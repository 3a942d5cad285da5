// Runs the real main, and the real C module, on a simulated machine. The tests in cases/ and
// report.tests share these helpers.
import server/scenarios { CommandResult, run_command, write_file }

pub fn with_tool(scene: fn()) { scenarios.run(main, autostart: false, scene: scene) }

// The answer is the same whether `input` is in a file or comes on standard input.
fn expect_answer(input: Str, answer: CommandResult) {
  with_tool(() => {
    write_file("yard.txt", input)
    expect run_command("yard.txt") == answer
    expect run_command("", input: input) == answer
  })
}

pub fn expect_report(input: Str, stdout: Str) { expect_answer(input, CommandResult { stdout }) }

pub fn expect_refusal(input: Str, message: Str) {
  expect_answer(input, CommandResult { exit_code: 1, stderr: "snow: {message}\n" })
}

// Skips the command, for a test that needs many reports or only a part of one.
pub fn report_on(input: Str) -> Text { report.write(yard_file.parse(input)) }

test "a missing file, a wrong option and help" with scenarios {
  with_tool(() => {
    expect run_command("x")
      == CommandResult { exit_code: 2, stderr: "snow: \"x\": no such file or folder\n" }
    expect run_command("--salt").exit_code == 2
    expect run_command("--help").stdout.contains("usage")
  })
}
