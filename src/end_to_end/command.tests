// Runs the command on two files, and words what it should answer.
import server/scenarios { CommandResult, run_command, write_file }
import /src/plain/program as plain

pub fn run_on(board: Str, unit: Str) -> CommandResult {
  write_file("board", board)
  write_file("unit", unit)
  run_command("board unit")
}

fn run_plain(board: Str, unit: Str) -> CommandResult {
  (exit_code, text) = plain.run(board, unit)
  if exit_code == 2 { refused(text) } else { CommandResult { exit_code, stdout: text } }
}

pub fn expect_same_as_plain(board: Str, unit: Str) {
  expect run_on(board, unit) == run_plain(board, unit)
}

// Both the command and its plain version have to give this result.
pub fn expect_result(board: Str, unit: Str, expected: CommandResult) {
  expect run_on(board, unit) == expected
  expect run_plain(board, unit) == expected
}

pub fn reported(exit_code: u8, lines: [Str]) -> CommandResult {
  CommandResult { exit_code, stdout: "{lines.join("\n")}\n" }
}

pub fn stopped(reasons: [Str]) -> CommandResult {
  lines = reasons.map(reason => "chain     {reason}\n").join("")
  verdict = "STOPPED: the chips differ from the description, so no connection was tested"
  CommandResult { exit_code: 4, stdout: "{lines}{verdict}\n" }
}

pub fn refused(message: Str) -> CommandResult {
  CommandResult { exit_code: 2, stderr: "soldertest: {message}\n" }
}
