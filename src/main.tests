// These tests run the real main on a simulated machine.
import server/scenarios { CommandResult, run_command, write_file }

const small_board = """
  part wren 0x10a1 4
    io A B
    in C
    out D
  part heron 0x20b3 6
    io A B C D
  chip U1 wren
  chip U2 heron
  net DATA0 U1.A U2.A
  net DATA1 U1.B U2.B
  net CLOCK U2.C U1.C
  net READY U1.D U2.D
  """

fn with_tool(scene: fn()) { scenarios.run(main, autostart: false, scene) }

fn run_on(board: Str, unit: Str) -> CommandResult {
  write_file("board", board)
  write_file("unit", unit)
  run_command("board unit")
}

fn stopped(line: Str) -> CommandResult {
  verdict = "STOPPED: the chips differ from the description, so no connection was tested"
  CommandResult { exit_code: 4, stdout: "chain     {line}\n{verdict}\n" }
}

test "the wrong chips stop the test" with scenarios {
  with_tool(() => {
    expect run_on(small_board, "fit U2 wren")
      == stopped("U2: expected heron (0x000020b3), found wren (0x000010a1)")
    expect run_on(small_board, "missing U1")
      == stopped("U1: expected wren (0x000010a1), found no answer")
    expect run_on(small_board, "part kite 0x7 2\nin A\nextra kite")
      == stopped("after U2: expected the end of the chain, found another part (0x00000007)")
    expect run_on(small_board, "part fake 0x10a1 5\nio A B C D\nfit U1 fake")
      == stopped("U1: its instruction register doesn't have 4 bits")
    expect run_on(small_board, "part fake 0x10a1 4\nio A B C\nfit U1 fake")
      == stopped("U1: its pin register doesn't have 4 pins")
  })
}

fn refused(message: Str) -> CommandResult {
  CommandResult { exit_code: 2, stderr: "soldertest: {message}\n" }
}

test "a mistake in the input is reported with its file and line" with scenarios {
  with_tool(() => {
    expect run_on("", "") == refused("board: the board has no chips")
    expect run_on("\nchip U1 wren", "") == refused("board:2: there's no part wren")
    expect run_on(small_board, "open U3.A") == refused("unit:1: there's no pin U3.A")
    expect run_command("board other") == refused("other: no such file or folder")
    expect run_command("board").exit_code == 2
    expect run_command("--help").stdout.contains("usage")
  })
}
