// These tests run the real main on a simulated machine.
import random
import server/scenarios { CommandResult, run_command, start_command, write_file }
import ./plain/program as plain
import ./samples

const small_board = """
  part wren 0x10a1 4
    io A B
    in C
    out D
  part heron 0x20b3 6
    io A B C D
  chip U1 wren
  chip U2 heron
  net DATA0 U1.A U2.A
  net DATA1 U1.B U2.B
  net CLOCK U2.C U1.C
  net READY U1.D U2.D
  """

fn with_tool(scene: fn()) { scenarios.run(main, autostart: false, scene) }

fn run_on(board: Str, unit: Str) -> CommandResult {
  write_file("board", board)
  write_file("unit", unit)
  run_command("board unit")
}

fn expect_same_as_plain(board: Str, unit: Str) {
  expect run_on(board, unit) == run_plain(board, unit)
}

// Both the command and its plain version have to give this result.
fn expect_result(board: Str, unit: Str, expected: CommandResult) {
  expect run_on(board, unit) == expected
  expect run_plain(board, unit) == expected
}

fn run_plain(board: Str, unit: Str) -> CommandResult {
  (exit_code, text) = plain.run(board, unit)
  if exit_code == 2 { refused(text) } else { CommandResult { exit_code, stdout: text } }
}

fn reported(exit_code: u8, lines: [Str]) -> CommandResult {
  CommandResult { exit_code, stdout: "{lines.join("\n")}\n" }
}

fn stopped(reasons: [Str]) -> CommandResult {
  lines = reasons.map(reason => "chain     {reason}\n").join("")
  verdict = "STOPPED: the chips differ from the description, so no connection was tested"
  CommandResult { exit_code: 4, stdout: "{lines}{verdict}\n" }
}

fn refused(message: Str) -> CommandResult {
  CommandResult { exit_code: 2, stderr: "soldertest: {message}\n" }
}

test "a flawless unit passes" with scenarios {
  with_tool(() => {
    expect_result(small_board, "", reported(0, [
      "chain     2 chips, as described",
      "patterns  4 counting, 0 to follow up",
      "PASS: 4 connections, 4 passed, 0 failed, 0 untested",
    ]))
  })
}

test "faults are printed by pin, together if they can't be told apart" with scenarios {
  with_tool(() => {
    expect_result(small_board, "bridge U1.A U1.B\nopen U1.B U1.C", reported(1, [
      "chain     2 chips, as described",
      "patterns  4 counting, 0 to follow up",
      "bridge    U1.A U2.A on DATA0 with U1.B U2.B on DATA1",
      "open      U1.B on DATA1",
      "open      one or more of U2.C U1.C on CLOCK",
      "FAIL: 4 connections, 1 passed, 3 failed, 0 untested",
    ]))

    expect_result(small_board, "bridge U1.D ground", reported(1, [
      "chain     2 chips, as described",
      "patterns  4 counting, 0 to follow up",
      "bridge    ground with U1.D U2.D on READY",
      "untested  U1.D on READY: hidden by the bridge to a rail",
      "FAIL: 4 connections, 3 passed, 1 failed, 0 untested",
    ]))
  })
}

test "a silent one-way net may be open or held high" with scenarios {
  board = small_board.replace("U2.C U1.C", "U1.D U1.C").replace("U1.D U2.D", "U2.C U2.D")
  with_tool(() => {
    for unit in ["bridge U1.C power", "open U1.C", "open U1.D"] {
      expect_result(board, unit, reported(1, [
        "chain     2 chips, as described",
        "patterns  4 counting, 0 to follow up",
        "open      one or more of U1.D U1.C on CLOCK, or else CLOCK is bridged to power",
        "FAIL: 4 connections, 3 passed, 1 failed, 0 untested",
      ]))
    }
  })
}

test "a board with an untestable connection doesn't pass" with scenarios {
  with_tool(() => {
    expect_result("passive J1\n{small_board} J1.7", "open J1.7", reported(3, [
      "chain     2 chips, as described",
      "patterns  4 counting, 0 to follow up",
      "untested  J1.7 on READY: no test register",
      "INCOMPLETE: 4 connections, 3 passed, 0 failed, 1 untested",
    ]))
  })
}

test "a bridge between spare pins fails the board" with scenarios {
  board = small_board.trim_suffix("net READY U1.D U2.D")
  with_tool(() => {
    expect_result(board, "bridge U1.D U2.D", reported(1, [
      "chain     2 chips, as described",
      "patterns  6 counting, 1 to follow up",
      "bridge    U1.D (spare) with U2.D (spare)",
      "FAIL: 3 connections, 3 passed, 0 failed, 0 untested",
    ]))
  })
}

test "the wrong chips stop the test" with scenarios {
  with_tool(() => {
    expect_result(small_board, "fit U2 wren", stopped([
      "U2: expected heron (0x000020b3), found wren (0x000010a1)",
    ]))
    expect_result(small_board, "missing U1", stopped([
      "U1: expected wren (0x000010a1), found no answer",
      "U1 is missing, or else power is bridged to ground",
    ]))
    expect_result(small_board, "part kite 0x7 2\nin A\nextra kite", stopped([
      "after U2: expected the end of the chain, found another part (0x00000007)",
    ]))
    expect_result(small_board, "part fake 0x10a1 5\nio A B C D\nfit U1 fake", stopped([
      "U1: its instruction register doesn't have 4 bits",
    ]))
    expect_result(small_board, "part fake 0x10a1 4\nio A B C\nfit U1 fake", stopped([
      "U1: its pin register doesn't have 4 pins",
    ]))
  })
}

test "a mistake in the input is reported with its file and line" with scenarios {
  with_tool(() => {
    expect_result("", "", refused("board: the board has no chips"))
    expect_result("\nchip U1 wren", "", refused("board:2: there's no part wren"))
    expect_result(small_board, "open U3.A", refused("unit:1: there's no pin U3.A"))
    expect run_command("board other") == refused("other: no such file or folder")
    expect run_command("board").exit_code == 2
    expect run_command("--help").stdout.contains("usage")
  })
}

test "a net can't be named for a pin that's declared later" with scenarios {
  head = "part p 0x1 2\nio A\nchip U1 p\nchip U2 p\n"
  with_tool(() => {
    expect_result(
      head + "net U3.A U1.A U2.A\nchip U3 p",
      "open U3.A",
      refused("board:5: U3.A is a pin, so it can't name a net"),
    )
    expect_result(
      head + "net J1.1 U1.A U2.A\npassive J1",
      "",
      refused("board:5: J1.1 is a pin, so it can't name a net"),
    )
  })
}

test "a no-break space doesn't hide a pin in the word before it" with scenarios {
  head = "part p 0x1 2\nio A B C\nchip U p\npassive J\n"
  with_tool(() => {
    for line in ["net X\u{a0}U.A U.B U.C", "net X J.1\u{a0}U.A U.B U.C"] {
      expect_result(head + line, "open U.A", refused("board:5: a space isn't ASCII"))
    }
  })
}

const unwired_board = "part p 0x1001 4\nio A B\nchip U1 p\nchip U2 p\n"

test "a board with no connections is refused, whatever its unit is like" with scenarios {
  with_tool(() => {
    for rest in ["", "passive J1\nground\npower\n", "# net X U1.A U2.A\n"] {
      for unit in ["open U1.A\n", "", "missing U1\n", "open U3.A\n"] {
        expect_result(unwired_board + rest, unit, refused("board: the board has no connections"))
      }
    }

    expect run_command("board other") == refused("board: the board has no connections")
    expect_result(unwired_board + "net X", "", refused("board:5: expected: net NAME PIN..."))
    expect_result("passive J1\nground", "", refused("board: the board has no chips"))
  })
}

test "one connection is enough, even if it can't be tested" with scenarios {
  head = unwired_board + "passive J1\n"
  with_tool(() => {
    expect_result(head + "ground J1.1\n", "", reported(3, [
      "chain     2 chips, as described",
      "patterns  4 counting, 0 to follow up",
      "untested  J1.1 on ground: no test register",
      "INCOMPLETE: 1 connection, 0 passed, 0 failed, 1 untested",
    ]))

    for line in ["power J1.1", "power U1.A", "net X J1.1", "net X U1.A"] {
      expect run_on(head + line, "").stdout.contains("\nINCOMPLETE: 1 connection,")
    }

    for line in ["ground U1.A", "net X U1.A U2.A"] {
      expect run_on(head + line, "").stdout.contains("\nPASS: 1 connection,")
    }
  })
}

fn bad_ending(place: Str) -> CommandResult { refused("{place}: a line must end with LF or CR LF") }

test "a comment doesn't hide the next statement" with scenarios {
  net = unwired_board + "net X U1.A U2.A"
  with_tool(() => {
    for ending in samples.bad_endings {
      expect_result("{net} # data{ending}net Y U1.B U2.B\n", "open U1.B\n", bad_ending("board:5"))
      expect_result(
        "{net}\nnet Y U1.B U2.B\n",
        "\r\n# from the oven{ending}open U1.B\n",
        bad_ending("unit:2"),
      )
    }
  })
}

test "a bad ending is refused at a file's very end" with scenarios {
  board = unwired_board + "net X U1.A U2.A\nnet Y U1.B U2.B"
  with_tool(() => {
    for ending in samples.bad_endings {
      expect_result(board + ending, "", bad_ending("board:6"))
      expect_result(board, ending, bad_ending("unit:1"))
    }
  })
}

test "a bad ending is refused on its own line, wherever it is in either file" (seed: u64) {
  var rng = random.new(seed)
  sample = samples.sample(edit rng, 8)
  message = "a line must end with LF or CR LF"
  samples.each_bad_ending(edit rng, sample.board, (text, line) => {
    expect boards.parse(text) fails Invalid { line, message }
  })

  board = boards.parse(sample.board)
  samples.each_bad_ending(edit rng, "# from the oven\r\n{sample.unit}", (text, line) => {
    expect units.parse(board, text) fails Invalid { line, message }
  })
}

test "a bad ending comes after an earlier line's mistake, and before any other" with scenarios {
  with_tool(() => {
    expect_result("wire\n\r", "", refused("board:1: a board has no statement wire"))
    for line in ["wire \r ", "part \u{1b} \u{a0} # \r\r\nwire", "\r"] {
      expect_result(line, "", bad_ending("board:1"))
      expect_result(unwired_board + line, "\r", bad_ending("board:5"))
      expect_result(small_board, line, bad_ending("unit:1"))
    }
  })
}

test "LF and CR LF may be mixed, and a comment may hold any other text" with scenarios {
  with_tool(() => {
    for comment in ["10\u{a0}kΩ", samples.odd_comment] {
      board = "{unwired_board}net X U1.A U2.A\r\nnet Y U1.B U2.B # {comment}\r\n"
      expect_result(board, "# from the oven\r\nopen U1.B", reported(1, [
        "chain     2 chips, as described",
        "patterns  2 counting, 1 to follow up",
        "open      one or more of U1.B U2.B on Y",
        "FAIL: 2 connections, 1 passed, 1 failed, 0 untested",
      ]))
    }
  })
}

test "a report that can't be written is an error, and not a pass" with scenarios {
  with_tool(() => {
    write_file("board", small_board)
    write_file("unit", "")
    process = start_command("board unit")
    process.close_output()
    expect process.wait_for_exit(1m) == 5
  })
}

// Changes one byte of a valid input, or cuts the input off there.
fn damaged(text: Str, position: u16, new_byte: u8?) -> Text {
  var bytes = copy text.bytes
  index = Int(position) % bytes.size
  if new_byte is some(byte) { bytes[index] = byte } else { bytes.truncate(index) }
  bytes.utf8_lossy()
}

test "damaged input is refused or tested, and never panics" (
  position: u16,
  new_byte: u8?,
  is_in_board: Bool,
) {
  faults = "part twin 0x10a1 4\nout A\nin B\nio C D\nfit U1 twin\nopen U2.A\nbridge U1.B power"
  board_text = if is_in_board { damaged(small_board, position, new_byte) } else { small_board }
  unit_text = if is_in_board { faults } else { damaged(faults, position, new_byte) }
  board = boards.parse(board_text) catch _ { return }
  unit = units.parse(board, unit_text) catch _ { return }
  (text, exit) = test_unit(board, unit)
  expect text.contains("\nPASS") == (exit == :passed)
}

const example_board: [u8] = embed "../examples/logger.board"
const example_unit: [u8] = embed "../examples/faulty.unit"
const held_example_board: [u8] = embed "../examples/held.board"
const held_example_unit: [u8] = embed "../examples/held.unit"
const readme: [u8] = embed "../README.md"

test "the README shows what its example prints" with scenarios {
  (board, unit) = each((example_board, example_unit), (held_example_board, held_example_unit))
  with_tool(() => {
    result = run_on(board.utf8_lossy(), unit.utf8_lossy())
    shown = result.stdout.trim_end().replace("\n", "\n    ")
    expect result.exit_code == 1 and readme.contains("prints\n\n    {shown}\n\n")
  })
}

test "the README shows what a good unit prints with waivers" with scenarios {
  waiver = "waive SERIAL power"
  with_tool(() => {
    result = run_on(example_board.utf8_lossy() + waiver, "")
    shown = result.stdout.trim_end().replace("\n", "\n    ")
    expect result.exit_code == 0 and readme.contains("\n\n    {waiver}\n\n")
    expect readme.contains("prints\n\n    {shown}\n\n")
  })
}

test "the example's reports are the plain version's" with scenarios {
  with_tool(() => {
    for unit in ["", example_unit.utf8_lossy(), "fit U2 pipit"] {
      expect_same_as_plain(example_board.utf8_lossy(), unit)
    }
  })
}

test "random boards get the plain version's reports" (seed: u64) with scenarios {
  var rng = random.new(seed)
  sample = samples.sample(edit rng, [4, 32, 300][rng.below(3)])
  with_tool(() => expect_same_as_plain(sample.board, sample.unit))
}

test "a mistake gets the plain version's complaint" (seed: u64) with scenarios {
  var rng = random.new(seed)
  sample = samples.sample(edit rng, 12)
  with_tool(() => {
    for _ in 0..4 {
      expect_same_as_plain(samples.spoil(edit rng, sample.board), "")
    }

    expect_same_as_plain(sample.board, samples.spoil(edit rng, sample.unit))
  })
}

// Over 32,768 drivers take two batches, and a description this long is read in windows.
test "a large board gets the plain version's report" with scenarios {
  set_time_limit(120s)
  var rng = random.new(1), board = "part p 0x1 4\n", unit = ""
  for pin in 0..1000 {
    board.add("{["io", "io", "io", "io", "in", "out"][rng.below(6)]} {pin}\n")
  }

  for chip in 0..52 { board.add("chip U{chip} p\n") }

  var labels = List.filled_by(52_000, pin => "U{pin / 1000}.{pin % 1000}")
  rng.shuffle(edit labels)
  for net, pins in labels[..15_000].chunks(3).list() { board.add("net N{net} {pins.join(" ")}\n") }
  for _ in 0..10 {
    unit.add("open {labels[rng.below(15_000)]}\n")
    unit.add("bridge {labels[rng.below(15_000)]} {labels[rng.below(labels.size)]}\n")
  }

  expect board.size > 128 * 1024
  with_tool(() => expect_same_as_plain(board, unit))
}

const held_board = """
  part cpu 0x1001 4
  io A B C CS EN
  out RST
  io PG
  part mem 0x1003 4
  io A B C
  in CS EN RST
  part dog 0x1005 4
  in CS
  io RST
  out WD
  chip U1 cpu
  chip U2 mem
  chip U3 dog
  passive X1
  net D0 U1.A U2.A
  net D1 U1.B U2.B
  net D2 U1.C U2.C
  net SELECT U1.CS U2.CS U3.CS
  net ENABLE U1.EN U2.EN
  net RESET U1.RST U2.RST U3.RST U3.WD
  net READY X1.3 U1.PG
  hold low U1.RST X1.3 U1.EN
  hold high U1.CS
  """

test "a good unit's held nets neither pass nor fail" with scenarios {
  with_tool(() => {
    expect_result(held_board, "", reported(3, [
      "chain     3 chips, as described",
      "patterns  4 counting, 0 to follow up",
      "untested  U1.CS U2.CS U3.CS on SELECT: held high",
      "untested  U1.EN on ENABLE: held low",
      "untested  U1.RST U3.WD on RESET: held low",
      "untested  X1.3 on READY: no test register",
      "INCOMPLETE: 7 connections, 3 passed, 0 failed, 4 untested",
    ]))
  })
}

test "a reader that misses its net's low level is open, alone or with the holder" with scenarios {
  with_tool(() => {
    expect_result(held_board, "open U3.RST\nopen U2.EN\nbridge U1.A U1.B", reported(1, [
      "chain     3 chips, as described",
      "patterns  4 counting, 1 to follow up",
      "bridge    U1.A U2.A on D0 with U1.B U2.B on D1",
      "open      one or more of U1.EN U2.EN on ENABLE",
      "open      U3.RST on RESET",
      "untested  U1.CS U2.CS U3.CS on SELECT: held high",
      "untested  U1.RST U3.WD on RESET: held low",
      "untested  X1.3 on READY: no test register",
      "FAIL: 7 connections, 1 passed, 4 failed, 2 untested",
    ]))

    expect_result(held_board, "open X1.3\nopen U1.RST\nbridge U2.EN power", reported(1, [
      "chain     3 chips, as described",
      "patterns  4 counting, 0 to follow up",
      "bridge    power with U1.EN U2.EN on ENABLE",
      "open      one or more of U1.RST U2.RST U3.RST on RESET, or else RESET is bridged to power",
      "open      one or more of U1.PG X1.3 on READY, or else READY is bridged to power",
      "untested  U1.CS U2.CS U3.CS on SELECT: held high",
      "untested  U2.EN on ENABLE: held low",
      "untested  U3.WD on RESET: held low",
      "FAIL: 7 connections, 3 passed, 3 failed, 1 untested",
    ]))
  })
}

test "a held net that follows another's driver is bridged to it" with scenarios {
  with_tool(() => {
    expect_result(held_board, "open U3.CS\nbridge U1.C U1.CS", reported(1, [
      "chain     3 chips, as described",
      "patterns  4 counting, 0 to follow up",
      "bridge    U1.C U2.C on D2 with U1.CS U2.CS U3.CS on SELECT",
      "open      U3.CS on SELECT",
      "untested  U1.EN on ENABLE: held low",
      "untested  U1.RST U3.WD on RESET: held low",
      "untested  X1.3 on READY: no test register",
      "FAIL: 7 connections, 2 passed, 2 failed, 3 untested",
    ]))

    expect_result(held_board, "open U1.RST\nbridge U2.RST U2.A", reported(1, [
      "chain     3 chips, as described",
      "patterns  4 counting, 0 to follow up",
      "bridge    U1.A U2.A on D0 with U1.RST U2.RST U3.RST U3.WD on RESET",
      "open      U1.RST on RESET",
      "untested  U1.CS U2.CS U3.CS on SELECT: held high",
      "untested  U1.EN on ENABLE: held low",
      "untested  U3.WD on RESET: held low",
      "untested  X1.3 on READY: no test register",
      "FAIL: 7 connections, 2 passed, 2 failed, 3 untested",
    ]))
  })
}

test "a passive holder that's named as open isn't also listed as untested" with scenarios {
  with_tool(() => {
    board = held_board.replace("READY X1.3", "READY X1.3 X1.4")
    expect_result(board, "open X1.3\nbridge X1.4 U1.A", reported(1, [
      "chain     3 chips, as described",
      "patterns  4 counting, 0 to follow up",
      "bridge    U1.A U2.A on D0 with U1.PG X1.3 X1.4 on READY",
      "open      X1.3 on READY",
      "untested  U1.CS U2.CS U3.CS on SELECT: held high",
      "untested  U1.EN on ENABLE: held low",
      "untested  U1.RST U3.WD on RESET: held low",
      "untested  X1.4 on READY: no test register",
      "FAIL: 7 connections, 2 passed, 2 failed, 3 untested",
    ]))
  })
}

test "a bad hold is refused on its line" with scenarios {
  with_tool(() => {
    expect_result(held_board + "\nhold low U3.WD\n", "", refused("board:25: RESET is already held"))
    expect_result(
      held_board.replace("high U1.CS", "high U2.CS"),
      "",
      refused("board:24: U2.CS can't drive, so it can't hold a net"),
    )
  })
}

test "a net that's low at rest may touch ground or any net that's held low" with scenarios {
  with_tool(() => {
    expect_result(held_board, "bridge U1.A U1.RST\nbridge U2.B ground", reported(1, [
      "chain     3 chips, as described",
      "patterns  4 counting, 0 to follow up",
      "bridge    U1.A U2.A on D0 with one or more of ground ENABLE RESET READY",
      "bridge    U1.B U2.B on D1 with one or more of ground ENABLE RESET READY",
      "untested  U1.CS U2.CS U3.CS on SELECT: held high",
      "untested  U1.EN on ENABLE: held low",
      "untested  U1.RST U3.WD on RESET: held low",
      "untested  X1.3 on READY: no test register",
      "FAIL: 7 connections, 1 passed, 5 failed, 1 untested",
    ]))

    board = held_board.replace("net D0 U1.A U2.A", "ground U2.A")
    unit = "bridge U1.B U1.C\nbridge U1.A X1.3\nbridge U1.CS ground\nopen U2.CS"
    expect_result(board, unit, reported(1, [
      "chain     3 chips, as described",
      "patterns  4 counting, 1 to follow up",
      "bridge    U1.CS U2.CS U3.CS on SELECT with one or more of ground ENABLE RESET READY",
      "bridge    U1.A (spare) with one or more of ground ENABLE RESET READY",
      "bridge    U1.B U2.B on D1 with U1.C U2.C on D2",
      "open      U2.CS on SELECT",
      "untested  U1.EN on ENABLE: held low",
      "untested  U1.RST U3.WD on RESET: held low",
      "untested  X1.3 on READY: no test register",
      "FAIL: 7 connections, 0 passed, 7 failed, 0 untested",
    ]))
  })
}

const two_parts = """
  part pU1 0x1001 2
  io A
  io B
  io C
  out D
  in E
  part pU2 0x1003 9
  io A
  io B
  in C
  in D
  in E
  chip U1 pU1
  chip U2 pU2
  """

// The lines after these start at number 22.
const board_with_gaps = """
  {two_parts}
  passive J1
  ground U1.E
  power U2.E
  net D0 U1.A U2.A
  net BUS U1.B U2.B U2.C J1.1
  net SERIAL U1.C J1.2
  net CLOCK U1.D U2.D
  """

test "a good unit passes just if all its gaps are waived" with scenarios {
  with_tool(() => {
    board = "{board_with_gaps}\nwaive SERIAL BUS # by X-ray\nwaive power\n"
    expect_result(board, "", reported(0, [
      "chain     2 chips, as described",
      "patterns  4 counting, 0 to follow up",
      "waived    U2.E on power: an open joint would read high too",
      "waived    J1.1 on BUS: no test register",
      "waived    U1.C on SERIAL: no other pin of the chain is connected",
      "waived    J1.2 on SERIAL: no test register",
      "PASS: 6 connections, 3 passed, 0 failed, 0 untested, 3 waived",
    ]))

    expect_result("{board_with_gaps}\nwaive BUS\n", "", reported(3, [
      "chain     2 chips, as described",
      "patterns  4 counting, 0 to follow up",
      "untested  U2.E on power: an open joint would read high too",
      "waived    J1.1 on BUS: no test register",
      "untested  U1.C on SERIAL: no other pin of the chain is connected",
      "untested  J1.2 on SERIAL: no test register",
      "INCOMPLETE: 6 connections, 3 passed, 0 failed, 2 untested, 1 waived",
    ]))
  })
}

test "a waiver doesn't hide an open joint that's found" with scenarios {
  with_tool(() => {
    expect_result("{board_with_gaps}\nwaive power BUS SERIAL\n", "open U2.C\n", reported(1, [
      "chain     2 chips, as described",
      "patterns  4 counting, 0 to follow up",
      "open      U2.C on BUS",
      "waived    U2.E on power: an open joint would read high too",
      "untested  J1.1 on BUS: no test register",
      "waived    U1.C on SERIAL: no other pin of the chain is connected",
      "waived    J1.2 on SERIAL: no test register",
      "FAIL: 6 connections, 3 passed, 1 failed, 0 untested, 2 waived",
    ]))
  })
}

test "a held net can be waived, but still fails if it may be bridged" with scenarios {
  board = """
    {two_parts}
    passive PS1
    net D0 U1.A U2.A
    net D1 U1.B U2.B
    net SELECT# U1.C U2.C
    net RESET# U1.D U2.D
    net GOOD# PS1.4 U1.E
    hold high U1.C
    hold low U1.D
    hold low PS1.4
    waive SELECT# RESET# GOOD#
    """

  with_tool(() => {
    expect_result(board, "", reported(0, [
      "chain     2 chips, as described",
      "patterns  2 counting, 0 to follow up",
      "waived    U1.C U2.C on SELECT#: held high",
      "waived    U1.D on RESET#: held low",
      "waived    PS1.4 on GOOD#: no test register",
      "PASS: 5 connections, 2 passed, 0 failed, 0 untested, 3 waived",
    ]))

    expect_result(board, "bridge U1.A U1.D\n", reported(1, [
      "chain     2 chips, as described",
      "patterns  2 counting, 0 to follow up",
      "bridge    U1.A U2.A on D0 with one or more of ground RESET# GOOD#",
      "waived    U1.C U2.C on SELECT#: held high",
      "untested  U1.D on RESET#: held low",
      "untested  PS1.4 on GOOD#: no test register",
      "FAIL: 5 connections, 1 passed, 3 failed, 0 untested, 1 waived",
    ]))
  })
}

test "a waiver that isn't needed only adds a count of 0" with scenarios {
  board = "{two_parts}\nnet D0 U1.A U2.A\nnet CLOCK U1.D U2.D\n"
  with_tool(() => {
    for waivers in ["waive D0 D0\nwaive ground\n", "waive power"] {
      expect_result(board + waivers, "", reported(0, [
        "chain     2 chips, as described",
        "patterns  6 counting, 0 to follow up",
        "PASS: 2 connections, 2 passed, 0 failed, 0 untested, 0 waived",
      ]))
    }
  })
}

test "a bad waiver is refused on its line" with scenarios {
  with_tool(() => {
    expect_result(
      "{board_with_gaps}\nwaive BUS J1.2\n",
      "",
      refused("board:22: there's no earlier net J1.2"),
    )

    expect_result(
      board_with_gaps.replace("net SERIAL", "waive SERIAL\nnet SERIAL"),
      "",
      refused("board:20: there's no earlier net SERIAL"),
    )
  })
}

test "a unit doesn't pass on waivers alone" with scenarios {
  board = unwired_board + "passive J1\nnet X U1.A U2.A J1.1\nwaive X ground power\n"
  with_tool(() => {
    expect_result(board, "", reported(3, [
      "chain     2 chips, as described",
      "patterns  4 counting, 0 to follow up",
      "waived    J1.1 on X: no test register",
      "INCOMPLETE: 1 connection, 0 passed, 0 failed, 0 untested, 1 waived",
    ]))

    expect run_on(board + "ground U1.B", "").stdout
      .ends_with("\nPASS: 2 connections, 1 passed, 0 failed, 0 untested, 1 waived\n")
    expect_result(
      unwired_board + "waive ground",
      "",
      refused("board: the board has no connections"),
    )
  })
}

// Returns a report's other lines, and its totals by their names.
fn split_totals(stdout: Str) -> (List<Text>, Map<Text, Int>) {
  var lines = stdout.lines().map(line => "{line}"), totals = Map<Text, Int>()
  last_line = lines.pop() else panic("a report has lines")
  words = last_line.replace(",", "").words().map(word => "{word}")
  for at, word in words {
    if word.to_int() is some(count) { totals[words[at + 1]] = count }
  }

  (lines, totals)
}

test "waivers change nothing but the gaps that they name" (seed: u64, is_good: Bool)
    with scenarios {
  var rng = random.new(seed)
  sample = samples.sample(edit rng, [4, 32][rng.below(2)])
  unit: Str = if is_good { "" } else { sample.unit }
  board = "{sample.board}\nwaive ground"
  waivers = board.lines().filter(line => line.words().first() == "waive")
  with_tool(() => {
    before = run_on(board.lines().filter(line => not waivers.has(line)).join("\n"), unit)
    after = run_on(board, unit)
    if before.exit_code == 4 {
      expect after == before
      return
    }

    (old_lines, old_totals) = split_totals(before.stdout)
    (lines, totals) = split_totals(after.stdout)
    expect lines.map(line => line.replace("waived   ", "untested ")) == old_lines
    expect totals["passed"] == old_totals["passed"] and totals["failed"] == old_totals["failed"]
    expect totals["untested"] + totals["waived"] == old_totals["untested"]
    for line in lines.filter(line => line.starts_with("waived")) {
      name = line.cut(':').0.words().last() else panic("a gap names its net")
      expect waivers.any(waiver => waiver.words().has(name))
    }

    is_signed_off = before.exit_code == 3 and totals["untested"] == 0 and totals["passed"] > 0
    expect after.exit_code == if is_signed_off { 0 } else { before.exit_code }
  })
}

// The lines after these start at number 7.
const one_net = "part p 0x1001 4\nio A B C\nchip U1 p\nchip U2 p\npassive J1\nnet X U1.A U2.A\n"

test "a net's name can't swallow a chip's pin" with scenarios {
  with_tool(() => {
    for name in ["DATA0U1.B", "DATA0,U1.B", "DATA0\u{200b}U1.B", "DATA0,U3.A,"] {
      expect_result(
        "{one_net}net {name} U2.B U2.C\nchip U3 p\n",
        "open U1.B U3.A\n",
        refused("board:7: the name {name} has a pin in it"),
      )
    }
  })
}

test "a net's name may have other dots" with scenarios {
  nets = "net VCC3.3 U1.B U2.B C3.1 # 10 µF\tby U1.B\r\nnet CPU1.Z U1.C U2.C\n"
  with_tool(() => {
    expect_result("{one_net}passive C3\n{nets}waive VCC3.3\n", "", reported(0, [
      "chain     2 chips, as described",
      "patterns  4 counting, 0 to follow up",
      "waived    C3.1 on VCC3.3: no test register",
      "PASS: 3 connections, 2 passed, 0 failed, 0 untested, 1 waived",
    ]))
  })
}

test "a passive part's pin can't swallow the next pin" with scenarios {
  with_tool(() => {
    expect_result(
      one_net + "net BUS U1.B U2.B J1.3,U2.C\nwaive BUS\n",
      "open U2.C\n",
      refused("board:7: there's no pin J1.3,U2.C"),
    )

    for line in ["ground J1.1,U1.B\n", "power J1.1,U1.B\n"] {
      expect_result(one_net + line, "", refused("board:7: there's no pin J1.1,U1.B"))
    }
  })
}

test "a silent first chip may be missing, or the rails may be bridged" with scenarios {
  both_causes = stopped([
    "U1: expected p (0x00001001), found no answer",
    "U1 is missing, or else power is bridged to ground",
  ])

  with_tool(() => {
    for unit in ["bridge ground power", "bridge U1.A ground\nbridge U2.A power\n", "missing U1\n"] {
      expect_result(one_net, unit, both_causes)
    }

    expect_result(one_net, "missing U2\n", stopped([
      "U2: expected p (0x00001001), found no answer",
    ]))
  })
}

test "a report that stops names a real fault, and never blames a good chip alone" {
  board = boards.parse(one_net + "chip U3 p\n")
  var faults = "part other 0x3 4\nio A B C\npart long 0x1001 5\nio A B C\npart few 0x1001 4\nio A\n"
  var good_chips = List<Text>(), bad_chips = List<Text>()
  for chip in board.chips {
    fault = each("", "missing @", "fit @ other", "fit @ long", "fit @ few")
    faults.add("{fault.replace("@", chip.name)}\n")
    if fault.is_empty() { good_chips.push(chip.name) } else { bad_chips.push(chip.name) }
  }

  short = each("", "bridge power ground", "bridge U3.A ground\nbridge U3.A U1.A\nbridge U2.A power")
  (bytes, exit) = test_unit(board, units.parse(board, faults + short))
  text = bytes.utf8_lossy()
  expect (exit == :wrong_chips) == not (bad_chips.is_empty() and short.is_empty())
  if short.is_empty() {
    expect bad_chips.is_empty() or bad_chips.any(chip => text.contains(chip))
    expect not good_chips.any(chip => text.contains(chip))
  } else {
    expect text.contains("or else power is bridged to ground")
  }
}

test "a terminal's control codes can't make a comment look like a statement" with scenarios {
  message = "a comment has a control character"
  with_tool(() => {
    board = one_net + "# note\u{1b}Enet Y U1.B U2.B\n"
    expect_result(board, "open U1.B\n", refused("board:7: {message}"))
    expect_result(one_net, "# note\u{1b}Eopen U1.A\n", refused("unit:1: {message}"))
    expect_result(one_net + "# \u{1b} \r \n", "", bad_ending("board:7"))
    expect_result(one_net, "open \u{1b} # note", refused("unit:1: a word has a control character"))
    expect_result(one_net, "open\u{a0} \u{1b}", refused("unit:1: a space isn't ASCII"))
  })
}

test "any line's comment is refused just if it has a control character" (seed: u64) {
  var rng = random.new(seed)
  sample = samples.sample(edit rng, 8)
  board = boards.parse(sample.board)
  for code in 0..256 {
    character = "{Char(u8(code))}"
    if character == "\n" or samples.bad_endings.has(character) { continue }
    (board_text, board_line) = with_comment(edit rng, sample.board, character)
    (unit_text, unit_line) = with_comment(edit rng, sample.unit, character)
    if code is 0..=0x1f | 0x7f..=0x9f and character != "\t" {
      message = "a comment has a control character"
      expect boards.parse(board_text) fails Invalid { line: board_line, message }
      expect units.parse(board, unit_text) fails Invalid { line: unit_line, message }
    } else {
      expect boards.parse(board_text) == board
      expect units.parse(board, unit_text) == units.parse(board, sample.unit)
    }
  }
}

// Adds a comment that has `character` to one line, and returns that line's number too.
fn with_comment(edit rng: random.Rng, text: Str, character: Str) -> (Text, Int) {
  var lines = text.lines().map(line => "{line}")
  at = rng.below(lines.size)
  lines[at].add(" #{"-".repeat(rng.below(70))}{character}{"-".repeat(rng.below(3))}")
  (lines.join("\n"), at + 1)
}

test "a comment that was saved as Latin-1 is refused on its line" with scenarios {
  with_tool(() => {
    write_file("board", concat([one_net, "# 10 ", [0xb5], "F\n"]))
    write_file("unit", "")
    expect run_command("board unit") == refused("board:7: it isn't UTF-8 text")
  })
}

// A stray byte, two cut-off characters, an overlong one, a surrogate and one beyond U+10FFFF.
const not_utf8: List<List<u8>> = [
  [0xb5],
  [0xc2],
  [0xe2, 0x80],
  [0xc0, 0x8a],
  [0xed, 0xa0, 0x80],
  [0xf4, 0x90, 0x80, 0x80],
]

test "either file's first line that isn't UTF-8 comes before any other mistake" (seed: u64)
    with scenarios {
  var rng = random.new(seed)
  sample = samples.sample(edit rng, 8)
  with_tool(() => {
    for (file, text) in [("board", sample.board), ("unit", sample.unit)] {
      var lines = samples.spoil(edit rng, text).split('\n').map(line => copy line.bytes)
      first = rng.below(lines.size)
      for at in [first, rng.between(first, lines.size - 1)] {
        bad = not_utf8[rng.below(not_utf8.size)]
        lines[at] = if rng.chance(0.5) {
          concat([lines[at], "x", bad])
        } else {
          concat([bad, "x", lines[at]])
        }
      }

      write_file("board", sample.board)
      write_file(file, lines.join("\n"))
      expect run_command("board unit") == refused("{file}:{first + 1}: it isn't UTF-8 text")
    }
  })
}
