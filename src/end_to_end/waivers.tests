// Boards that have waivers.
import random
import server/scenarios
import /src/main { with_tool }
import /src/samples
import ./command { expect_result, refused, reported, run_on }
import ./descriptions { mixed_pins, unwired_board }

const two_parts = """
  part pU1 0x1001 2
  io A
  io B
  io C
  out D
  in E
  part pU2 0x1003 9
  io A
  io B
  in C
  in D
  in E
  chip U1 pU1
  chip U2 pU2
  """

// The lines after these start at number 22.
const board_with_gaps = """
  {two_parts}
  passive J1
  ground U1.E
  power U2.E
  net D0 U1.A U2.A
  net BUS U1.B U2.B U2.C J1.1
  net SERIAL U1.C J1.2
  net CLOCK U1.D U2.D
  """

test "a good unit passes just if all its gaps are waived" with scenarios {
  with_tool(() => {
    board = "{board_with_gaps}\nwaive SERIAL BUS # by X-ray\nwaive power\n"
    expect_result(board, "", reported(0, [
      "chain     2 chips, as described",
      "patterns  4 counting, 0 to follow up",
      "waived    U2.E on power: an open joint would read high too",
      "waived    J1.1 on BUS: no test register",
      "waived    U1.C on SERIAL: no other pin of the chain is connected",
      "waived    J1.2 on SERIAL: no test register",
      "PASS: 6 connections, 3 passed, 0 failed, 0 untested, 3 waived",
    ]))

    expect_result("{board_with_gaps}\nwaive BUS\n", "", reported(3, [
      "chain     2 chips, as described",
      "patterns  4 counting, 0 to follow up",
      "untested  U2.E on power: an open joint would read high too",
      "waived    J1.1 on BUS: no test register",
      "untested  U1.C on SERIAL: no other pin of the chain is connected",
      "untested  J1.2 on SERIAL: no test register",
      "INCOMPLETE: 6 connections, 3 passed, 0 failed, 2 untested, 1 waived",
    ]))
  })
}

test "a waiver doesn't hide an open joint that's found" with scenarios {
  with_tool(() => {
    expect_result("{board_with_gaps}\nwaive power BUS SERIAL\n", "open U2.C\n", reported(1, [
      "chain     2 chips, as described",
      "patterns  4 counting, 0 to follow up",
      "open      U2.C on BUS",
      "waived    U2.E on power: an open joint would read high too",
      "untested  J1.1 on BUS: no test register",
      "waived    U1.C on SERIAL: no other pin of the chain is connected",
      "waived    J1.2 on SERIAL: no test register",
      "FAIL: 6 connections, 3 passed, 1 failed, 0 untested, 2 waived",
    ]))
  })
}

test "a held net can be waived, but still fails if it may be bridged" with scenarios {
  board = """
    {two_parts}
    passive PS1
    net D0 U1.A U2.A
    net D1 U1.B U2.B
    net SELECT# U1.C U2.C
    net RESET# U1.D U2.D
    net GOOD# PS1.4 U1.E
    hold high U1.C
    hold low U1.D
    hold low PS1.4
    waive SELECT# RESET# GOOD#
    """

  with_tool(() => {
    expect_result(board, "", reported(0, [
      "chain     2 chips, as described",
      "patterns  2 counting, 0 to follow up",
      "waived    U1.C U2.C on SELECT#: held high",
      "waived    U1.D on RESET#: held low",
      "waived    PS1.4 on GOOD#: no test register",
      "PASS: 5 connections, 2 passed, 0 failed, 0 untested, 3 waived",
    ]))

    expect_result(board, "bridge U1.A U1.D\n", reported(1, [
      "chain     2 chips, as described",
      "patterns  2 counting, 0 to follow up",
      "bridge    U1.A U2.A on D0 with one or more of ground RESET# GOOD#",
      "waived    U1.C U2.C on SELECT#: held high",
      "untested  U1.D on RESET#: held low",
      "untested  PS1.4 on GOOD#: no test register",
      "FAIL: 5 connections, 1 passed, 3 failed, 0 untested, 1 waived",
    ]))
  })
}

test "a waiver doesn't hide a passive holder's open joint" with scenarios {
  board = """
    {mixed_pins}
    passive PS1
    net X U1.A U2.A
    net Y U1.B U2.B
    net GOOD PS1.4 U1.C PS1.5 U2.C
    hold low PS1.4
    waive GOOD
    """

  with_tool(() => {
    expect_result(board, "open PS1.4\nopen U2.C\nbridge U1.A PS1.5\n", reported(1, [
      "chain     2 chips, as described",
      "patterns  6 counting, 0 to follow up",
      "bridge    U1.A U2.A on X with U1.C U2.C PS1.4 PS1.5 on GOOD",
      "open      U2.C on GOOD",
      "open      PS1.4 on GOOD",
      "untested  PS1.5 on GOOD: no test register",
      "FAIL: 3 connections, 1 passed, 2 failed, 0 untested, 0 waived",
    ]))
  })
}

test "a waiver that isn't needed only adds a count of 0" with scenarios {
  board = "{two_parts}\nnet D0 U1.A U2.A\nnet CLOCK U1.D U2.D\n"
  with_tool(() => {
    for waivers in ["waive D0 D0\nwaive ground\n", "waive power"] {
      expect_result(board + waivers, "", reported(0, [
        "chain     2 chips, as described",
        "patterns  6 counting, 0 to follow up",
        "PASS: 2 connections, 2 passed, 0 failed, 0 untested, 0 waived",
      ]))
    }
  })
}

test "a unit doesn't pass on waivers alone" with scenarios {
  board = unwired_board + "passive J1\nnet X U1.A U2.A J1.1\nwaive X ground power\n"
  with_tool(() => {
    expect_result(board, "", reported(3, [
      "chain     2 chips, as described",
      "patterns  4 counting, 0 to follow up",
      "waived    J1.1 on X: no test register",
      "INCOMPLETE: 1 connection, 0 passed, 0 failed, 0 untested, 1 waived",
    ]))

    expect_result("{mixed_pins}\npassive J1\nnet X U1.A U2.A J1.1\nwaive X\n", "", reported(3, [
      "chain     2 chips, as described",
      "patterns  6 counting, 0 to follow up",
      "waived    J1.1 on X: no test register",
      "INCOMPLETE: 1 connection, 0 passed, 0 failed, 0 untested, 1 waived",
    ]))

    expect run_on(board + "ground U1.B", "").stdout
      .ends_with("\nPASS: 2 connections, 1 passed, 0 failed, 0 untested, 1 waived\n")
    expect_result(
      unwired_board + "waive ground",
      "",
      refused("board: the board has no connections"),
    )
  })
}

test "a bad waiver is refused on its line" with scenarios {
  with_tool(() => {
    expect_result(
      "{board_with_gaps}\nwaive BUS J1.2\n",
      "",
      refused("board:22: there's no earlier net J1.2"),
    )

    expect_result(
      board_with_gaps.replace("net SERIAL", "waive SERIAL\nnet SERIAL"),
      "",
      refused("board:20: there's no earlier net SERIAL"),
    )
  })
}

// Returns a report's other lines, and its totals by their names.
fn split_totals(stdout: Str) -> (List<Text>, Map<Text, Int>) {
  var lines = stdout.lines().map(line => "{line}"), totals = Map<Text, Int>()
  last_line = lines.pop() else panic("a report has lines")
  words = last_line.replace(",", "").words().map(word => "{word}")
  for at, word in words {
    if word.to_int() is some(count) { totals[words[at + 1]] = count }
  }

  (lines, totals)
}

test "waivers change nothing but the gaps that they name" (seed: u64, is_good: Bool)
    with scenarios {
  var rng = random.new(seed)
  sample = samples.sample(edit rng, [4, 32][rng.below(2)])
  unit: Str = if is_good { "" } else { sample.unit }
  board = "{sample.board}\nwaive ground"
  waivers = board.lines().filter(line => line.words().first() == "waive")
  with_tool(() => {
    before = run_on(board.lines().filter(line => not waivers.has(line)).join("\n"), unit)
    after = run_on(board, unit)
    if before.exit_code == 4 {
      expect after == before
      return
    }

    (old_lines, old_totals) = split_totals(before.stdout)
    (lines, totals) = split_totals(after.stdout)
    expect lines.map(line => line.replace("waived   ", "untested ")) == old_lines
    expect totals["passed"] == old_totals["passed"] and totals["failed"] == old_totals["failed"]
    expect totals["untested"] + totals["waived"] == old_totals["untested"]
    for line in lines.filter(line => line.starts_with("waived")) {
      name = line.cut(':').0.words().last() else panic("a gap names its net")
      expect waivers.any(waiver => waiver.words().has(name))
    }

    is_signed_off = before.exit_code == 3 and totals["untested"] == 0 and totals["passed"] > 0
    expect after.exit_code == if is_signed_off { 0 } else { before.exit_code }
  })
}
