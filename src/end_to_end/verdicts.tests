// How sound, faulty and untestable connections are reported.
import server/scenarios
import /src/main { with_tool }
import ./command { expect_result, reported, run_on }
import ./descriptions { mixed_pins, small_board, unwired_board }

test "a flawless unit passes" with scenarios {
  with_tool(() => {
    expect_result(small_board, "", reported(0, [
      "chain     2 chips, as described",
      "patterns  4 counting, 0 to follow up",
      "PASS: 4 connections, 4 passed, 0 failed, 0 untested",
    ]))
  })
}

test "faults are printed by pin, together if they can't be told apart" with scenarios {
  with_tool(() => {
    expect_result(small_board, "bridge U1.A U1.B\nopen U1.B U1.C", reported(1, [
      "chain     2 chips, as described",
      "patterns  4 counting, 0 to follow up",
      "bridge    U1.A U2.A on DATA0 with U1.B U2.B on DATA1",
      "open      U1.B on DATA1",
      "open      one or more of U2.C U1.C on CLOCK",
      "FAIL: 4 connections, 1 passed, 3 failed, 0 untested",
    ]))

    expect_result(small_board, "bridge U1.D ground", reported(1, [
      "chain     2 chips, as described",
      "patterns  4 counting, 0 to follow up",
      "bridge    ground with U1.D U2.D on READY",
      "untested  U1.D on READY: hidden by the bridge to a rail",
      "FAIL: 4 connections, 3 passed, 1 failed, 0 untested",
    ]))
  })
}

test "a silent one-way net may be open or bridged to power" with scenarios {
  board = small_board.replace("U2.C U1.C", "U1.D U1.C").replace("U1.D U2.D", "U2.C U2.D")
  with_tool(() => {
    for unit in ["bridge U1.C power", "open U1.C", "open U1.D"] {
      expect_result(board, unit, reported(1, [
        "chain     2 chips, as described",
        "patterns  4 counting, 0 to follow up",
        "open      one or more of U1.D U1.C on CLOCK, or else CLOCK is bridged to power",
        "FAIL: 4 connections, 3 passed, 1 failed, 0 untested",
      ]))
    }
  })
}

test "a bridge between spare pins fails the board" with scenarios {
  board = small_board.trim_suffix("net READY U1.D U2.D")
  with_tool(() => {
    expect_result(board, "bridge U1.D U2.D", reported(1, [
      "chain     2 chips, as described",
      "patterns  6 counting, 1 to follow up",
      "bridge    U1.D (spare) with U2.D (spare)",
      "FAIL: 3 connections, 3 passed, 0 failed, 0 untested",
    ]))
  })
}

test "a bridge to a rail or to a spare pin has a line of its own" with scenarios {
  board = "{mixed_pins}\nnet X U1.A U2.A\nnet Y U1.B U2.B\nnet CLOCK U1.D U2.C\n"
  with_tool(() => {
    expect_result(board, "bridge U1.D ground\nbridge U2.A U1.C\n", reported(1, [
      "chain     2 chips, as described",
      "patterns  6 counting, 0 to follow up",
      "bridge    ground with U1.D U2.C on CLOCK",
      "bridge    U1.A U2.A on X with U1.C (spare)",
      "untested  U1.D on CLOCK: hidden by the bridge to a rail",
      "FAIL: 3 connections, 1 passed, 2 failed, 0 untested",
    ]))
  })
}

test "a board with an untestable connection doesn't pass" with scenarios {
  with_tool(() => {
    expect_result("passive J1\n{small_board} J1.7", "open J1.7", reported(3, [
      "chain     2 chips, as described",
      "patterns  4 counting, 0 to follow up",
      "untested  J1.7 on READY: no test register",
      "INCOMPLETE: 4 connections, 3 passed, 0 failed, 1 untested",
    ]))
  })
}

test "each untested line says why the chain can't test its pins" with scenarios {
  board = "{mixed_pins}\nground U1.E\nnet X U1.A U2.A\nnet INS U1.C U2.C\nnet OUTS U1.D U2.D\n"
  with_tool(() => {
    expect_result(board, "", reported(3, [
      "chain     2 chips, as described",
      "patterns  8 counting, 0 to follow up",
      "untested  U1.E on ground: an output can't be driven against ground",
      "untested  U1.C U2.C on INS: no pin can drive",
      "untested  U1.D U2.D on OUTS: no pin can read",
      "INCOMPLETE: 4 connections, 1 passed, 0 failed, 3 untested",
    ]))
  })
}

test "one connection is enough, even if it can't be tested" with scenarios {
  head = unwired_board + "passive J1\n"
  with_tool(() => {
    expect_result(head + "ground J1.1\n", "", reported(3, [
      "chain     2 chips, as described",
      "patterns  4 counting, 0 to follow up",
      "untested  J1.1 on ground: no test register",
      "INCOMPLETE: 1 connection, 0 passed, 0 failed, 1 untested",
    ]))

    for line in ["power J1.1", "power U1.A", "net X J1.1", "net X U1.A"] {
      expect run_on(head + line, "").stdout.contains("\nINCOMPLETE: 1 connection,")
    }

    for line in ["ground U1.A", "net X U1.A U2.A"] {
      expect run_on(head + line, "").stdout.contains("\nPASS: 1 connection,")
    }
  })
}
