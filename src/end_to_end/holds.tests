// Boards that have held nets.
import server/scenarios
import /src/main { with_tool }
import ./command { expect_result, refused, reported }

const held_board = """
  part cpu 0x1001 4
  io A B C CS EN
  out RST
  io PG
  part mem 0x1003 4
  io A B C
  in CS EN RST
  part dog 0x1005 4
  in CS
  io RST
  out WD
  chip U1 cpu
  chip U2 mem
  chip U3 dog
  passive X1
  net D0 U1.A U2.A
  net D1 U1.B U2.B
  net D2 U1.C U2.C
  net SELECT U1.CS U2.CS U3.CS
  net ENABLE U1.EN U2.EN
  net RESET U1.RST U2.RST U3.RST U3.WD
  net READY X1.3 U1.PG
  hold low U1.RST X1.3 U1.EN
  hold high U1.CS
  """

test "a good unit's held nets neither pass nor fail" with scenarios {
  with_tool(() => {
    expect_result(held_board, "", reported(3, [
      "chain     3 chips, as described",
      "patterns  4 counting, 0 to follow up",
      "untested  U1.CS U2.CS U3.CS on SELECT: held high",
      "untested  U1.EN on ENABLE: held low",
      "untested  U1.RST U3.WD on RESET: held low",
      "untested  X1.3 on READY: no test register",
      "INCOMPLETE: 7 connections, 3 passed, 0 failed, 4 untested",
    ]))
  })
}

test "a reader that misses its net's low level is open, alone or with the holder" with scenarios {
  with_tool(() => {
    expect_result(held_board, "open U3.RST\nopen U2.EN\nbridge U1.A U1.B", reported(1, [
      "chain     3 chips, as described",
      "patterns  4 counting, 1 to follow up",
      "bridge    U1.A U2.A on D0 with U1.B U2.B on D1",
      "open      one or more of U1.EN U2.EN on ENABLE",
      "open      U3.RST on RESET",
      "untested  U1.CS U2.CS U3.CS on SELECT: held high",
      "untested  U1.RST U3.WD on RESET: held low",
      "untested  X1.3 on READY: no test register",
      "FAIL: 7 connections, 1 passed, 4 failed, 2 untested",
    ]))

    expect_result(held_board, "open X1.3\nopen U1.RST\nbridge U2.EN power", reported(1, [
      "chain     3 chips, as described",
      "patterns  4 counting, 0 to follow up",
      "bridge    power with U1.EN U2.EN on ENABLE",
      "open      one or more of U1.RST U2.RST U3.RST on RESET, or else RESET is bridged to power",
      "open      one or more of U1.PG X1.3 on READY, or else READY is bridged to power",
      "untested  U1.CS U2.CS U3.CS on SELECT: held high",
      "untested  U2.EN on ENABLE: held low",
      "untested  U3.WD on RESET: held low",
      "FAIL: 7 connections, 3 passed, 3 failed, 1 untested",
    ]))
  })
}

test "a held net that follows another's driver is bridged to it" with scenarios {
  with_tool(() => {
    expect_result(held_board, "open U3.CS\nbridge U1.C U1.CS", reported(1, [
      "chain     3 chips, as described",
      "patterns  4 counting, 0 to follow up",
      "bridge    U1.C U2.C on D2 with U1.CS U2.CS U3.CS on SELECT",
      "open      U3.CS on SELECT",
      "untested  U1.EN on ENABLE: held low",
      "untested  U1.RST U3.WD on RESET: held low",
      "untested  X1.3 on READY: no test register",
      "FAIL: 7 connections, 2 passed, 2 failed, 3 untested",
    ]))

    expect_result(held_board, "open U1.RST\nbridge U2.RST U2.A", reported(1, [
      "chain     3 chips, as described",
      "patterns  4 counting, 0 to follow up",
      "bridge    U1.A U2.A on D0 with U1.RST U2.RST U3.RST U3.WD on RESET",
      "open      U1.RST on RESET",
      "untested  U1.CS U2.CS U3.CS on SELECT: held high",
      "untested  U1.EN on ENABLE: held low",
      "untested  U3.WD on RESET: held low",
      "untested  X1.3 on READY: no test register",
      "FAIL: 7 connections, 2 passed, 2 failed, 3 untested",
    ]))
  })
}

test "a passive holder that's named as open isn't also listed as untested" with scenarios {
  with_tool(() => {
    board = held_board.replace("READY X1.3", "READY X1.3 X1.4")
    expect_result(board, "open X1.3\nbridge X1.4 U1.A", reported(1, [
      "chain     3 chips, as described",
      "patterns  4 counting, 0 to follow up",
      "bridge    U1.A U2.A on D0 with U1.PG X1.3 X1.4 on READY",
      "open      X1.3 on READY",
      "untested  U1.CS U2.CS U3.CS on SELECT: held high",
      "untested  U1.EN on ENABLE: held low",
      "untested  U1.RST U3.WD on RESET: held low",
      "untested  X1.4 on READY: no test register",
      "FAIL: 7 connections, 2 passed, 2 failed, 3 untested",
    ]))
  })
}

test "a net that's low at rest may touch ground or any net that's held low" with scenarios {
  with_tool(() => {
    expect_result(held_board, "bridge U1.A U1.RST\nbridge U2.B ground", reported(1, [
      "chain     3 chips, as described",
      "patterns  4 counting, 0 to follow up",
      "bridge    U1.A U2.A on D0 with one or more of ground ENABLE RESET READY",
      "bridge    U1.B U2.B on D1 with one or more of ground ENABLE RESET READY",
      "untested  U1.CS U2.CS U3.CS on SELECT: held high",
      "untested  U1.EN on ENABLE: held low",
      "untested  U1.RST U3.WD on RESET: held low",
      "untested  X1.3 on READY: no test register",
      "FAIL: 7 connections, 1 passed, 5 failed, 1 untested",
    ]))

    board = held_board.replace("net D0 U1.A U2.A", "ground U2.A")
    unit = "bridge U1.B U1.C\nbridge U1.A X1.3\nbridge U1.CS ground\nopen U2.CS"
    expect_result(board, unit, reported(1, [
      "chain     3 chips, as described",
      "patterns  4 counting, 1 to follow up",
      "bridge    U1.CS U2.CS U3.CS on SELECT with one or more of ground ENABLE RESET READY",
      "bridge    U1.A (spare) with one or more of ground ENABLE RESET READY",
      "bridge    U1.B U2.B on D1 with U1.C U2.C on D2",
      "open      U2.CS on SELECT",
      "untested  U1.EN on ENABLE: held low",
      "untested  U1.RST U3.WD on RESET: held low",
      "untested  X1.3 on READY: no test register",
      "FAIL: 7 connections, 0 passed, 7 failed, 0 untested",
    ]))
  })
}

test "a bad hold is refused on its line" with scenarios {
  with_tool(() => {
    expect_result(held_board + "\nhold low U3.WD\n", "", refused("board:25: RESET is already held"))
    expect_result(
      held_board.replace("high U1.CS", "high U2.CS"),
      "",
      refused("board:24: U2.CS can't drive, so it can't hold a net"),
    )
  })
}
