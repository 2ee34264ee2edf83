// Files whose statements are wrong, or could lose a pin.
import server/scenarios { run_command }
import /src/main { with_tool }
import ./command { expect_result, refused, reported }
import ./descriptions { one_net, small_board, unlike_chips, unwired_board }

test "a mistake in the input is reported with its file and line" with scenarios {
  with_tool(() => {
    expect_result("", "", refused("board: the board has no chips"))
    expect_result("\nchip U1 wren", "", refused("board:2: there's no part wren"))
    expect_result(small_board, "open U3.A", refused("unit:1: there's no pin U3.A"))
    expect run_command("board other") == refused("other: no such file or folder")
    expect run_command("board").exit_code == 2
    expect run_command("--help").stdout.contains("usage")
  })
}

test "the first mistake is reported, unless it takes a later line to show it" with scenarios {
  with_tool(() => {
    for (lines, message) in [
      ("hold low U1.B\nwaive Y\nnet Y U1.B U2.B\nwire\n", "9: no earlier net has U1.B"),
      ("waive Y\nhold low U1.B\nnet Y U1.B U2.B\nwire\n", "9: there's no earlier net Y"),
      ("net U3.A U1.B\nchip U3 p\nwaive Y\n", "11: there's no earlier net Y"),
      ("net U3.A U1.B\nchip U3 p\nnet U3.B U1.C\n", "11: U3.B is a pin, so it can't name a net"),
      ("net U3.A U1.B\nchip U3 p\nnet V3.3 U1.C\n", "9: U3.A is a pin, so it can't name a net"),
    ] {
      expect_result("{unlike_chips}\n{lines}", "", refused("board:{message}"))
    }
  })
}

test "a board with no connections is refused, whatever its unit is like" with scenarios {
  with_tool(() => {
    for rest in ["", "passive J1\nground\npower\n", "# net X U1.A U2.A\n"] {
      for unit in ["open U1.A\n", "", "missing U1\n", "open U3.A\n"] {
        expect_result(unwired_board + rest, unit, refused("board: the board has no connections"))
      }
    }

    expect run_command("board other") == refused("board: the board has no connections")
    expect_result(unwired_board + "net X", "", refused("board:5: expected: net NAME PIN..."))
    expect_result("passive J1\nground", "", refused("board: the board has no chips"))
  })
}

test "a net can't be named for a pin that's declared later" with scenarios {
  head = "part p 0x1 2\nio A\nchip U1 p\nchip U2 p\n"
  with_tool(() => {
    expect_result(
      head + "net U3.A U1.A U2.A\nchip U3 p",
      "open U3.A",
      refused("board:5: U3.A is a pin, so it can't name a net"),
    )
    expect_result(
      head + "net J1.1 U1.A U2.A\npassive J1",
      "",
      refused("board:5: J1.1 is a pin, so it can't name a net"),
    )
  })
}

test "a net's name can't swallow a chip's pin" with scenarios {
  with_tool(() => {
    for name in ["DATA0U1.B", "DATA0,U1.B", "DATA0\u{200b}U1.B", "DATA0,U3.A,"] {
      expect_result(
        "{one_net}net {name} U2.B U2.C\nchip U3 p\n",
        "open U1.B U3.A\n",
        refused("board:7: the name {name} has a pin in it"),
      )
    }
  })
}

test "a net's name may have other dots" with scenarios {
  nets = "net VCC3.3 U1.B U2.B C3.1 # 10 µF\tby U1.B\r\nnet CPU1.Z U1.C U2.C\n"
  with_tool(() => {
    expect_result("{one_net}passive C3\n{nets}waive VCC3.3\n", "", reported(0, [
      "chain     2 chips, as described",
      "patterns  4 counting, 0 to follow up",
      "waived    C3.1 on VCC3.3: no test register",
      "PASS: 3 connections, 2 passed, 0 failed, 0 untested, 1 waived",
    ]))
  })
}

test "a passive part's pin can't swallow the next pin" with scenarios {
  with_tool(() => {
    expect_result(
      one_net + "net BUS U1.B U2.B J1.3,U2.C\nwaive BUS\n",
      "open U2.C\n",
      refused("board:7: there's no pin J1.3,U2.C"),
    )

    for line in ["ground J1.1,U1.B\n", "power J1.1,U1.B\n"] {
      expect_result(one_net + line, "", refused("board:7: there's no pin J1.1,U1.B"))
    }
  })
}

test "a no-break space doesn't hide a pin in the word before it" with scenarios {
  head = "part p 0x1 2\nio A B C\nchip U p\npassive J\n"
  with_tool(() => {
    for line in ["net X\u{a0}U.A U.B U.C", "net X J.1\u{a0}U.A U.B U.C"] {
      expect_result(head + line, "open U.A", refused("board:5: a space isn't ASCII"))
    }
  })
}
