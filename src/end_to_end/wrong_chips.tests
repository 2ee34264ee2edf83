// What is reported when the chips differ from the description.
import server/scenarios
import /src/main { with_tool }
import ./command { expect_result, stopped }
import ./descriptions { one_net, small_board, unlike_chips }

test "the wrong chips stop the test" with scenarios {
  with_tool(() => {
    expect_result(small_board, "fit U2 wren", stopped([
      "U2: expected heron (0x000020b3), found wren (0x000010a1)",
    ]))
    expect_result(small_board, "missing U1", stopped([
      "U1: expected wren (0x000010a1), found no answer",
      "U1 is missing, or else power is bridged to ground",
    ]))
    expect_result(small_board, "part kite 0x7 2\nin A\nextra kite", stopped([
      "after U2: expected the end of the chain, found another part (0x00000007)",
    ]))
    expect_result(small_board, "part fake 0x10a1 5\nio A B C D\nfit U1 fake", stopped([
      "U1: its instruction register doesn't have 4 bits",
    ]))
    expect_result(small_board, "part fake 0x10a1 4\nio A B C\nfit U1 fake", stopped([
      "U1: its pin register doesn't have 4 pins",
    ]))
  })
}

test "every wrong ID is listed, but only the first register of the wrong length" with scenarios {
  with_tool(() => {
    swapped = "part r 0x7 2\nin A\nfit U1 q\nfit U2 p\nextra r\n"
    expect_result(unlike_chips, swapped, stopped([
      "U1: expected p (0x00001001), found q (0x00001003)",
      "U2: expected q (0x00001003), found p (0x00001001)",
      "after U2: expected the end of the chain, found another part (0x00000007)",
    ]))

    expect_result(unlike_chips, "part fake 0x1003 6\nio A B\nfit U2 fake\n", stopped([
      "U2: its instruction register doesn't have 5 bits",
    ]))

    resized = "part few 0x1001 4\nio A B\npart many 0x1003 5\nio A B C\nfit U1 few\nfit U2 many\n"
    expect_result(unlike_chips, resized, stopped(["U1: its pin register doesn't have 3 pins"]))
  })
}

test "a silent first chip may be missing, or the rails may be bridged" with scenarios {
  both_causes = stopped([
    "U1: expected p (0x00001001), found no answer",
    "U1 is missing, or else power is bridged to ground",
  ])

  with_tool(() => {
    for unit in ["bridge ground power", "bridge U1.A ground\nbridge U2.A power\n", "missing U1\n"] {
      expect_result(one_net, unit, both_causes)
    }

    expect_result(one_net, "missing U2\n", stopped([
      "U2: expected p (0x00001001), found no answer",
    ]))
  })
}
