// The tests of what the command prints are in end_to_end/, by subject.
import server/scenarios { start_command, write_file }
import ./end_to_end/descriptions { one_net, small_board }

// Runs the real main on a simulated machine.
pub fn with_tool(scene: fn()) { scenarios.run(main, autostart: false, scene) }

test "a report that can't be written is an error, and not a pass" with scenarios {
  with_tool(() => {
    write_file("board", small_board)
    write_file("unit", "")
    process = start_command("board unit")
    process.close_output()
    expect process.wait_for_exit(1m) == 5
  })
}

// Changes one byte of a valid input, or cuts the input off there.
fn damaged(text: Str, position: u16, new_byte: u8?) -> Text {
  var bytes = copy text.bytes
  index = Int(position) % bytes.size
  if new_byte is some(byte) { bytes[index] = byte } else { bytes.truncate(index) }
  bytes.utf8_lossy()
}

test "damaged input is refused or tested, and never panics" (
  position: u16,
  new_byte: u8?,
  is_in_board: Bool,
) {
  faults = "part twin 0x10a1 4\nout A\nin B\nio C D\nfit U1 twin\nopen U2.A\nbridge U1.B power"
  board_text = if is_in_board { damaged(small_board, position, new_byte) } else { small_board }
  unit_text = if is_in_board { faults } else { damaged(faults, position, new_byte) }
  board = boards.parse(board_text) catch _ { return }
  unit = units.parse(board, unit_text) catch _ { return }
  (text, exit) = test_unit(board, unit)
  expect text.contains("\nPASS") == (exit == :passed)
}

test "a report that stops names a real fault, and never blames a good chip alone" {
  board = boards.parse(one_net + "chip U3 p\n")
  var faults = "part other 0x3 4\nio A B C\npart long 0x1001 5\nio A B C\npart few 0x1001 4\nio A\n"
  var good_chips = List<Text>(), bad_chips = List<Text>()
  for chip in board.chips {
    fault = each("", "missing @", "fit @ other", "fit @ long", "fit @ few")
    faults.add("{fault.replace("@", chip.name)}\n")
    if fault.is_empty() { good_chips.push(chip.name) } else { bad_chips.push(chip.name) }
  }

  short = each("", "bridge power ground", "bridge U3.A ground\nbridge U3.A U1.A\nbridge U2.A power")
  (bytes, exit) = test_unit(board, units.parse(board, faults + short))
  text = bytes.utf8_lossy()
  expect (exit == :wrong_chips) == not (bad_chips.is_empty() and short.is_empty())
  if short.is_empty() {
    expect bad_chips.is_empty() or bad_chips.any(chip => text.contains(chip))
    expect not good_chips.any(chip => text.contains(chip))
  } else {
    expect text.contains("or else power is bridged to ground")
  }
}
