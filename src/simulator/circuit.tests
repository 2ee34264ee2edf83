import sim
import tasks
import /src/fixtures

const description = """
  part wren 0x11 4
    io A B
    in C
  chip U1 wren
  chip U2 wren
  passive J
  net X U1.A U2.A J.1 J.2
  net Y U1.B U2.C
  ground U2.B
  """

// Has a character for each pin: A, B and C of U1, and then of U2. In `drives`, a dash is off.
fn levels(faults: Str, drives: Str) -> Text { held_levels("", faults, drives) }

fn held_levels(holds: Str, faults: Str, drives: Str) -> Text {
  board = fixtures.board("{description}\n{holds}")
  unit = fixtures.unit(board, faults)
  var cells = Bits.zeros(2 * drives.size)
  for pin, drive in drives.bytes {
    if drive != '-' { cells.set(enable_cell(pin)) }
    if drive == '1' { cells.set(level_cell(pin)) }
  }

  var circuit = Circuit.new(board, unit)
  circuit.drive(words_of(cells))
  List.filled_by(drives.size, pin => "{Int(circuit.levels.get(level_cell(pin)))}").join("")
}

test levels {
  "", "------"                              => "111101"
  "", "01----"                              => "011001"
  "", "10----"                              => "101100"
  "", "--0---"                              => "111101"  // An input has no driver.
  "open U1.A", "0-----"                     => "011101"
  "open U1.A", "---0--"                     => "111001"
  "open U2.B", "------"                     => "111111"
  "bridge U1.A U1.B", "01----"              => "001000"
  "bridge U1.A U1.C", "0-----"              => "010001"
  "bridge U1.A power", "0-----"             => "111101"
  "bridge U1.A ground", "1-----"            => "011001"
  "bridge U1.A ground\nopen U1.A", "1-----" => "111001"
}

test held_levels {
  "hold low U1.A", "", "0-----"                  => "011001"
  "hold low U1.A", "open U1.A", "0-----"         => "011101"
  "hold low U1.A", "bridge U1.A power", "0-----" => "111101"
  "hold low U1.A", "bridge U1.A U1.B", "01----"  => "001000"
  "hold high U1.A", "bridge U1.A U1.B", "10----" => "001000"
  "hold low J.1", "open J.2", "------"           => "011001"
  "hold low J.1", "open J.1", "------"           => "111101"
}

test "a holder that lets go, or a second driver on its net, stops the simulation" {
  (holds, drives) = each(
    ("hold low U1.A", "------"),
    ("hold low U1.A", "1-----"),
    ("hold high U1.A", "0-----"),
    ("hold high U1.A", "1--1--"),
    ("hold low J.1", "0-----"),
  )

  sim.allow_panics(1)
  expect tasks.isolated(() => held_levels(holds, "", drives)) fails tasks.StopReport { .. }
}

test "a chip with too few or too many pins moves the others along the chain" {
  expect levels("part short 0x11 4\nio A\nfit U1 short\nopen U1.B", "0---") == "0001"
  expect levels("part long 0x11 4\nio A B C D\nfit U1 long", "-0-----") == "1011100"
  expect levels("missing U2\nbridge U1.B U1.C", "-0-") == "100"
}

test "two drivers on a net, or one on a rail, stop the simulation" {
  drives = each("0--1--", "1--1--", "----0-")
  sim.allow_panics(1)
  expect tasks.isolated(() => levels("", drives)) fails tasks.StopReport { .. }
}

test "so does a driver that the board has no pad for" {
  sim.allow_panics(1)
  faults = "part long 0x11 4\nio A B C D\nfit U1 long"
  expect tasks.isolated(() => levels(faults, "---1---")) fails tasks.StopReport { .. }
}
