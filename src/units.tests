import ./fixtures
import ./statements { Invalid }

fn unit_of(text: Str) -> Unit {
  description = "part wren 0x11 4\nio A B\nchip U1 wren\nchip U2 wren\npassive J1\nnet N U1.A J1.1"
  parse(fixtures.board(description), text)
}

test "a bridge joins the nets of its pins" {
  unit = unit_of("open U2.A J1.1 U1.B\nbridge J1.1 U1.B\nbridge power ground")
  expect unit.opens == [2, 1]
  expect unit.bridges == [(2, 3), (power, ground)]
}

test "a unit may have parts that the board doesn't" {
  unit = unit_of("part kite 0x13 2\nin A\nfit U1 kite\nmissing U2\nextra wren")
  expect unit.fitted.map(part => part?.name else "nothing") == ["kite", "nothing", "wren"]
}

fn refusal(text: Str) -> Text {
  _ = unit_of(text) catch Invalid(e) { return e.message }
  "accepted"
}

test refusal {
  ""              => "accepted"
  "net A U1.A"    => "a unit has no statement net"
  "open"          => "expected: open PIN..."
  "open U1.C"     => "there's no pin U1.C"
  "bridge U1.A"   => "expected: bridge PIN PIN"
  "bridge U1.A N" => "there's no pin N"
  "fit U1"        => "expected: fit CHIP PART"
  "fit U1 kite"   => "there's no part kite"
  "missing"       => "expected: missing CHIP"
  "missing J1"    => "there's no chip J1"
  "extra"         => "expected: extra PART"
}

test "a unit's file can't add pins to the part that ends the board's" {
  board = boards.parse("part wren 0x11 4\nio A\nchip U1 wren\nnet N U1.A\npart kite 0x13 4\nio A")
  expect parse(board, "io B") fails Invalid { line: 1, message: "pins have to follow their part" }
}
