import ./fixtures
import ./protocol { Wires }
import ./simulator/chain { Chain }

// Two chips, with each of `width` pins wired straight across.
fn ribbon(width: Int, holds: Str = "") -> Board {
  pins = List.filled_by(width, pin => "P{pin}")
  var text = "part wren 0x11 4\nio {pins.join(" ")}\nchip U1 wren\nchip U2 wren\n"
  for pin in pins { text.add("net {pin} U1.{pin} U2.{pin}\n") }
  fixtures.board(text + holds)
}

fn chain_of(board: Board, faults: Str) -> Chain { Chain.new(board, fixtures.unit(board, faults)) }

fn results_of(board: Board, faults: Str) -> Results {
  fixtures.results(board, fixtures.unit(board, faults))
}

test "500 good nets take 18 patterns, and a word for each 32 pins of each" {
  board = ribbon(500)
  with Wires = chain_of(board, "") {
    results = run(board)
    expect results.counting_patterns == 18 and results.follow_ups == 0
    expect every pin in 0..1000 {
      results.evidence.conducts(pin) and not results.evidence.misread(pin)
    }

    // Four more scans measure the chain, clear it, read it at rest and fetch the last reading.
    // Each scan has a short word at either end.
    words = Wires.clock.calls.size
      + Wires.compare.calls.sum(call => 8 * call.args.expected.size)
      + Wires.shift_rows.calls.sum(
        call => call.args.count * (call.args.frame.size.ceil_div(64) + 2)
      )
    expect words <= (18 + 4) * (32 + 2) + 10
  }
}

fn follow_ups(faults: Str) -> Int { results_of(ribbon(8), faults).follow_ups }

test follow_ups {
  "open U1.P3"                             => 1
  "bridge U1.P1 U1.P2"                     => 1
  "bridge U1.P1 U1.P2\nbridge U1.P2 U1.P3" => 1
  "bridge U1.P1 U1.P2\nbridge U1.P5 U1.P6" => 2
  "bridge U1.P1 ground"                    => 0
  "bridge U1.P1 power"                     => 1
}

test "a bridge joins only its own nets, even if their codes combine into a third's" {
  // The codes are 011 and 101, and low wins, so both nets read 001 until the complements.
  groups = results_of(ribbon(8), "bridge U1.P3 U2.P5").evidence.touching.groups()
  expect groups == [[5, 7]]
}

test "a driver's own reading doesn't vouch for its joint" {
  seen = results_of(ribbon(2), "open U1.P0").evidence
  expect List.filled_by(4, pin => seen.conducts(pin)) == [false, true, false, true]
}

test "with a wrong chip, nothing is sent after the IDs are read" {
  with Wires = chain_of(ribbon(2), "part kite 0x13 4\nio A B\nfit U2 kite") {
    expect run(ribbon(2)) fails :wrong_ids(_)
    expect Wires.clock.calls.size == 3  // One word resets the chain, and two read it.
  }
}

// The simulator panics if a pattern disturbs a held net.
test "held nets take no place in counting or follow-ups" {
  board = ribbon(258, "hold low U1.P0\nhold high U2.P257")
  results = results_of(board, "open U1.P0 U1.P257 U1.P1 U1.P256")
  expect results.counting_patterns == 16 and results.follow_ups == 2

  all_held = results_of(ribbon(2, "hold low U1.P0 U2.P1"), "open U1.P0")
  expect all_held.counting_patterns == 0 and all_held.follow_ups == 0
}

test "with a wrong chip, not even the holders are driven" {
  board = ribbon(2, "hold low U1.P0")
  with Wires = chain_of(board, "part kite 0x13 4\nio A B\nfit U2 kite") {
    expect run(board) fails :wrong_ids(_)
    expect Wires.clock.calls.size == 3 and Wires.compare never called
  }
}
