import ./fixtures
import ./simulator/chain { Chain }
import ./units

fn two_chips() -> Board {
  description = "part a 0x11 2\nio A\npart b 0xcafe0001 5\nio A\nchip U1 a\nchip U2 b"
  fixtures.unwired_board(description)
}

with Wires = Chain.new(two_chips(), units.flawless(two_chips()))

test "a reset selects the IDs, which come out starting nearest TDO" {
  load(two_chips(), :bypass)
  reset()
  expect data(Bits.zeros(64)).field(0, 64) == 0xcafe0001_00000011
}

test "two bypassed chips delay a scan by two bits, and its words are full" {
  reset()
  load(two_chips(), :bypass)
  for size in 2..200 {
    var input = Bits.zeros(size)
    for at in 0..size by 3 { input.set(at) }
    words_before = Wires.clock.calls.size
    expect data(input).slice(2, size - 2) == input.slice(0, size - 2)
    expect Wires.clock.calls.size - words_before == (size + 5).ceil_div(64)
  }
}

// Each of its pins is spare, so it reads only its own driver.
fn spare_chip(pin_count: Int) -> Board {
  names = List.filled_by(pin_count, pin => "{pin}").join(" ")
  description = "part a 0x11 2\nio {names}\nchip U a"
  fixtures.unwired_board(description)
}

test "a probe lands on its pin, wherever that is in a word or a line" {
  group = 8 * cells.pins_per_line
  pin_count = each(1, 32, 33, 256, 257, group + 256, group + 300)
  board = spare_chip(pin_count)
  with Wires = Chain.new(board, units.flawless(board)) {
    reset()
    load(board, :preload)
    resting = pins(pin_count, Pattern.new())
    load(board, :drive)

    var changes = Changes.new(), sent = List<PinId>()
    for pin in [0, 31, 32, 255, 256, group - 1, group, pin_count - 1].filter(it => it < pin_count) {
      changed_pins(pin_count, Pattern.new(), pin, resting, edit changes)
      expect changes.pins == sent
      sent = [pin]
    }

    changed_pins(pin_count, Pattern.new(), none, resting, edit changes)
    expect changes.pins == sent and pins(pin_count, Pattern.new()) == resting
  }
}
