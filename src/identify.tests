import ./fixtures
import ./parts { InstructionSize }
import ./protocol { Wires }
import ./simulator/chain { Chain }
import ./units { Unit }

fn three_chips() -> Board {
  described = "part a 0x11 3\nio A B\npart b 0x13 4\nio A B C\nchip U1 a\nchip U2 b\nchip U3 a"
  fixtures.unwired_board(described)
}

fn mismatch_of(unit: Unit) -> Mismatch? {
  with Wires = Chain.new(three_chips(), unit) {
    check(three_chips()) catch mismatch { return mismatch }
  }

  none
}

fn mismatch_with(faults: Str) -> Mismatch? { mismatch_of(fixtures.unit(three_chips(), faults)) }

fn at(place: Size, found: Answer) -> Difference { Difference { place, found } }

test mismatch_with {
  ""                              => none
  "open U1.A\nbridge U2.A ground" => none
  "fit U1 b\nfit U2 a"            => :wrong_ids([at(0, :chip(0x13)), at(1, :chip(0x11))])
  "missing U1"                    => :wrong_ids([at(0, :silence)])
  "fit U1 b\nmissing U3"          => :wrong_ids([at(0, :chip(0x13)), at(2, :silence)])
  "extra b"                       => :wrong_ids([at(3, :chip(0x13))])
  "bridge power ground"           => :wrong_ids([at(0, :silence)])
}

test "a chain that ends early" {
  var unit = units.flawless(three_chips())
  unit.fitted.truncate(1)
  expect mismatch_of(unit) == :wrong_ids([at(1, :end)])
}

test "a chip with the right ID and a register of the wrong length is named" {
  (chip, place) = each(("U1", 0), ("U3", 2))
  for size in [2, 4, 32] {
    expect mismatch_with("part c 0x11 {size}\nio A B\nfit {chip} c")
      == :wrong_instruction_size(place)
  }

  for pins in ["A", "A B C", "A B C D E F G H I J"] {
    expect mismatch_with("part c 0x11 3\nio {pins}\nfit {chip} c") == :wrong_pin_count(place)
  }
}

test "any chips whose registers have other lengths are refused" (
  sizes: [InstructionSize; 3],
  pin_counts: [u8; 3],
  is_as_described: [Bool; 6],
) {
  var faults = "", is_right = true
  for place, chip in three_chips().chips {
    size = if is_as_described[place] { chip.part.instruction_size } else { sizes[place] }
    count = if is_as_described[3 + place] {
      chip.part.pins.size()
    } else {
      Int(pin_counts[place]) + 1
    }

    pins = List.filled_by(count, pin => "{pin}").join(" ")
    faults.add(
      "part p{place} 0x{chip.part.id.hex(1)} {size}\nio {pins}\nfit {chip.name} p{place}\n"
    )
    is_right = is_right and size == chip.part.instruction_size and count == chip.part.pins.size()
  }

  // The chips power up with every driver enabled, and the simulator panics if they get their pins.
  expect (mismatch_with(faults) is none) == is_right
}

test "two wrong lengths can't make up for each other" {
  expect mismatch_with("part c 0x11 3\nio A\nfit U1 c\npart d 0x11 3\nio A B C\nfit U3 d")
    == :wrong_pin_count(0)
}
