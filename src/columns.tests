import random

fn has_level(line: Line, pin: Int) -> Bool { (line[pin / 32] >> (2 * (pin % 32))) % 2 == 1 }

test "a pin's column has its level in each row" (seed: u64) {
  var rng = random.new(seed)
  rows = List.filled_by(rng.between(1, max_rows), _ => line_of(_ => rng.next() & level_cells))
  block = of_rows(rows.size, number => rows[number])
  for pin in 0..pins_per_line {
    var expected: u32 = 0
    for number, line in rows { expected |= u32(Int(has_level(line, pin))) << number }
    expect column(block, pin) == expected
  }
}

test "each pin gets its net's column, in a full line and a short one" (seed: u64) {
  var rng = random.new(seed)
  by_net = List.filled_by(40, _ => u32.wrap(rng.next()))
  pin_nets = List.filled_by(pins_per_line + 70, _ => u32(rng.below(by_net.size)))
  number = rng.below(max_rows)
  for index in 0..2 {
    var block = blank_block
    rows_of_nets(pin_nets, index, by_net, edit block)
    levels = row(block, number)
    for pin in 0..pins_per_line {
      net = pin_nets.get(index * pins_per_line + pin) else 0
      expect has_level(levels, pin) == ((by_net[net] >> number) % 2 == 1)
    }
  }
}

test "only the pins that are picked get their nets' columns" (seed: u64) {
  var rng = random.new(seed)
  by_net = List.filled_by(40, _ => u32.wrap(rng.next()))
  pin_nets = List.filled_by(pins_per_line, _ => u32(rng.below(by_net.size)))
  picked = line_of(_ => rng.next() & level_cells)
  var all = blank_block, chosen = blank_block
  rows_of_nets(pin_nets, 0, by_net, edit all)
  rows_of_some(pin_nets, 0, picked, by_net, edit chosen)
  for number in 0..max_rows {
    expect row(chosen, number) == line_of(k => row(all, number)[k] & picked[k])
  }
}
