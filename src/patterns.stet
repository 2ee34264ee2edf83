// The patterns that the tester sends, as contents for the chain's pin registers.
//
// Testing goes in rounds. In each, some drivers count off: each sends its position in the round, a
// bit in each pattern, and then the complement. So every code is low in exactly half the patterns.
// Bridged drivers are low in more than half, and a pin that nothing reaches is low in none, so
// neither can be taken for a code.
part batch_rows, misreadings, proofs/patterns

import masks
import cpu/simd512
import ./bits
import ./cells { Cells, Line, blank, has_cell, line_of, pins_per_line, words_per_line }
import ./columns { Block }
import ./nets { NetId, PinId, Wiring, rail_count }
import ./protocol { enable_cell, level_cell, level_cells, row_has }
import ./safety
import ./sparse { Pattern }
import ./survey { Round }

// Only the holders drive. Every other pattern adds its drivers to this one.
pub fn idle_pattern(wiring: Wiring) -> Pattern {
  claim safety.is_idle(wiring, result)

  var wanted = List<Size>()
  for _, hold in wiring.holds {
    invariant every cell: Size {
      wanted.has(cell) == (is_idle_cell(wiring, cell) and not _rest.has(wiring.net_at(cell / 2)))
    }

    :scanned(pin) = hold.holder else continue
    prove wiring.hold_at(wiring.net_at(pin)) == hold
    wanted.push(enable_cell(pin))
    if hold.level == :high { wanted.push(level_cell(pin)) }
  }

  prove every pin: PinId {
    (any it in wanted { it == 2 * pin }) == is_idle_cell(wiring, 2 * pin)
      and (any it in wanted { it == 2 * pin + 1 }) == is_idle_cell(wiring, 2 * pin + 1)
  }

  Pattern.of(wanted)
}

spec fn is_idle_cell(wiring: Wiring, cell: Int) -> Bool {
  wiring.is_holder(cell / 2) and (cell % 2 == 1 or not wiring.is_low_holder_spec(cell / 2))
}

// Bit n is set if a pin is low in a round's pattern number n.
pub type Lows = u64

// The codes of a round that has `count` drivers.
pub type Codes { pub readonly count: Size, pub readonly width: Int } where 1 <= width <= 32
  claim @count <= 1 << @width

pub fn Codes.new(count: Size) -> Codes {
  require count > 0
  claim result.count == count

  // A round takes no more patterns than it must to give each driver its own code.
  claim result.width == 1 or 1 << (result.width - 1) < count

  Codes { count, width: max(u64(count - 1).bit_width(), 1) }
}

pub fn Codes.pattern_count(self) -> Int { 2 * @width }

// Whether the driver at this position pulls low in a pattern.
pub spec fn Codes.is_low(self, position: Size, number: Int) -> Bool {
  if number < @width {
    number >= 0 and not has_bit(u64(position), number)
  } else {
    number < 2 * @width and has_bit(u64(position), number - @width)
  }
}

pub fn Codes.sent_by(self, position: Size) -> Lows {
  claim if position < @count {
    every number in 0..64 { has_bit(result, number) == @is_low(position, number) }
  }

  code = u64(position)
  (~code & bits.low_mask(@width)) | (code << @width)
}

// Returns the position of the driver that sends exactly this.
pub fn Codes.sender_of(self, lows: Lows) -> Size? {
  claim every position in 0..@count {
    (result == position)
      == every number in 0..64 { has_bit(lows, number) == @is_low(position, number) }
  } by {
    code_shows_position(self, position, lows)
  }

  claim if result is some(position) { position < @count }

  position = Int(lows >> @width)
  if position < @count and @sent_by(position) == lows { position } else { none }
}

// What `positions` has for a net that has no driver in the round.
const absent: u32 = 0xffff_ffff

// The patterns of one round, and the readings that they'd give on a flawless board. Its memory is
// used again for each round.
pub type Counting {
  pub readonly drivers: List<u32> = [],
  pub readonly codes: Codes = Codes.new(1),
  pub readonly enabled: Cells,  // the drivers' enable cells
  pub readonly reached: Cells,  // the level cells of all the pins on their nets
  positions: List<u32>,         // for each net, its driver's

  // For each line, pairs of rows as in a columns.Block. Row n has bit n of the position of each
  // pin's net. That only holds for the pins that are reached.
  planes: List<Line> = [],
}
  claim every cell: Int {
    if @enabled.has(cell) {
      cell % 2 == 1 and any pin in @drivers { pin == cell / 2 }
    }
  }

// The position of the net's driver, or else `absent`.
spec fn Counting.entry_for(self, net: Int) -> u32 { @positions.get(net) else absent }

// Whether the net's driver pulls it low in a pattern.
pub spec fn Counting.pulls_low(self, net: Int, number: Int) -> Bool {
  opaque

  @has_driver(net) and @codes.is_low(@entry_for(net), number)
}

// The net's driver pulls low in just these patterns.
pub spec fn Counting.is_code(self, lows: Lows, net: Int) -> Bool {
  every number in 0..64 { has_bit(lows, number) == @pulls_low(net, number) }
}

pub spec fn Counting.is_driver(self, pin: Int) -> Bool { @enabled.has(2 * pin + 1) }
pub spec fn Counting.has_driver(self, net: Int) -> Bool { @entry_for(net) != absent }

spec fn are_positions(wiring: Wiring, drivers: [u32], positions: [u32]) -> Bool {
  positions.size == wiring.net_count()
    and drivers.size < absent
    and (every position, pin in drivers {
      wiring.pin_nets.get(pin) is some(net)
        and rail_count <= net < positions.size
        and positions[net] == position
        and survey.is_turn(wiring, pin, net)
    })
    and every net, position in positions {
      position == absent
        or (drivers.get(position) is some(pin)
          and wiring.pin_nets.get(pin) is some(its_net)
          and its_net == net)
    }
}

pub spec fn Counting.is_for(self, wiring: Wiring) -> Bool {
  are_positions(wiring, @drivers, @positions)
    and @enabled.lines.size == cells.lines_for(wiring.pin_count())
    and @reached.lines.size == @enabled.lines.size
}

spec fn are_reached(wiring: Wiring, positions: [u32], index: Int, line: Line) -> Bool {
  every pin in 0..pins_per_line {
    if wiring.pin_nets.get(index * pins_per_line + pin) is some(net) {
      has_cell(line, 2 * pin) == ((positions.get(net) else absent) != absent)
    }
  }
}

spec fn are_planes(wiring: Wiring, positions: [u32], index: Int, pairs: [Line]) -> Bool {
  every pin in 0..pins_per_line {
    if wiring.pin_nets.get(index * pins_per_line + pin) is some(net)
        and positions.get(net) is some(position) {
      position == absent or columns.has_column(pairs, pin, position)
    }
  }
}

spec fn pairs_for(planes: [Line], pair_count: Int, index: Int) -> [Line] {
  (from, to) = (index * pair_count, (index + 1) * pair_count)
  if 0 <= from <= to <= planes.size { planes[from..to] } else { [] }
}

// All of its fields describe the same round.
pub spec fn Counting.is_started(self, wiring: Wiring) -> Bool {
  opaque

  claim if result { @is_for(wiring) }

  @is_for(wiring)
    and @codes.count == @drivers.size
    and (every pin in @drivers { @enabled.has(2 * pin + 1) })
    and every index, line in @reached.lines {
      are_reached(wiring, @positions, index, line)
        and are_planes(wiring, @positions, index, pairs_for(@planes, (@codes.width + 1) / 2, index))
    }
}

pub fn Counting.new(wiring: Wiring) -> Counting {
  claim result.is_for(wiring)

  Counting {
    enabled: Cells.zeros(wiring.pin_count()),
    reached: Cells.zeros(wiring.pin_count()),
    positions: List.filled(wiring.net_count(), absent),
  }
}

fn Counting.position_of(self, net: NetId) -> Size? {
  if @positions[net] == absent { none } else { Int(@positions[net]) }
}

pub fn Counting.driver_of(self, _wiring: Wiring, net: NetId) -> PinId {
  proved require @is_started(_wiring)
  claim @is_driver(result) and _wiring.net_at(result) == net

  @drivers[@position_of(net) else panic("a net that's reached has a driver")]
}

// Returns the driver that sends exactly this.
pub fn Counting.sender_of(self, _wiring: Wiring, lows: Lows) -> PinId? {
  proved require @is_started(_wiring)
  claim every pin: Int {
    (result == pin) == (@is_driver(pin) and @is_code(lows, _wiring.net_at(pin)))
  } by {
    if @is_driver(pin) { driver_has_position(self, _wiring, pin) }
  }

  PinId(@drivers[try @codes.sender_of(lows)])
}

pub fn Counting.expected_at(self, wiring: Wiring, pin: PinId) -> Lows {
  claim if @is_started(wiring) {
    every number in 0..64 {
      has_bit(result, number) == @pulls_low(wiring.net_at(pin), number)
    }
  }

  @codes.sent_by(@position_of(wiring.net_of(pin)) else return 0)
}

fn Counting.pair_count(self) -> Size { (@codes.width + 1) / 2 }

pub fn Counting.start_round(edit self, wiring: Wiring, take round: Round) {
  require round.drivers.size < absent
  proved require @is_for(wiring), round.is_within(wiring, rail_count, wiring.net_count())
  claim @drivers == (old round).drivers and @is_started(wiring)

  move_positions(wiring, @drivers, round, edit @positions)
  few_pins = few_reached(wiring, round, @positions)
  has_few = few_pins is not none
  if take few_pins is some(pins) { @reached = pins }

  enable_only(round.drivers, edit @enabled)
  @codes = Codes.new(round.drivers.size)
  @drivers = take round.drivers
  pair_count = @pair_count()
  @planes.grow_to(@enabled.lines.size * pair_count, blank)
  spread(wiring, @positions, has_few, pair_count, edit @planes, edit @reached.lines)
}

fn move_positions(wiring: Wiring, last_drivers: [u32], round: Round, edit positions: [u32]) {
  proved require are_positions(wiring, last_drivers, positions)
  proved require round.is_within(wiring, rail_count, wiring.net_count()),
    round.drivers.size < absent
  claim are_positions(wiring, round.drivers, positions)

  if last_drivers.size < cells.lines_for(wiring.pin_count()) {
    for done, pin in last_drivers {
      invariant every net, position in positions {
        position == absent or (position >= done and position == (old positions)[net])
      }

      positions[wiring.net_of(pin)] = absent
    }
  } else {
    positions.fill(absent)
  }

  for position, net in round.nets {
    invariant every done in 0..position { positions[round.nets[done]] == done }
    invariant every other, done in positions {
      done == absent or (done < position and round.nets[done] == other)
    }

    positions[net] = u32(position)
  }
}

fn few_reached(wiring: Wiring, round: Round, _positions: [u32]) -> Cells? {
  proved require are_positions(wiring, round.drivers, _positions)
  proved require round.is_within(wiring, rail_count, wiring.net_count())
  claim if result is some(pins) {
    pins.lines.size == cells.lines_for(wiring.pin_count())
      and every index, line in pins.lines { are_reached(wiring, _positions, index, line) }
  }

  pins = try columns.few_pins_on(wiring, round.nets)
  prove every pin, net in wiring.pin_nets {
    pins.has(2 * pin) == ((_positions.get(net) else absent) != absent)
  }

  pins
}

fn enable_only(drivers: [u32], edit enabled: Cells) {
  claim enabled.lines.size == old enabled.lines.size
  claim every cell: Int {
    enabled.has(cell) == any pin in drivers { cell == 2 * pin + 1 }
  }

  enabled.lines.fill(blank)
  for pin in drivers { enabled.set(enable_cell(pin)) }
}

// Fills in a Counting's `planes`, and also `reached` unless the round reaches few pins.
simd fn spread(
  wiring: Wiring,
  positions: [u32],
  has_few: Bool,
  pair_count: Size,
  edit planes: [Line],
  edit reached: [Line],
) {
  proved require if has_few {
    every index, line in reached { are_reached(wiring, positions, index, line) }
  }

  claim every index, line in reached {
    are_reached(wiring, positions, index, line)
      and are_planes(wiring, positions, index, pairs_for(planes, pair_count, index))
  }

  simd512.enable()
  var block = columns.blank_block
  for index in 0..reached.size {
    invariant every done, line in reached {
      if has_few or done < index { are_reached(wiring, positions, done, line) }
    }

    if not has_few {
      columns.rows_of_nets(wiring.pin_nets, index, positions, edit block)
      reached[index] = not_all_ones(block)
    } else if not cells.is_blank(reached[index]) {
      columns.rows_of_some(wiring.pin_nets, index, reached[index], positions, edit block)
    }

    prove are_planes(wiring, positions, index, block)
    spec before = planes
    edit pairs = planes[index * pair_count..(index + 1) * pair_count]
    for pair in 0..pair_count { pairs[pair] = block[pair] }
    prove pairs_for(planes, pair_count, index) == block[..pair_count]
    prove every done in 0..index {
      pairs_for(planes, pair_count, done) == pairs_for(before, pair_count, done)
    }
  }
}

// Returns the level cells of the pins whose columns aren't `absent`.
inline fn not_all_ones(block: Block) -> Line {
  claim every pin in 0..pins_per_line {
    every column: u32 {
      if columns.has_column(block, pin, column) { has_cell(result, 2 * pin) == (column != absent) }
    }
  } by {
    prove has_cell(result, 2 * pin)
      != every number in 0..32 { columns.has_in_row(block, number, pin) }

    // Only `absent` has all its bits set.
    have_same_bits(column, absent)
  }

  var all = copy block[0]
  for pair in 1..block.size {
    invariant every cell in 0..cells.cells_per_line {
      has_cell(all, cell) == every done in 0..pair { has_cell(block[done], cell) }
    }

    all = cells.both(all, block[pair])
  }

  // Each line of the block has two rows.
  prove every pin in 0..pins_per_line {
    (has_cell(all, 2 * pin) and has_cell(all, 2 * pin + 1))
      == every number in 0..32 { columns.has_in_row(block, number, pin) }
  } by {
    prove every pair in 0..16 {
      columns.has_in_row(block, 2 * pair, pin) == has_cell(block[pair], 2 * pin)
        and columns.has_in_row(block, 2 * pair + 1, pin) == has_cell(block[pair], 2 * pin + 1)
    }
  }

  cells.levels_of(cells.without(cells.full, cells.both(all, cells.enabled_in(all))))
}
