// The patterns that the tester sends, as contents for the chain's pin registers.
//
// Testing goes in rounds. In each, some drivers count off: each sends its position in the round, a
// bit in each pattern, and then the complement. So every code is low in exactly half the patterns.
// Bridged drivers are low in more than half, and a pin that nothing reaches is low in none, so
// neither can be mistaken for a code.
import cpu/simd512
import ./bits
import ./cells { Cells, Line, blank, line_of, words_per_line }
import ./columns
import ./nets { NetId, PinId, Wiring }
import ./protocol { enable_cell, level_cell, level_cells, row_has }
import ./survey { Round }

// Bit n is set if a pin is low in a round's pattern number n.
pub type Lows = u64

// The codes of a round that has `count` drivers.
pub type Codes { count: Size, width: Int } where 1 <= width <= 32

pub fn Codes.new(count: Size) -> Codes {
  require count > 0

  Codes { count, width: max(u64(count - 1).bit_width(), 1) }
}

pub fn Codes.pattern_count(self) -> Int { 2 * @width }

pub fn Codes.sent_by(self, position: Size) -> Lows {
  code = u64(position)
  (~code & bits.low_mask(@width)) | (code << @width)
}

// Returns the position of the driver that sends exactly this.
pub fn Codes.sender_of(self, lows: Lows) -> Size? {
  position = Int(lows >> @width)
  if position < @count and @sent_by(position) == lows { position } else { none }
}

// What `positions` has for a net that has no driver in the round.
const absent: u32 = 0xffff_ffff

// A reader whose readings in a round weren't what its net's driver sent.
pub data Mistake { pin: PinId, lows: Lows }

// The patterns of one round, and the readings that they'd give on a flawless board. Its memory is
// used again for each round.
pub type Counting {
  pub readonly drivers: List<u32> = [],
  pub readonly codes: Codes = Codes.new(1),
  pub readonly enabled: Cells,  // the drivers' enable cells
  pub readonly reached: Cells,  // the level cells of all the pins on their nets
  positions: List<u32>,         // for each net, its driver's

  // For each line, pairs of rows as in a columns.Block. Row n has bit n of the position of each
  // pin's net. That only holds for the pins that are reached.
  planes: List<Line> = [],
}
  claim every cell: Int {
    if @enabled.has(cell) {
      cell % 2 == 1 and any pin in @drivers { pin == cell / 2 }
    }
  }

pub fn Counting.new(wiring: Wiring) -> Counting {
  Counting {
    enabled: Cells.zeros(wiring.pin_count()),
    reached: Cells.zeros(wiring.pin_count()),
    positions: List.filled(wiring.net_count(), absent),
  }
}

pub fn Counting.position_of(self, net: NetId) -> Size? {
  if @positions[net] == absent { none } else { Int(@positions[net]) }
}

pub fn Counting.expected_at(self, wiring: Wiring, pin: PinId) -> Lows {
  @codes.sent_by(@position_of(wiring.net_of(pin)) else return 0)
}

fn Counting.pair_count(self) -> Size { (@codes.width + 1) / 2 }

pub fn Counting.start_round(edit self, wiring: Wiring, take round: Round) {
  claim @drivers == (old round).drivers

  Round { drivers, nets: driven_nets } = take round
  line_count = @enabled.lines.size
  if @drivers.size < line_count {
    for pin in @drivers { @positions[wiring.net_of(pin)] = absent }
  } else {
    @positions.fill(absent)
  }

  @enabled.lines.fill(blank)
  for pin in drivers { @enabled.set(enable_cell(pin)) }

  for position, net in driven_nets { @positions[net] = u32(position) }

  few_pins = columns.few_pins_on(wiring, driven_nets)
  has_few = few_pins is not none
  if take few_pins is some(pins) { @reached = pins }

  @codes = Codes.new(drivers.size)
  @drivers = drivers
  pair_count = @pair_count()
  @planes.grow_to(line_count * pair_count, blank)
  spread(wiring, @positions, has_few, pair_count, edit @planes, edit @reached.lines)
}

// Fills in a Counting's `planes`, and also `reached` unless the round reaches few pins.
simd fn spread(
  wiring: Wiring,
  positions: [u32],
  has_few: Bool,
  pair_count: Size,
  edit planes: [Line],
  edit reached: [Line],
) {
  simd512.enable()
  var block = columns.blank_block
  for index in 0..reached.size {
    if not has_few {
      columns.rows_of_nets(wiring.pin_nets, index, positions, edit block)
      var all = copy block[0]
      for pair in 1..block.size {
        for k in 0..words_per_line { all[k] &= block[pair][k] }
      }

      reached[index] = line_of(k => ~(all[k] & (all[k] >> 1)) & level_cells)
    } else if not cells.is_blank(reached[index]) {
      columns.rows_of_some(wiring.pin_nets, index, reached[index], positions, edit block)
    }

    for pair in 0..pair_count { planes[index * pair_count + pair] = block[pair] }
  }
}

// Some of a round's patterns that are sent together. They're followed by an idle one, which fetches
// the last reading.
pub data Batch { first: Size, count: Size }

pub fn Batch.row_count(self) -> Size { @count + 1 }

// If a round has too many patterns for one batch, the complements get their own.
pub fn Codes.batches(self) -> List<Batch> {
  if @pattern_count() < columns.max_rows { return [Batch { first: 0, count: @pattern_count() }] }
  [Batch { first: 0, count: @width }, Batch { first: @width, count: @width }]
}

// Returns the level that each pin's net is sent in a pattern, given a line's planes.
inline fn levels_in(pairs: [Line], width: Int, number: Size) -> Line {
  plane = columns.row(pairs, if number < width { number } else { number - width })
  flip = if number < width { 0 } else { level_cells }
  line_of(k => plane[k] ^ flip)
}

spec fn enables_only(line: Line, enabled: Line) -> Bool {
  every k in 0..words_per_line { line[k] & ~level_cells & ~enabled[k] == 0 }
}

// Writes a batch, laid out as for Wires.shift_rows.
pub simd fn Counting.write_rows(self, batch: Batch, edit rows: [Line]) {
  require rows.size == @enabled.lines.size * batch.row_count()

  // No pattern enables a pin that isn't one of the round's drivers.
  claim every row in 0..batch.row_count() {
    every pin: PinId {
      if row_has(rows, batch.row_count(), row, 2 * pin + 1) {
        any it in @drivers { it == pin }
      }
    }
  }

  simd512.enable()
  (width, pair_count, row_count) = (@codes.width, @pair_count(), batch.row_count())
  for index, enabled in @enabled.lines {
    pairs = @planes[index * pair_count..(index + 1) * pair_count]
    write_line(
      enabled,
      pairs,
      width,
      batch.first,
      edit rows[index * row_count..(index + 1) * row_count],
    )
  }

  prove every at, line in rows { enables_only(line, @enabled.lines[at / row_count]) }
  prove every row in 0..row_count {
    every pin: PinId {
      if row_has(rows, row_count, row, 2 * pin + 1) { @enabled.has(2 * pin + 1) }
    }
  }
}

// Writes one line of each pattern from number `first` on, and then one of the idle pattern.
inline fn write_line(enabled: Line, pairs: [Line], width: Int, first: Size, edit lines: [Line]) {
  require lines.size > 0
  claim every line in lines { enables_only(line, enabled) }

  driven_count = if cells.is_blank(enabled) { 0 } else { lines.size - 1 }
  for row in 0..driven_count {
    invariant every done in 0..row { enables_only(lines[done], enabled) }

    levels = levels_in(pairs, width, first + row)
    lines[row] = line_of(k => enabled[k] | (levels[k] & (enabled[k] >> 1) & level_cells))
  }

  for row in driven_count..lines.size { lines[row] = blank }
}

// A reader's pin, and the batch's patterns in which it didn't read what was sent.
pub data Error { pin: u32, patterns: u32 }

// `rows` has what came out while a batch went in.
pub simd fn Counting.errors(
  self,
  batch: Batch,
  rows: [Line],
  resting: Cells,
  readers: Cells,
) -> List<Error> {
  simd512.enable()
  (width, pair_count, row_count) = (@codes.width, @pair_count(), batch.row_count())
  var errors = List<Error>()
  for index in 0..@enabled.lines.size {
    readings = rows[index * row_count + 1..(index + 1) * row_count]
    (rest, reached, reads) = (resting.lines[index], @reached.lines[index], readers.lines[index])
    pairs = @planes[index * pair_count..(index + 1) * pair_count]

    var any_wrong = blank
    for row, reading in readings {
      wrong = wrong_cells(reading, rest, levels_in(pairs, width, batch.first + row), reached)
      for k in 0..words_per_line { any_wrong[k] |= wrong[k] & reads[k] }
    }

    if cells.is_blank(any_wrong) { continue }
    block = columns.of_rows(batch.count, row => {
      wrong_cells(readings[row], rest, levels_in(pairs, width, batch.first + row), reached)
    })

    cells.each_pin(index, any_wrong, pin => {
      errors.push(Error { pin: u32(pin), patterns: columns.column(block, pin) })
    })
  }

  errors
}

// A pin's reading should differ from its resting one just where its net's driver sends a 0.
inline fn wrong_cells(reading: Line, resting: Line, sent: Line, reached: Line) -> Line {
  line_of(k => ((reading[k] ^ resting[k]) & level_cells) ^ (~sent[k] & reached[k]))
}

// Merges the errors of a round's first batch with those of its second, if it has one. Each list is
// in the order of its pins.
pub fn Counting.mistakes(self, wiring: Wiring, first: [Error], second: [Error]) -> List<Mistake> {
  var mistakes = List<Mistake>(), a = first, b = second
  mistakes.reserve_exact(first.size + second.size)
  while not a.is_empty() or not b.is_empty() {
    pin = if b.is_empty() { a[0].pin } else { min(b[0].pin, a.first()?.pin else b[0].pin) }
    var lows = @expected_at(wiring, pin)
    if a.first()?.pin == pin {
      lows ^= a[0].patterns
      a = a[1..]
    }

    if b.first()?.pin == pin {
      lows ^= u64(b[0].patterns) << @codes.width
      b = b[1..]
    }

    mistakes.push(Mistake { pin, lows })
  }

  mistakes
}
