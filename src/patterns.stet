// The patterns that the tester sends, as contents for the chain's pin registers.
//
// Testing goes in rounds. In each, some drivers count off: each sends its position in the round, a
// bit in each pattern, and then the complement. So every code is low in exactly half the patterns.
// Bridged drivers are low in more than half, and a pin that nothing reaches is low in none, so
// neither can be mistaken for a code.
import ./bits
import ./cells { Cells, Line, blank, line_of, words_per_line }
import ./columns
import ./nets { NetId, PinId, Wiring, ground, power }
import ./protocol { enable_cell, level_cells }

// Bit n is set if a pin is low in a round's pattern number n.
pub type Lows = u64

// The codes of a round that has `count` drivers.
pub type Codes { count: Size, width: Int } where 1 <= width <= 32

pub fn Codes.new(count: Size) -> Codes {
  require count > 0

  Codes { count, width: max(u64(count - 1).bit_width(), 1) }
}

pub fn Codes.pattern_count(self) -> Int { 2 * @width }

pub fn Codes.sent_by(self, position: Size) -> Lows {
  code = u64(position)
  (~code & bits.low_mask(@width)) | (code << @width)
}

// Returns the position of the driver that sends exactly this.
pub fn Codes.sender_of(self, lows: Lows) -> Size? {
  position = Int(lows >> @width)
  if position < @count and @sent_by(position) == lows { position } else { none }
}

// What `positions` has for a net that has no driver in the round.
const absent: u32 = 0xffff_ffff

// A reader whose readings in a round weren't what its net's driver sent.
pub data Mistake { pin: PinId, lows: Lows }

// The patterns of one round, and the readings that they'd give on a flawless board. Its memory is
// used again for each round.
pub type Counting {
  pub readonly drivers: List<u32> = [],
  pub readonly codes: Codes = Codes.new(1),
  pub readonly enabled: Cells,  // the drivers' enable cells
  pub readonly reached: Cells,  // the level cells of all the pins on their nets
  positions: List<u32>,         // for each net, its driver's

  // For each line, pairs of rows as in a columns.Block. Row n has bit n of the position of each
  // pin's net. They're left over from an earlier round if no pin of the line is reached.
  planes: List<Line> = [],
}

pub fn Counting.new(wiring: Wiring) -> Counting {
  Counting {
    enabled: Cells.zeros(wiring.pin_count()),
    reached: Cells.zeros(wiring.pin_count()),
    positions: List.filled(wiring.net_count(), absent),
  }
}

pub fn Counting.position_of(self, net: NetId) -> Size? {
  if @positions[net] == absent { none } else { Int(@positions[net]) }
}

pub fn Counting.expected_at(self, wiring: Wiring, pin: PinId) -> Lows {
  @codes.sent_by(@position_of(wiring.net_of(pin)) else return 0)
}

fn Counting.pair_count(self) -> Size { (@codes.width + 1) / 2 }

pub fn Counting.start_round(edit self, wiring: Wiring, take drivers: List<u32>) {
  line_count = @enabled.lines.size
  if @drivers.size < line_count {
    for pin in @drivers { @positions[wiring.net_of(pin)] = absent }
  } else {
    @positions.fill(absent)
  }

  @enabled.lines.fill(blank)
  for position, pin in drivers {
    @positions[wiring.net_of(pin)] = u32(position)
    @enabled.set(enable_cell(pin))
  }

  // With few drivers, most lines have no pin on their nets, and needn't be looked at.
  has_few = drivers.size < line_count / 4 + 2
  var is_live = List.filled(line_count, not has_few)
  if has_few {
    for driver in drivers {
      for pin in wiring.pins_on(wiring.net_of(driver)) { is_live[pin / cells.pins_per_line] = true }
    }
  }

  @codes = Codes.new(drivers.size)
  @drivers = drivers
  pair_count = @pair_count()
  @planes.grow_to(line_count * pair_count, blank)
  spread(wiring, @positions, is_live, 0, pair_count, edit @planes, edit @reached.lines)
}

// Fills in `planes` and `reached`, which have the lines from number `first` on.
simd fn spread(
  wiring: Wiring,
  positions: [u32],
  is_live: [Bool],
  first: Size,
  pair_count: Size,
  edit planes: [Line],
  edit reached: [Line],
) {
  for at in 0..reached.size {
    reached[at] = blank
    if not is_live[first + at] { continue }
    block = columns.rows_of_nets(wiring.pin_nets, first + at, positions)
    for pair in 0..pair_count { planes[at * pair_count + pair] = block[pair] }

    var all = copy block[0]
    for pair in 1..block.size {
      for k in 0..words_per_line { all[k] &= block[pair][k] }
    }

    reached[at] = line_of(k => ~(all[k] & (all[k] >> 1)) & level_cells)
  }
}

// A round is sent in two batches: the codes, and then their complements.
pub table Half | flip: u64 {
  codes        | 0
  complements  | level_cells
}

// A batch has the half's patterns, and then an idle one that fetches the last reading.
pub fn Counting.row_count(self) -> Size { @codes.width + 1 }

// Writes a batch, laid out as for Wires.shift_rows, for the lines from number `first` on.
pub simd fn Counting.write_rows(self, half: Half, first: Size, edit rows: [Line]) {
  (width, pair_count, flip) = (@codes.width, @pair_count(), half.flip)
  for at in 0..rows.size / (width + 1) {
    index = first + at
    edit lines = rows[at * (width + 1)..(at + 1) * (width + 1)]
    enabled = @enabled.lines[index]
    if cells.is_blank(enabled) {
      for edit line in lines { line = blank }
      continue
    }

    pairs = @planes[index * pair_count..(index + 1) * pair_count]
    for number in 0..width {
      plane = columns.row(pairs, number)
      lines[number] = line_of(k => enabled[k] | ((plane[k] ^ flip) & (enabled[k] >> 1)))
    }

    lines[width] = blank
  }
}

// `rows` has what came out while a batch went in. For each reader that wasn't as expected, this
// adds its pin, and which of the round's patterns it was wrong in.
pub simd fn Counting.check_rows(
  self,
  half: Half,
  first: Size,
  rows: [Line],
  resting: Cells,
  readers: Cells,
  edit errors: List<(PinId, Lows)>,
) {
  (width, pair_count, flip) = (@codes.width, @pair_count(), half.flip)
  for at in 0..rows.size / (width + 1) {
    index = first + at
    readings = rows[at * (width + 1) + 1..(at + 1) * (width + 1)]
    (rest, reached, reads) = (resting.lines[index], @reached.lines[index], readers.lines[index])
    pairs = @planes[index * pair_count..(index + 1) * pair_count]

    var any_wrong = blank
    for number, reading in readings {
      wrong = wrong_cells(reading, rest, columns.row(pairs, number), flip, reached)
      for k in 0..words_per_line { any_wrong[k] |= wrong[k] & reads[k] }
    }

    if cells.is_blank(any_wrong) { continue }
    block = columns.of_rows(width, number => {
      wrong_cells(readings[number], rest, columns.row(pairs, number), flip, reached)
    })

    shift = Int(half) * width
    cells.each_pin(
      index,
      any_wrong,
      pin => errors.push((pin, u64(columns.column(block, pin)) << shift)),
    )
  }
}

// A pin's reading should differ from its resting one just where its net's driver sends a 0.
inline fn wrong_cells(reading: Line, resting: Line, plane: Line, flip: u64, reached: Line) -> Line {
  line_of(k => ((reading[k] ^ resting[k]) & level_cells) ^ (~(plane[k] ^ flip) & reached[k]))
}

// `errors` has all that check_rows found in the round.
pub fn Counting.mistakes(self, wiring: Wiring, take errors: List<(PinId, Lows)>) -> List<Mistake> {
  errors.sort_by_int(error => error.0)
  var mistakes = List<Mistake>()
  for (pin, wrong) in errors {
    if mistakes.last()?.pin != pin {
      mistakes.push(Mistake { pin, lows: @expected_at(wiring, pin) })
    }

    mistakes[mistakes.size - 1].lows ^= wrong
  }

  mistakes
}

// In a probe, one pin pulls low and nothing else is driven. Exactly the pins that touch it will
// follow. With no pin, it's the idle pattern.
pub spec fn is_safe_probe(wiring: Wiring, driver: PinId?) -> Bool {
  pin = driver else return true
  pin < wiring.pin_count() and wiring.net_of(pin) != ground and wiring.net_of(pin) != power
}
