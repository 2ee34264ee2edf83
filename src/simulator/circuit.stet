// The simulated unit's copper and solder: which pins touch, and what each of them reads.
//
// A pin that nothing drives reads high. Low wins between drivers, and a rail beats any driver.
part batches, holders

import cpu/simd512
import /src/bits { Bits }
import /src/boards { Board }
import /src/cells { Cells, Line, line_of, words_per_line }
import /src/columns
import /src/nets { NetId, PinId, Wiring, ground, is_rail, power }
import /src/protocol { each_pin_in, enable_cell, level_cell, level_cells }
import /src/sparse { Word }
import /src/touching { Touching }
import /src/units { Unit }
import ./fitting

// The pins are those of the chips that are really there. Masks pick them by their level cells.
pub type Circuit {
  wiring: Frozen<Wiring>,
  first_padless: NetId,  // from here on, each net is a pin that the board has no pad for
  kinds: Cells,
  is_open: Cells,
  follows: Cells,             // the pins that read what's driven on their nets
  groups: List<List<NetId>>,  // of bridged nets
  group_of: Map<NetId, Size> = Map(),
  resting: Cells,                    // what the chain captures when only the holders drive
  released: Cells = Cells.zeros(0),  // the same, when no chip has its pins
  holding: List<Word> = [],          // the pattern that has the chips' holders drive
  is_released: Bool = true,
  pub readonly has_power: Bool = true,

  // What the chain captures now, and the pins at which that isn't the same as at rest.
  pub readonly levels: Cells = Cells.zeros(0),
  lowered: List<PinId> = [],

  // Scratch space. Between calls, `lows` has 0 for each net that isn't a rail or held, or is empty.
  lows: List<u32> = [],
  driven_nets: Set<NetId> = Set(),
  low_groups: Set<Size> = Set(),
}

// This covers the chips up to the first missing one, since no others can be reached.
pub fn Circuit.new(board: Board, unit: Unit) -> Circuit {
  fitted = fitting.fit(board, unit)
  var copper = Touching.new()
  for (a, b) in unit.bridges { copper.join(a, b) }
  kinds = Cells.of(fitted.kinds)
  readers = kinds.levels()
  var circuit = Circuit {
    wiring: fitted.wiring,
    first_padless: board.wiring.net_count(),
    kinds,
    is_open: Cells.zeros(fitted.wiring.pin_count()),
    follows: readers,
    groups: copper.groups(),
    resting: readers,
  }

  for pin in fitted.first_pins { circuit.resting.set(enable_cell(pin)) }
  for pin in fitted.opens {
    circuit.is_open.set(level_cell(pin))
    circuit.follows.clear(level_cell(pin))
  }

  for rail in [ground, power] { circuit.tie(rail, rail) }
  for index in 0..circuit.groups.size { circuit.add_group(index) }
  circuit.add_holders(fitted.wiring, unit)
  circuit.levels = circuit.released
  circuit
}

fn Circuit.add_group(edit self, index: Size) {
  group = copy @groups[index]
  if group[1] == power { @has_power = false }
  for net in group {
    @group_of[net] = index
    if is_rail(group[0]) { @tie(net, group[0]) }
  }
}

// Ties a net to a rail's level.
fn Circuit.tie(edit self, net: NetId, rail: NetId) {
  for pin in @wiring.pins_on(net) {
    @follows.clear(level_cell(pin))
    if rail == ground and not @is_open.get(level_cell(pin)) { @resting.clear(level_cell(pin)) }
  }
}

// No chip has its pins any more.
pub fn Circuit.release(edit self) {
  if not @is_released { @levels = @released }
  @is_released = true
}

// Has the chips drive `pattern` in place of the last one. It panics if that would damage even a
// flawless board, or disturb a held net.
pub fn Circuit.drive(edit self, pattern: [Word]) {
  if @is_released { @levels = @resting }
  @is_released = false
  for pin in @lowered { @levels.set(level_cell(pin)) }
  @lowered.clear()
  @driven_nets.clear()
  @low_groups.clear()

  var checked: Size = 0
  for word in pattern {
    if @has_only_holders(word, edit checked) { continue }
    each_pin_in(word.index, word.cells & @kinds.word(word.index) & ~level_cells, pin => {
      net = @wiring.net_of(pin)
      if net >= @first_padless { panic("a pin that isn't in the description is driven") }
      if is_rail(net) { panic("a driver is enabled on a rail") }
      if @wiring.hold_on(net) is not none { panic("a held net has a second driver") }
      if not @driven_nets.add(net) { panic("two drivers are enabled on one net") }
      if (word.cells >> (level_cell(pin) % 64)) & 1 == 0 { @pull_low(pin, net) }
    })
  }

  if checked < @holding.size { panic("a holder isn't enabled") }
}

fn Circuit.pull_low(edit self, driver: PinId, net: NetId) {
  if @is_open.get(level_cell(driver)) {
    if @kinds.get(level_cell(driver)) { @lower(driver) }
  } else if @group_of.get(net) is some(group) {
    if not @low_groups.add(group) { return }
    for index in 0..@groups[group].size { @lower_net(@groups[group][index]) }
  } else {
    @lower_net(net)
  }
}

fn Circuit.lower_net(edit self, net: NetId) {
  if is_rail(net) { return }
  for at in @wiring.starts[net]..@wiring.starts[net + 1] {
    pin = @wiring.members[at]
    if @follows.get(level_cell(pin)) { @lower(pin) }
  }
}

inline fn Circuit.lower(edit self, pin: PinId) {
  @levels.clear(level_cell(pin))
  @lowered.push(pin)
}

// Returns the words of `pattern` that aren't 0.
pub fn words_of(pattern: Bits) -> List<Word> {
  var words = List<Word>()
  for index, word in pattern.words {
    if word != 0 { words.push(Word { index, cells: word }) }
  }

  words
}

// Returns the pattern of `size` cells that has these words.
pub fn bits_of(words: [Word], size: Size) -> Bits {
  var rest = words
  Bits.filled_by(size, index => {
    if rest.is_empty() or rest[0].index != index { return 0 }
    word = rest[0].cells
    rest = rest[1..]
    word
  })
}
