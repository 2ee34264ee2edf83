// The patterns that the tester sends, as contents for the chain's pin registers.
//
// Testing goes in rounds. In each, some drivers count off: each sends its position in the round, a
// bit in each pattern, and then the complement. So every code is low in exactly half the patterns.
// Bridged drivers are low in more than half, and a pin that nothing reaches is low in none, so
// neither can be mistaken for a code.
import ./bits { Bits }
import ./boards { Board, PinId, is_rail }
import ./protocol { cells_per_pin, enable_cell, level_cell }

// Each round is a list of drivers. The first has one for every net that can be driven. An output
// can't be tested by reading it, so a net that has several gives each a turn in a later round.
pub fn rounds(board: Board) -> List<List<PinId>> {
  var all_rounds = List<List<PinId>>(), waiting = drivers_to_try(board)
  while not waiting.is_empty() {
    (round, rest) = one_for_each_net(board, waiting)
    all_rounds.push(round)
    waiting = rest
  }

  all_rounds
}

fn drivers_to_try(board: Board) -> List<PinId> {
  var drivers = List<PinId>()
  for id, net in board.nets {
    if is_rail(id) or net.hold is not none { continue }
    count_before = drivers.size
    for pin in net.pins {
      if board.pins[pin].kind == :output { drivers.push(pin) }
    }

    if drivers.size > count_before { continue }
    if net.pins.first_where(pin => board.pins[pin].kind.can_drive) is some(pin) {
      drivers.push(pin)
    }
  }

  drivers
}

// Returns the first of each net's pins, and then the others.
fn one_for_each_net(board: Board, pins: [PinId]) -> (List<PinId>, List<PinId>) {
  var chosen = List<PinId>(), rest = List<PinId>(), is_taken = List.filled(board.nets.size, false)
  for pin in pins {
    net = board.pins[pin].net
    if is_rail(net) { continue }
    if is_taken[net] {
      rest.push(pin)
    } else {
      is_taken[net] = true
      chosen.push(pin)
    }
  }

  (chosen, rest)
}

// Bit n is set if a pin is low in a round's pattern number n.
pub type Lows = u64

// The codes of a round that has `count` drivers.
pub type Codes { count: Size, width: Int } where 1 <= width <= 32

pub fn Codes.new(count: Size) -> Codes {
  require count > 0

  Codes { count, width: max(u64(count - 1).bit_width(), 1) }
}

pub fn Codes.pattern_count(self) -> Int { 2 * @width }

pub fn Codes.sent_by(self, position: Size) -> Lows {
  code = u64(position)
  (~code & bits.low_mask(@width)) | (code << @width)
}

// Returns the position of the driver that sends exactly this.
pub fn Codes.sender_of(self, lows: Lows) -> Size? {
  position = Int(lows >> @width)
  if position < @count and @sent_by(position) == lows { position } else { none }
}

// Only the holders drive.
pub fn idle(board: Board) -> Bits {
  var cells = Bits.zeros(board.pins.size * cells_per_pin)
  for net in board.nets {
    if net.hold is some(hold) and board.terminals.get(hold.holder) is some(:scanned(pin)) {
      cells.set(enable_cell(pin))
      if not hold.is_low { cells.set(level_cell(pin)) }
    }
  }

  cells
}

pub fn counting(board: Board, round: [PinId]) -> List<Bits> {
  codes = Codes.new(round.size)
  var sequence = List<Bits>()
  for number in 0..codes.pattern_count() {
    var cells = idle(board)
    for position, pin in round {
      cells.set(enable_cell(pin))
      if (codes.sent_by(position) >> number) & 1 == 0 { cells.set(level_cell(pin)) }
    }

    sequence.push(cells)
  }

  sequence
}

// One pin pulls low, beside the holders. Exactly the pins that touch it will follow.
pub fn probe(board: Board, pin: PinId) -> Bits {
  var cells = idle(board)
  cells.set(enable_cell(pin))
  cells
}
