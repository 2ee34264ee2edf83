// The patterns that the tester sends, as contents for the chain's pin registers.
//
// Testing goes in rounds. In each, some drivers count off: each sends its position in the round, a
// bit in each pattern, and then the complement. So every code is low in exactly half the patterns.
// Bridged drivers are low in more than half, and a pin that nothing reaches is low in none, so
// neither can be mistaken for a code.
import ./bits { Bits }
import ./nets { Wiring, PinId, ground, is_rail, power }
import ./protocol { cells_per_pin, enable_cell, level_cell }

// No driver is enabled on a rail, and no two on the same net.
pub spec fn is_safe(wiring: Wiring, cells: Bits) -> Bool {
  cells.size == 2 * wiring.pin_count() and every a in 0..wiring.pin_count() {
    if cells.get(2 * a + 1) {
      wiring.net_of(a) != ground and wiring.net_of(a) != power and every b in 0..a {
        if cells.get(2 * b + 1) { wiring.net_of(a) != wiring.net_of(b) }
      }
    }
  }
}

// These pins may all be driven at once.
pub spec fn is_round(wiring: Wiring, pins: [PinId]) -> Bool {
  (every pin in pins { pin < wiring.pin_count() and not is_rail(wiring.net_of(pin)) })
    and every a in pins {
      every b in pins { a == b or wiring.net_of(a) != wiring.net_of(b) }
    }
}

// Each round is a list of drivers. The first has one for every net that can be driven. An output
// can't be tested by reading it, so a net that has several gives each a turn in a later round.
pub fn rounds(wiring: Wiring) -> List<List<PinId>> {
  tested claim every round in result { is_round(wiring, round) }

  var all_rounds = List<List<PinId>>(), waiting = drivers_to_try(wiring)
  while not waiting.is_empty() {
    (round, rest) = one_for_each_net(wiring, waiting)
    all_rounds.push(round)
    waiting = rest
  }

  all_rounds
}

fn drivers_to_try(wiring: Wiring) -> List<PinId> {
  var drivers = List<PinId>()
  for net in 0..wiring.net_count() {
    if is_rail(net) { continue }
    count_before = drivers.size
    for pin in wiring.pins_on(net) {
      if wiring.kind_of(pin) == :output { drivers.push(pin) }
    }

    if drivers.size > count_before { continue }
    if wiring.pins_on(net).first_where(pin => wiring.kind_of(pin).can_drive) is some(pin) {
      drivers.push(pin)
    }
  }

  drivers
}

// Returns the first of each net's pins, and then the others.
fn one_for_each_net(wiring: Wiring, pins: [PinId]) -> (List<PinId>, List<PinId>) {
  tested claim is_round(wiring, result.0)

  var chosen = List<PinId>()
  var rest = List<PinId>()
  var is_taken = List.filled(wiring.net_count(), false)
  for pin in pins {
    invariant every other in chosen { is_taken.get(wiring.net_of(other)) == true }

    net = wiring.net_of(pin)
    if is_rail(net) { continue }
    if is_taken[net] {
      rest.push(pin)
    } else {
      is_taken[net] = true
      chosen.push(pin)
    }
  }

  (chosen, rest)
}

// Bit n is set if a pin is low in a round's pattern number n.
pub type Lows = u64

// The codes of a round that has `count` drivers.
pub type Codes { count: Size, width: Int } where 1 <= width <= 32

pub fn Codes.new(count: Size) -> Codes {
  require count > 0

  Codes { count, width: max(u64(count - 1).bit_width(), 1) }
}

pub fn Codes.pattern_count(self) -> Int { 2 * @width }

pub fn Codes.sent_by(self, position: Size) -> Lows {
  code = u64(position)
  (~code & bits.low_mask(@width)) | (code << @width)
}

// Returns the position of the driver that sends exactly this.
pub fn Codes.sender_of(self, lows: Lows) -> Size? {
  position = Int(lows >> @width)
  if position < @count and @sent_by(position) == lows { position } else { none }
}

// Nothing is driven.
pub fn idle(wiring: Wiring) -> Bits {
  tested claim is_safe(wiring, result)

  Bits.zeros(wiring.pin_count() * cells_per_pin)
}

pub fn counting(wiring: Wiring, round: [PinId]) -> List<Bits> {
  proved require is_round(wiring, round)
  tested claim every cells in result { is_safe(wiring, cells) }

  codes = Codes.new(round.size)
  var sequence = List<Bits>()
  for number in 0..codes.pattern_count() {
    var cells = idle(wiring)
    for position, pin in round {
      invariant every other in 0..wiring.pin_count() {
        if cells.get(2 * other + 1) { round.has(other) }
      }

      cells.set(enable_cell(pin))
      if (codes.sent_by(position) >> number) & 1 == 0 { cells.set(level_cell(pin)) }
    }

    sequence.push(cells)
  }

  sequence
}

// In a probe, one pin pulls low and nothing else is driven. Exactly the pins that touch it will
// follow. With no pin, it's the idle pattern.
pub spec fn is_safe_probe(wiring: Wiring, driver: PinId?) -> Bool {
  pin = driver else return true
  pin < wiring.pin_count() and wiring.net_of(pin) != ground and wiring.net_of(pin) != power
}
