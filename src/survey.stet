// What can be known about the test before it starts: who drives, and which nets can be tested.
import ./cells { Cells }
import ./nets { NetId, PinId, Wiring, ground, power }
import ./protocol { level_cell, level_cells }

// Each round is a list of drivers. The first has one for every net that can be driven. An output
// can't be tested by reading it, so a net that has several gives each a turn in a later round.
//
// `is_linked` has the level cell of each pin whose net has a driver, and another pin that reads.
pub data Survey { rounds: List<List<u32>>, is_linked: Cells }

// These pins may all be driven at once.
pub spec fn is_round(wiring: Wiring, pins: [u32]) -> Bool {
  (every pin in pins {
    pin < wiring.pin_count() and wiring.net_of(pin) != ground and wiring.net_of(pin) != power
  })
    and every a in pins {
      every b in pins { a == b or wiring.net_of(a) != wiring.net_of(b) }
    }
}

pub fn Survey.of(wiring: Wiring) -> Survey {
  var is_linked = Cells.of(wiring.kinds).map(word => (word | (word >> 1)) & level_cells)
  for rail in [ground, power] {
    for pin in wiring.pins_on(rail) { is_linked.clear(level_cell(pin)) }
  }

  var first = List<u32>(), later = List<List<u32>>()
  first.reserve_exact(wiring.net_count())
  kinds = wiring.kinds.words[..]
  for net in 2..wiring.net_count() {
    pins = wiring.members[wiring.starts[net]..wiring.starts[net + 1]]

    // This picks the first output, or else the first pin that can drive, without a branch.
    var outputs = 0, inputs = 0, best = u64.max_value()
    for at, pin in pins {
      kind = kinds[pin / 32] >> (2 * (pin % 32))
      (reads, is_input) = (kind & 1, (~kind >> 1) & 1)
      outputs += Int(reads ^ 1)
      inputs += Int(is_input)
      best = min(best, ((reads + is_input) << 32) | u64(at))
    }

    if inputs < pins.size { first.push(pins[u32.wrap(best)]) }
    if outputs > 1 { add_later_turns(wiring, pins, edit later) }
    if pins.size < 2 or inputs == pins.size or outputs == pins.size {
      for pin in pins { is_linked.clear(level_cell(pin)) }
    }
  }

  if not first.is_empty() { later.insert(0, first) }
  Survey { rounds: later, is_linked }
}

fn add_later_turns(wiring: Wiring, pins: [u32], edit later: List<List<u32>>) {
  var turn = -1
  for pin in pins {
    if wiring.kind_of(pin) != :output { continue }
    if turn == later.size { later.push([]) }
    if turn >= 0 { later[turn].push(pin) }
    turn += 1
  }
}
