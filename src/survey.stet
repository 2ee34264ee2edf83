// What can be known about the test before it starts: who drives, and which nets can be tested.
import parallel
import ./bits
import ./cells { Cells }
import ./nets { NetId, PinId, Wiring, ground, power }
import ./protocol { level_cell, level_cells }

// `nets` has each driver's net, which would be slow to look up again.
pub data Round { drivers: List<u32> = [], nets: List<u32> = [] }

fn Round.with_room(count: Size) -> Round {
  var round = Round {}
  round.drivers.reserve_exact(count)
  round.nets.reserve_exact(count)
  round
}

inline fn Round.add(edit self, driver: u32, net: NetId) {
  @drivers.push(driver)
  @nets.push(u32(net))
}

// The first round has a driver for every net that can be driven. An output can't be tested by
// reading it, so a net that has several gives each a turn in a later round.
//
// `is_linked` has the level cell of each pin whose net has a driver, and another pin that reads.
pub data Survey { rounds: List<Round>, is_linked: Cells }

// These pins may all be driven at once.
pub spec fn is_round(wiring: Wiring, pins: [u32]) -> Bool {
  (every pin in pins {
    pin < wiring.pin_nets.size and wiring.pin_nets[pin] != ground and wiring.pin_nets[pin] != power
  })
    and every a in pins {
      every b in pins { a == b or wiring.pin_nets[a] != wiring.pin_nets[b] }
    }
}

// Each pin that's marked is on a net that has one pin to drive and another to read, and isn't a
// rail.
pub spec fn are_links(wiring: Wiring, is_linked: Cells) -> Bool {
  every pin, net in wiring.pin_nets {
    if is_linked.has(level_cell(pin)) {
      not nets.is_rail(net) and any a in wiring.pins_on(net) {
        wiring.kind_of(a) != :input
          and any b in wiring.pins_on(net) { a != b and wiring.kind_of(b) != :output }
      }
    }
  }
}

// A core surveys `nets_per_task` nets at a time. A small board has no more, and so starts no
// threads.
pub fn Survey.of(wiring: Wiring, nets_per_task: Size = 8192) -> Survey {
  require nets_per_task > 0
  tested claim are_links(wiring, result.is_linked)
  tested claim every round in result.rounds { is_round(wiring, round.drivers) }

  sections = parallel.filled_by((wiring.net_count() - 2).ceil_div(nets_per_task), task => {
    from = 2 + task * nets_per_task
    Section.of(wiring, from, min(from + nets_per_task, wiring.net_count()))
  })

  var is_linked = Cells.of(wiring.kinds).map(word => (word | (word >> 1)) & level_cells)
  for rail in [ground, power] { unlink(wiring.pins_on(rail), edit is_linked) }

  var rounds = List<Round>()
  rounds.push(Round.with_room(wiring.net_count()))
  for section in sections {
    unlink(section.unlinked, edit is_linked)
    rounds.grow_to(section.rounds.size, Round {})
    for turn, round in section.rounds {
      rounds[turn].drivers.extend(round.drivers)
      rounds[turn].nets.extend(round.nets)
    }
  }

  if rounds[0].drivers.is_empty() { rounds.clear() }
  Survey { rounds, is_linked }
}

// What some consecutive nets add to a survey. Its first round may be empty.
data Section { rounds: List<Round>, unlinked: List<u32> }

fn Section.of(wiring: Wiring, from: NetId, to: NetId) -> Section {
  var first = Round.with_room(to - from), later = List<Round>(), unlinked = List<u32>()
  offset = wiring.starts[from]
  members = wiring.members[offset..wiring.starts[to]]
  (outputs, inputs) = mark_members(wiring.kinds.words, members)
  for net in from..to {
    start = Int(wiring.starts[net] - offset)
    pins = members[start..wiring.starts[net + 1] - offset]
    if pins.is_empty() { continue }
    if pins.size > max_marked {
      if not add_turns(wiring, net, edit first, edit later) { unlinked.extend(pins) }
      continue
    }

    all = bits.low_mask(pins.size)
    outs = (outputs.load_le64(start / 8) >> (start % 8)) & all
    drivers = ~(inputs.load_le64(start / 8) >> (start % 8)) & all
    if outs.count_ones() > 1 {
      _ = add_turns(wiring, net, edit first, edit later)
    } else if drivers != 0 {
      candidates = outs | (drivers * u64(Int(outs == 0)))
      first.add(pins[candidates.trailing_zeros()], net)
    }

    if pins.size < 2 or drivers == 0 or outs == all { unlinked.extend(pins) }
  }

  later.insert(0, first)
  Section { rounds: later, unlinked }
}

// One load has the marks of this many members, wherever they start in a byte.
const max_marked = 57

// Returns a bit for each member that's an output, and for each that's an input. A net's can then be
// taken all at once, with no loop whose end would be hard to predict.
fn mark_members(kinds: [u64], members: [u32]) -> (List<u8>, List<u8>) {
  var outputs = List<u8>(), inputs = List<u8>()
  for pins in members.chunks(32) {
    var gathered: u64 = 0
    for pin in reverse pins {
      gathered = (gathered <<% 2) | ((kinds[pin / 32] >> (2 * (pin % 32))) & 3)
    }

    outputs.put_le32(even_bits(~gathered))
    inputs.put_le32(even_bits(~gathered >> 1))
  }

  outputs.put_le64(0)
  inputs.put_le64(0)
  (outputs, inputs)
}

inline fn even_bits(word: u64) -> u32 {
  var packed = word & level_cells
  packed = (packed | (packed >> 1)) & 0x3333_3333_3333_3333
  packed = (packed | (packed >> 2)) & 0x0f0f_0f0f_0f0f_0f0f
  packed = (packed | (packed >> 4)) & 0x00ff_00ff_00ff_00ff
  packed = (packed | (packed >> 8)) & 0x0000_ffff_0000_ffff
  u32.wrap(packed | (packed >> 16))
}

// Gives a turn to each of a net's outputs, or else to its first pin that can drive. Returns whether
// it has both a driver and a reader.
fn add_turns(wiring: Wiring, net: NetId, edit first: Round, edit later: List<Round>) -> Bool {
  pins = wiring.pins_on(net)
  var turn = 0
  for pin in pins {
    if wiring.kind_of(pin).can_read { continue }
    if turn > later.size { later.push(Round {}) }
    if turn == 0 { first.add(pin, net) } else { later[turn - 1].add(pin, net) }
    turn += 1
  }

  if turn > 0 { return turn < pins.size }
  driver = pins.first_where(pin => wiring.kind_of(pin).can_drive) else return false
  first.add(driver, net)
  true
}

inline fn unlink(pins: [u32], edit is_linked: Cells) {
  for pin in pins { is_linked.clear(level_cell(pin)) }
}
