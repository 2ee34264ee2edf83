// What can be known about the test before it starts: who drives, and which nets can be tested.
import masks
import parallel
import ./bits { Bits }
import ./cells { Cells }
import ./nets { NetId, PinId, Wiring, ground, power, rail_count }
import ./protocol { level_cell, level_cells }

// `nets` has each driver's net, which would be slow to look up again.
pub data Round { drivers: List<u32> = [], nets: List<u32> = [] }

fn Round.with_room(count: Size) -> Round {
  var round = Round {}
  round.drivers.reserve_exact(count)
  round.nets.reserve_exact(count)
  round
}

inline fn Round.add(edit self, driver: u32, net: NetId) {
  claim @drivers == old @drivers + [driver] and @nets == old @nets + [u32(net)]

  @drivers.push(driver)
  @nets.push(u32(net))
}

// The first round has a driver for every net that can be driven and isn't held. An output can't be
// tested by reading it, so a net that has several gives each a turn in a later round.
//
// `is_linked` has the level cell of each pin whose net has a driver and another pin that reads, and
// isn't held.
pub data Survey { rounds: List<Round>, is_linked: Cells }

// These pins may all be driven at once.
pub spec fn is_round(wiring: Wiring, pins: [u32]) -> Bool {
  (every pin in pins {
    pin < wiring.pin_nets.size and wiring.pin_nets[pin] != ground and wiring.pin_nets[pin] != power
  })
    and every a in pins {
      every b in pins { a == b or wiring.pin_nets[a] != wiring.pin_nets[b] }
    }
}

// The driver is on the net, which isn't held. It's an output if the net has any, so it's never the
// only reader there unless it's alone.
pub spec fn is_turn(wiring: Wiring, driver: Int, net: Int) -> Bool {
  0 <= driver < wiring.pin_nets.size
    and wiring.pin_nets[driver] == net
    and not wiring.is_held(net)
    and wiring.drives(driver)
    and (not wiring.reads(driver) or every pin in wiring.listed(net) { wiring.reads(pin) })
}

// The round gives one turn each to some of the nets from `from` up to `to`, in order.
pub spec fn Round.is_within(self, wiring: Wiring, from: Int, to: Int) -> Bool {
  @drivers.size == @nets.size and every at, net in @nets {
    from <= net < to
      and is_turn(wiring, @drivers[at], net)
      and every earlier in 0..at { @nets[earlier] < net }
  }
}

// The net isn't a rail or held, and has one pin to drive and another to read.
pub spec fn is_link(wiring: Wiring, net: Int) -> Bool {
  net != ground and net != power and not wiring.is_held(net) and any a in wiring.listed(net) {
    wiring.drives(a) and any b in wiring.listed(net) { a != b and wiring.reads(b) }
  }
}

pub spec fn are_links(wiring: Wiring, is_linked: Cells) -> Bool {
  every pin, net in wiring.pin_nets { is_linked.has(2 * pin) == is_link(wiring, net) }
}

// A core surveys `nets_per_task` nets at a time. A small board has no more, and so starts no
// threads.
pub fn Survey.of(wiring: Wiring, nets_per_task: Size = 8192) -> Survey {
  require nets_per_task > 0
  claim are_links(wiring, result.is_linked)
  claim every round in result.rounds { round.is_within(wiring, rail_count, wiring.net_count()) }

  // No round has two drivers on a net, or one on a rail.
  claim every round in result.rounds { is_round(wiring, round.drivers) }

  sections = parallel.filled_by((wiring.net_count() - rail_count).ceil_div(nets_per_task), task => {
    from = rail_count + task * nets_per_task
    Section.of(wiring, from, min(from + nets_per_task, wiring.net_count()))
  })

  var is_linked = Cells.of(wiring.kinds).pins()
  for rail in [ground, power] { unlink(wiring.pins_on(rail), edit is_linked) }

  var rounds = List<Round>()
  rounds.push(Round.with_room(wiring.net_count()))
  for task, section in sections {
    spec from = min(rail_count + task * nets_per_task, wiring.net_count())

    invariant every round in rounds { round.is_within(wiring, rail_count, from) }
    invariant every pin, net in wiring.pin_nets {
      if is_link(wiring, net) { is_linked.has(2 * pin) }
    }

    invariant every net in 0..from {
      is_link(wiring, net) or every pin in wiring.listed(net) { not is_linked.has(2 * pin) }
    }

    spec to = min(from + nets_per_task, wiring.net_count())
    prove section.is_of(wiring, from, to)
    unlink(section.unlinked, edit is_linked)
    add_rounds(section.rounds, edit rounds)
  }

  if rounds[0].drivers.is_empty() { rounds.clear() }
  Survey { rounds, is_linked }
}

fn add_rounds(more: [Round], edit rounds: List<Round>) {
  claim rounds.size == max(old rounds.size, more.size)
  claim every turn, round in rounds { is_joined(round, old rounds, more, turn) }

  rounds.grow_to(more.size, Round {})
  for turn, round in more {
    rounds[turn].drivers.extend(round.drivers)
    rounds[turn].nets.extend(round.nets)
  }
}

spec fn is_joined(round: Round, first: [Round], second: [Round], turn: Int) -> Bool {
  (a, b) = (first.get(turn) else Round {}, second.get(turn) else Round {})
  round.drivers == a.drivers + b.drivers and round.nets == a.nets + b.nets
}

// What some consecutive nets add to a survey. Its first round may be empty.
data Section { rounds: List<Round>, unlinked: List<u32> }

spec fn Section.is_of(self, wiring: Wiring, from: Int, to: Int) -> Bool {
  (every round in @rounds { round.is_within(wiring, from, to) })
    and has_unlinked(wiring, from, to, @unlinked)
}

spec fn has_unlinked(wiring: Wiring, from: Int, to: Int, unlinked: [u32]) -> Bool {
  (every pin in unlinked { not is_link(wiring, wiring.net_at(pin)) }) and every net in from..to {
    is_link(wiring, net) or every pin in wiring.listed(net) { unlinked.has(pin) }
  }
}

fn Section.of(wiring: Wiring, from: NetId, to: NetId) -> Section {
  require rail_count <= from <= to <= wiring.net_count()
  claim result.is_of(wiring, from, to)

  var first = Round.with_room(to - from), later = List<Round>(), unlinked = List<u32>()
  offset = wiring.starts[from]
  members = wiring.members[offset..wiring.starts[to]]
  (outputs, inputs) = mark_members(wiring.kinds, members)
  for net in from..to {
    invariant first.is_within(wiring, from, net)
    invariant every round in later { round.is_within(wiring, from, net) }

    start = Int(wiring.starts[net] - offset)
    pins = members[start..wiring.starts[net + 1] - offset]
    prove pins == wiring.listed(net)
    if pins.is_empty() or wiring.hold_on(net) is not none {
      unlinked.extend(pins)
      continue
    }

    if pins.size > max_marked {
      if not add_turns(wiring, net, edit first, edit later) { unlinked.extend(pins) }
      continue
    }

    all = bits.low_mask(pins.size)
    outs = marks_from(outputs, start) & all
    drivers = ~marks_from(inputs, start) & all
    prove are_marks(outs, drivers, wiring.kinds, pins)
    if outs.count_ones() > 1 {
      _ = add_turns(wiring, net, edit first, edit later)
    } else if drivers != 0 {
      driver = pins[first_candidate(outs, drivers)]
      prove is_turn(wiring, driver, net)
      first.add(driver, net)
    }

    proof marks_show_link(wiring, net, outs, drivers)
    if pins.size < 2 or drivers == 0 or outs == all { unlinked.extend(pins) }
  }

  later.insert(0, first)
  Section { rounds: later, unlinked }
}

spec fn are_marks(outs: u64, drivers: u64, kinds: Bits, pins: [u32]) -> Bool {
  every at in 0..64 {
    has_bit(outs, at) == (at < pins.size and not kinds.has(2 * pins[at]))
      and has_bit(drivers, at) == (at < pins.size and kinds.has(2 * pins[at] + 1))
  }
}

proof fn marks_show_link(wiring: Wiring, net: Int, outs: u64, drivers: u64) {
  pins = wiring.listed(net)

  require net >= rail_count, not wiring.is_held(net)
  require 1 <= pins.size <= 64, are_marks(outs, drivers, wiring.kinds, pins)

  claim (pins.size < 2 or drivers == 0 or outs == bits.low_mask(pins.size)) != is_link(wiring, net)

  if pins.size >= 2 and drivers != 0 and outs != bits.low_mask(pins.size) {
    driver = masks.first_set_bit(drivers)
    reader = masks.first_set_bit(~outs)
    prove reader < pins.size
    prove wiring.drives(pins[driver]) and wiring.reads(pins[reader])
    prove pins[0] != pins[1]
  }
}

// Returns the first output, or the first driver if there's none, without a branch.
inline fn first_candidate(outs: u64, drivers: u64) -> Int {
  claim if outs != 0 { has_bit(outs, result) } else if drivers != 0 { has_bit(drivers, result) }

  (outs | (drivers * u64(Int(outs == 0)))).trailing_zeros()
}

// One load has the marks of this many members, wherever they start in a byte.
const max_marked = 57

spec fn is_marked(marks: [u8], at: Int) -> Bool {
  0 <= at < 8 * marks.size and has_bit(marks[at / 8], at % 8)
}

inline fn marks_from(marks: [u8], start: Size) -> u64 {
  claim every at in 0..max_marked { has_bit(result, at) == is_marked(marks, start + at) }

  marks.load_le64(start / 8) >> (start % 8)
}

inline fn put_marks(edit marks: List<u8>, more: u32) {
  claim marks.size == old marks.size + 4
  claim every at in 0..8 * marks.size {
    is_marked(marks, at) == (is_marked(old marks, at) or has_bit(more, at - 8 * old marks.size))
  }

  marks.put_le32(more)
}

// Returns a bit for each member that's an output, and for each that's an input. A net's can then be
// taken all at once, with no loop whose end would be hard to predict.
fn mark_members(kinds: Bits, members: [u32]) -> (List<u8>, List<u8>) {
  proved require every pin in members { 2 * pin + 1 < kinds.size }
  claim every at, pin in members {
    is_marked(result.0, at) != kinds.has(2 * pin)
      and is_marked(result.1, at) != kinds.has(2 * pin + 1)
  }

  var outputs = List<u8>(), inputs = List<u8>()
  for chunk in 0..members.size.ceil_div(32) {
    invariant outputs.size == 4 * chunk and inputs.size == 4 * chunk

    gathered = kinds_of(kinds, members[32 * chunk..min(32 * chunk + 32, members.size)])
    put_marks(edit outputs, even_bits(~gathered))
    put_marks(edit inputs, even_bits(~gathered >> 1))
  }

  outputs.put_le64(0)
  inputs.put_le64(0)
  (outputs, inputs)
}

inline fn kinds_of(kinds: Bits, pins: [u32]) -> u64 {
  proved require pins.size <= 32, every pin in pins { 2 * pin + 1 < kinds.size }
  claim every at, pin in pins {
    has_bit(result, 2 * at) == kinds.has(2 * pin)
      and has_bit(result, 2 * at + 1) == kinds.has(2 * pin + 1)
  }

  var gathered: u64 = 0
  for at, pin in reverse pins {
    invariant every done in at..pins.size {
      has_bit(gathered, 2 * (done - at)) == kinds.has(2 * pins[done])
        and has_bit(gathered, 2 * (done - at) + 1) == kinds.has(2 * pins[done] + 1)
    }

    gathered = (gathered <<% 2) | ((kinds.words[pin / 32] >> (2 * (pin % 32))) & 3)
  }

  gathered
}

inline fn even_bits(word: u64) -> u32 {
  claim every at in 0..32 { has_bit(result, at) == has_bit(word, 2 * at) }

  var packed = word & level_cells
  packed = (packed | (packed >> 1)) & 0x3333_3333_3333_3333
  packed = (packed | (packed >> 2)) & 0x0f0f_0f0f_0f0f_0f0f
  packed = (packed | (packed >> 4)) & 0x00ff_00ff_00ff_00ff
  packed = (packed | (packed >> 8)) & 0x0000_ffff_0000_ffff
  u32.wrap(packed | (packed >> 16))
}

// Gives a turn to each of a net's outputs, or else to its first pin that can drive. Returns whether
// it has both a driver and a reader.
fn add_turns(wiring: Wiring, net: NetId, edit first: Round, edit later: List<Round>) -> Bool {
  require net >= rail_count
  proved require not wiring.is_held(net)
  claim if wiring.listed(net).size >= 2 { result == is_link(wiring, net) }
  claim every from: Int {
    if from <= net
        and (old first).is_within(wiring, from, net)
        and every round in old later { round.is_within(wiring, from, net) } {
      first.is_within(wiring, from, net + 1)
        and every round in later { round.is_within(wiring, from, net + 1) }
    }
  }

  pins = wiring.pins_on(net)
  var turn = 0
  for at, pin in pins {
    invariant 0 <= turn <= at and turn <= later.size + 1
    invariant (turn == 0) == every done in 0..at { wiring.reads(pins[done]) }
    invariant (turn == at) == every done in 0..at { not wiring.reads(pins[done]) }
    invariant every from: Int {
      if from <= net
          and (old first).is_within(wiring, from, net)
          and every round in old later { round.is_within(wiring, from, net) } {
        first.is_within(wiring, from, if turn > 0 { net + 1 } else { net })
          and every index, round in later {
            round.is_within(wiring, from, if turn > index + 1 { net + 1 } else { net })
          }
      }
    }

    if wiring.kind_of(pin).can_read { continue }
    if turn > later.size { later.push(Round {}) }
    if turn == 0 { first.add(pin, net) } else { later[turn - 1].add(pin, net) }
    turn += 1
  }

  if turn > 0 { return turn < pins.size }
  driver = pins.first_where(pin => wiring.kind_of(pin).can_drive) else return false
  first.add(driver, net)
  true
}

inline fn unlink(pins: [u32], edit is_linked: Cells) {
  claim every cell: Int {
    is_linked.has(cell) == ((old is_linked).has(cell) and every pin in pins { cell != 2 * pin })
  }

  for pin in pins { is_linked.clear(level_cell(pin)) }
}
