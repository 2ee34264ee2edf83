// Turns the evidence into faults by pin, and a verdict for each connection.
import ./bits { Bits }
import ./boards { Board }
import ./cells { line_of }
import ./evidence { Evidence }
import ./nets { NetId, PinId, Wiring, ground, is_rail, power }
import ./protocol { level_cells }
import ./survey

// A fault within one net.
pub type Fault =
  | open                      // Each of the pins that are blamed has an open joint.
  | dead(may_be_power: Bool)  // No signal crosses it, and any of its joints could be the cause.
  | erratic                   // No set of lasting opens and bridges gives these pins' readings.

// Why a joint couldn't be tested.
pub table Obstacle | reason: Str {
  passive          | "no test register"
  alone            | "no other pin of the chain is connected"
  no_driver        | "no pin can drive"
  no_reader        | "no pin can read"
  on_power         | "an open joint would read high too"
  output_on_ground | "an output can't be driven against ground"
  masked           | "hidden by the bridge to a rail"
}

pub type Verdict = passed | failed | untested

pub data Finding {
  net: NetId,
  verdict: Verdict,
  fault: Fault?,
  obstacle: Obstacle?,  // for the chain's pins, since a passive part's are never tested
  rail: u8?,            // the one that the net is, or touches
}

pub data Diagnosis {
  // Each is a set of nets that touch. The readings can't show which of their pins do.
  bridges: List<List<NetId>>,

  // One for each intended connection that didn't pass, and each spare pin with a fault.
  findings: List<Finding>,
}

spec fn is_driver(wiring: Wiring, id: PinId) -> Bool { wiring.kind_of(id) != :input }
spec fn is_reader(wiring: Wiring, id: PinId) -> Bool { wiring.kind_of(id) != :output }

// Every joint that the chain has on this net could make a difference to some reading.
spec fn is_testable(wiring: Wiring, id: NetId) -> Bool {
  pins = wiring.pins_on(id)
  if id == power { return false }
  if id == ground {
    return every pin in pins { is_reader(wiring, pin) }
  }

  pins.size >= 2
    and (any pin in pins { is_driver(wiring, pin) })
    and (any pin in pins { is_reader(wiring, pin) })
}

spec fn is_sound(wiring: Wiring, seen: Evidence, id: NetId) -> Bool {
  is_testable(wiring, id) and every pin in wiring.pins_on(id) {
    seen.conducting.has(2 * Int(pin)) and not seen.misreading.has(2 * Int(pin))
  }
}

spec fn deserves_pass(board: Board, seen: Evidence, id: NetId) -> Bool {
  is_sound(board.wiring, seen, id) and every pin in board.passive_pins { pin.net != id }
}

pub fn diagnose(board: Board, seen: Evidence) -> Diagnosis {
  // A connection passes by having no finding.
  tested claim if survey.are_links(board.wiring, seen.is_linked) {
    every id in 0..board.wiring.net_count() {
      if board.is_connection(id) and result.findings.all(it => it.net != id) {
        deserves_pass(board, seen, id)
      }
    }
  }

  bridges = seen.touching.groups()
  var group_of = Map<NetId, NetId>(), has_passive = Bits.zeros(board.wiring.net_count())
  var in_doubt = nets_with_odd_pins(board, seen)
  for rail in [ground, power] { in_doubt.set(rail) }
  for pin in board.passive_pins { has_passive.set(pin.net) }
  for group in bridges {
    for net in group {
      group_of[net] = group[0]
      in_doubt.set(net)
    }
  }

  var ids = List<NetId>(), findings = List<Finding>()
  for index, word in in_doubt.words {
    bits.each_one(word | has_passive.words[index], at => ids.push(index * bits.word_size + at))
  }

  findings.reserve_exact(ids.size)
  for at, id in ids {
    if ids.get(at + nets.lookahead) is some(later) { board.wiring.prefetch(later) }
    finding = examine(board.wiring, seen, id, group_of.get(id), has_passive.get(id))
    is_news = if board.is_connection(id) {
      finding.verdict != :passed
    } else {
      finding.fault is not none
    }

    if is_news { findings.push(finding) }
  }

  Diagnosis { bridges, findings }
}

// Leaves out each net whose pins are all linked and conducting, and each spare, unless a pin
// misread.
fn nets_with_odd_pins(board: Board, seen: Evidence) -> Bits {
  var odd = Bits.zeros(board.wiring.net_count())
  for index, linked in seen.is_linked.lines {
    (conducting, misreading) = (seen.conducting.lines[index], seen.misreading.lines[index])
    unproven = line_of(k => (~(linked[k] & conducting[k]) | misreading[k]) & level_cells)
    cells.each_pin(index, unproven, pin => {
      if pin >= board.wiring.pin_count() { return }
      net = board.wiring.net_of(pin)
      if not board.is_spare(net) or seen.misread(pin) { odd.set(net) }
    })
  }

  odd
}

// The whole board's verdict.
pub fn Diagnosis.verdict(self) -> Verdict {
  if not @bridges.is_empty() or @findings.any(it => it.verdict == :failed) { return :failed }
  if @findings.is_empty() { :passed } else { :untested }
}

// If the net is bridged, `group` is the lowest net of those that touch.
fn examine(wiring: Wiring, seen: Evidence, id: NetId, group: NetId?, has_passive: Bool) -> Finding {
  require id < wiring.net_count()
  claim result.net == id
  claim (result.verdict == :passed)
    == (is_sound(wiring, seen, id) and not has_passive and group is none)

  lowest = group else id
  rail: u8? = if is_rail(lowest) { u8(lowest) } else { none }
  var (fault, obstacle) = explain_silence(wiring, seen, id, rail)
  if fault is none and group is none and wiring.pins_on(id).any(pin => seen.misread(pin)) {
    fault = :erratic
  }

  verdict: Verdict = if group is not none or fault is not none {
    :failed
  } else if has_passive or obstacle is not none or obstacle_in(wiring, id) is not none {
    :untested
  } else {
    :passed
  }

  Finding { net: id, verdict, fault, obstacle, rail }
}

// Accounts for a net's pins that weren't seen to conduct.
fn explain_silence(wiring: Wiring, seen: Evidence, id: NetId, rail: u8?) -> (Fault?, Obstacle?) {
  claim (result.0 is none and result.1 is none)
    == every pin in wiring.pins_on(id) { seen.conducting.has(2 * Int(pin)) }

  pins = wiring.pins_on(id)
  if pins.all(pin => seen.conducts(pin)) { return (none, none) }
  obstacle = obstacle_in(wiring, id)
  if rail is some(level) {
    has_open = pins.any(pin => not seen.conducts(pin) and would_show_rail(wiring, pin, level))
    fault: Fault? = if has_open { :open } else { none }
    if pins.all(pin => seen.conducts(pin) or would_show_rail(wiring, pin, level)) {
      return (fault, none)
    }

    return (fault, if is_rail(id) and obstacle is some(own) { own } else { :masked })
  }

  // If any pin conducts, a driver and a reader both reach this copper, so a sound joint would show.
  if pins.any(pin => seen.conducts(pin)) { return (:open, none) }
  if obstacle is not none { return (none, obstacle) }

  // Only a pin that can both drive and read would notice being held high.
  (:dead(may_be_power: not pins.any(pin => wiring.kind_of(pin) == :two_way)), none)
}

// Whether the finding's fault is at this pin of its net, or may be.
pub fn Finding.blames(self, wiring: Wiring, seen: Evidence, pin: PinId) -> Bool {
  fault = @fault else return false
  match fault {
    :open => not seen.conducts(pin) and not @leaves_untested(wiring, seen, pin)
    :dead(_) => true
    :erratic => seen.misread(pin)
  }
}

// Whether the finding's obstacle kept this pin of its net from being tested.
pub fn Finding.leaves_untested(self, wiring: Wiring, seen: Evidence, pin: PinId) -> Bool {
  if @obstacle is none or seen.conducts(pin) { return false }
  not (@rail is some(level) and would_show_rail(wiring, pin, level))
}

// What keeps the chain from testing this net, even on a flawless board.
fn obstacle_in(wiring: Wiring, id: NetId) -> Obstacle? {
  pins = wiring.pins_on(id)
  if id == power { return :on_power }
  if id == ground {
    return if pins.all(pin => wiring.kind_of(pin).can_read) { none } else { :output_on_ground }
  }

  if pins.size < 2 { return :alone }
  if not pins.any(pin => wiring.kind_of(pin).can_drive) { return :no_driver }
  if not pins.any(pin => wiring.kind_of(pin).can_read) { return :no_reader }
  none
}

// Whether a sound joint on copper that touches this rail would have been noticed. Any reader sees
// ground. Power looks like silence, except to a pin that tried to pull it low.
fn would_show_rail(wiring: Wiring, pin: PinId, rail: NetId) -> Bool {
  kind = wiring.kind_of(pin)
  if rail == ground { kind.can_read } else { kind == :two_way and wiring.net_of(pin) != power }
}
