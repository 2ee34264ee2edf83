// Turns the evidence into faults by pin, and a verdict for each connection.
import ./boards { Board }
import ./nets { NetId, PinId, ground, is_rail, power }
import ./evidence { Evidence }

// A fault within one net.
pub type Fault =
  | open(PinId)
  | dead(may_be_power: Bool)  // No signal crosses it, and any of its joints could be the cause.
  | erratic(PinId)            // No set of lasting opens and bridges gives this pin's readings.

// Why a joint couldn't be tested.
pub table Obstacle | reason: Str {
  passive          | "no test register"
  alone            | "no other pin of the chain is connected"
  no_driver        | "no pin can drive"
  no_reader        | "no pin can read"
  on_power         | "an open joint would read high too"
  output_on_ground | "an output can't be driven against ground"
  masked           | "hidden by the bridge to a rail"
}

pub data Gap { labels: List<Text>, obstacle: Obstacle }
pub type Verdict = passed | failed | untested
pub data Finding { net: NetId, verdict: Verdict, faults: List<Fault>, gaps: List<Gap> }

pub data Diagnosis {
  // Each is a set of nets that touch. The readings can't show which of their pins do.
  bridges: List<List<NetId>>,
  findings: List<Finding>,  // one for each intended connection, and each spare pin with a fault
}

spec fn is_driver(board: Board, id: PinId) -> Bool {
  id < board.wiring.pin_count() and board.wiring.kind_of(id) != :input
}

spec fn is_reader(board: Board, id: PinId) -> Bool {
  id < board.wiring.pin_count() and board.wiring.kind_of(id) != :output
}

// Every joint of this net could make a difference to some reading.
spec fn is_testable(board: Board, id: NetId) -> Bool {
  if id >= board.wiring.net_count() { return false }
  pins = board.wiring.pins_on(id)
  if not board.passive_pins_on(id).is_empty() or id == power { return false }
  if id == ground {
    return every pin in pins { is_reader(board, pin) }
  }

  pins.size >= 2
    and (any pin in pins { is_driver(board, pin) })
    and (any pin in pins { is_reader(board, pin) })
}

spec fn deserves_pass(board: Board, seen: Evidence, id: NetId) -> Bool {
  is_testable(board, id)
    and every pin in board.wiring.pins_on(id) { seen.conducts(pin) and not seen.misread(pin) }
}

pub fn diagnose(board: Board, seen: Evidence) -> Diagnosis {
  tested claim every finding in result.findings {
    if finding.verdict == :passed { deserves_pass(board, seen, finding.net) }
  }

  // The board can't pass by leaving a connection out.
  tested claim if result.verdict() == :passed {
    every id in 0..board.wiring.net_count() {
      if board.is_connection(id) { deserves_pass(board, seen, id) }
    }
  }

  bridges = seen.touching.groups()
  var group_of = Map<NetId, NetId>()
  for group in bridges {
    for net in group { group_of[net] = group[0] }
  }

  var findings = List<Finding>()
  for id in 0..board.wiring.net_count() {
    finding = examine(board, seen, id, group_of.get(id) else id, group_of.has(id))
    if board.is_connection(id) or not finding.faults.is_empty() { findings.push(finding) }
  }

  Diagnosis { bridges, findings }
}

// The whole board's verdict.
pub fn Diagnosis.verdict(self) -> Verdict {
  if not @bridges.is_empty() or @findings.any(it => it.verdict == :failed) { return :failed }
  if @findings.any(it => it.verdict == :untested) { :untested } else { :passed }
}

// `group` is the lowest net that this one touches.
fn examine(board: Board, seen: Evidence, id: NetId, group: NetId, is_bridged: Bool) -> Finding {
  require id < board.wiring.net_count()
  tested claim result.net == id
  tested claim (result.verdict == :passed) == (deserves_pass(board, seen, id) and not is_bridged)

  pins = board.wiring.pins_on(id).map(pin => PinId(pin))
  silent = pins.filter(pin => not seen.conducts(pin))
  var (faults, gaps) = explain_silence(board, id, group, silent)
  if faults.is_empty() and not is_bridged {
    faults = pins.filter(pin => seen.misread(pin)).map(pin => Fault.erratic(pin))
  }

  labels = board.passive_pins_on(id).map(pin => board.passive_label(pin))
  if not labels.is_empty() { gaps.push(Gap { labels, obstacle: :passive }) }

  verdict: Verdict = if is_bridged or not faults.is_empty() {
    :failed
  } else if obstacle_in(board, id) is none and gaps.is_empty() {
    :passed
  } else {
    :untested
  }

  Finding { net: id, verdict, faults, gaps }
}

// Accounts for each of a net's pins that wasn't seen to conduct.
fn explain_silence(
  board: Board,
  id: NetId,
  group: NetId,
  silent: [PinId],
) -> (List<Fault>, List<Gap>) {
  tested claim (result.0.is_empty() and result.1.is_empty()) == silent.is_empty()

  if silent.is_empty() { return ([], []) }
  obstacle = obstacle_in(board, id)
  if is_rail(group) {
    var opens = List<Fault>(), hidden = List<PinId>()
    for pin in silent {
      if would_show_rail(board, pin, group) { opens.push(:open(pin)) } else { hidden.push(pin) }
    }

    if hidden.is_empty() { return (opens, []) }
    reason: Obstacle = if is_rail(id) and obstacle is some(own) { own } else { :masked }
    return (opens, [gap_of(board, hidden, reason)])
  }

  // If any pin conducts, a driver and a reader both reach this copper, so a sound joint would show.
  if silent.size < board.wiring.pins_on(id).size { return (silent.map(pin => Fault.open(pin)), []) }
  if obstacle is some(reason) { return ([], [gap_of(board, silent, reason)]) }

  // Only a pin that can both drive and read would notice being held high.
  ([:dead(may_be_power: not silent.any(pin => board.wiring.kind_of(pin) == :two_way))], [])
}

// What keeps the chain from testing this net, even on a flawless board.
fn obstacle_in(board: Board, id: NetId) -> Obstacle? {
  pins = board.wiring.pins_on(id)
  if id == power { return :on_power }
  if id == ground {
    return if pins.all(pin => board.wiring.kind_of(pin).can_read) {
      none
    } else {
      :output_on_ground
    }
  }

  if pins.size < 2 { return :alone }
  if not pins.any(pin => board.wiring.kind_of(pin).can_drive) { return :no_driver }
  if not pins.any(pin => board.wiring.kind_of(pin).can_read) { return :no_reader }
  none
}

// Whether a sound joint on copper that touches this rail would have been noticed. Any reader sees
// ground. Power looks like silence, except to a pin that tried to pull it low.
fn would_show_rail(board: Board, id: PinId, rail: NetId) -> Bool {
  kind = board.wiring.kind_of(id)
  if rail == ground { kind.can_read } else { kind == :two_way and board.wiring.net_of(id) != power }
}

fn gap_of(board: Board, pins: [PinId], obstacle: Obstacle) -> Gap {
  Gap { labels: pins.map(pin => board.label(pin)), obstacle }
}
