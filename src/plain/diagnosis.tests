// Turns the evidence into faults by pin, and a verdict for each connection.
import ./boards { Board, Hold, NetId, PinId, ground, power }
import ./evidence { Evidence, PinEvidence }

// A fault within one net.
pub type Fault =
  | open(label: Text)
  | dead(labels: List<Text>, may_be_power: Bool)  // Any of these joints could be the cause.
  | erratic(PinId)                                // No lasting faults give this pin's readings.

// Why a joint couldn't be tested.
pub table Obstacle | reason: Str {
  passive          | "no test register"
  alone            | "no other pin of the chain is connected"
  no_driver        | "no pin can drive"
  no_reader        | "no pin can read"
  on_power         | "an open joint would read high too"
  output_on_ground | "an output can't be driven against ground"
  masked           | "hidden by the bridge to a rail"
  held_low         | "held low"
  held_high        | "held high"
}

pub data Gap { labels: List<Text>, obstacle: Obstacle }
pub type Verdict = passed | failed | untested | waived
pub type UnitVerdict = passed | failed | incomplete
pub data Finding { net: NetId, verdict: Verdict, faults: List<Fault>, gaps: List<Gap> }

pub data Diagnosis {
  // Each is a set of nets that touch. The readings can't show which of their pins do.
  bridges: List<List<NetId>>,
  pulled_low: List<NetId>,  // Each touches ground or a net that's held low.
  findings: List<Finding>,  // one for each intended connection, and each spare pin with a fault
}

pub fn diagnose(board: Board, seen: Evidence) -> Diagnosis {
  groups = seen.groups()
  var members = Map<NetId, List<NetId>>()
  for net, group in groups {
    if group != net { members.get_or_insert(group, [group]).push(net) }
  }

  var pulled_low = List<NetId>()
  if board.nets.any(net => net.is_held_low()) {
    for id, net in board.nets {
      if boards.is_rail(id) or net.is_held_low() { continue }
      if net.pins.any(pin => seen.pins[pin].rests_low) { pulled_low.push(id) }
    }
  }

  var findings = List<Finding>()
  for id, net in board.nets {
    is_source = not pulled_low.is_empty() and (id == ground or net.is_held_low())
    finding = if pulled_low.has(id) {
      examine(board, seen.pins, id, ground, true)
    } else {
      examine(board, seen.pins, id, groups[id], is_source or members.has(groups[id]))
    }

    if net.is_connection() or not finding.faults.is_empty() { findings.push(finding) }
  }

  Diagnosis { bridges: members.values(), pulled_low, findings }
}

pub fn Diagnosis.verdict(self) -> UnitVerdict {
  if not @bridges.is_empty() or not @pulled_low.is_empty() { return :failed }
  if @findings.any(it => it.verdict == :failed) { return :failed }
  if @findings.any(it => it.verdict == :untested) { return :incomplete }
  if @findings.any(it => it.verdict == :passed) { :passed } else { :incomplete }
}

// `group` is the lowest net that this one touches.
fn examine(
  board: Board,
  seen: [PinEvidence],
  id: NetId,
  group: NetId,
  is_bridged: Bool,
) -> Finding {
  net = board.nets[id]
  silent = net.pins.filter(pin => not seen[pin].conducts)
  var (faults, gaps) = match net.hold {
    some(hold) => explain_held(board, seen, id, hold)
    none => explain_silence(board, id, group, silent)
  }

  if faults.is_empty() and not is_bridged {
    faults = net.pins.filter(pin => seen[pin].misread).map(pin => Fault.erratic(pin))
  }

  passive_pins = net.passive_pins.filter(label => not is_on_open_line(faults, label))
  if not passive_pins.is_empty() { gaps.push(Gap { labels: passive_pins, obstacle: :passive }) }

  verdict: Verdict = if is_bridged or not faults.is_empty() {
    :failed
  } else if net.hold is none and obstacle_in(board, id) is none and gaps.is_empty() {
    :passed
  } else if net.has_waiver {
    :waived
  } else {
    :untested
  }

  Finding { net: id, verdict, faults, gaps }
}

fn is_on_open_line(faults: [Fault], label: Str) -> Bool {
  faults.any(fault => fault == :open(label) or (fault is :dead(labels, _) and labels.has(label)))
}

fn explain_held(
  board: Board,
  seen: [PinEvidence],
  id: NetId,
  hold: Hold,
) -> (List<Fault>, List<Gap>) {
  faults = held_faults(board, seen, id, hold)
  rest = board.nets[id].pins.filter(pin => {
    not seen[pin].conducts and not is_on_open_line(faults, board.pins[pin].label)
  })

  if rest.is_empty() { return (faults, []) }
  (faults, [gap_of(board, rest, if hold.is_low { :held_low } else { :held_high })])
}

fn held_faults(board: Board, seen: [PinEvidence], id: NetId, hold: Hold) -> List<Fault> {
  net = board.nets[id]
  var readers = net.pins.filter(pin => board.pins[pin].kind.can_read)
  io_holder: PinId? = readers.first_where(pin => board.pins[pin].label == hold.holder)
  if hold.is_low { readers.retain(pin => pin != io_holder) }
  if hold.is_low and io_holder is some(pin) and not seen[pin].rests_low { return [] }

  stayed_high = readers.filter(pin => not seen[pin].conducts).map(pin => board.pins[pin].label)
  was_ever_low = stayed_high.size < readers.size
  if not hold.is_low or readers.any(pin => seen[pin].rests_low) {
    return if was_ever_low { stayed_high.map(label => Fault.open(label)) } else { [] }
  }

  labels = net.pins.map(pin => board.pins[pin].label) + net.passive_pins
  suspects = labels.filter(label => label == hold.holder or stayed_high.has(label))
  if was_ever_low { return suspects.map(label => Fault.open(label)) }
  if readers.is_empty() { [] } else { [:dead(suspects, io_holder is none)] }
}

// Accounts for each of a net's pins that wasn't seen to conduct.
fn explain_silence(
  board: Board,
  id: NetId,
  group: NetId,
  silent: [PinId],
) -> (List<Fault>, List<Gap>) {
  if silent.is_empty() { return ([], []) }
  obstacle = obstacle_in(board, id)
  if boards.is_rail(group) {
    var opens = List<Fault>(), hidden = List<PinId>()
    for pin in silent {
      if would_show_rail(board, pin, group) {
        opens.push(:open(board.pins[pin].label))
      } else {
        hidden.push(pin)
      }
    }

    if hidden.is_empty() { return (opens, []) }
    reason: Obstacle = if boards.is_rail(id) and obstacle is some(own) { own } else { :masked }
    return (opens, [gap_of(board, hidden, reason)])
  }

  // If any pin conducts, a driver and a reader both reach this copper, so a sound joint would show.
  if silent.size < board.nets[id].pins.size {
    return (silent.map(pin => Fault.open(board.pins[pin].label)), [])
  }

  if obstacle is some(reason) { return ([], [gap_of(board, silent, reason)]) }

  // Only a pin that can both drive and read would notice a bridge to power.
  may_be_power = not silent.any(pin => board.pins[pin].kind == :two_way)
  ([:dead(silent.map(pin => board.pins[pin].label), may_be_power)], [])
}

// What keeps the chain from testing this net, even on a flawless board.
fn obstacle_in(board: Board, id: NetId) -> Obstacle? {
  pins = board.nets[id].pins
  if id == power { return :on_power }
  if id == ground {
    return if pins.all(pin => board.pins[pin].kind.can_read) { none } else { :output_on_ground }
  }

  if pins.size < 2 { return :alone }
  if not pins.any(pin => board.pins[pin].kind.can_drive) { return :no_driver }
  if not pins.any(pin => board.pins[pin].kind.can_read) { return :no_reader }
  none
}

// Whether a sound joint on copper that touches this rail would have been noticed. Any reader sees
// ground. Power looks like silence, except to a pin that tried to pull it low.
fn would_show_rail(board: Board, id: PinId, rail: NetId) -> Bool {
  pin = board.pins[id]
  if rail == ground { pin.kind.can_read } else { pin.kind == :two_way and pin.net != power }
}

fn gap_of(board: Board, pins: [PinId], obstacle: Obstacle) -> Gap {
  Gap { labels: pins.map(pin => board.pins[pin].label), obstacle }
}
