// Turns the evidence into faults by pin, and a verdict for each connection.
part bridges, doubts, joints, held_nets, proofs/diagnosis

import ./bits { Bits }
import ./boards { Board, PassivePin }
import ./cells { pins_per_line }
import ./evidence { Evidence }
import ./nets { Hold, Level, NetId, PinId, Terminal, Wiring, ground, is_rail, power, rail_count }
import ./solder { Solder }
import ./survey
import ./touching { Touching }

// A fault within one net.
pub type Fault =
  | open                      // Each of the pins that are blamed has an open joint.
  | dead(may_be_power: Bool)  // No signal crosses it, and any blamed joint could be the cause.
  | erratic                   // No set of lasting opens and bridges gives these pins' readings.

// Why a joint couldn't be tested.
pub table Obstacle | reason: Str {
  passive          | "no test register"
  alone            | "no other pin of the chain is connected"
  no_driver        | "no pin can drive"
  no_reader        | "no pin can read"
  on_power         | "an open joint would read high too"
  output_on_ground | "an output can't be driven against ground"
  masked           | "hidden by the bridge to a rail"
  held_low         | "held low"
  held_high        | "held high"
}

pub type Verdict = passed | failed | untested | waived  // for one connection
pub type UnitVerdict = passed | failed | incomplete

pub data Finding {
  net: NetId,
  verdict: Verdict,
  fault: Fault?,
  obstacle: Obstacle?,          // for the chain's pins, since a passive part's are never tested
  stuck_at: Level?,             // The net is a rail, or reads like one because of a bridge.
  blames_holder: Bool = false,  // The net is held low, and the fault is or may be at its holder.
}

pub data Diagnosis {
  bridges: Bridges,

  // One for each intended connection that didn't pass, and each spare pin with a fault.
  findings: List<Finding>,
  has_pass: Bool,  // Some connection passed.
}

// Every joint that the chain has on this net could make a difference to some reading.
spec fn is_testable(wiring: Wiring, id: Int) -> Bool {
  if id == ground {
    return every pin in wiring.listed(id) { wiring.reads(pin) }
  }

  survey.is_link(wiring, id)
}

spec fn is_sound(wiring: Wiring, seen: Evidence, id: Int) -> Bool {
  is_testable(wiring, id) and every pin in wiring.listed(id) {
    seen.conducting.has(2 * pin) and not seen.misreading.has(2 * pin)
  }
}

// Each of the net's joints was seen to be sound, though it may still be bridged.
pub spec fn deserves_pass(board: Board, seen: Evidence, id: Int) -> Bool {
  is_sound(board.wiring, seen, id) and every pin in board.passive_pins { pin.net != id }
}

spec fn passes(board: Board, seen: Evidence, bridges: Bridges, id: NetId) -> Bool {
  deserves_pass(board, seen, id) and not bridges.has_spec(id)
}

// A waiver has no say in what fails. A net that neither passes nor fails is waived just if it's
// named.
spec fn Finding.has_right_verdict(self, board: Board, bridges: Bridges) -> Bool {
  (@verdict == :failed) == (@fault is not none or bridges.has_spec(@net))
    and (@verdict == :waived) == (@verdict is not :passed | :failed and board.has_waiver(@net))
}

// The net has a waiver, and none of its pins ever read wrongly.
pub spec fn is_excused(board: Board, seen: Evidence, id: NetId) -> Bool {
  board.has_waiver(id) and every pin in board.wiring.listed(id) { not seen.has_misread(pin) }
}

// The pin is on a `waived` line.
spec fn Diagnosis.waives(self, wiring: Wiring, seen: Evidence, pin: Int) -> Bool {
  any finding in @findings {
    finding.net == wiring.net_at(pin)
      and finding.verdict == :waived
      and finding.leaves_untested_spec(wiring, seen, pin)
  }
}

// Each connection that has an open joint has a waiver, and that very joint is listed as waived.
pub spec fn Diagnosis.waives_all_opens(self, board: Board, seen: Evidence, solder: Solder) -> Bool {
  opaque

  every pin, net in board.wiring.pin_nets {
    if solder.is_open(pin) and board.is_connection_spec(net) {
      board.has_waiver(net) and @waives(board.wiring, seen, pin)
    }
  }
}

spec fn Finding.is_true_of(self, wiring: Wiring, seen: Evidence, solder: Solder) -> Bool {
  opaque

  pins = wiring.listed(@net)

  // Each open joint is listed, as a fault or as untested.
  (every pin in pins {
    if solder.is_open(pin) {
      @leaves_untested_spec(wiring, seen, pin)
        or (@blames_spec(wiring, seen, pin) and @fault != :erratic)
    }
  })
    and match @fault {
      // A joint is only named on its own if it's open.
      some(:open) => (not @blames_holder or solder.has_open_holder(wiring, @net))
        and every pin in pins {
          if @blames_spec(wiring, seen, pin) { solder.is_open(pin) }
        }

      // Of the faults that are listed together, at least one is real.
      some(:dead(may_be_power)) => (any pin in pins {
        @blames_spec(wiring, seen, pin) and solder.is_open(pin)
      })
        or (@blames_holder and solder.has_open_holder(wiring, @net))
        or (may_be_power and solder.touch(@net, power))

      else => not @blames_holder
    }
}

// The diagnosis is true of a unit that's soldered like this.
pub spec fn Diagnosis.is_true_of(self, board: Board, seen: Evidence, solder: Solder) -> Bool {
  @bridges.is_true_of(solder)
    and (every finding in @findings { finding.is_true_of(board.wiring, seen, solder) })
    // A connection that passes has no open joint.
    and every id in 0..board.wiring.net_count() {
      if board.is_connection_spec(id) and every finding in @findings { finding.net != id } {
        every pin in board.wiring.listed(id) { not solder.is_open(pin) }
      }
    }
}

pub fn diagnose(board: Board, seen: Evidence) -> Diagnosis {
  proved require survey.are_links(board.wiring, seen.is_linked), seen.is_final(board.wiring)

  // A connection passes by having no finding, and does so just if it deserves to and has no bridge.
  claim every finding in result.findings { finding.verdict != :passed }
  claim every id in 0..board.wiring.net_count() {
    if board.is_connection_spec(id) {
      (every finding in result.findings { finding.net != id })
        == passes(board, seen, result.bridges, id)
    }
  }

  // A held net never passes.
  claim every id: NetId {
    if board.wiring.is_held(id) {
      any finding in result.findings { finding.net == id }
    }
  }

  // A net that's pulled low is listed with everything that could be the cause.
  claim every id: NetId {
    result.bridges.low_sources.has(id)
      == (not result.bridges.pulled_low.is_empty() and board.wiring.should_be_low_spec(id))
  }

  claim every finding in result.findings { finding.has_right_verdict(board, result.bridges) }
  claim result.has_pass == any id in 0..board.wiring.net_count() {
    board.is_connection_spec(id) and every finding in result.findings { finding.net != id }
  }

  // The board passes only if some connection does, and each of the others is excused.
  claim if result.verdict() == :passed {
    result.bridges.is_empty_spec()
      and (any id in 0..board.wiring.net_count() {
        board.is_connection_spec(id) and deserves_pass(board, seen, id)
      })
      and every id in 0..board.wiring.net_count() {
        if board.is_connection_spec(id) {
          deserves_pass(board, seen, id) or is_excused(board, seen, id)
        }
      }
  }

  // Any bridge or fault that's listed fails the board.
  claim if not result.bridges.is_empty_spec()
      or any it in result.findings { it.fault is not none } {
    result.verdict() == :failed
  }

  // No bridge that's on record is left out.
  claim every a: NetId {
    every b: NetId {
      if a != b and seen.touching.joins(a, b) { is_in_any(result.bridges.groups, a) }
    }
  }

  claim every solder: Solder {
    if seen.fits(board.wiring, solder) { result.is_true_of(board, seen, solder) }
  }

  groups = seen.touching.groups()
  has_passive = nets_with_passive_pins(board)
  ids = set_in_either(nets_in_doubt(board, seen, groups), has_passive)
  bridges = Bridges.new(board.wiring, seen, groups, ids)
  prove every id in 0..board.wiring.net_count() {
    if board.is_connection_spec(id) and not ids.has(id) { passes(board, seen, bridges, id) }
  }

  findings = examine_all(board, seen, bridges, ids, has_passive)
  has_pass = is_any_left_out(board, findings)
  Diagnosis { bridges, findings, has_pass }
}

// Returns the findings that are worth reporting.
fn examine_all(
  board: Board,
  seen: Evidence,
  bridges: Bridges,
  ids: [NetId],
  has_passive: Bits,
) -> List<Finding> {
  proved require seen.is_final(board.wiring)
  proved require every id in ids { bridges.knows_level(board.wiring, seen, id) }
  proved require every id: Int {
    has_passive.has(id) == any pin in board.passive_pins { pin.net == id }
  }

  claim are_findings(board, seen, bridges, ids, result)

  var findings = List<Finding>()
  findings.reserve_exact(ids.size)
  for at, id in ids {
    // The claim is true of the nets that have been examined so far.
    invariant are_findings(board, seen, bridges, ids[..at], findings)

    if ids.get(at + nets.lookahead) is some(later) { board.wiring.prefetch(later) }
    finding = examine(board, seen, bridges, id, has_passive.get(id))
    is_news = if board.is_connection(id) {
      finding.verdict != :passed
    } else {
      finding.fault is not none
    }

    if is_news { findings.push(finding) }
  }

  findings
}

// Each finding is right, and each connection among `ids` has one unless it passes.
spec fn are_findings(
  board: Board,
  seen: Evidence,
  bridges: Bridges,
  ids: [NetId],
  findings: [Finding],
) -> Bool {
  (every finding in findings {
    finding.verdict != :passed and finding.is_right(board, seen, bridges)
  })
    and every id in ids {
      not board.is_connection_spec(id)
        or passes(board, seen, bridges, id)
        or any finding in findings { finding.net == id }
    }
}

// Its verdict follows the rules, and it's true of every unit that fits the evidence.
spec fn Finding.is_right(self, board: Board, seen: Evidence, bridges: Bridges) -> Bool {
  @has_right_verdict(board, bridges)
    and (@verdict == :passed) == passes(board, seen, bridges, @net)
    and (@verdict != :waived or is_excused(board, seen, @net))
    and every solder: Solder {
      if seen.fits(board.wiring, solder) { @is_true_of(board.wiring, seen, solder) }
    }
}

fn examine(
  board: Board,
  seen: Evidence,
  bridges: Bridges,
  id: NetId,
  has_passive: Bool,
) -> Finding {
  require id < board.wiring.net_count()
  proved require seen.is_final(board.wiring), bridges.knows_level(board.wiring, seen, id)
  proved require has_passive == any pin in board.passive_pins { pin.net == id }
  claim result.net == id and result.is_right(board, seen, bridges)

  wiring = board.wiring
  (is_bridged, stuck_at) = (bridges.has(id), bridges.stuck_level(id))
  hold = wiring.hold_on(id)
  blames_holder = hold?.level == :low and has_lost_level(wiring, seen, id)
  var (fault, obstacle) = match hold {
    some(it) => explain_held(wiring, seen, id, it, blames_holder)
    none => explain_silence(wiring, seen, id, stuck_at)
  }

  if fault is none and not is_bridged and wiring.pins_on(id).any(pin => seen.misread(pin)) {
    fault = :erratic
  }

  verdict: Verdict = if is_bridged or fault is not none {
    :failed
  } else if has_passive or obstacle is not none or obstacle_in(wiring, id) is not none {
    if board.has_waiver(id) { :waived } else { :untested }
  } else {
    :passed
  }

  finding = Finding { net: id, verdict, fault, obstacle, stuck_at, blames_holder }
  prove every solder: Solder {
    if seen.fits(wiring, solder) { finding.is_true_of(wiring, seen, solder) }
  } by {
    if wiring.is_held(id) {
      held_finding_is_true(wiring, seen, solder, finding)
    } else {
      finding_is_true(wiring, seen, solder, finding)
    }
  }

  finding
}

// Whether some connection has no finding.
fn is_any_left_out(board: Board, findings: [Finding]) -> Bool {
  claim result == any id in 0..board.wiring.net_count() {
    board.is_connection_spec(id) and every finding in findings { finding.net != id }
  }

  var has_finding = Bits.zeros(board.wiring.net_count())
  for at, finding in findings {
    invariant every id: Int {
      has_finding.has(id) == any done in findings[..at] { done.net == id }
    }

    has_finding.set(finding.net)
  }

  for id in 0..board.first_spare() {
    if not has_finding.get(id) and board.is_connection(id) { return true }
  }

  false
}

// Waivers alone can't pass a unit, since nothing would have been tested.
pub fn Diagnosis.verdict(self) -> UnitVerdict {
  if not @bridges.is_empty() { return :failed }
  if @findings.any(it => it.verdict == :failed) { return :failed }
  if @has_pass and @findings.all(it => it.verdict == :waived) { :passed } else { :incomplete }
}
