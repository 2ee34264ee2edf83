// Puts a test's results into words.
import ./boards { Board, PassivePin }
import ./diagnosis { Bridges, Diagnosis, Fault, Finding, Obstacle, UnitVerdict, Verdict }
import ./evidence { Evidence }
import ./identify { Answer, Difference, Mismatch }
import ./nets { NetId, PinId, Terminal, ground, is_rail, power }
import ./tester { Results }

// Each line but the last begins with its topic, padded to this width.
const topic_width = 9

// Whatever follows the topic puts a space before each of its words.
inline fn begin_line(topic: Str, edit out: List<u8>) {
  out.extend(topic)
  out.grow_by(topic_width - topic.size, ' ')
}

fn write_line(topic: Str, text: Str, edit out: List<u8>) {
  begin_line(topic, edit out)
  out.extend(" {text}\n")
}

pub fn results_text(board: Board, results: Results, found: Diagnosis) -> List<u8> {
  var out = List<u8>()
  out.reserve(64 * found.findings.size)
  write_line("chain", "{board.chips.size.with_noun("chip")}, as described", edit out)
  (counting, follow_ups) = (results.counting_patterns, results.follow_ups)
  write_line(
    "patterns",
    "{counting.with_commas()} counting, {follow_ups.with_commas()} to follow up",
    edit out,
  )

  write_bridges(board, found.bridges, edit out)
  for finding in found.findings {
    if finding.fault is some(fault) {
      write_fault(board, results.evidence, finding, fault, edit out)
    }
  }

  write_untested(board, results.evidence, found.findings, edit out)
  out.extend(verdict_text(board, found))
  out
}

inline fn write_pin(board: Board, pin: Terminal, edit out: List<u8>) {
  out.push(' ')
  board.write_terminal(pin, edit out)
}

fn write_on(board: Board, net: NetId, edit out: List<u8>) {
  out.extend(" on ")
  board.write_net_name(net, edit out)
}

fn write_bridges(board: Board, bridges: Bridges, edit out: List<u8>) {
  sources = bridges.low_sources.map(net => board.net_name(net)).join(" ")
  ending = " with one or more of {sources}\n"
  for net in bridges.pulled_low {
    begin_line("bridge", edit out)
    write_bridged_net(board, net, edit out)
    out.extend(ending)
  }

  for group in bridges.groups {
    begin_line("bridge", edit out)
    for index, net in group {
      if index > 0 { out.extend(" with") }
      write_bridged_net(board, net, edit out)
    }

    out.push('\n')
  }
}

// A rail's pins aren't listed, since it reaches all over the board.
fn write_bridged_net(board: Board, net: NetId, edit out: List<u8>) {
  if is_rail(net) or board.is_spare(net) {
    out.push(' ')
    board.write_net_name(net, edit out)
    if board.is_spare(net) { out.extend(" (spare)") }
  } else {
    for pin in board.wiring.pins_on(net) { write_pin(board, :scanned(pin), edit out) }
    for pin in board.passive_pins_on(net) { write_pin(board, :passive(pin.label), edit out) }
    write_on(board, net, edit out)
  }
}

// Pins share a line only if the readings can't tell which of them is at fault.
fn write_fault(board: Board, seen: Evidence, finding: Finding, fault: Fault, edit out: List<u8>) {
  if fault is :dead(_) {
    begin_fault(fault, edit out)
    finding.each_blamed_pin(board.wiring, seen, pin => write_pin(board, pin, edit out))
    return end_fault(board, finding.net, fault, edit out)
  }

  finding.each_blamed_pin(board.wiring, seen, pin => {
    begin_fault(fault, edit out)
    write_pin(board, pin, edit out)
    end_fault(board, finding.net, fault, edit out)
  })
}

fn begin_fault(fault: Fault, edit out: List<u8>) {
  begin_line(if fault is :erratic { "erratic" } else { "open" }, edit out)
  if fault is :dead(_) { out.extend(" one or more of") }
}

fn end_fault(board: Board, net: NetId, fault: Fault, edit out: List<u8>) {
  write_on(board, net, edit out)
  match fault {
    :open => {}
    :dead(may_be_power) => if may_be_power {
      out.extend(", or else {board.net_name(net)} is bridged to power")
    }
    :erratic => out.extend(": no lasting fault fits its readings")
  }

  out.push('\n')
}

// Every net with a passive part's pin has a finding, and both lists are in the order of their nets.
fn write_untested(board: Board, seen: Evidence, findings: [Finding], edit out: List<u8>) {
  var passive_pins = board.passive_pins[..]
  for at, finding in findings {
    if findings.get(at + nets.lookahead) is some(later) { board.prefetch(later.net) }
    write_chain_gap(board, seen, finding, edit out)

    count = passive_pins.find_where(pin => pin.net != finding.net) else passive_pins.size
    write_passive_gap(board, finding, passive_pins[..count], edit out)
    passive_pins = passive_pins[count..]
  }
}

fn write_chain_gap(board: Board, seen: Evidence, finding: Finding, edit out: List<u8>) {
  obstacle = finding.obstacle else return
  begin_gap(finding, edit out)
  for pin in board.wiring.pins_on(finding.net) {
    if finding.leaves_untested(board.wiring, seen, pin) {
      write_pin(board, :scanned(pin), edit out)
    }
  }

  end_gap(board, finding.net, obstacle, edit out)
}

// The pins are all on the finding's net.
fn write_passive_gap(board: Board, finding: Finding, pins: [PassivePin], edit out: List<u8>) {
  if not pins.any(pin => finding.leaves_passive_untested(board.wiring, pin)) { return }
  begin_gap(finding, edit out)
  for pin in pins {
    if finding.leaves_passive_untested(board.wiring, pin) {
      write_pin(board, :passive(pin.label), edit out)
    }
  }

  end_gap(board, finding.net, :passive, edit out)
}

inline fn begin_gap(finding: Finding, edit out: List<u8>) {
  begin_line(if finding.verdict == :waived { "waived" } else { "untested" }, edit out)
}

fn end_gap(board: Board, net: NetId, obstacle: Obstacle, edit out: List<u8>) {
  write_on(board, net, edit out)
  out.extend(": ")
  out.extend(obstacle.reason)
  out.push('\n')
}

table headline(verdict: UnitVerdict) -> Str {
  :passed     => "PASS"
  :failed     => "FAIL"
  :incomplete => "INCOMPLETE"
}

fn verdict_text(board: Board, found: Diagnosis) -> Text {
  total = board.first_spare() - [ground, power].count(rail => not board.is_connection(rail))
  failed = found.findings.count(it => it.verdict == :failed and board.is_connection(it.net))
  untested = found.findings.count(it => it.verdict == :untested)
  waived = found.findings.count(it => it.verdict == :waived)
  passed = total - failed - untested - waived

  var counts = "{passed.with_commas()} passed, {failed.with_commas()} failed"
  counts.add(", {untested.with_commas()} untested")
  if board.has_waivers() { counts.add(", {waived.with_commas()} waived") }
  "{headline(found.verdict())}: {total.with_noun("connection")}, {counts}\n"
}

type PartNames = Map<u32, Text>  // by their IDs

pub fn mismatch_text(board: Board, mismatch: Mismatch) -> List<u8> {
  lines: List<Text> = match mismatch {
    :wrong_ids(differences) => {
      names: PartNames = Map.of(board.chips, chip => (u32(chip.part.id), chip.part.name))
      var texts = differences.map(it => difference_text(board, names, it.place, it.found))
      if differences.has(Difference { place: 0, found: :silence }) {
        texts.push("{board.chips[0].name} is missing, or else power is bridged to ground")
      }

      texts
    }
    :wrong_instruction_size(place) => {
      chip = board.chips[place]
      ["{chip.name}: its instruction register doesn't have {chip.part.instruction_size} bits"]
    }
    :wrong_pin_count(place) => {
      chip = board.chips[place]
      pins = chip.part.pins.size().with_noun("pin")
      ["{chip.name}: its pin register doesn't have {pins}"]
    }
  }

  var out = List<u8>()
  for line in lines { write_line("chain", line, edit out) }
  out.extend("STOPPED: the chips differ from the description, so no connection was tested\n")
  out
}

fn difference_text(board: Board, names: PartNames, place: Size, found: Answer) -> Text {
  found_text = answer_text(names, found)
  if board.chips.get(place) is some(chip) {
    "{chip.name}: expected {answer_text(names, :chip(chip.part.id))}, found {found_text}"
  } else {
    "after {board.chips[place - 1].name}: expected {answer_text(names, :end)}, found {found_text}"
  }
}

fn answer_text(names: PartNames, answer: Answer) -> Text {
  match answer {
    :chip(id) => {
      name = names.get(id) else "another part"
      "{name} (0x{id.hex(8)})"
    }
    :end => "the end of the chain"
    :silence => "no answer"
  }
}
