// Puts a test's results into words.
import ./boards { Board, PassivePin }
import ./diagnosis { Diagnosis, Fault, Finding, Obstacle, UnitVerdict, Verdict }
import ./evidence { Evidence }
import ./identify { Answer, Difference, Mismatch }
import ./nets { NetId, PinId, ground, is_rail, power }
import ./tester { Results }

pub fn results_text(board: Board, results: Results, found: Diagnosis) -> List<u8> {
  var out = List<u8>()
  out.reserve(64 * found.findings.size)
  out.extend("chain     {board.chips.size.with_noun("chip")}, as described\n")
  out.extend("patterns  {results.counting_patterns.with_commas()} counting, ")
  out.extend("{results.follow_ups.with_commas()} to follow up\n")

  write_pulled_low(board, found, edit out)
  for group in found.bridges.groups {
    for index, net in group {
      out.extend(if index == 0 { "bridge   " } else { " with" })
      write_bridged_net(board, net, edit out)
    }

    out.push('\n')
  }

  for finding in found.findings {
    if finding.fault is some(fault) {
      write_fault(board, results.evidence, finding, fault, edit out)
    }
  }

  write_untested(board, results.evidence, found.findings, edit out)
  out.extend(verdict_text(board, found))
  out
}

// These three put a space before each word.
fn write_pins(board: Board, net: NetId, edit out: List<u8>, is_listed: fn(PinId) -> Bool) {
  for pin in board.wiring.pins_on(net) {
    if not is_listed(pin) { continue }
    out.push(' ')
    board.write_label(pin, edit out)
  }
}

fn write_passive_pins(board: Board, pins: [PassivePin], edit out: List<u8>) {
  for pin in pins {
    out.push(' ')
    board.write_passive_label(pin, edit out)
  }
}

fn write_on(board: Board, net: NetId, edit out: List<u8>) {
  out.extend(" on ")
  board.write_net_name(net, edit out)
}

// A rail's pins aren't listed, since it reaches all over the board.
fn write_bridged_net(board: Board, net: NetId, edit out: List<u8>) {
  if is_rail(net) or board.is_spare(net) {
    out.push(' ')
    board.write_net_name(net, edit out)
    if board.is_spare(net) { out.extend(" (spare)") }
  } else {
    write_pins(board, net, edit out, _ => true)
    write_passive_pins(board, board.passive_pins_on(net), edit out)
    write_on(board, net, edit out)
  }
}

fn write_pulled_low(board: Board, found: Diagnosis, edit out: List<u8>) {
  sources = found.bridges.low_sources.map(net => board.net_name(net)).join(" ")
  ending = " with one or more of {sources}\n"
  for net in found.bridges.pulled_low {
    out.extend("bridge   ")
    write_bridged_net(board, net, edit out)
    out.extend(ending)
  }
}

fn write_fault(board: Board, seen: Evidence, finding: Finding, fault: Fault, edit out: List<u8>) {
  holder = finding.blamed_passive_pin(board.wiring)
  if fault is :dead(may_be_power) {
    out.extend("open      one or more of")
    write_pins(board, finding.net, edit out, pin => finding.blames(board.wiring, seen, pin))
    if holder is some(pin) { write_passive_pins(board, [pin], edit out) }
    write_on(board, finding.net, edit out)
    if may_be_power {
      out.extend(", or else {board.net_name(finding.net)} is bridged to power")
    }

    return out.push('\n')
  }

  for pin in board.wiring.pins_on(finding.net) {
    if not finding.blames(board.wiring, seen, pin) { continue }
    out.extend(if fault is :open { "open      " } else { "erratic   " })
    board.write_label(pin, edit out)
    write_on(board, finding.net, edit out)
    out.extend(if fault is :open { "\n" } else { ": no lasting fault fits its readings\n" })
  }

  if holder is some(pin) {
    out.extend("open      ")
    board.write_passive_label(pin, edit out)
    write_on(board, finding.net, edit out)
    out.push('\n')
  }
}

// Every net with a passive part's pin has a finding, and both lists are in the order of their nets.
fn write_untested(board: Board, seen: Evidence, findings: [Finding], edit out: List<u8>) {
  var passive_pins = board.passive_pins[..]
  for at, finding in findings {
    if findings.get(at + nets.lookahead) is some(later) { board.prefetch(later.net) }
    if finding.obstacle is some(obstacle) {
      begin_gap(finding, edit out)
      write_pins(
        board,
        finding.net,
        edit out,
        pin => finding.leaves_untested(board.wiring, seen, pin),
      )
      write_obstacle(board, finding.net, obstacle, edit out)
    }

    count = passive_pins.find_where(pin => pin.net != finding.net) else passive_pins.size
    if count == 0 { continue }
    pins = passive_pins[..count]
    match finding.blamed_passive_pin(board.wiring) {
      some(holder) => write_unscanned(board, finding, pins.filter(pin => pin != holder), edit out)
      none => write_unscanned(board, finding, pins, edit out)
    }

    passive_pins = passive_pins[count..]
  }
}

// The pins are all on the finding's net.
fn write_unscanned(board: Board, finding: Finding, pins: [PassivePin], edit out: List<u8>) {
  if pins.is_empty() { return }
  begin_gap(finding, edit out)
  write_passive_pins(board, pins, edit out)
  write_obstacle(board, finding.net, :passive, edit out)
}

inline fn begin_gap(finding: Finding, edit out: List<u8>) {
  out.extend(if finding.verdict == :waived { "waived   " } else { "untested " })
}

fn write_obstacle(board: Board, net: NetId, obstacle: Obstacle, edit out: List<u8>) {
  write_on(board, net, edit out)
  out.extend(": ")
  out.extend(obstacle.reason)
  out.push('\n')
}

table headline(verdict: UnitVerdict) -> Str {
  :passed     => "PASS"
  :failed     => "FAIL"
  :incomplete => "INCOMPLETE"
}

fn verdict_text(board: Board, found: Diagnosis) -> Text {
  total = board.first_spare() - [ground, power].count(rail => not board.is_connection(rail))
  failed = found.findings.count(it => it.verdict == :failed and board.is_connection(it.net))
  untested = found.findings.count(it => it.verdict == :untested)
  waived = found.findings.count(it => it.verdict == :waived)
  totals = [total - failed - untested - waived, failed, untested, waived]
  kinds = Verdict.all.filter(kind => kind != :waived or board.has_waivers())
  counts = kinds.map(kind => "{totals[Int(kind)].with_commas()} {kind.name}").join(", ")
  "{headline(found.verdict())}: {total.with_noun("connection")}, {counts}\n"
}

type PartNames = Map<u32, Text>  // by their IDs

pub fn mismatch_text(board: Board, mismatch: Mismatch) -> Text {
  lines: List<Text> = match mismatch {
    :wrong_ids(differences) => {
      names: PartNames = Map.of(board.chips, chip => (u32(chip.part.id), chip.part.name))
      var texts = differences.map(it => difference_text(board, names, it.place, it.found))
      if differences.has(Difference { place: 0, found: :silence }) {
        texts.push("{board.chips[0].name} is missing, or else power is bridged to ground")
      }

      texts
    }
    :wrong_instruction_size(place) => {
      chip = board.chips[place]
      ["{chip.name}: its instruction register doesn't have {chip.part.instruction_size} bits"]
    }
    :wrong_pin_count(place) => {
      chip = board.chips[place]
      pins = chip.part.pins.size().with_noun("pin")
      ["{chip.name}: its pin register doesn't have {pins}"]
    }
  }

  var text = ""
  for line in lines { text.add("chain     {line}\n") }
  text + "STOPPED: the chips differ from the description, so no connection was tested\n"
}

fn difference_text(board: Board, names: PartNames, place: Size, found: Answer) -> Text {
  found_text = answer_text(names, found)
  if board.chips.get(place) is some(chip) {
    "{chip.name}: expected {answer_text(names, :chip(chip.part.id))}, found {found_text}"
  } else {
    "after {board.chips[place - 1].name}: expected {answer_text(names, :end)}, found {found_text}"
  }
}

fn answer_text(names: PartNames, answer: Answer) -> Text {
  match answer {
    :chip(id) => {
      name = names.get(id) else "another part"
      "{name} (0x{id.hex(8)})"
    }
    :end => "the end of the chain"
    :silence => "no answer"
  }
}
