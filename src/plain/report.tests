// Puts a test's results into words.
import ./boards { Board, NetId }
import ./diagnosis { Diagnosis, Fault, UnitVerdict, Verdict }
import ./identify { Answer, Mismatch }
import ./tester { Results }

pub fn results_text(board: Board, results: Results, found: Diagnosis) -> Text {
  var text = "chain     {board.chips.size.with_noun("chip")}, as described\n"
  text.add("patterns  {results.counting_patterns.with_commas()} counting, ")
  text.add("{results.follow_ups.with_commas()} to follow up\n")

  held_low = board.nets.filter(net => net.is_held_low()).map(net => net.name).join(" ")
  for net in found.pulled_low {
    text.add("bridge    {net_text(board, net)} with one or more of ground {held_low}\n")
  }

  for nets in found.bridges {
    text.add("bridge    {nets.map(net => net_text(board, net)).join(" with ")}\n")
  }

  for finding in found.findings {
    for fault in finding.faults { text.add("{fault_text(board, finding.net, fault)}\n") }
  }

  for finding in found.findings {
    name = board.nets[finding.net].name
    word = if finding.verdict == :waived { "waived" } else { "untested" }
    for gap in finding.gaps {
      text.add("{word.pad_end(10)}{gap.labels.join(" ")} on {name}: {gap.obstacle.reason}\n")
    }
  }

  text + verdict_text(board, found)
}

// A rail's pins aren't listed, since it reaches all over the board.
fn net_text(board: Board, id: NetId) -> Text {
  net = board.nets[id]
  if boards.is_rail(id) { return net.name }
  if net.is_spare { return "{net.name} (spare)" }
  "{(scanned_labels(board, id) + net.passive_pins).join(" ")} on {net.name}"
}

fn scanned_labels(board: Board, net: NetId) -> List<Text> {
  board.nets[net].pins.map(pin => board.pins[pin].label)
}

fn fault_text(board: Board, net: NetId, fault: Fault) -> Text {
  name = board.nets[net].name
  match fault {
    :open(label) => "open      {label} on {name}"
    :dead(labels, may_be_power) => {
      other_cause = if may_be_power { ", or else {name} is bridged to power" } else { "" }
      "open      one or more of {labels.join(" ")} on {name}{other_cause}"
    }
    :erratic(pin) =>
      "erratic   {board.pins[pin].label} on {name}: no lasting fault fits its readings"
  }
}

table headline(verdict: UnitVerdict) -> Str {
  :passed     => "PASS"
  :failed     => "FAIL"
  :incomplete => "INCOMPLETE"
}

fn verdict_text(board: Board, found: Diagnosis) -> Text {
  verdicts = found.findings.filter(it => board.nets[it.net].is_connection()).map(it => it.verdict)
  kinds = Verdict.all.filter(kind => kind != :waived or board.nets.any(net => net.has_waiver))
  counts = kinds.map(kind => "{verdicts.count(it => it == kind).with_commas()} {kind.name}")
  "{headline(found.verdict())}: {verdicts.size.with_noun("connection")}, {counts.join(", ")}\n"
}

pub fn mismatch_text(board: Board, mismatch: Mismatch) -> Text {
  lines: List<Text> = match mismatch {
    :wrong_ids(differences) => differences.map(it => difference_text(board, it.place, it.found))
    :wrong_instruction_size(place) => {
      chip = board.chips[place]
      ["{chip.name}: its instruction register doesn't have {chip.part.instruction_size} bits"]
    }
    :wrong_pin_count(place) => {
      chip = board.chips[place]
      pins = chip.part.pins.size.with_noun("pin")
      ["{chip.name}: its pin register doesn't have {pins}"]
    }
  }

  var text = ""
  for line in lines { text.add("chain     {line}\n") }
  if mismatch is :wrong_ids([first, ..]) and first.place == 0 and first.found == :silence {
    text.add("chain     {board.chips[0].name} is missing, or else power is bridged to ground\n")
  }

  text + "STOPPED: the chips differ from the description, so no connection was tested\n"
}

fn difference_text(board: Board, place: Size, found: Answer) -> Text {
  found_text = answer_text(board, found)
  if board.chips.get(place) is some(chip) {
    "{chip.name}: expected {answer_text(board, :chip(chip.part.id))}, found {found_text}"
  } else {
    "after {board.chips[place - 1].name}: expected {answer_text(board, :end)}, found {found_text}"
  }
}

fn answer_text(board: Board, answer: Answer) -> Text {
  match answer {
    :chip(id) => {
      name = board.chips.first_where(chip => chip.part.id == id)?.part.name else "another part"
      "{name} (0x{id.hex(8)})"
    }
    :end => "the end of the chain"
    :silence => "no answer"
  }
}
