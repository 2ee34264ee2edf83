// A diagnosis spelled out, with a finding for every connection, and its pins listed.
import ./boards { Board, PassivePin }
import ./diagnosis { Diagnosis, Obstacle, UnitVerdict, Verdict }
import ./evidence { Evidence }
import ./nets { NetId, PinId, Terminal }

pub type Fault = open(PinId) | open_passive_holder | dead(may_be_power: Bool) | erratic(PinId)
pub data Gap { labels: List<Text>, obstacle: Obstacle }
pub data Finding { net: NetId, verdict: Verdict, faults: List<Fault> = [], gaps: List<Gap> = [] }

pub data Findings {
  verdict: UnitVerdict,
  bridges: List<List<NetId>>,
  pulled_low: List<NetId>,
  low_sources: List<NetId>,
  findings: List<Finding>,
}

pub fn passive_labels(board: Board, pins: [PassivePin]) -> List<Text> {
  pins.map(pin => {
    var label = List<u8>()
    board.write_terminal(:passive(pin.label), edit label)
    label.into_text_lossy()
  })
}

pub fn diagnose(board: Board, seen: Evidence) -> Findings {
  found = diagnosis.diagnose(board, seen)
  var all = List<Finding>()
  for net in 0..board.wiring.net_count() {
    if found.findings.first_where(it => it.net == net) is some(finding) {
      all.push(spelled_out(board, seen, finding))
    } else if board.is_connection(net) {
      all.push(Finding { net, verdict: :passed })
    }
  }

  Findings {
    verdict: found.verdict(),
    bridges: found.bridges.groups,
    pulled_low: found.bridges.pulled_low,
    low_sources: found.bridges.low_sources,
    findings: all,
  }
}

fn spelled_out(board: Board, seen: Evidence, finding: diagnosis.Finding) -> Finding {
  var blamed = List<Terminal>()
  finding.each_blamed_pin(board.wiring, seen, pin => blamed.push(pin))
  faults: List<Fault> = match finding.fault {
    some(:open) => blamed.map(it => if it is :scanned(pin) {
      Fault.open(pin)
    } else {
      Fault.open_passive_holder
    })
    some(:dead(may_be_power)) => [:dead(may_be_power)]
    some(:erratic) => blamed.map(it => {
      :scanned(pin) = it else panic("a passive part's pin has no readings")
      Fault.erratic(pin)
    })
    none => []
  }

  var gaps = List<Gap>()
  if finding.obstacle is some(obstacle) {
    pins = board.wiring.pins_on(finding.net)
    untested = pins.filter(pin => finding.leaves_untested(board.wiring, seen, pin))
    gaps.push(Gap { labels: untested.map(pin => board.label(pin)), obstacle })
  }

  passive = board.passive_pins_on(finding.net)
    .filter(pin => finding.leaves_passive_untested(board.wiring, pin))
  labels = passive_labels(board, passive)
  if not labels.is_empty() { gaps.push(Gap { labels, obstacle: :passive }) }
  Finding { net: finding.net, verdict: finding.verdict, faults, gaps }
}
