// A diagnosis spelled out, with a finding for every connection, and its pins listed.
import ./boards { Board, PassivePin }
import ./diagnosis { Diagnosis, Obstacle, UnitVerdict, Verdict }
import ./evidence { Evidence }
import ./nets { NetId, PinId }

pub type Fault = open(PinId) | open_passive_holder | dead(may_be_power: Bool) | erratic(PinId)
pub data Gap { labels: List<Text>, obstacle: Obstacle }
pub data Finding { net: NetId, verdict: Verdict, faults: List<Fault> = [], gaps: List<Gap> = [] }

pub data Findings {
  verdict: UnitVerdict,
  bridges: List<List<NetId>>,
  pulled_low: List<NetId>,
  low_sources: List<NetId>,
  findings: List<Finding>,
}

pub fn passive_labels(board: Board, net: NetId, except: PassivePin? = none) -> List<Text> {
  board.passive_pins_on(net).filter(pin => pin != except).map(pin => {
    var label = List<u8>()
    board.write_passive_label(pin, edit label)
    label.into_text_lossy()
  })
}

pub fn diagnose(board: Board, seen: Evidence) -> Findings {
  found = diagnosis.diagnose(board, seen)
  var all = List<Finding>()
  for net in 0..board.wiring.net_count() {
    if found.findings.first_where(it => it.net == net) is some(finding) {
      all.push(spelled_out(board, seen, finding))
    } else if board.is_connection(net) {
      all.push(Finding { net, verdict: :passed })
    }
  }

  Findings {
    verdict: found.verdict(),
    bridges: found.bridges.groups,
    pulled_low: found.bridges.pulled_low,
    low_sources: found.bridges.low_sources,
    findings: all,
  }
}

fn spelled_out(board: Board, seen: Evidence, finding: diagnosis.Finding) -> Finding {
  pins = board.wiring.pins_on(finding.net)
  blamed = pins.filter(pin => finding.blames(board.wiring, seen, pin))
  var faults: List<Fault> = match finding.fault {
    some(:open) => blamed.map(pin => Fault.open(pin))
    some(:dead(may_be_power)) => [:dead(may_be_power)]
    some(:erratic) => blamed.map(pin => Fault.erratic(pin))
    none => []
  }

  holder = finding.blamed_passive_pin(board.wiring)
  if holder is not none and finding.fault == :open { faults.push(:open_passive_holder) }

  var gaps = List<Gap>()
  if finding.obstacle is some(obstacle) {
    untested = pins.filter(pin => finding.leaves_untested(board.wiring, seen, pin))
    gaps.push(Gap { labels: untested.map(pin => board.label(pin)), obstacle })
  }

  labels = passive_labels(board, finding.net, holder)
  if not labels.is_empty() { gaps.push(Gap { labels, obstacle: :passive }) }
  Finding { net: finding.net, verdict: finding.verdict, faults, gaps }
}
