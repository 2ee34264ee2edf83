// The test itself: identify the chips, count, and follow up on whatever is suspicious.
import ./bits { Bits }
import ./boards { Board }
import ./cells { Cells }
import ./evidence { Evidence }
import ./identify
import ./nets { PinId, Wiring }
import ./patterns
import ./protocol { Wires }
import ./scan

pub data Results { evidence: Evidence, counting_patterns: Int, follow_ups: Int }

pub fn run(board: Board) -> Results {
  // Once the chips have their pins, the senders below are the only way to change what they drive.
  claim never uses Wires except [identify.check, scan.load, scan.reset, send, send_idle, send_probe]

  // Nothing is sent until the chips are known, and they only get their pins after a safe pattern.
  claim before send(_, _) { identify.check returned _ }
  claim before send_idle(_) { identify.check returned _ }
  claim before send_probe(_, _, _, _) { identify.check returned _ }
  claim before scan.load(_, instruction) {
    instruction != :drive or (identify.check returned _ and send_idle returned _)
  }

  identify.check(board)
  take_control(board)

  var seen = Evidence.new(board.wiring, send_idle(board.wiring))
  var counting_patterns = 0
  for round in patterns.rounds(board.wiring) {
    readings = apply(board, patterns.counting(board.wiring, round))
    seen.note_round(board.wiring, round, readings)
    counting_patterns += readings.size
  }

  follow_ups = follow_up(board.wiring, edit seen)
  scan.reset()
  Results { evidence: seen, counting_patterns, follow_ups }
}

// The registers power up holding anything, so they're cleared before they get the pins.
fn take_control(board: Board) {
  scan.load(board, :preload)
  _ = send_idle(board.wiring)
  scan.load(board, :drive)
}

// Probes each pin that's still suspicious when its turn comes, and returns how many there were.
//
// A probe's reading is shifted out while the next probe goes in. If that reading clears the next
// pin, its probe has only served to fetch the reading, as an idle pattern would, and isn't counted.
fn follow_up(wiring: Wiring, edit seen: Evidence) -> Int {
  var count = 0, changed = List<PinId>(), sent: PinId? = none, next = seen.next_suspect(wiring, 0)
  while sent is not none or next is not none {
    send_probe(wiring, next, seen.resting, edit changed)
    if sent is some(pin) and seen.is_suspicious(wiring, pin) {
      seen.note_probe(wiring, pin, changed)
      count += 1
    }

    sent = next
    if sent is some(pin) { next = seen.next_suspect(wiring, pin + 1) }
  }

  count
}

// Returns the reading for each pattern, and leaves nothing driven. Each reading is shifted out
// while the next pattern goes in.
fn apply(board: Board, sequence: [Bits]) -> List<Bits> {
  proved require every cells in sequence { patterns.is_safe(board.wiring, cells) }

  var readings = List<Bits>()
  for index, cells in sequence {
    previous = send(board, cells)
    if index > 0 { readings.push(previous) }
  }

  readings.push(send(board, patterns.idle(board.wiring)))
  readings
}

fn send(board: Board, cells: Bits) -> Bits {
  proved require patterns.is_safe(board.wiring, cells)

  scan.data(cells)
}

fn send_idle(wiring: Wiring) -> Cells { scan.pins(wiring.pin_count(), none) }

fn send_probe(wiring: Wiring, driver: PinId?, resting: Cells, edit changed: List<PinId>) {
  proved require patterns.is_safe_probe(wiring, driver)

  scan.changed_pins(wiring.pin_count(), driver, resting, edit changed)
}
