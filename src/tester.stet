// The test itself: identify the chips, count, and follow up on whatever is suspicious.
import ./bits { Bits }
import ./boards { Board }
import ./evidence { Evidence }
import ./identify
import ./patterns
import ./protocol { Wires }
import ./scan

pub data Results { evidence: Evidence, counting_patterns: Int, follow_ups: Int }

pub fn run(board: Board) -> Results {
  // Once the chips have their pins, `send` is the only way to change what they drive.
  claim never uses Wires except [identify.check, scan.load, scan.reset, send]

  // Nothing is sent until the chips are known, and they only get their pins after a safe pattern.
  claim before send(_, _) { identify.check returned _ }
  claim before scan.load(_, instruction) {
    instruction != :drive or (identify.check returned _ and send returned _)
  }

  identify.check(board)
  take_control(board)

  var seen = Evidence.new(board.wiring, send(board, patterns.idle(board.wiring)))
  var counting_patterns = 0, follow_ups = 0
  for round in patterns.rounds(board.wiring) {
    readings = apply(board, patterns.counting(board.wiring, round))
    seen.note_round(board.wiring, round, readings)
    counting_patterns += readings.size
  }

  for pin in 0..board.wiring.pin_count() {
    if not seen.is_suspicious(board.wiring, pin) { continue }
    readings = apply(board, [patterns.probe(board.wiring, pin)])
    seen.note_probe(board.wiring, pin, readings[0])
    follow_ups += 1
  }

  scan.reset()
  Results { evidence: seen, counting_patterns, follow_ups }
}

// The registers power up holding anything, so they're cleared before they get the pins.
fn take_control(board: Board) {
  scan.load(board, :preload)
  _ = send(board, patterns.idle(board.wiring))
  scan.load(board, :drive)
}

// Returns the reading for each pattern, and leaves nothing driven. Each reading is shifted out
// while the next pattern goes in.
fn apply(board: Board, sequence: [Bits]) -> List<Bits> {
  proved require every cells in sequence { patterns.is_safe(board.wiring, cells) }

  var readings = List<Bits>()
  for index, cells in sequence {
    previous = send(board, cells)
    if index > 0 { readings.push(previous) }
  }

  readings.push(send(board, patterns.idle(board.wiring)))
  readings
}

fn send(board: Board, cells: Bits) -> Bits {
  proved require patterns.is_safe(board.wiring, cells)

  scan.data(cells)
}
