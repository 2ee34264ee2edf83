// The test itself: identify the chips, count, and follow up on whatever is suspicious.
import ./bits { Bits }
import ./boards { Board }
import ./evidence { Evidence }
import ./identify
import ./patterns
import ./scan

pub data Results { evidence: Evidence, counting_patterns: Int, follow_ups: Int }

pub fn run(board: Board) -> Results {
  identify.check(board)
  take_control(board)

  var seen = Evidence.new(board, send(board, patterns.idle(board)))
  var counting_patterns = 0, follow_ups = 0
  for round in patterns.rounds(board) {
    readings = apply(board, patterns.counting(board, round))
    seen.note_round(board, round, readings)
    counting_patterns += readings.size
  }

  for pin in 0..board.pins.size {
    if not seen.is_suspicious(board, pin) { continue }
    readings = apply(board, [patterns.probe(board, pin)])
    seen.note_probe(board, pin, readings[0])
    follow_ups += 1
  }

  scan.reset()
  Results { evidence: seen, counting_patterns, follow_ups }
}

// The registers power up holding anything, so they're cleared before they get the pins.
fn take_control(board: Board) {
  scan.load(board, :preload)
  _ = send(board, patterns.idle(board))
  scan.load(board, :drive)
}

// Returns the reading for each pattern, and leaves nothing driven. Each reading is shifted out
// while the next pattern goes in.
fn apply(board: Board, sequence: [Bits]) -> List<Bits> {
  var readings = List<Bits>()
  for index, cells in sequence {
    previous = send(board, cells)
    if index > 0 { readings.push(previous) }
  }

  readings.push(send(board, patterns.idle(board)))
  readings
}

fn send(board: Board, cells: Bits) -> Bits { scan.data(cells) }
