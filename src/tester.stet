// The test itself: identify the chips, count, and follow up on whatever is suspicious.
part counting

import ./boards { Board }
import ./cells { Cells, Line }
import ./evidence { Evidence }
import ./identify
import ./nets { PinId, Wiring, ground, rail_count }
import ./outcomes { Outcome }
import ./patterns { Batch, Counting, Error, Misreading }
import ./protocol { Wires }
import ./safety
import ./scan
import ./solder { Solder }
import ./sparse { Pattern }
import ./survey { Round, Survey }

pub data Results { evidence: Evidence, counting_patterns: Int, follow_ups: Int }

// A unit that's soldered like this would have given each reading of the counting so far.
spec fn has_counted_as(wiring: Wiring, solder: Solder) -> Bool {
  every scan.batch(_, count, readings) returned sent {
    solder.gives_rows(wiring, count, sent, readings)
  }
}

// The same, for each follow-up.
spec fn has_followed_as(wiring: Wiring, solder: Solder) -> Bool {
  every scan.changed_pins(_, _, _, _, changes) returned _ {
    if changes.answered is some(driver) { solder.gives_changes(wiring, driver, changes.pins) }
  }
}

// A unit that's soldered like this would have given every reading of the test.
pub spec fn has_answered_as(wiring: Wiring, solder: Solder) -> Bool {
  last scan.pins returned resting
    and solder.gives_resting(wiring, resting)
    and has_counted_as(wiring, solder)
    and has_followed_as(wiring, solder)
}

// In each counting pattern so far, the pin has changed just as it would on a flawless board.
pub spec fn has_read_right(wiring: Wiring, resting: Cells, pin: Int) -> Bool {
  every scan.batch(_, count, readings) returned sent {
    outcomes.follows_own_net(wiring, count, sent, readings, resting, pin)
  }
}

pub fn run(board: Board) -> Results {
  // Whatever the readings are, a reader that's ever wrong at rest or in the counting is on record.
  claim if succeeds {
    last scan.pins returned resting
      and resting == result.evidence.resting
      and every pin in 0..board.wiring.pin_count() {
        if board.wiring.reads(pin) and not result.evidence.has_misread(pin) {
          resting.has(2 * pin) != board.wiring.should_be_low_spec(board.wiring.net_at(pin))
            and has_read_right(board.wiring, resting, pin)
        }
      }
  }

  // The evidence is true of every unit that would have given the same readings.
  claim if succeeds {
    every solder: Solder {
      if has_answered_as(board.wiring, solder) { result.evidence.fits(board.wiring, solder) }
    }
  }

  claim if succeeds { survey.are_links(board.wiring, result.evidence.is_linked) }
  claim if succeeds { result.evidence.is_final(board.wiring) }

  // Once the chips have their pins, the senders below are the only way to change what they drive.
  claim never uses Wires except [
    identify.check,
    scan.load,
    scan.reset,
    send_batch,
    send_idle,
    send_probe,
  ]

  // Each of these has a claim about the cycles that it clocks, or a rule below.
  claim never uses Wires except [scan.reset, scan.run, scan.stream, Wires.shift_rows]

  // Nothing is sent until the chips are known, and they only get their pins after a safe pattern.
  claim before send_batch(_, _, _, _, _) { identify.check returned _ }
  claim before send_idle(_, _) { identify.check returned _ }
  claim before send_probe(_, _, _, _, _) { identify.check returned _ }
  claim before scan.load(_, instruction) {
    instruction != :drive
      or (identify.check returned _
        and last scan.load(_, earlier) returned _
        and earlier == :preload
        and last scan.pins(pin_count, pattern) returned _
        and pin_count == board.wiring.pin_count()
        and safety.is_idle(board.wiring, pattern)
        and after scan.load(_, _) returned _ { scan.pins called })
  }

  // No instruction takes the pins away again, which would make the holders let go.
  claim before scan.load(_, _) { scan.load(instruction: :drive) never called }

  // The chips are reset when the test ends, so their pins aren't left under its control.
  claim after scan.load(_, instruction) returned _ {
    if instruction == :drive { scan.reset called }
  }

  // An instruction only lands as it's meant to if the registers have the described lengths.
  claim before scan.load(loaded, instruction) {
    identical(loaded, board)
      and (identify.check returned _
        or (instruction == :preload and identify.check_instruction_sizes returned _))
  }

  claim before identify.check(checked) { identical(checked, board) }

  // No pattern enables two drivers on one net, or a driver on a rail. The only exception is the one
  // that measures the registers, which never has the pins.
  claim before Wires.shift_rows(frame, count, rows) {
    frame.is_data_scan(2 * board.wiring.pin_count())
      and safety.are_safe_rows(board.wiring, count, rows)
  }

  claim before scan.stream(pin_count, pattern, _, _, _) {
    (pin_count == board.wiring.pin_count() and safety.is_safe(board.wiring, pattern))
      or scan.load(instruction: :drive) never called
  }

  // In all those patterns, each chip's holder drives its level, and no other pin drives a held net.
  claim before Wires.shift_rows(_, count, rows) {
    safety.rows_keep_holds(board.wiring, count, rows)
  }

  claim before scan.stream(_, pattern, _, _, _) {
    safety.keeps_holds(board.wiring, pattern) or scan.load(instruction: :drive) never called
  }

  identify.check(board)
  idle = patterns.idle_pattern(board.wiring)
  take_control(board, idle)

  Survey { rounds, is_linked } = Survey.of(board.wiring)
  var seen = Evidence.new(board.wiring, is_linked, send_idle(board.wiring, idle))
  counting_patterns = count_off(board.wiring, idle, rounds, edit seen)
  follow_ups = follow_up(board.wiring, idle, edit seen)
  scan.reset()
  Results { evidence: seen, counting_patterns, follow_ups }
}

// The registers power up holding anything, so they get the idle pattern before they get the pins.
fn take_control(board: Board, idle: Pattern) {
  scan.load(board, :preload)
  _ = send_idle(board.wiring, idle)
  scan.load(board, :drive)
}

// Probes each pin that's still suspicious when its turn comes, and returns how many there were.
//
// A probe's reading is shifted out while the next probe goes in. If that reading clears the next
// pin, its probe has only served to fetch the reading, as an idle pattern would, and isn't counted.
fn follow_up(wiring: Wiring, idle: Pattern, edit seen: Evidence) -> Int {
  proved require seen.is_for(wiring), safety.is_idle(wiring, idle)
  claim seen.is_final(wiring)
  claim before scan.changed_pins(_, _, _, resting, _) { resting == (old seen).resting }
  claim every solder: Solder {
    if has_followed_as(wiring, solder) and (old seen).fits(wiring, solder) {
      seen.fits(wiring, solder)
    }
  }

  var count = 0
  var changes = scan.Changes.new()
  var sent: PinId? = none
  var next = seen.next_suspect(wiring, 0)
  while sent is not none or next is not none {
    invariant seen.is_for(wiring) and changes.sent == sent
    invariant safety.is_safe_probe(wiring, sent) and safety.is_safe_probe(wiring, next)
    invariant every pin in 0..(next else wiring.pin_count()) {
      sent == pin or not seen.is_suspicious_spec(wiring, pin)
    }

    invariant every solder: Solder {
      if has_followed_as(wiring, solder) and (old seen).fits(wiring, solder) {
        seen.fits(wiring, solder)
      }
    }

    send_probe(wiring, idle, next, seen.resting, edit changes)
    if sent is some(pin) and seen.is_suspicious(wiring, pin) {
      seen.note_probe(wiring, pin, changes.pins)
      count += 1
    }

    sent = next
    if sent is some(pin) { next = seen.next_suspect(wiring, pin + 1) }
  }

  count
}

fn send_idle(wiring: Wiring, idle: Pattern) -> Cells { scan.pins(wiring.pin_count(), idle) }

fn send_probe(
  wiring: Wiring,
  idle: Pattern,
  driver: PinId?,
  resting: Cells,
  edit changes: scan.Changes,
) {
  proved require safety.is_idle(wiring, idle), safety.is_safe_probe(wiring, driver)
  claim before scan.stream(pin_count, pattern, _, _, _) {
    pin_count == wiring.pin_count()
      and safety.is_safe(wiring, pattern)
      and safety.keeps_holds(wiring, pattern)
  }

  proof safety.probe_is_safe(wiring, idle, driver)
  scan.changed_pins(wiring.pin_count(), idle, driver, resting, edit changes)
}
