// The test itself: identify the chips, count, and follow up on whatever is suspicious.
import ./boards { Board }
import ./cells { Cells, Line }
import ./evidence { Evidence }
import ./identify
import ./nets { PinId, Wiring, ground }
import ./outcomes { Outcome }
import ./patterns { Batch, Counting, Error, Mistake }
import ./protocol { Wires }
import ./safety
import ./scan
import ./solder { Solder }
import ./survey { Round, Survey }

pub data Results { evidence: Evidence, counting_patterns: Int, follow_ups: Int }

// A unit that's soldered like this would have given each reading of the counting so far.
spec fn has_counted_as(wiring: Wiring, solder: Solder) -> Bool {
  every scan.batch(_, count, readings) returned sent {
    solder.gives_rows(wiring, count, sent, readings)
  }
}

// The same, for each follow-up.
spec fn has_followed_as(wiring: Wiring, solder: Solder) -> Bool {
  every scan.changed_pins(_, _, _, changes) returned _ {
    if changes.answered is some(driver) { solder.gives_changes(wiring, driver, changes.pins) }
  }
}

// A unit that's soldered like this would have given every reading of the test.
pub spec fn has_answered_as(wiring: Wiring, solder: Solder) -> Bool {
  last scan.pins returned resting
    and solder.gives_resting(wiring, resting)
    and has_counted_as(wiring, solder)
    and has_followed_as(wiring, solder)
}

// In each counting pattern so far, the pin has changed just if a pin on its own net pulled low.
pub spec fn has_read_right(wiring: Wiring, resting: Cells, pin: Int) -> Bool {
  every scan.batch(_, count, readings) returned sent {
    outcomes.follows_own_net(wiring, count, sent, readings, resting, pin)
  }
}

pub fn run(board: Board) -> Results {
  // Whatever the readings are, a reader that's ever wrong at rest or in the counting is on record.
  claim if succeeds {
    last scan.pins returned resting
      and resting == result.evidence.resting
      and every pin in 0..board.wiring.pin_count() {
        if board.wiring.reads(pin) and not result.evidence.has_misread(pin) {
          resting.has(2 * pin) == (board.wiring.net_at(pin) != ground)
            and has_read_right(board.wiring, resting, pin)
        }
      }
  }

  // The evidence is true of every unit that would have given the same readings.
  claim if succeeds {
    every solder: Solder {
      if has_answered_as(board.wiring, solder) { result.evidence.fits(board.wiring, solder) }
    }
  }

  claim if succeeds { survey.are_links(board.wiring, result.evidence.is_linked) }
  claim if succeeds { result.evidence.is_final(board.wiring) }

  // Once the chips have their pins, the senders below are the only way to change what they drive.
  claim never uses Wires except [
    identify.check,
    scan.load,
    scan.reset,
    send_batch,
    send_idle,
    send_probe,
  ]

  // Each of these has a claim about the cycles that it clocks, or a rule below.
  claim never uses Wires except [scan.reset, scan.run, scan.stream, Wires.shift_rows]

  // Nothing is sent until the chips are known, and they only get their pins after a safe pattern.
  claim before send_batch(_, _, _, _) { identify.check returned _ }
  claim before send_idle(_) { identify.check returned _ }
  claim before send_probe(_, _, _, _) { identify.check returned _ }
  claim before scan.load(loaded, instruction) {
    instruction != :drive
      or (identify.check returned _
        and identical(loaded, board)
        and last scan.load(_, earlier) returned _
        and earlier == :preload
        and last scan.pins(pin_count, enabled) returned _
        and pin_count == board.wiring.pin_count()
        and enabled is none
        and after scan.load(_, _) returned _ { scan.pins called })
  }

  claim before identify.check(checked) { identical(checked, board) }

  // No pattern enables two drivers on one net, or a driver on a rail. The only exception is the one
  // that measures the registers, which never has the pins.
  claim before Wires.shift_rows(frame, count, rows) {
    frame.is_data_scan(2 * board.wiring.pin_count())
      and safety.are_safe_rows(board.wiring, count, rows)
  }

  claim before scan.stream(pin_count, enabled, _, _, _) {
    (pin_count == board.wiring.pin_count() and safety.is_safe_probe(board.wiring, enabled))
      or scan.load(instruction: :drive) never called
  }

  identify.check(board)
  take_control(board)

  Survey { rounds, is_linked } = Survey.of(board.wiring)
  var seen = Evidence.new(board.wiring, is_linked, send_idle(board.wiring))
  counting_patterns = count_off(board.wiring, rounds, edit seen)
  follow_ups = follow_up(board.wiring, edit seen)
  scan.reset()
  Results { evidence: seen, counting_patterns, follow_ups }
}

// The registers power up holding anything, so they're cleared before they get the pins.
fn take_control(board: Board) {
  scan.load(board, :preload)
  _ = send_idle(board.wiring)
  scan.load(board, :drive)
}

// Returns the number of patterns.
fn count_off(wiring: Wiring, take rounds: List<Round>, edit seen: Evidence) -> Int {
  proved require every round in rounds { survey.is_round(wiring, round.drivers) }
  proved require seen.is_for(wiring)
  proved require every round in rounds { round.is_within(wiring, 2, wiring.net_count()) }
  claim seen.is_for(wiring)
  claim every pin in 0..wiring.pin_count() {
    if wiring.reads(pin) and not seen.has_misread(pin) {
      not (old seen).has_misread(pin) and has_read_right(wiring, seen.resting, pin)
    }
  }

  claim every solder: Solder {
    if has_counted_as(wiring, solder) and (old seen).fits(wiring, solder) {
      seen.fits(wiring, solder)
    }
  }

  var round = Counting.new(wiring), buffer = List<Line>(), count = 0
  row_counts = rounds.map(it => patterns.Codes.new(it.drivers.size).batches()[0].row_count())
  buffer.grow_to((row_counts.max() else 0) * cells.lines_for(wiring.pin_count()), cells.blank)
  for next in take rounds {
    invariant round.is_for(wiring) and seen.is_for(wiring)
    invariant every pin in 0..wiring.pin_count() {
      if wiring.reads(pin) and not seen.has_misread(pin) {
        not (old seen).has_misread(pin) and has_read_right(wiring, seen.resting, pin)
      }
    }

    invariant every solder: Solder {
      if has_counted_as(wiring, solder) and (old seen).fits(wiring, solder) {
        seen.fits(wiring, solder)
      }
    }

    round.start_round(wiring, next)
    seen.note_round(wiring, round, run_round(wiring, round, seen, edit buffer))
    count += round.codes.pattern_count()
  }

  count
}

fn run_round(
  wiring: Wiring,
  round: Counting,
  seen: Evidence,
  edit buffer: [Line],
) -> List<Mistake> {
  proved require survey.is_round(wiring, round.drivers), round.is_started(wiring)
  proved require wiring.are_readers(seen.readers)
  claim every mistake in result { wiring.reads(mistake.pin) }
  claim every pin in 0..wiring.pin_count() {
    if wiring.reads(pin) {
      has_read_right(wiring, seen.resting, pin) or any mistake in result { mistake.pin == pin }
    }
  }

  claim every solder: Solder {
    if has_counted_as(wiring, solder) and solder.gives_resting(wiring, seen.resting) {
      Outcome { wiring, round, mistakes: result }.fits(solder)
    }
  }

  batches = round.codes.batches()
  first = run_batch(wiring, round, batches[0], seen, edit buffer)
  second: List<Error> = if batches.size == 1 {
    []
  } else {
    run_batch(wiring, round, batches[1], seen, edit buffer)
  }

  mistakes = round.mistakes(wiring, first, second)
  prove every solder: Solder {
    if has_counted_as(wiring, solder) and solder.gives_resting(wiring, seen.resting) {
      Outcome { wiring, round, mistakes }.fits(solder)
    }
  } by {
    outcomes.mistakes_fit(
      Outcome { wiring, round, mistakes },
      solder,
      batches[0].count,
      first,
      second,
    )
  }

  mistakes
}

fn run_batch(
  wiring: Wiring,
  round: Counting,
  batch: Batch,
  seen: Evidence,
  edit buffer: [Line],
) -> List<Error> {
  proved require survey.is_round(wiring, round.drivers),
    round.is_started(wiring),
    round.has_batch(batch)
  proved require wiring.are_readers(seen.readers)
  claim patterns.are_errors(wiring, batch, result)
  claim every pin in 0..wiring.pin_count() {
    if wiring.reads(pin) {
      has_read_right(wiring, seen.resting, pin) or any error in result { error.pin == pin }
    }
  }

  claim every solder: Solder {
    if has_counted_as(wiring, solder) and solder.gives_resting(wiring, seen.resting) {
      outcomes.are_errors_of(solder, wiring, round, batch, result)
    }
  }

  edit rows = buffer[..batch.row_count() * cells.lines_for(wiring.pin_count())]
  sent = send_batch(wiring, round, batch, edit rows)
  errors = round.errors(wiring, batch, rows, seen.resting, seen.readers)
  prove every solder: Solder {
    if solder.gives_rows(wiring, batch.count + 1, sent, rows)
        and solder.gives_resting(wiring, seen.resting) {
      outcomes.are_errors_of(solder, wiring, round, batch, errors)
    }
  } by {
    outcomes.readings_fit(solder, wiring, round, batch, sent, rows, seen.resting)
  }

  prove every pin in 0..wiring.pin_count() {
    if wiring.reads(pin) and every error in errors { error.pin != pin } {
      outcomes.follows_own_net(wiring, batch.count + 1, sent, rows, seen.resting, pin)
    }
  } by {
    prove every row in 0..batch.count { not patterns.has_error(errors, pin, row) }
    outcomes.right_pin_follows_net(wiring, round, batch, sent, rows, seen.resting, pin)
  }

  errors
}

// Probes each pin that's still suspicious when its turn comes, and returns how many there were.
//
// A probe's reading is shifted out while the next probe goes in. If that reading clears the next
// pin, its probe has only served to fetch the reading, as an idle pattern would, and isn't counted.
fn follow_up(wiring: Wiring, edit seen: Evidence) -> Int {
  proved require seen.is_for(wiring)
  claim seen.is_final(wiring)
  claim before scan.changed_pins(_, _, resting, _) { resting == (old seen).resting }
  claim every solder: Solder {
    if has_followed_as(wiring, solder) and (old seen).fits(wiring, solder) {
      seen.fits(wiring, solder)
    }
  }

  var count = 0
  var changes = scan.Changes.new()
  var sent: PinId? = none
  var next = seen.next_suspect(wiring, 0)
  while sent is not none or next is not none {
    invariant seen.is_for(wiring) and changes.sent == sent
    invariant every pin in 0..(next else wiring.pin_count()) {
      sent == pin or not seen.suspects(wiring, pin)
    }

    invariant every solder: Solder {
      if has_followed_as(wiring, solder) and (old seen).fits(wiring, solder) {
        seen.fits(wiring, solder)
      }
    }

    send_probe(wiring, next, seen.resting, edit changes)
    if sent is some(pin) and seen.is_suspicious(wiring, pin) {
      seen.note_probe(wiring, pin, changes.pins)
      count += 1
    }

    sent = next
    if sent is some(pin) { next = seen.next_suspect(wiring, pin + 1) }
  }

  count
}

// Leaves the readings in `rows`, and nothing driven.
fn send_batch(
  wiring: Wiring,
  round: Counting,
  batch: Batch,
  edit rows: [Line],
) -> ProofOnly<List<Line>> {
  proved require survey.is_round(wiring, round.drivers)
  proved require round.is_started(wiring), round.has_batch(batch)
  claim round.is_sent_in(wiring, batch, result)
  claim before Wires.shift_rows(frame, count, sent) {
    frame == protocol.data_frame(2 * wiring.pin_count())
      and safety.are_safe_rows(wiring, count, sent)
  }

  claim every scan.batch(_, count, readings) returned sent {
    count == batch.count + 1 and sent == result and readings == rows
  }

  claim every solder: Solder {
    if has_counted_as(wiring, solder) { solder.gives_rows(wiring, batch.count + 1, result, rows) }
  }

  round.write_rows(wiring, batch, edit rows)

  // The rows enable only the round's drivers, which may all be driven at once.
  prove safety.are_safe_rows(wiring, batch.count + 1, rows)
  scan.batch(wiring.pin_count(), batch.row_count(), edit rows)
}

fn send_idle(wiring: Wiring) -> Cells { scan.pins(wiring.pin_count(), none) }

fn send_probe(wiring: Wiring, driver: PinId?, resting: Cells, edit changes: scan.Changes) {
  proved require safety.is_safe_probe(wiring, driver)

  scan.changed_pins(wiring.pin_count(), driver, resting, edit changes)
}
