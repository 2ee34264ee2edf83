// Sends each round of counting, and notes what its readings show.
part of tester

// Returns the number of patterns.
fn count_off(wiring: Wiring, idle: Pattern, take rounds: List<Round>, edit seen: Evidence) -> Int {
  proved require every round in rounds { survey.is_round(wiring, round.drivers) }
  proved require seen.is_for(wiring), safety.is_idle(wiring, idle)
  proved require every round in rounds { round.is_within(wiring, rail_count, wiring.net_count()) }
  claim seen.is_for(wiring)
  claim every pin in 0..wiring.pin_count() {
    if wiring.reads(pin) and not seen.has_misread(pin) {
      not (old seen).has_misread(pin) and has_read_right(wiring, seen.resting, pin)
    }
  }

  claim every solder: Solder {
    if has_counted_as(wiring, solder) and (old seen).fits(wiring, solder) {
      seen.fits(wiring, solder)
    }
  }

  var round = Counting.new(wiring), buffer = List<Line>(), count = 0
  row_counts = rounds.map(it => patterns.Codes.new(it.drivers.size).batches()[0].row_count())
  buffer.grow_to((row_counts.max() else 0) * cells.lines_for(wiring.pin_count()), cells.blank)
  for next in take rounds {
    invariant round.is_for(wiring) and seen.is_for(wiring)
    invariant every pin in 0..wiring.pin_count() {
      if wiring.reads(pin) and not seen.has_misread(pin) {
        not (old seen).has_misread(pin) and has_read_right(wiring, seen.resting, pin)
      }
    }

    invariant every solder: Solder {
      if has_counted_as(wiring, solder) and (old seen).fits(wiring, solder) {
        seen.fits(wiring, solder)
      }
    }

    round.start_round(wiring, next)
    seen.note_round(wiring, round, run_round(wiring, idle, round, seen, edit buffer))
    count += round.codes.pattern_count()
  }

  count
}

fn run_round(
  wiring: Wiring,
  idle: Pattern,
  round: Counting,
  seen: Evidence,
  edit buffer: [Line],
) -> List<Misreading> {
  proved require survey.is_round(wiring, round.drivers), round.is_started(wiring)
  proved require wiring.are_readers(seen.readers), safety.is_idle(wiring, idle)
  claim every misreading in result { wiring.reads(misreading.pin) }
  claim every pin in 0..wiring.pin_count() {
    if wiring.reads(pin) {
      has_read_right(wiring, seen.resting, pin)
        or any misreading in result { misreading.pin == pin }
    }
  }

  claim every solder: Solder {
    if has_counted_as(wiring, solder) and solder.gives_resting(wiring, seen.resting) {
      Outcome { wiring, round, misreadings: result }.fits(solder)
    }
  }

  batches = round.codes.batches()
  first = run_batch(wiring, idle, round, batches[0], seen, edit buffer)
  second: List<Error> = if batches.size == 1 {
    []
  } else {
    run_batch(wiring, idle, round, batches[1], seen, edit buffer)
  }

  misreadings = round.misreadings(wiring, first, second)
  prove every solder: Solder {
    if has_counted_as(wiring, solder) and solder.gives_resting(wiring, seen.resting) {
      Outcome { wiring, round, misreadings }.fits(solder)
    }
  } by {
    outcomes.misreadings_fit(
      Outcome { wiring, round, misreadings },
      solder,
      batches[0].count,
      first,
      second,
    )
  }

  misreadings
}

fn run_batch(
  wiring: Wiring,
  idle: Pattern,
  round: Counting,
  batch: Batch,
  seen: Evidence,
  edit buffer: [Line],
) -> List<Error> {
  proved require survey.is_round(wiring, round.drivers),
    round.is_started(wiring),
    round.has_batch(batch)
  proved require wiring.are_readers(seen.readers), safety.is_idle(wiring, idle)
  claim patterns.are_errors(wiring, batch, result)
  claim every pin in 0..wiring.pin_count() {
    if wiring.reads(pin) {
      has_read_right(wiring, seen.resting, pin) or any error in result { error.pin == pin }
    }
  }

  claim every solder: Solder {
    if has_counted_as(wiring, solder) and solder.gives_resting(wiring, seen.resting) {
      outcomes.are_errors_of(solder, wiring, round, batch, result)
    }
  }

  edit rows = buffer[..batch.row_count() * cells.lines_for(wiring.pin_count())]
  sent = send_batch(wiring, idle, round, batch, edit rows)
  errors = round.errors(wiring, batch, rows, seen.resting, seen.readers)
  prove every solder: Solder {
    if solder.gives_rows(wiring, batch.count + 1, sent, rows)
        and solder.gives_resting(wiring, seen.resting) {
      outcomes.are_errors_of(solder, wiring, round, batch, errors)
    }
  } by {
    outcomes.readings_fit(solder, wiring, round, batch, sent, rows, seen.resting)
  }

  prove every pin in 0..wiring.pin_count() {
    if wiring.reads(pin) and every error in errors { error.pin != pin } {
      outcomes.follows_own_net(wiring, batch.count + 1, sent, rows, seen.resting, pin)
    }
  } by {
    prove every row in 0..batch.count { not patterns.has_error(errors, pin, row) }
    outcomes.right_pin_follows_net(wiring, round, batch, sent, rows, seen.resting, pin)
  }

  errors
}

// Leaves the readings in `rows`, and only the holders driving.
fn send_batch(
  wiring: Wiring,
  idle: Pattern,
  round: Counting,
  batch: Batch,
  edit rows: [Line],
) -> ProofOnly<List<Line>> {
  proved require survey.is_round(wiring, round.drivers)
  proved require round.is_started(wiring), round.has_batch(batch), safety.is_idle(wiring, idle)
  claim round.is_sent_in(wiring, batch, result)
  claim before Wires.shift_rows(frame, count, sent) {
    frame == protocol.data_frame(2 * wiring.pin_count())
      and safety.are_safe_rows(wiring, count, sent)
      and safety.rows_keep_holds(wiring, count, sent)
  }

  claim every scan.batch(_, count, readings) returned sent {
    count == batch.count + 1 and sent == result and readings == rows
  }

  claim every solder: Solder {
    if has_counted_as(wiring, solder) { solder.gives_rows(wiring, batch.count + 1, result, rows) }
  }

  round.write_rows(wiring, batch, edit rows)
  idle.add_to_rows(batch.row_count(), edit rows)

  // The rows enable only the round's drivers and the holders, which may all be driven at once.
  prove safety.are_safe_rows(wiring, batch.count + 1, rows)
  scan.batch(wiring.pin_count(), batch.row_count(), edit rows)
}
