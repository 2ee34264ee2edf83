// What a round's outcome means, for any unit that would have given it.
part of outcomes

pub proof fn readings_fit(
  solder: Solder,
  wiring: Wiring,
  round: Counting,
  batch: Batch,
  sent: [Line],
  rows: [Line],
  resting: Cells,
) {
  require round.is_started(wiring), round.is_sent_in(wiring, batch, sent)
  require solder.gives_rows(wiring, batch.count + 1, sent, rows),
    solder.gives_resting(wiring, resting)
  claim every pin in 0..wiring.pin_count() {
    every row in 0..batch.count {
      (wiring.reads(pin) and round.is_wrong(wiring, batch, rows, resting, pin, row))
        == would_be_wrong(solder, wiring, round, pin, batch.first + row)
    }
  } by {
    prove every driver: Size {
      if round.is_driver(driver) { wiring.drives(driver) }
    } by {
      patterns.drivers_are_apart(round, wiring, driver, driver)
    }

    prove every driver in 0..wiring.pin_count() {
      protocol.pulls_low(sent, batch.count + 1, row, driver)
        == (round.is_driver(driver) and round.pulls_low(wiring.net_at(driver), batch.first + row))
    }

    prove solder.is_pulled(wiring, sent, batch.count + 1, row, pin)
      == would_hear(solder, wiring, round, pin, batch.first + row)
    prove not (solder.is_grounded(wiring, pin)
      and would_hear(solder, wiring, round, pin, batch.first + row))
  }
}

// The first batch has `count` patterns, and the second has any that are left.
pub proof fn mistakes_fit(
  outcome: Outcome,
  solder: Solder,
  count: Size,
  first: [Error],
  second: [Error],
) {
  (wiring, round, width) = (outcome.wiring, outcome.round, outcome.round.codes.width)

  require round.is_started(wiring), count == width or count == 2 * width

  spec (early, late) = (Batch { first: 0, count }, Batch { first: width, count: 2 * width - count })

  require patterns.are_errors(wiring, early, first),
    are_errors_of(solder, wiring, round, early, first)
  require patterns.are_errors(wiring, late, second),
    are_errors_of(solder, wiring, round, late, second)
  require every error in first { outcome.is_mistaken(error.pin) }
  require every error in second { outcome.is_mistaken(error.pin) }
  require every mistake in outcome.mistakes {
    wiring.reads(mistake.pin) and every number in 0..64 {
      has_bit(mistake.lows, number) == round.was_low(wiring, first, second, mistake.pin, number)
    }
  }

  claim outcome.fits(solder)

  prove every pin in 0..wiring.pin_count() {
    every number in 0..64 {
      if wiring.reads(pin) {
        round.was_low(wiring, first, second, pin, number)
          == would_hear(solder, wiring, round, pin, number)
      }
    }
  } by {
    prove patterns.has_error(first, pin, number)
      == (number < count and would_be_wrong(solder, wiring, round, pin, number))
    prove patterns.has_error(second, pin, number - width)
      == (count <= number < 2 * width and would_be_wrong(solder, wiring, round, pin, number))
    prove every net: Int {
      if round.pulls_low(net, number) { number < 2 * width }
    }
  }
}

// A mixture of codes is never a code, so a reader that gets a code is reached by that code's
// driver.
proof fn code_comes_from_its_driver(outcome: Outcome, solder: Solder, driver: Int, reader: Int) {
  (wiring, round) = (outcome.wiring, outcome.round)

  require round.is_started(wiring), round.is_driver(driver)
  require outcome.would_hear_code(solder, reader, wiring.net_at(driver))

  claim solder.reaches(wiring, driver, reader)

  patterns.drivers_are_apart(round, wiring, driver, driver)
  prove any number in 0..64 { would_hear(solder, wiring, round, reader, number) }
  prove every other in 0..wiring.pin_count() {
    if round.is_driver(other) and solder.reaches(wiring, other, reader) { other == driver }
  } by {
    patterns.drivers_are_apart(round, wiring, other, driver)
    hears_what_reaches(outcome, solder, other, reader)
  }
}

proof fn hears_what_reaches(outcome: Outcome, solder: Solder, driver: Int, reader: Int) {
  (wiring, round) = (outcome.wiring, outcome.round)

  require round.is_started(wiring), round.is_driver(driver), solder.reaches(wiring, driver, reader)

  claim every number in 0..64 {
    if round.pulls_low(wiring.net_at(driver), number) {
      would_hear(solder, wiring, round, reader, number)
    }
  }

  patterns.drivers_are_apart(round, wiring, driver, driver)
}

pub proof fn shows_only_truth(outcome: Outcome, solder: Solder) {
  wiring = outcome.wiring

  require outcome.round.is_started(wiring), outcome.fits(solder)

  claim outcome.is_true_of(solder)

  prove every driver: Size {
    every reader: Size {
      if outcome.is_heard(driver, reader) { solder.reaches(wiring, driver, reader) }
    }
  } by {
    code_comes_from_its_driver(outcome, solder, driver, reader)
  }

  prove every mistake in outcome.mistakes {
    every driver: Size {
      if outcome.is_overheard(mistake, driver) { solder.reaches(wiring, driver, mistake.pin) }
    }
  } by {
    code_comes_from_its_driver(outcome, solder, driver, mistake.pin)
  }

  prove every pin: Size {
    if outcome.is_stuck(pin) { wiring.reads(pin) and not solder.reaches(wiring, pin, pin) }
  } by {
    patterns.drivers_are_apart(outcome.round, wiring, pin, pin)
    if solder.reaches(wiring, pin, pin) { hears_what_reaches(outcome, solder, pin, pin) }
  }
}
