// What a round's outcome means, for any unit that would have given it.
part of outcomes

pub proof fn readings_fit(
  solder: Solder,
  wiring: Wiring,
  round: Counting,
  batch: Batch,
  sent: [Line],
  rows: [Line],
  resting: Cells,
) {
  require round.is_started(wiring), round.is_sent_in(wiring, batch, sent)
  require solder.gives_rows(wiring, batch.count + 1, sent, rows),
    solder.gives_resting(wiring, resting)
  claim every pin in 0..wiring.pin_count() {
    every row in 0..batch.count {
      (wiring.reads(pin) and round.is_wrong(wiring, batch, rows, resting, pin, row))
        == would_be_wrong(solder, wiring, round, pin, batch.first + row)
    }
  } by {
    prove every driver: Size {
      if round.is_driver(driver) {
        wiring.drives(driver) and not wiring.is_held(wiring.net_at(driver))
      }
    } by {
      patterns.drivers_are_apart(round, wiring, driver, driver)
    }

    prove every driver in 0..wiring.pin_count() {
      wiring.is_low_holder_spec(driver)
        or protocol.pulls_low(sent, batch.count + 1, row, driver)
          == (round.is_driver(driver) and round.pulls_low(wiring.net_at(driver), batch.first + row))
    }

    prove (solder.is_pulled(wiring, sent, batch.count + 1, row, pin)
        and not solder.rests_low(wiring, pin))
      == would_hear(solder, wiring, round, pin, batch.first + row)
  }
}

pub proof fn right_pin_follows_net(
  wiring: Wiring,
  round: Counting,
  batch: Batch,
  sent: [Line],
  rows: [Line],
  resting: Cells,
  pin: Size,
) {
  require round.is_started(wiring), round.is_sent_in(wiring, batch, sent), pin < wiring.pin_count()
  require every row in 0..batch.count { not round.is_wrong(wiring, batch, rows, resting, pin, row) }
  claim follows_own_net(wiring, batch.count + 1, sent, rows, resting, pin)

  patterns.is_reached_by_driver(round, wiring, pin)
}

// The first batch has `count` patterns, and the second has any that are left.
pub proof fn misreadings_fit(
  outcome: Outcome,
  solder: Solder,
  count: Size,
  first: [Error],
  second: [Error],
) {
  (wiring, round, width) = (outcome.wiring, outcome.round, outcome.round.codes.width)

  require round.is_started(wiring), count == width or count == 2 * width

  spec (early, late) = (Batch { first: 0, count }, Batch { first: width, count: 2 * width - count })

  require patterns.are_errors(wiring, early, first),
    are_errors_of(solder, wiring, round, early, first)
  require patterns.are_errors(wiring, late, second),
    are_errors_of(solder, wiring, round, late, second)
  require every error in first { outcome.has_misread(error.pin) }
  require every error in second { outcome.has_misread(error.pin) }
  require every misreading in outcome.misreadings {
    wiring.reads(misreading.pin) and every number in 0..64 {
      has_bit(misreading.lows, number)
        == round.was_low(wiring, first, second, misreading.pin, number)
    }
  }

  claim outcome.fits(solder)

  prove every pin in 0..wiring.pin_count() {
    every number in 0..64 {
      if wiring.reads(pin) {
        round.was_low(wiring, first, second, pin, number)
          == would_hear(solder, wiring, round, pin, number)
      }
    }
  }
}

// A mixture of codes is never a code, so a reader that gets a code is reached by that code's
// driver.
proof fn code_comes_from_its_driver(outcome: Outcome, solder: Solder, driver: Int, reader: Int) {
  (wiring, round) = (outcome.wiring, outcome.round)

  require round.is_started(wiring), round.is_driver(driver)
  require outcome.would_hear_code(solder, reader, wiring.net_at(driver))

  claim solder.reaches(wiring, driver, reader)

  patterns.drivers_are_apart(round, wiring, driver, driver)
  prove every other in 0..wiring.pin_count() {
    if round.is_driver(other) and solder.reaches(wiring, other, reader) { other == driver }
  } by {
    patterns.drivers_are_apart(round, wiring, other, driver)
  }
}

proof fn hears_what_reaches(outcome: Outcome, solder: Solder, driver: Int, reader: Int) {
  (wiring, round) = (outcome.wiring, outcome.round)

  require round.is_started(wiring), round.is_driver(driver), solder.reaches(wiring, driver, reader)

  claim every number in 0..64 {
    if round.pulls_low(wiring.net_at(driver), number) {
      would_hear(solder, wiring, round, reader, number)
    }
  }
}

pub proof fn shows_only_truth(outcome: Outcome, solder: Solder) {
  wiring = outcome.wiring

  require outcome.round.is_started(wiring), outcome.fits(solder)

  claim outcome.is_true_of(solder)

  prove every misreading in outcome.misreadings {
    every driver: Size {
      if outcome.is_overheard(misreading, driver) { solder.reaches(wiring, driver, misreading.pin) }
    }
  } by {
    code_comes_from_its_driver(outcome, solder, driver, misreading.pin)
  }

  prove every pin: Size {
    if outcome.is_stuck(pin) {
      wiring.reads(pin)
        and not solder.reaches(wiring, pin, pin)
        and not wiring.is_held(wiring.net_at(pin))
    }
  } by {
    patterns.drivers_are_apart(outcome.round, wiring, pin, pin)
  }
}

pub proof fn shows_all_truth(outcome: Outcome, solder: Solder) {
  wiring = outcome.wiring

  require outcome.round.is_started(wiring), outcome.fits(solder)

  claim outcome.is_thorough(solder)

  prove every pin in 0..wiring.pin_count() {
    if outcome.shows_contact(pin) {
      solder.has_follower(wiring, pin) and every reader in 0..wiring.pin_count() {
        if solder.is_follower(wiring, pin, reader) { outcome.shows_contact(reader) }
      }
    }
  } by {
    contact_spreads(outcome, solder, pin)
  }

  prove every pin in 0..wiring.pin_count() {
    if outcome.round.is_driver(pin) and solder.is_noticed(wiring, pin) {
      outcome.shows_contact(pin) or outcome.may_be_mixed(pin)
    }
  } by {
    driver_is_noticed(outcome, solder, pin)
  }
}

// Another pin would get just this driver's code.
spec fn is_clear_signal(outcome: Outcome, solder: Solder, driver: Int, reader: Int) -> Bool {
  opaque

  driver != reader
    and outcome.round.is_driver(driver)
    and outcome.wiring.reads(reader)
    and outcome.would_hear_code(solder, reader, outcome.wiring.net_at(driver))
}

proof fn contact_spreads(outcome: Outcome, solder: Solder, pin: Size) {
  wiring = outcome.wiring

  require outcome.round.is_started(wiring), outcome.fits(solder), outcome.shows_contact(pin)

  claim solder.has_follower(wiring, pin)
  claim every reader in 0..wiring.pin_count() {
    if solder.is_follower(wiring, pin, reader) { outcome.shows_contact(reader) }
  }

  shows_only_truth(outcome, solder)
  prove every driver: Size {
    every reader: Size {
      if is_clear_signal(outcome, solder, driver, reader) and (pin == driver or pin == reader) {
        solder.has_follower(wiring, pin) and every other in 0..wiring.pin_count() {
          if solder.is_follower(wiring, pin, other) { outcome.shows_contact(other) }
        }
      }
    }
  } by {
    signal_spreads(outcome, solder, driver, reader)
  }

  prove every other: Size {
    (not outcome.is_heard(pin, other) or is_clear_signal(outcome, solder, pin, other))
      and (not outcome.is_heard(other, pin) or is_clear_signal(outcome, solder, other, pin))
  }

  prove every misreading in outcome.misreadings {
    every driver: Size {
      if outcome.is_overheard(misreading, driver) {
        is_clear_signal(outcome, solder, driver, misreading.pin)
      }
    }
  }
}

proof fn signal_spreads(outcome: Outcome, solder: Solder, driver: Size, reader: Size) {
  wiring = outcome.wiring

  require outcome.round.is_started(wiring),
    outcome.fits(solder),
    is_clear_signal(outcome, solder, driver, reader)

  claim reader != driver and solder.is_follower(wiring, driver, reader)
  claim every other in 0..wiring.pin_count() {
    if solder.is_follower(wiring, driver, other) { outcome.shows_contact(other) }
  }

  code_comes_from_its_driver(outcome, solder, driver, reader)
  prove every other in 0..wiring.pin_count() {
    if solder.is_follower(wiring, driver, other) and other != driver {
      outcome.shows_contact(other)
    }
  } by {
    signal_shows_contact(outcome, solder, driver, other)
  }
}

proof fn signal_shows_contact(outcome: Outcome, solder: Solder, driver: Size, reader: Size) {
  (wiring, round) = (outcome.wiring, outcome.round)

  require round.is_started(wiring),
    outcome.fits(solder),
    is_clear_signal(outcome, solder, driver, reader)

  claim outcome.shows_contact(driver) and outcome.shows_contact(reader)

  if outcome.has_misread(reader) {
    prove every misreading in outcome.misreadings {
      if misreading.pin == reader {
        outcome.is_stray(misreading, driver) and outcome.is_stray(misreading, reader)
      }
    } by {
      prove outcome.is_overheard(misreading, driver)
    }
  } else {
    code_comes_from_its_driver(outcome, solder, driver, reader)
    faultless_reader_has_driver(outcome, solder, driver, reader)
  }
}

// Only its own net's driver reaches a reader that read what it should.
proof fn faultless_reader_has_driver(outcome: Outcome, solder: Solder, driver: Size, reader: Size) {
  (wiring, round) = (outcome.wiring, outcome.round)

  require round.is_started(wiring), outcome.fits(solder), round.is_driver(driver)
  require solder.is_follower(wiring, driver, reader), not outcome.has_misread(reader)

  claim wiring.net_at(driver) == wiring.net_at(reader)
  claim outcome.would_hear_code(solder, reader, wiring.net_at(driver))

  prove outcome.would_hear_code(solder, reader, wiring.net_at(reader))
  hears_what_reaches(outcome, solder, driver, reader)
  patterns.drivers_are_apart(round, wiring, driver, driver)
  patterns.is_reached_by_driver(round, wiring, reader)
  prove every other in 0..wiring.pin_count() {
    if round.is_driver(other) and wiring.net_at(other) == wiring.net_at(reader) { other == driver }
  } by {
    patterns.drivers_are_apart(round, wiring, driver, other)
  }
}

// A reader that the driver reaches gets either its code or a mixture.
proof fn unmixed_code_is_clear(outcome: Outcome, solder: Solder, driver: Size, reader: Size) {
  (wiring, round) = (outcome.wiring, outcome.round)

  require round.is_started(wiring),
    outcome.fits(solder),
    round.is_driver(driver),
    not outcome.may_be_mixed(driver)
  require solder.is_follower(wiring, driver, reader), reader == driver or not wiring.reads(driver)

  claim outcome.would_hear_code(solder, reader, wiring.net_at(driver))

  hears_what_reaches(outcome, solder, driver, reader)
  if not outcome.has_misread(reader) {
    faultless_reader_has_driver(outcome, solder, driver, reader)
  }

  prove every misreading in outcome.misreadings {
    if misreading.pin == reader { outcome.is_code_of(misreading.lows, driver) }
  } by {
    prove every other: Size {
      if outcome.is_code_of(misreading.lows, other) { other == driver }
    } by {
      patterns.drivers_are_apart(round, wiring, driver, other)
    }
  }
}

proof fn driver_is_noticed(outcome: Outcome, solder: Solder, driver: Size) {
  (wiring, round) = (outcome.wiring, outcome.round)

  require round.is_started(wiring), outcome.fits(solder), round.is_driver(driver)

  claim if solder.is_noticed(wiring, driver) {
    outcome.shows_contact(driver) or outcome.may_be_mixed(driver)
  }

  if wiring.reads(driver) and not solder.reaches(wiring, driver, driver) {
    prove every number in 0..64 { not would_hear(solder, wiring, round, driver, number) }
    prove outcome.has_misread(driver)
  } else if not outcome.may_be_mixed(driver) {
    prove every reader in 0..wiring.pin_count() {
      if reader != driver and solder.is_follower(wiring, driver, reader) {
        outcome.shows_contact(driver)
      }
    } by {
      unmixed_code_is_clear(
        outcome,
        solder,
        driver,
        if wiring.reads(driver) { driver } else { reader },
      )
      signal_shows_contact(outcome, solder, driver, reader)
    }
  }
}
