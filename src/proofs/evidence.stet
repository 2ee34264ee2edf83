// Lemmas about what a round shows.
part of evidence

// On a net that has no misreading, the driver and every reader show contact if the net is a link.
proof fn link_carries_signal(outcome: Outcome, pin: Int) {
  (wiring, round) = (outcome.wiring, outcome.round)

  require round.is_started(wiring), 0 <= pin < wiring.pin_count()

  spec net = wiring.net_at(pin)
  claim if outcome.has_own_signal(pin) { round.has_driver(net) }
  claim if not has_misreading(wiring, outcome.misreadings, net) {
    outcome.has_own_signal(pin)
      == (round.has_driver(net)
        and survey.is_link(wiring, net)
        and (wiring.reads(pin) or round.is_driver(pin)))
  }

  patterns.is_reached_by_driver(round, wiring, pin)
  prove every other: Size {
    if outcome.is_heard(pin, other) or outcome.is_heard(other, pin) {
      round.has_driver(net) and survey.is_link(wiring, net)
    }
  }

  if round.is_driver(pin)
      and survey.is_link(wiring, net)
      and not has_misreading(wiring, outcome.misreadings, net) {
    prove every other in wiring.listed(net) {
      if other != pin and wiring.reads(other) { outcome.is_heard(pin, other) }
    }
  }
}

proof fn signal_is_drivers(outcome: Outcome, is_wrong: Cells, driver: Size, pin: Size) {
  (wiring, round) = (outcome.wiring, outcome.round)

  require round.is_started(wiring),
    round.is_driver(driver),
    wiring.net_at(pin) == wiring.net_at(driver)
  require every other: Int { is_wrong.has(2 * other) == outcome.has_misread(other) }

  claim outcome.has_own_signal(pin) == is_on_signal(wiring, is_wrong, driver, pin)
}

proof fn own_signals_are_true(before: Evidence, after: Evidence, outcome: Outcome, solder: Solder) {
  wiring = outcome.wiring

  require before.is_true_of(wiring, solder), outcome.is_true_of(solder)
  require identical(after.touching, before.touching),
    after.was_low == before.was_low,
    after.resting == before.resting
  require every pin in 0..wiring.pin_count() {
    if before.has_contact(pin) {
      after.has_contact(pin)
    } else {
      not after.has_contact(pin) or outcome.has_own_signal(pin)
    }
  }

  claim after.is_true_of(wiring, solder)

  prove every pin in 0..wiring.pin_count() {
    if outcome.has_own_signal(pin) {
      not solder.is_open(pin) and not solder.is_fixed(wiring, wiring.net_at(pin))
    }
  }
}

proof fn probe_is_thorough(
  before: Evidence,
  after: Evidence,
  wiring: Wiring,
  solder: Solder,
  driver: Size,
) {
  require before.is_thorough(wiring, solder), after.resting == before.resting
  require every pin in 0..wiring.pin_count() {
    after.has_contact(pin)
        == (before.has_contact(pin)
          or if pin == driver {
            solder.is_noticed(wiring, driver)
          } else {
            solder.is_follower(wiring, driver, pin)
          })
      and after.is_untraced(pin) == (before.is_untraced(pin) and pin != driver)
  }

  require driver < wiring.pin_count()
  claim after.is_thorough(wiring, solder)

  prove every pin in 0..wiring.pin_count() { after.is_thorough_at(wiring, solder, pin) }
}

// At the end of the test, these are the only reasons for a sound joint not to be on record.
pub proof fn silence_has_a_reason(seen: Evidence, wiring: Wiring, solder: Solder, pin: Size) {
  require seen.fits(wiring, solder), seen.is_final(wiring), pin < wiring.pin_count()
  require not solder.is_open(pin), not seen.has_contact(pin)

  spec net = wiring.net_at(pin)
  claim if wiring.reads(pin) {
    solder.is_kept_low(wiring, net) == wiring.is_low_holder_spec(pin)
  }

  claim not (wiring.drives(pin)
    and net >= rail_count
    and not wiring.is_held(net)
    and solder.is_noticed(wiring, pin))
  claim every other in wiring.listed(net) {
    if seen.has_contact(other) and (wiring.reads(pin) or not wiring.is_held(net)) {
      seen.shows_fixed(wiring, other)
    }
  } by {
    prove seen.is_thorough_at(wiring, solder, other)
  }

  prove every other in 0..wiring.pin_count() {
    if wiring.net_at(other) == net and seen.has_contact(other) and wiring.reads(pin) {
      solder.is_fixed(wiring, net)
    }
  }
}
