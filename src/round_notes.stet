// Adds what a round of counting showed to the evidence.
part of evidence

// Every reader that has no misreading got just what its net's driver sent.
pub fn Evidence.note_round(edit self, wiring: Wiring, round: Counting, misreadings: [Misreading]) {
  proved require @is_for(wiring), round.is_started(wiring)
  proved require every misreading in misreadings { wiring.reads(misreading.pin) }
  spec outcome = Outcome { wiring, round, misreadings }
  claim @is_for(wiring)

  // The record gains just what the readings show.
  claim every pin in 0..wiring.pin_count() {
    @has_contact(pin) == ((old self).has_contact(pin) or outcome.shows_contact(pin))
      and @has_misread(pin) == ((old self).has_misread(pin) or outcome.has_misread(pin))
  }

  claim every pin in 0..wiring.pin_count() {
    if not round.is_driver(pin) {
      @is_untraced(pin) == (old self).is_untraced(pin)
    } else if outcome.may_be_mixed(pin) {
      @is_untraced(pin) or @has_contact(pin)
    }
  }

  claim every solder: Solder {
    if (old self).fits(wiring, solder) and outcome.fits(solder) { @fits(wiring, solder) }
  } by {
    outcomes.shows_only_truth(outcome, solder)
    outcomes.shows_all_truth(outcome, solder)
  }

  is_wrong = @note_misreadings(wiring, misreadings)
  mixtures = @note_strays(wiring, round, misreadings)
  faultless = @note_nets_with_misreadings(wiring, round, misreadings, is_wrong)
  spec before_faultless = self
  @note_faultless(faultless, round.enabled)
  prove every pin in 0..wiring.pin_count() {
    if not has_misreading(wiring, misreadings, wiring.net_at(pin)) {
      outcome.has_own_signal(pin)
        == (faultless.has(2 * pin)
          and @is_linked.has(2 * pin)
          and (wiring.reads(pin) or round.is_driver(pin)))
    }
  } by {
    link_carries_signal(outcome, pin)
  }

  prove every solder: Solder {
    if before_faultless.is_true_of(wiring, solder) and outcome.is_true_of(solder) {
      @is_true_of(wiring, solder)
    }
  } by {
    own_signals_are_true(before_faultless, self, outcome, solder)
  }

  @note_stuck_drivers(wiring, round, misreadings)
  @note_mixtures(wiring, round, misreadings, mixtures)
  prove every pin in 0..wiring.pin_count() {
    if round.is_driver(pin) { wiring.drives(pin) }
  }
}

// Returns the level cells of the pins that were wrong.
fn Evidence.note_misreadings(edit self, wiring: Wiring, misreadings: [Misreading]) -> Cells {
  claim every pin: Int {
    result.has(2 * pin) == any misreading in misreadings { misreading.pin == pin }
  }

  claim every pin: Int {
    @has_misread(pin) == ((old self).has_misread(pin) or result.has(2 * pin))
  }

  var is_wrong = Cells.zeros(wiring.pin_count())
  for misreading in misreadings {
    is_wrong.set(level_cell(misreading.pin))
    @misreading.set(level_cell(misreading.pin))
  }

  is_wrong
}

// Notes each misreading that's some driver's code, and returns those that are mixtures of codes.
fn Evidence.note_strays(
  edit self,
  wiring: Wiring,
  round: Counting,
  misreadings: [Misreading],
) -> Set<Lows> {
  proved require round.is_started(wiring)
  spec outcome = Outcome { wiring, round, misreadings }
  claim every lows: Lows {
    if outcome.is_mixture(lows) { result.has(lows) }
  }

  claim every pin: Int {
    @has_contact(pin)
      == ((old self).has_contact(pin)
        or any misreading in misreadings { outcome.is_stray(misreading, pin) })
  }

  claim every solder: Solder {
    if (old self).is_true_of(wiring, solder) and outcome.is_true_of(solder) {
      @is_true_of(wiring, solder)
    }
  }

  var mixtures = Set<Lows>()
  for done, misreading in misreadings {
    invariant every pin: Int {
      @has_contact(pin)
        == ((old self).has_contact(pin)
          or any it in misreadings[..done] { outcome.is_stray(it, pin) })
    }

    sender = round.sender_of(wiring, misreading.lows)

    if sender is some(driver) {
      @note_signal(wiring, driver, misreading.pin)
    } else if misreading.lows != 0 {
      _ = mixtures.add(misreading.lows)
    }
  }

  mixtures
}

spec fn has_misreading(wiring: Wiring, misreadings: [Misreading], net: Int) -> Bool {
  any misreading in misreadings { wiring.net_at(misreading.pin) == net }
}

// A net that has a misreading is taken a pin at a time. Returns the pins of the other nets that
// were driven, which can be taken all at once.
fn Evidence.note_nets_with_misreadings(
  edit self,
  wiring: Wiring,
  round: Counting,
  misreadings: [Misreading],
  is_wrong: Cells,
) -> Cells {
  spec outcome = Outcome { wiring, round, misreadings }
  proved require wiring.are_readers(@readers), round.is_started(wiring)
  proved require every misreading in misreadings { wiring.reads(misreading.pin) }
  proved require every pin: Int { is_wrong.has(2 * pin) == outcome.has_misread(pin) }
  claim result.lines.size == round.enabled.lines.size
  claim every pin in 0..wiring.pin_count() {
    is_done = has_misreading(wiring, misreadings, wiring.net_at(pin))
    result.has(2 * pin) == (round.has_driver(wiring.net_at(pin)) and not is_done)
      and @has_contact(pin)
        == ((old self).has_contact(pin) or (is_done and outcome.has_own_signal(pin)))
  }

  claim every solder: Solder {
    if (old self).is_true_of(wiring, solder) and outcome.is_true_of(solder) {
      @is_true_of(wiring, solder)
    }
  }

  prove every pin in 0..wiring.pin_count() {
    round.reached.has(2 * pin) == round.has_driver(wiring.net_at(pin))
      and (round.has_driver(wiring.net_at(pin)) or not outcome.has_own_signal(pin))
  }

  var faultless = copy round.reached
  for done, misreading in misreadings {
    invariant every pin in 0..wiring.pin_count() {
      is_done = has_misreading(wiring, misreadings[..done], wiring.net_at(pin))
      faultless.has(2 * pin) == (round.has_driver(wiring.net_at(pin)) and not is_done)
        and @has_contact(pin)
          == ((old self).has_contact(pin) or (is_done and outcome.has_own_signal(pin)))
    }

    if not faultless.get(level_cell(misreading.pin)) { continue }
    net = wiring.net_of(misreading.pin)
    driver = round.driver_of(wiring, net)
    prove every pin in 0..wiring.pin_count() {
      if wiring.net_at(pin) == net {
        outcome.has_own_signal(pin) == is_on_signal(wiring, is_wrong, driver, pin)
      }
    } by {
      signal_is_drivers(outcome, is_wrong, driver, pin)
    }

    @note_own_signal(wiring, driver, is_wrong, edit faultless)
  }

  faultless
}

// The pin is another reader on the driver's net, and read what it should.
spec fn hears_driver(wiring: Wiring, is_wrong: Cells, driver: Int, pin: Int) -> Bool {
  pin != driver
    and wiring.reads(pin)
    and wiring.net_at(pin) == wiring.net_at(driver)
    and not is_wrong.has(2 * pin)
}

spec fn is_on_signal(wiring: Wiring, is_wrong: Cells, driver: Int, pin: Int) -> Bool {
  opaque

  hears_driver(wiring, is_wrong, driver, pin)
    or (pin == driver and any other: Size { hears_driver(wiring, is_wrong, driver, other) })
}

// Also takes the pins of the driver's net out of `faultless`.
fn Evidence.note_own_signal(
  edit self,
  wiring: Wiring,
  driver: PinId,
  is_wrong: Cells,
  edit faultless: Cells,
) {
  proved require wiring.are_readers(@readers)
  claim faultless.lines.size == old faultless.lines.size
  claim every pin in 0..wiring.pin_count() {
    is_on_net = wiring.net_at(pin) == wiring.net_at(driver)
    faultless.has(2 * pin) == ((old faultless).has(2 * pin) and not is_on_net)
      and @has_contact(pin)
        == ((old self).has_contact(pin)
          or (is_on_net and is_on_signal(wiring, is_wrong, driver, pin)))
  }

  claim every solder: Solder {
    if (old self).is_true_of(wiring, solder) and every pin: Size {
      if hears_driver(wiring, is_wrong, driver, pin) { solder.reaches(wiring, driver, pin) }
    } {
      @is_true_of(wiring, solder)
    }
  }

  pins = wiring.pins_on(wiring.net_of(driver))
  prove every pin in 0..wiring.pin_count() {
    (wiring.net_at(pin) == wiring.net_at(driver)) == any it in pins { it == pin }
  }

  var reader: PinId? = none
  for done, pin in pins {
    invariant if reader is some(it) {
      hears_driver(wiring, is_wrong, driver, it) and @has_contact(it)
    } else {
      every it in pins[..done] { not hears_driver(wiring, is_wrong, driver, it) }
    }

    invariant every other: Int {
      is_done = any it in pins[..done] { it == other }
      faultless.has(2 * other) == ((old faultless).has(2 * other) and not is_done)
        and @has_contact(other)
          == ((old self).has_contact(other)
            or (is_done and hears_driver(wiring, is_wrong, driver, other)))
    }

    faultless.clear(level_cell(pin))
    if pin == driver or not @can_read(pin) or is_wrong.get(level_cell(pin)) { continue }
    @conducting.set(level_cell(pin))
    reader = pin
  }

  prove (reader is not none) == any other: Size { hears_driver(wiring, is_wrong, driver, other) }
  if reader is some(pin) { @note_signal(wiring, driver, pin) }
}

simd fn Evidence.note_faultless(edit self, faultless: Cells, enabled: Cells) {
  require faultless.lines.size == enabled.lines.size
  claim every pin: Int { @has_noted_faultless(old self, faultless, enabled, pin) }

  for index, sound in faultless.lines {
    invariant every pin: Int {
      if pin < index * pins_per_line {
        @has_noted_faultless(old self, faultless, enabled, pin)
      } else {
        @has_contact(pin) == (old self).has_contact(pin)
          and @is_untraced(pin) == (old self).is_untraced(pin)
      }
    }

    drivers = cells.enabled_in(enabled.lines[index])
    used = cells.both(@is_linked.lines[index], cells.either(@readers.lines[index], drivers))
    @conducting.set_line(index, cells.both(sound, used))
    @untraced.clear_line(index, drivers)
  }
}

spec fn Evidence.has_noted_faultless(
  self,
  before: Evidence,
  faultless: Cells,
  enabled: Cells,
  pin: Int,
) -> Bool {
  is_used = @is_linked.has(2 * pin) and (@readers.has(2 * pin) or enabled.has(2 * pin + 1))
  @has_contact(pin) == (before.has_contact(pin) or (faultless.has(2 * pin) and is_used))
    and @is_untraced(pin) == (before.is_untraced(pin) and not enabled.has(2 * pin + 1))
}

fn Evidence.note_stuck_drivers(
  edit self,
  wiring: Wiring,
  round: Counting,
  misreadings: [Misreading],
) {
  spec outcome = Outcome { wiring, round, misreadings }
  claim every pin: Int {
    @has_contact(pin) == ((old self).has_contact(pin) or outcome.is_stuck(pin))
  }

  claim every solder: Solder {
    if (old self).is_true_of(wiring, solder) and outcome.is_true_of(solder) {
      @is_true_of(wiring, solder)
    }
  }

  for misreading in misreadings {
    invariant every solder: Solder {
      if (old self).is_true_of(wiring, solder) and outcome.is_true_of(solder) {
        @is_true_of(wiring, solder)
      }
    }

    if misreading.lows == 0 and round.enabled.get(enable_cell(misreading.pin)) {
      @note_stuck(wiring, misreading.pin)
    }
  }
}

// A driver is traced unless its code may have been mixed with another's.
fn Evidence.note_mixtures(
  edit self,
  wiring: Wiring,
  round: Counting,
  misreadings: [Misreading],
  mixtures: Set<Lows>,
) {
  spec outcome = Outcome { wiring, round, misreadings }
  proved require wiring.are_readers(@readers), round.is_started(wiring)
  proved require every lows: Lows {
    if outcome.is_mixture(lows) { mixtures.has(lows) }
  }

  claim @only_untraces_drivers(old self, round)
  claim every pin: Int {
    if round.is_driver(pin) and outcome.may_be_mixed(pin) { @is_untraced(pin) or @has_contact(pin) }
  }

  if mixtures.is_empty() { return }
  for done, misreading in misreadings {
    invariant @only_untraces_drivers(old self, round)
    invariant every it in misreadings[..done] {
      if round.is_driver(it.pin) and mixtures.has(it.lows) { @is_untraced(it.pin) }
    }

    if round.enabled.get(enable_cell(misreading.pin)) and mixtures.has(misreading.lows) {
      @untraced.set(level_cell(misreading.pin))
    }
  }

  mixed = mixtures.keys()
  for index in 0..round.enabled.lines.size {
    invariant @only_untraces_drivers(old self, round)
    invariant every pin: Int {
      if round.is_driver(pin)
          and outcome.may_be_mixed(pin)
          and (wiring.reads(pin) or pin < index * pins_per_line) {
        @is_untraced(pin) or @has_contact(pin)
      }
    }

    for pin in @unheard_outputs(round, index) {
      invariant @only_untraces_drivers(old self, round)
      invariant every other: Int {
        if _rest.has(other) { round.is_driver(other) and not wiring.reads(other) }
      }

      invariant every other: Int {
        if round.is_driver(other)
            and outcome.may_be_mixed(other)
            and (wiring.reads(other) or other < (index + 1) * pins_per_line) {
          @is_untraced(other) or @has_contact(other) or _rest.has(other)
        }
      }

      is_mixed = is_within_any(round.expected_at(wiring, pin), mixed)
      prove if outcome.may_be_mixed(pin) { is_mixed } by {
        prove every misreading in misreadings {
          if outcome.is_mixture(misreading.lows) { mixed.has(misreading.lows) }
        }
      }

      if is_mixed { @untraced.set(level_cell(pin)) }
    }
  }
}

spec fn Evidence.only_untraces_drivers(self, before: Evidence, round: Counting) -> Bool {
  every pin: Int {
    if before.is_untraced(pin) {
      @is_untraced(pin)
    } else {
      not @is_untraced(pin) or round.is_driver(pin)
    }
  }
}

inline fn Evidence.unheard_outputs(self, round: Counting, index: Size) -> cells.Pins {
  claim every pin: Int {
    result.has(pin)
      == (0 <= pin - index * pins_per_line < pins_per_line
        and round.is_driver(pin)
        and not @readers.has(2 * pin)
        and not @has_contact(pin))
  }

  heard = cells.either(@readers.lines[index], @conducting.lines[index])
  cells.pins_in(index, cells.without(cells.enabled_in(round.enabled.lines[index]), heard))
}

simd fn is_within_any(sent: Lows, mixtures: [Lows]) -> Bool {
  claim every mix in mixtures {
    result or any number in 0..64 { has_bit(sent, number) and not has_bit(mix, number) }
  }

  mixtures.any(mix => mix & sent == sent)
}
