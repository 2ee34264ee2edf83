// What the readings show about a unit, and which pins still need a closer look.
part round_notes, proofs/evidence

import ./bits
import ./cells { Cells, Line, has_cell, line_of, pins_per_line }
import ./nets { NetId, PinId, Wiring, ground, is_rail, power, rail_count }
import ./outcomes { Outcome }
import ./patterns { Counting, Lows, Misreading }
import ./protocol { enable_cell, level_cell }
import ./safety
import ./solder { Solder }
import ./survey
import ./touching { Touching }

// The masks pick pins by their level cells.
pub type Evidence {
  pub readonly resting: Cells,  // the reading with only the holders driving
  pub readonly readers: Cells,
  pub readonly is_linked: Cells,  // as in a Survey

  // Another pin or a rail has been seen to reach it, or it has reached one. So its joint conducts.
  pub readonly conducting: Cells,

  // It read something that it wouldn't have on a flawless board.
  pub readonly misreading: Cells,

  // It can drive, and it hasn't yet been seen which pins follow it.
  untraced: Cells,

  // For each net, whether it has been seen low. If so, every reader that it reaches was seen too.
  // It's only asked about a reader that missed a signal, so it's not kept for a faultless net.
  was_low: List<Bool>,
  pub readonly touching: Touching = Touching.new(),
}

// The record is about this wiring.
pub spec fn Evidence.is_for(self, wiring: Wiring) -> Bool {
  wiring.are_readers(@readers)
    and survey.are_links(wiring, @is_linked)
    and every pin in 0..wiring.pin_count() {
      if @is_untraced(pin) { wiring.drives(pin) }
    }
}

pub spec fn Evidence.has_contact(self, pin: Int) -> Bool { @conducting.has(2 * pin) }
pub spec fn Evidence.has_misread(self, pin: Int) -> Bool { @misreading.has(2 * pin) }
pub spec fn Evidence.is_untraced(self, pin: Int) -> Bool { @untraced.has(2 * pin) }

pub spec fn Evidence.is_low_at_rest_spec(self, wiring: Wiring, pin: Int) -> Bool {
  wiring.reads(pin) and not @resting.has(2 * pin)
}

// The pin wouldn't read as it does at rest if its joint were open. It would be high, unless it
// heard itself holding low.
pub spec fn Evidence.shows_at_rest(self, wiring: Wiring, pin: Int) -> Bool {
  wiring.reads(pin) and @resting.has(2 * pin) == wiring.is_low_holder_spec(pin)
}

// All that's on record is true of a unit that's soldered like this.
pub spec fn Evidence.is_true_of(self, wiring: Wiring, solder: Solder) -> Bool {
  solder.gives_resting(wiring, @resting)
    and (every net: Int { solder.touch(net, @touching.leader(net)) })
    and (every pin in 0..wiring.pin_count() {
      if @has_contact(pin) { @is_contact_true(wiring, solder, pin) }
    })
    and every net: Int {
      if @has_been_low(net) { @is_low_true(wiring, solder, net) }
    }
}

// The joint is sound, and if no pattern can move its net, that's on record too.
spec fn Evidence.is_contact_true(self, wiring: Wiring, solder: Solder, pin: Int) -> Bool {
  not solder.is_open(pin)
    and (not solder.is_fixed(wiring, wiring.net_at(pin)) or @shows_fixed(wiring, pin))
}

// On a held net, only the holder pulls low, so no other pin could notice power.
pub spec fn Evidence.shows_fixed(self, wiring: Wiring, pin: Int) -> Bool {
  net = wiring.net_at(pin)
  if @is_low_at_rest_spec(wiring, pin) {
    @touching.joins(net, ground) or not wiring.low_means_ground(net)
  } else {
    @touching.joins(net, power) and (not wiring.is_held(net) or wiring.is_low_holder_spec(pin))
  }
}

spec fn Evidence.is_low_true(self, wiring: Wiring, solder: Solder, net: Int) -> Bool {
  (solder.is_kept_low(wiring, net) or not solder.is_fixed(wiring, net))
    and any pin in 0..wiring.pin_count() { wiring.net_at(pin) == net and @has_contact(pin) }
}

// Nothing that the patterns so far could show about such a unit has been missed.
pub spec fn Evidence.is_thorough(self, wiring: Wiring, solder: Solder) -> Bool {
  every pin in 0..wiring.pin_count() { @is_thorough_at(wiring, solder, pin) }
}

spec fn Evidence.is_thorough_at(self, wiring: Wiring, solder: Solder, pin: Int) -> Bool {
  if @has_contact(pin) {
    return solder.has_follower(wiring, pin) and every reader in 0..wiring.pin_count() {
      if solder.is_follower(wiring, pin, reader) { @has_contact(reader) }
    }
  }

  not @shows_at_rest(wiring, pin)
    and not (wiring.drives(pin) and not @is_untraced(pin) and solder.is_noticed(wiring, pin))
}

// The record is true of such a unit, and thorough.
pub spec fn Evidence.fits(self, wiring: Wiring, solder: Solder) -> Bool {
  @is_true_of(wiring, solder) and @is_thorough(wiring, solder)
}

pub fn Evidence.new(wiring: Wiring, take is_linked: Cells, take resting: Cells) -> Evidence {
  proved require survey.are_links(wiring, is_linked)
  claim result.is_for(wiring) and result.resting == old resting
  claim every solder: Solder {
    if solder.gives_resting(wiring, result.resting) { result.fits(wiring, solder) }
  }

  // At rest, a reader should be low just if it's on ground or held low.
  claim every pin in 0..wiring.pin_count() {
    result.has_contact(pin) == result.shows_at_rest(wiring, pin)
      and result.has_misread(pin)
        == (wiring.reads(pin)
          and result.is_low_at_rest_spec(wiring, pin)
            != wiring.should_be_low_spec(wiring.net_at(pin)))
      and result.is_untraced(pin) == wiring.drives(pin)
  }

  kinds = Cells.of(wiring.kinds)
  var evidence = Evidence {
    resting,
    readers: kinds.levels(),
    is_linked,
    conducting: Cells.zeros(wiring.pin_count()),
    misreading: Cells.zeros(wiring.pin_count()),
    untraced: kinds.enabled_pins(),
    was_low: List.filled(wiring.net_count(), false),
  }

  evidence.note_resting_lows(wiring)
  evidence.note_resting_highs(wiring)
  evidence
}

fn Evidence.note_resting_lows(edit self, wiring: Wiring) {
  proved require wiring.are_readers(@readers),
    @readers.lines.size == cells.lines_for(wiring.pin_count())
  proved require every pin in 0..wiring.pin_count() {
    not @has_contact(pin) and not @has_misread(pin)
  }

  claim every pin in 0..wiring.pin_count() {
    @has_contact(pin) == (@is_low_at_rest_spec(wiring, pin) and not wiring.is_low_holder_spec(pin))
      and @has_misread(pin)
        == (@has_contact(pin) and not wiring.should_be_low_spec(wiring.net_at(pin)))
  }

  claim every solder: Solder {
    if (old self).is_true_of(wiring, solder) { @is_true_of(wiring, solder) }
  }

  for index in 0..@readers.lines.size {
    invariant every pin in 0..wiring.pin_count() {
      @has_contact(pin)
          == (pin < index * pins_per_line
            and @is_low_at_rest_spec(wiring, pin)
            and not wiring.is_low_holder_spec(pin))
        and @has_misread(pin)
          == (@has_contact(pin) and not wiring.should_be_low_spec(wiring.net_at(pin)))
    }

    lows = cells.without(@readers.lines[index], @resting.lines[index])
    for pin in cells.pins_in(index, lows) {
      invariant every solder: Solder {
        if (old self).is_true_of(wiring, solder) { @is_true_of(wiring, solder) }
      }

      invariant every other: Int {
        if _rest.has(other) {
          other / pins_per_line == index and @is_low_at_rest_spec(wiring, other)
        }
      }

      invariant every other in 0..wiring.pin_count() {
        @has_contact(other)
            == (other < (index + 1) * pins_per_line
              and not _rest.has(other)
              and @is_low_at_rest_spec(wiring, other)
              and not wiring.is_low_holder_spec(other))
          and @has_misread(other)
            == (@has_contact(other) and not wiring.should_be_low_spec(wiring.net_at(other)))
      }

      if wiring.is_low_holder(pin) { continue }
      if not wiring.should_be_low(wiring.net_of(pin)) { @misreading.set(level_cell(pin)) }
      @note_low(wiring, pin)
    }
  }
}

// If `is_done`, the record has gained what the pin would show by being high on a net that's low.
spec fn Evidence.has_noted_high(
  self,
  before: Evidence,
  wiring: Wiring,
  pin: Int,
  is_done: Bool,
) -> Bool {
  is_wrong = is_done and wiring.reads(pin) and @resting.has(2 * pin)
  @has_misread(pin) == (before.has_misread(pin) or is_wrong)
    and @has_contact(pin)
      == (before.has_contact(pin) or (is_wrong and wiring.is_low_holder_spec(pin)))
}

fn Evidence.note_resting_highs(edit self, wiring: Wiring) {
  proved require wiring.are_readers(@readers)
  claim every pin in 0..wiring.pin_count() {
    @has_noted_high(old self, wiring, pin, wiring.should_be_low_spec(wiring.net_at(pin)))
  }

  claim every solder: Solder {
    if (old self).is_true_of(wiring, solder) { @is_true_of(wiring, solder) }
  }

  low_nets = wiring.low_nets()
  for done, net in low_nets {
    invariant every pin in 0..wiring.pin_count() {
      @has_noted_high(old self, wiring, pin, low_nets[..done].has(wiring.net_at(pin)))
    }

    @note_highs_on(wiring, net)
  }
}

fn Evidence.note_highs_on(edit self, wiring: Wiring, net: NetId) {
  proved require wiring.are_readers(@readers)
  claim every pin in 0..wiring.pin_count() {
    @has_noted_high(old self, wiring, pin, wiring.net_at(pin) == net)
  }

  claim every solder: Solder {
    if (old self).is_true_of(wiring, solder) { @is_true_of(wiring, solder) }
  }

  pins = wiring.pins_on(net)
  for done, pin in pins {
    invariant every other in 0..wiring.pin_count() {
      @has_noted_high(old self, wiring, other, any it in pins[..done] { it == other })
    }

    invariant every solder: Solder {
      if (old self).is_true_of(wiring, solder) { @is_true_of(wiring, solder) }
    }

    if not @can_read(pin) or not @resting.get(level_cell(pin)) { continue }
    @misreading.set(level_cell(pin))
    if wiring.is_low_holder(pin) { @note_stuck(wiring, pin) }
  }
}

pub inline fn Evidence.conducts(self, pin: PinId) -> Bool { @conducting.get(level_cell(pin)) }
pub inline fn Evidence.misread(self, pin: PinId) -> Bool { @misreading.get(level_cell(pin)) }
inline fn Evidence.can_read(self, pin: PinId) -> Bool { @readers.get(level_cell(pin)) }

pub inline fn Evidence.is_low_at_rest(self, wiring: Wiring, pin: PinId) -> Bool {
  claim result == @is_low_at_rest_spec(wiring, pin)

  wiring.kind_of(pin).can_read and not @resting.get(level_cell(pin))
}

// Whether driving this pin alone could show something new. On a flawless board, it never could.
// Once a pin isn't suspicious, it stays so.
pub spec fn Evidence.is_suspicious_spec(self, wiring: Wiring, pin: Int) -> Bool {
  net = wiring.net_at(pin)

  // A reader that missed its own net's signal is already known to be open.
  net >= rail_count
    and not wiring.is_held(net)
    and not @has_contact(pin)
    and @is_untraced(pin)
    and not (wiring.reads(pin) and @has_been_low(net))
}

pub spec fn Evidence.is_final(self, wiring: Wiring) -> Bool {
  every pin in 0..wiring.pin_count() { not @is_suspicious_spec(wiring, pin) }
}

pub spec fn Evidence.has_been_low(self, net: Int) -> Bool { @was_low.get(net) == true }

pub fn Evidence.is_suspicious(self, wiring: Wiring, pin: PinId) -> Bool {
  proved require @is_for(wiring)
  claim result == @is_suspicious_spec(wiring, pin)

  net = wiring.net_of(pin)
  if is_rail(net) or @conducts(pin) or not @untraced.get(level_cell(pin)) { return false }
  not (@can_read(pin) and @was_low[net]) and wiring.hold_on(net) is none
}

pub fn Evidence.next_suspect(self, wiring: Wiring, from: PinId) -> PinId? {
  proved require @is_for(wiring)
  claim safety.is_safe_probe(wiring, result)
  claim if result is some(pin) { pin >= from and @is_suspicious_spec(wiring, pin) }
  claim every pin in from..(result else wiring.pin_count()) { not @is_suspicious_spec(wiring, pin) }

  for index in from / 32..wiring.kinds.words.size {
    invariant every pin in from..32 * index { not @is_suspicious_spec(wiring, pin) }

    for cell in bits.ones(@untraced.word_without(index, @conducting)) {
      invariant every pin in from..32 * index + 32 {
        not @is_suspicious_spec(wiring, pin) or _rest.has(2 * pin - 64 * index)
      }

      pin = 32 * index + cell / 2
      if pin >= from and @is_suspicious(wiring, pin) { return pin }
    }
  }

  none
}

// `changed` has the pins whose readings changed when `driver` pulled low alone.
pub fn Evidence.note_probe(edit self, wiring: Wiring, driver: PinId, changed: [PinId]) {
  proved require @is_for(wiring)

  // The pins that followed it conduct. So does the driver, if any did or it was stuck.
  claim every pin: Int {
    @has_contact(pin)
      == ((old self).has_contact(pin)
        or if pin == driver {
          (wiring.reads(driver) and not changed.has(driver))
            or any it in changed { it != driver and wiring.reads(it) }
        } else {
          wiring.reads(pin) and any it in changed { it == pin }
        })
  }

  claim every pin: Int {
    @is_untraced(pin) == ((old self).is_untraced(pin) and pin != driver)
  }

  claim every net: Int {
    if (old self).has_been_low(net) { @has_been_low(net) }
  }

  claim every solder: Solder {
    if (old self).fits(wiring, solder)
        and wiring.drives(driver)
        and not wiring.is_held(wiring.net_at(driver))
        and solder.gives_changes(wiring, driver, changed) {
      @fits(wiring, solder)
    }
  } by {
    probe_is_thorough(old self, self, wiring, solder, driver)
  }

  for done, pin in changed {
    invariant every solder: Solder {
      if (old self).is_true_of(wiring, solder) and solder.gives_changes(wiring, driver, changed) {
        @is_true_of(wiring, solder)
      }
    }

    invariant every other: Int {
      @has_contact(other)
        == ((old self).has_contact(other) or any it in changed[..done] {
          it != driver and wiring.reads(it) and (other == it or other == driver)
        })
    }

    if @can_read(pin) { @note_signal(wiring, driver, pin) }
  }

  if @can_read(driver) and not changed.has(driver) { @note_stuck(wiring, driver) }
  @untraced.clear(level_cell(driver))
}

fn Evidence.note_signal(edit self, wiring: Wiring, driver: PinId, reader: PinId) {
  claim every pin: Int {
    @has_contact(pin)
      == ((old self).has_contact(pin) or (driver != reader and (pin == driver or pin == reader)))
  }

  claim every net: Int {
    @has_been_low(net)
      == ((old self).has_been_low(net)
        or (driver != reader and (net == wiring.net_at(driver) or net == wiring.net_at(reader))))
  }

  claim every solder: Solder {
    if (old self).is_true_of(wiring, solder) and solder.reaches(wiring, driver, reader) {
      @is_true_of(wiring, solder)
    }
  }

  // A pin hears itself inside its chip, however bad its joint is.
  if driver == reader { return }
  @conducting.set(level_cell(driver))
  @conducting.set(level_cell(reader))
  @touching.join(wiring.net_of(reader), wiring.net_of(driver))
  @was_low[wiring.net_of(driver)] = true
  @was_low[wiring.net_of(reader)] = true
}

// A pin that can't move its own level touches a rail, or a holder that pulls low.
fn Evidence.note_stuck(edit self, wiring: Wiring, pin: PinId) {
  claim every other: Int {
    @has_contact(other) == ((old self).has_contact(other) or other == pin)
  }

  claim every solder: Solder {
    if (old self).is_true_of(wiring, solder)
        and wiring.reads(pin)
        and not solder.reaches(wiring, pin, pin)
        and (not wiring.is_held(wiring.net_at(pin)) or @shows_at_rest(wiring, pin)) {
      @is_true_of(wiring, solder)
    }
  }

  @conducting.set(level_cell(pin))
  net = wiring.net_of(pin)
  if @resting.get(level_cell(pin)) {
    @touching.join(net, power)
  } else if wiring.low_means_ground(net) {
    @touching.join(net, ground)
  }
}

inline fn Evidence.note_low(edit self, wiring: Wiring, pin: PinId) {
  claim every other: Int {
    @has_contact(other) == ((old self).has_contact(other) or other == pin)
  }

  claim every solder: Solder {
    if (old self).is_true_of(wiring, solder)
        and @is_low_at_rest_spec(wiring, pin)
        and not wiring.is_low_holder_spec(pin) {
      @is_true_of(wiring, solder)
    }
  }

  @note_stuck(wiring, pin)
  @was_low[wiring.net_of(pin)] = true
}
