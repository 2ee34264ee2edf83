// What a round's readings show, in the plainest terms. These are only used by claims.
part proofs/outcomes

import ./cells { Cells, Line }
import ./nets { Wiring }
import ./patterns { Counting, Batch, Error, Lows, Misreading }
import ./protocol
import ./solder { Solder }

// Any reader that has no misreading read just what its net's driver sent.
pub spec data Outcome { wiring: Wiring, round: Counting, misreadings: [Misreading] }

pub spec fn Outcome.has_misread(self, pin: Int) -> Bool {
  any misreading in @misreadings { misreading.pin == pin }
}

pub spec fn Outcome.is_code_of(self, lows: Lows, driver: Int) -> Bool {
  @round.is_driver(driver) and @round.is_code(lows, @wiring.net_at(driver))
}

// The reader got the code of its own net's driver, which is another pin.
pub spec fn Outcome.is_heard(self, driver: Int, reader: Int) -> Bool {
  driver != reader
    and @round.is_driver(driver)
    and @wiring.reads(reader)
    and @wiring.net_at(driver) == @wiring.net_at(reader)
    and not @has_misread(reader)
}

// The reader got another pin's code, and not the one that it should have.
pub spec fn Outcome.is_overheard(self, misreading: Misreading, driver: Int) -> Bool {
  driver != misreading.pin and @is_code_of(misreading.lows, driver)
}

// The pin drove, and didn't even hear itself.
pub spec fn Outcome.is_stuck(self, pin: Int) -> Bool {
  @round.is_driver(pin)
    and any misreading in @misreadings { misreading.pin == pin and misreading.lows == 0 }
}

// Some reader got this, and no one driver sent it.
pub spec fn Outcome.is_mixture(self, lows: Lows) -> Bool {
  lows != 0
    and (any misreading in @misreadings { misreading.lows == lows })
    and every driver: Size { not @is_code_of(lows, driver) }
}

// A signal crossed the pin's own net, to it or from it.
pub spec fn Outcome.has_own_signal(self, pin: Int) -> Bool {
  opaque

  any other: Size { @is_heard(pin, other) or @is_heard(other, pin) }
}

// The pin is at either end of the stray signal that this misreading shows.
pub spec fn Outcome.is_stray(self, misreading: Misreading, pin: Int) -> Bool {
  opaque

  any driver: Size {
    @is_overheard(misreading, driver) and (pin == driver or pin == misreading.pin)
  }
}

// A signal went between this pin and another, or it couldn't move its own level.
pub spec fn Outcome.shows_contact(self, pin: Int) -> Bool {
  @has_own_signal(pin)
    or @is_stuck(pin)
    or any misreading in @misreadings { @is_stray(misreading, pin) }
}

// The driver's code may have been mixed with another's, so it isn't known which pins follow it.
pub spec fn Outcome.may_be_mixed(self, driver: Int) -> Bool {
  any misreading in @misreadings {
    @is_mixture(misreading.lows)
      and if @wiring.reads(driver) {
        misreading.pin == driver
      } else {
        every number in 0..64 {
          if @round.pulls_low(@wiring.net_at(driver), number) { has_bit(misreading.lows, number) }
        }
      }
  }
}

// Whether the reader would be pulled low in one of the round's patterns.
pub spec fn would_hear(
  solder: Solder,
  wiring: Wiring,
  round: Counting,
  reader: Int,
  number: Int,
) -> Bool {
  opaque

  any driver in 0..wiring.pin_count() {
    round.is_driver(driver)
      and round.pulls_low(wiring.net_at(driver), number)
      and solder.reaches(wiring, driver, reader)
  }
}

// Whether the pin would read what it shouldn't in one of the round's patterns.
spec fn would_be_wrong(
  solder: Solder,
  wiring: Wiring,
  round: Counting,
  pin: Int,
  number: Int,
) -> Bool {
  wiring.reads(pin)
    and would_hear(solder, wiring, round, pin, number)
      != round.pulls_low(wiring.net_at(pin), number)
}

// A unit that's soldered like this would have had just these errors in a batch.
pub spec fn are_errors_of(
  solder: Solder,
  wiring: Wiring,
  round: Counting,
  batch: Batch,
  errors: [Error],
) -> Bool {
  every pin in 0..wiring.pin_count() {
    every row in 0..batch.count {
      patterns.has_error(errors, pin, row)
        == would_be_wrong(solder, wiring, round, pin, batch.first + row)
    }
  }
}

// A unit that's soldered like this would have had just these readings.
pub spec fn Outcome.fits(self, solder: Solder) -> Bool {
  opaque

  (every misreading in @misreadings {
    @wiring.reads(misreading.pin) and every number in 0..64 {
      has_bit(misreading.lows, number)
        == would_hear(solder, @wiring, @round, misreading.pin, number)
    }
  })
    and every pin in 0..@wiring.pin_count() {
      if @wiring.reads(pin) and not @has_misread(pin) {
        @would_hear_code(solder, pin, @wiring.net_at(pin))
      }
    }
}

// The reader would get just what this net's driver sends.
pub spec fn Outcome.would_hear_code(self, solder: Solder, reader: Int, net: Int) -> Bool {
  every number in 0..64 {
    would_hear(solder, @wiring, @round, reader, number) == @round.pulls_low(net, number)
  }
}

// Every signal that the round shows is real, and every pin that seems stuck is.
pub spec fn Outcome.is_true_of(self, solder: Solder) -> Bool {
  (every driver: Size {
    every reader: Size {
      if @is_heard(driver, reader) { solder.reaches(@wiring, driver, reader) }
    }
  })
    and (every misreading in @misreadings {
      every driver: Size {
        if @is_overheard(misreading, driver) { solder.reaches(@wiring, driver, misreading.pin) }
      }
    })
    and every pin: Size {
      if @is_stuck(pin) {
        @wiring.reads(pin)
          and not solder.reaches(@wiring, pin, pin)
          and not @wiring.is_held(@wiring.net_at(pin))
      }
    }
}

// A signal that gets to one reader on some metal gets to them all, and a driver that would be
// noticed is, unless its code may have been mixed.
pub spec fn Outcome.is_thorough(self, solder: Solder) -> Bool {
  (every pin in 0..@wiring.pin_count() {
    if @shows_contact(pin) {
      solder.has_follower(@wiring, pin) and every reader in 0..@wiring.pin_count() {
        if solder.is_follower(@wiring, pin, reader) { @shows_contact(reader) }
      }
    }
  })
    and every pin in 0..@wiring.pin_count() {
      if @round.is_driver(pin) and solder.is_noticed(@wiring, pin) {
        @shows_contact(pin) or @may_be_mixed(pin)
      }
    }
}

// After each of these patterns, the pin differs from its resting level just if a pin on its own net
// pulled low, and never if that net is held. That's how it reads on a flawless board.
pub spec fn follows_own_net(
  wiring: Wiring,
  count: Int,
  patterns: [Line],
  readings: [Line],
  resting: Cells,
  pin: Int,
) -> Bool {
  opaque

  every row in 0..count - 1 {
    has_changed = protocol.row_has(readings, count, row + 1, 2 * pin) != resting.has(2 * pin)
    has_changed == any driver in 0..wiring.pin_count() {
      wiring.net_at(driver) == wiring.net_at(pin)
        and not wiring.is_held(wiring.net_at(pin))
        and protocol.pulls_low(patterns, count, row, driver)
    }
  }
}
