// How a unit is really soldered, and what it would then read. The tester never has one of these,
// but its claims are about every one that would have given the readings that it got.
import ./cells { Cells, Line }
import ./nets { NetId, PinId, Wiring, ground, power }
import ./protocol { row_has }

// `metals` has a name for the piece of metal that each net is part of. `cut_off` has the nets
// whose passive holders have open joints.
pub data Solder { opens: List<PinId>, metals: List<Int>, cut_off: List<NetId> = [] }

pub spec fn Solder.is_open(self, pin: Int) -> Bool {
  opaque

  any it in @opens { it == pin }
}

spec fn Solder.metal(self, net: Int) -> Int {
  opaque

  @metals.get(net) else net
}

pub spec fn Solder.touch(self, a: Int, b: Int) -> Bool { @metal(a) == @metal(b) }

// Whether the joint of the net's holder is open.
pub spec fn Solder.has_open_holder(self, wiring: Wiring, net: Int) -> Bool {
  match wiring.hold_at(net)?.holder {
    some(:scanned(pin)) => @is_open(pin)
    some(:passive(_)) => any it in @cut_off { it == net }
    none => false
  }
}

spec fn Solder.has_low_holder(self, wiring: Wiring, metal: Int) -> Bool {
  opaque

  any net in 0..wiring.net_count() {
    wiring.is_held_low(net) and not @has_open_holder(wiring, net) and @metal(net) == metal
  }
}

// Low wins between drivers, and a rail beats any driver.
pub spec fn Solder.is_kept_low(self, wiring: Wiring, net: Int) -> Bool {
  @touch(net, ground) or (not @touch(net, power) and @has_low_holder(wiring, @metal(net)))
}

// No pattern can move the net.
pub spec fn Solder.is_fixed(self, wiring: Wiring, net: Int) -> Bool {
  @is_kept_low(wiring, net) or @touch(net, power)
}

// Any other pin reads high unless it's driven. A holder hears itself, even if its joint is open.
pub spec fn Solder.rests_low(self, wiring: Wiring, pin: Int) -> Bool {
  if @is_open(pin) {
    wiring.is_low_holder_spec(pin)
  } else {
    @is_kept_low(wiring, wiring.net_at(pin))
  }
}

// Whether the reader goes low when the driver pulls low, whatever other drivers do. A pin hears
// itself inside its chip, even if its joint is open.
pub spec fn Solder.reaches(self, wiring: Wiring, driver: Int, reader: Int) -> Bool {
  if @is_open(driver) or @is_open(reader) { return driver == reader }
  @touch(wiring.net_at(driver), wiring.net_at(reader))
    and not @is_fixed(wiring, wiring.net_at(driver))
}

// Driving this pin alone would show that its joint conducts, since it can't be moved or another
// pin follows it.
pub spec fn Solder.is_noticed(self, wiring: Wiring, driver: Int) -> Bool {
  (wiring.reads(driver) and not @reaches(wiring, driver, driver))
    or any reader in 0..wiring.pin_count() {
      reader != driver and @is_follower(wiring, driver, reader)
    }
}

pub spec fn Solder.is_follower(self, wiring: Wiring, pin: Int, reader: Int) -> Bool {
  wiring.reads(reader) and @reaches(wiring, pin, reader)
}

// If the pin can be moved at all, some reader would follow it.
pub spec fn Solder.has_follower(self, wiring: Wiring, pin: Int) -> Bool {
  not @reaches(wiring, pin, pin)
    or any reader in 0..wiring.pin_count() { @is_follower(wiring, pin, reader) }
}

// This is its reading with only the holders driving.
pub spec fn Solder.gives_resting(self, wiring: Wiring, reading: Cells) -> Bool {
  every pin in 0..wiring.pin_count() {
    if wiring.reads(pin) { reading.has(2 * pin) != @rests_low(wiring, pin) }
  }
}

// Whether any driver in a row of patterns pulls the reader low.
pub spec fn Solder.is_pulled(
  self,
  wiring: Wiring,
  rows: [Line],
  count: Int,
  row: Int,
  reader: Int,
) -> Bool {
  any driver in 0..wiring.pin_count() {
    wiring.drives(driver)
      and protocol.pulls_low(rows, count, row, driver)
      and @reaches(wiring, driver, reader)
  }
}

// These readings come out while those patterns go in, each a row after its pattern.
pub spec fn Solder.gives_rows(
  self,
  wiring: Wiring,
  count: Int,
  patterns: [Line],
  readings: [Line],
) -> Bool {
  opaque

  every row in 0..count - 1 {
    every pin in 0..wiring.pin_count() {
      if wiring.reads(pin) {
        row_has(readings, count, row + 1, 2 * pin)
          != (@rests_low(wiring, pin) or @is_pulled(wiring, patterns, count, row, pin))
      }
    }
  }
}

// These are the readers that change when one pin pulls low beside the holders.
pub spec fn Solder.gives_changes(self, wiring: Wiring, driver: Int, changed: [PinId]) -> Bool {
  every pin in 0..wiring.pin_count() {
    if wiring.reads(pin) {
      changed.has(pin) == (wiring.drives(driver) and @reaches(wiring, driver, pin))
    }
  }
}
