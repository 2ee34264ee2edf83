// What the readings show about a unit, and which pins still need a closer look.
import graph { UnionFind }
import ./bits { Bits }
import ./cells { Cells }
import ./nets { Wiring, NetId, PinId, ground, is_rail, power }
import ./patterns { Codes, Lows }
import ./protocol { each_pin_in, level_cell, level_cells }

pub data PinEvidence {
  // Another pin or a rail has been seen to reach it, or it has reached one. So its joint conducts.
  conducts: Bool = false,

  // It read something that it wouldn't have on a flawless board.
  misread: Bool = false,

  // It has driven, and all the pins that follow it are known.
  is_traced: Bool = false,
}

pub type Evidence {
  pub readonly pins: List<PinEvidence>,
  pub readonly resting: Cells,  // the reading with nothing driven

  // For each net, whether it has been seen low. If so, every reader that it reaches was seen too.
  was_low: List<Bool>,
  touching: UnionFind = UnionFind.new(),  // of nets
}

pub fn Evidence.new(wiring: Wiring, take resting: Cells) -> Evidence {
  var evidence = Evidence {
    pins: List.filled(wiring.pin_count(), PinEvidence {}),
    resting,
    was_low: List.filled(wiring.net_count(), false),
  }

  for id in 0..wiring.pin_count() {
    if not wiring.kind_of(id).can_read { continue }
    is_low = not evidence.resting.get(level_cell(id))
    evidence.pins[id].misread = is_low != (wiring.net_of(id) == ground)
    if is_low {
      evidence.note_contact(wiring, id, ground)
      evidence.was_low[wiring.net_of(id)] = true
    }
  }

  evidence
}

// For each net, the lowest net that it's known to touch. That's a rail, if it touches one.
pub fn Evidence.groups(self) -> List<NetId> { @touching.labels(@was_low.size) }

// `readings` has the response to each of the round's counting patterns.
pub fn Evidence.note_round(edit self, wiring: Wiring, round: [PinId], readings: [Bits]) {
  codes = Codes.new(round.size)
  var lows = List.filled(wiring.pin_count(), Lows(0))
  for number, reading in readings {
    each_change(@resting, reading, pin => lows[pin] |= u64(1) << number)
  }

  var expected = List.filled(wiring.net_count(), Lows(0))
  for position, driver in round { expected[wiring.net_of(driver)] = codes.sent_by(position) }

  var mixtures = Set<Lows>()
  for id in 0..wiring.pin_count() {
    if not wiring.kind_of(id).can_read { continue }
    if lows[id] != expected[wiring.net_of(id)] { @pins[id].misread = true }
    if lows[id] == 0 { continue }
    match codes.sender_of(lows[id]) {
      some(position) => @note_signal(wiring, round[position], id)
      none => _ = mixtures.add(lows[id])
    }
  }

  // A driver is traced unless its code may have been mixed with another's.
  for position, driver in round {
    sent = codes.sent_by(position)
    if wiring.kind_of(driver).can_read {
      if lows[driver] == 0 { @note_stuck(wiring, driver) }
      @pins[driver].is_traced = not mixtures.has(lows[driver])
    } else {
      @pins[driver].is_traced = @pins[driver].conducts or mixtures.all(mix => mix & sent != sent)
    }
  }
}

// Whether driving this pin alone could show something new. On a flawless board, it never could.
// Once a pin isn't suspicious, it stays so.
pub fn Evidence.is_suspicious(self, wiring: Wiring, id: PinId) -> Bool {
  if not wiring.kind_of(id).can_drive or is_rail(wiring.net_of(id)) { return false }
  if @pins[id].conducts or @pins[id].is_traced { return false }

  // A reader that missed its own net's signal is already known to be open.
  not (wiring.kind_of(id).can_read and @was_low[wiring.net_of(id)])
}

pub fn Evidence.next_suspect(self, wiring: Wiring, from: PinId) -> PinId? {
  for pin in from..wiring.pin_count() {
    if @is_suspicious(wiring, pin) { return pin }
  }

  none
}

// `changed` has the pins whose readings changed when `driver` pulled low alone.
pub fn Evidence.note_probe(edit self, wiring: Wiring, driver: PinId, changed: [PinId]) {
  for pin in changed {
    if wiring.kind_of(pin).can_read { @note_signal(wiring, driver, pin) }
  }

  if wiring.kind_of(driver).can_read and not changed.has(driver) { @note_stuck(wiring, driver) }
  @pins[driver].is_traced = true
}

fn each_change(resting: Cells, reading: Bits, visit: fn(Int)) {
  for index, word in reading.words {
    each_pin_in(index, (word ^ resting.word(index)) & level_cells, visit)
  }
}

fn Evidence.note_signal(edit self, wiring: Wiring, driver: PinId, reader: PinId) {
  // A pin hears itself inside its chip, however bad its joint is.
  if driver == reader { return }
  for (pin, other) in [(driver, reader), (reader, driver)] {
    @note_contact(wiring, pin, wiring.net_of(other))
    @was_low[wiring.net_of(pin)] = true
  }
}

// A pin that can't move its own level is held by a rail.
fn Evidence.note_stuck(edit self, wiring: Wiring, pin: PinId) {
  @note_contact(wiring, pin, if @resting.get(level_cell(pin)) { power } else { ground })
}

fn Evidence.note_contact(edit self, wiring: Wiring, pin: PinId, net: NetId) {
  @pins[pin].conducts = true
  _ = @touching.union(wiring.net_of(pin), net)
}
