// What the readings show about a unit, and which pins still need a closer look.
import graph { UnionFind }
import ./bits { Bits }
import ./boards { Board, NetId, PinId, ground, is_rail, power }
import ./patterns { Codes, Lows }
import ./protocol { each_pin_in, level_cell, level_cells }

pub data PinEvidence {
  // Another pin or a rail has been seen to reach it, or it has reached one. So its joint conducts.
  conducts: Bool = false,

  // It read something that it wouldn't have on a flawless board.
  misread: Bool = false,

  // It's a reader, and was low with only the holders driving.
  rests_low: Bool = false,

  // It has driven, and all the pins that follow it are known.
  is_traced: Bool = false,
}

pub type Evidence {
  pub readonly pins: List<PinEvidence>,
  resting: Bits,  // the reading with only the holders driving

  // For each net, whether it has been seen low. If so, every reader that it reaches was seen too.
  was_low: List<Bool>,
  touching: UnionFind = UnionFind.new(),  // of nets
}

pub fn Evidence.new(board: Board, resting: Bits) -> Evidence {
  var evidence = Evidence {
    pins: List.filled(board.pins.size, PinEvidence {}),
    resting,
    was_low: List.filled(board.nets.size, false),
  }

  for id, pin in board.pins {
    if not pin.kind.can_read { continue }
    is_low = not resting.get(level_cell(id))
    net = board.nets[pin.net]
    evidence.pins[id].misread = is_low != (pin.net == ground or net.is_held_low())
    evidence.pins[id].rests_low = is_low
    if net.is_held_low() and net.hold?.holder == pin.label {
      if not is_low { evidence.note_contact(board, id, power) }
    } else if is_low {
      evidence.note_stuck(board, id)
      evidence.was_low[pin.net] = true
    }
  }

  evidence
}

// For each net, the lowest net that it's known to touch. That's a rail, if it touches one.
pub fn Evidence.groups(self) -> List<NetId> { @touching.labels(@was_low.size) }

// `readings` has the response to each of the round's counting patterns.
pub fn Evidence.note_round(edit self, board: Board, round: [PinId], readings: [Bits]) {
  codes = Codes.new(round.size)
  var lows = List.filled(board.pins.size, Lows(0))
  for number, reading in readings {
    each_change(@resting, reading, pin => lows[pin] |= u64(1) << number)
  }

  var expected = List.filled(board.nets.size, Lows(0))
  for position, driver in round { expected[board.pins[driver].net] = codes.sent_by(position) }

  var mixtures = Set<Lows>()
  for id, pin in board.pins {
    if not pin.kind.can_read { continue }
    if lows[id] != expected[pin.net] { @pins[id].misread = true }
    if lows[id] == 0 { continue }
    match codes.sender_of(lows[id]) {
      some(position) => @note_signal(board, round[position], id)
      none => _ = mixtures.add(lows[id])
    }
  }

  // A driver is traced unless its code may have been mixed with another's.
  for position, driver in round {
    sent = codes.sent_by(position)
    if board.pins[driver].kind.can_read {
      if lows[driver] == 0 { @note_stuck(board, driver) }
      @pins[driver].is_traced = not mixtures.has(lows[driver])
    } else {
      @pins[driver].is_traced = @pins[driver].conducts or mixtures.all(mix => mix & sent != sent)
    }
  }
}

// Whether driving this pin alone could show something new. On a flawless board, it never could.
pub fn Evidence.is_suspicious(self, board: Board, id: PinId) -> Bool {
  pin = board.pins[id]
  if not pin.kind.can_drive or is_rail(pin.net) { return false }
  if board.nets[pin.net].hold is not none { return false }
  if @pins[id].conducts or @pins[id].is_traced { return false }

  // A reader that missed its own net's signal is already known to be open.
  not (pin.kind.can_read and @was_low[pin.net])
}

// `reading` is the response to `driver` pulling low alone.
pub fn Evidence.note_probe(edit self, board: Board, driver: PinId, reading: Bits) {
  var followers = List<PinId>()
  each_change(@resting, reading, pin => if board.pins[pin].kind.can_read { followers.push(pin) })
  for follower in followers { @note_signal(board, driver, follower) }
  if board.pins[driver].kind.can_read and not followers.has(driver) { @note_stuck(board, driver) }
  @pins[driver].is_traced = true
}

fn each_change(resting: Bits, reading: Bits, visit: fn(Int)) {
  for index, word in reading.words {
    each_pin_in(index, (word ^ resting.words[index]) & level_cells, visit)
  }
}

fn Evidence.note_signal(edit self, board: Board, driver: PinId, reader: PinId) {
  // A pin hears itself inside its chip, however bad its joint is.
  if driver == reader { return }
  for (pin, other) in [(driver, reader), (reader, driver)] {
    @note_contact(board, pin, board.pins[other].net)
    @was_low[board.pins[pin].net] = true
  }
}

// A pin that can't move its own level touches a rail, or a holder that pulls low.
fn Evidence.note_stuck(edit self, board: Board, pin: PinId) {
  if @resting.get(level_cell(pin)) { return @note_contact(board, pin, power) }
  @pins[pin].conducts = true
  if is_rail(board.pins[pin].net) or not board.nets.any(net => net.is_held_low()) {
    @note_contact(board, pin, ground)
  }
}

fn Evidence.note_contact(edit self, board: Board, pin: PinId, net: NetId) {
  @pins[pin].conducts = true
  _ = @touching.union(board.pins[pin].net, net)
}
