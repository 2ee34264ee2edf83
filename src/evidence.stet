// What the readings show about a unit, and which pins still need a closer look.
import ./cells { Cells, blank, line_of, words_per_line }
import ./nets { NetId, PinId, Wiring, ground, is_rail, power }
import ./patterns { Counting, Lows, Mistake }
import ./protocol { enable_cell, level_cell, level_cells }
import ./safety
import ./touching { Touching }

// The masks pick pins by their level cells.
pub type Evidence {
  pub readonly resting: Cells,  // the reading with nothing driven
  pub readonly readers: Cells,
  pub readonly is_linked: Cells,  // as in a Survey

  // Another pin or a rail has been seen to reach it, or it has reached one. So its joint conducts.
  pub readonly conducting: Cells,

  // It read something that it wouldn't have on a flawless board.
  pub readonly misreading: Cells,

  // It can drive, and it hasn't yet been seen which pins follow it.
  untraced: Cells,

  // For each net, whether it has been seen low. If so, every reader that it reaches was seen too.
  // It's only asked about a reader that missed a signal, so it's not kept for a faultless net.
  was_low: List<Bool>,
  pub readonly touching: Touching = Touching.new(),
}

pub fn Evidence.new(wiring: Wiring, take is_linked: Cells, take resting: Cells) -> Evidence {
  kinds = Cells.of(wiring.kinds)
  var evidence = Evidence {
    resting,
    readers: kinds.levels(),
    is_linked,
    conducting: Cells.zeros(wiring.pin_count()),
    misreading: Cells.zeros(wiring.pin_count()),
    untraced: kinds.enabled_pins(),
    was_low: List.filled(wiring.net_count(), false),
  }

  for index in 0..kinds.lines.size {
    lows = line_of(k => evidence.readers.lines[index][k] & ~evidence.resting.lines[index][k])
    cells.each_pin(index, lows, pin => {
      if wiring.net_of(pin) != ground { evidence.misreading.set(level_cell(pin)) }
      evidence.note_contact(wiring, pin, ground)
      evidence.was_low[wiring.net_of(pin)] = true
    })
  }

  for pin in wiring.pins_on(ground) {
    if evidence.can_read(pin) and not evidence.conducts(pin) {
      evidence.misreading.set(level_cell(pin))
    }
  }

  evidence
}

pub inline fn Evidence.conducts(self, pin: PinId) -> Bool { @conducting.get(level_cell(pin)) }
pub inline fn Evidence.misread(self, pin: PinId) -> Bool { @misreading.get(level_cell(pin)) }
inline fn Evidence.can_read(self, pin: PinId) -> Bool { @readers.get(level_cell(pin)) }

// `mistakes` is in the order of its pins. Every other reader got just what its net's driver sent.
pub fn Evidence.note_round(edit self, wiring: Wiring, round: Counting, mistakes: [Mistake]) {
  var is_wrong = Cells.zeros(wiring.pin_count()), mixtures = Set<Lows>()
  for mistake in mistakes {
    is_wrong.set(level_cell(mistake.pin))
    @misreading.set(level_cell(mistake.pin))
    if mistake.lows == 0 { continue }
    match round.codes.sender_of(mistake.lows) {
      some(position) => @note_signal(wiring, round.drivers[position], mistake.pin)
      none => _ = mixtures.add(mistake.lows)
    }
  }

  // A net that has a mistake is taken a pin at a time, and the others all at once.
  var faultless = copy round.reached
  for mistake in mistakes {
    if not faultless.get(level_cell(mistake.pin)) { continue }
    net = wiring.net_of(mistake.pin)
    driver = round.drivers[round.position_of(net) else panic("a net that's reached has a driver")]
    var listener: PinId? = none
    for pin in wiring.pins_on(net) {
      faultless.clear(level_cell(pin))
      if pin == driver or not @can_read(pin) or is_wrong.get(level_cell(pin)) { continue }
      @conducting.set(level_cell(pin))
      listener = pin
    }

    if listener is some(pin) { @note_signal(wiring, driver, pin) }
  }

  @note_faultless(faultless, round.enabled)
  @note_mixtures(wiring, round, mistakes, mixtures)
}

simd fn Evidence.note_faultless(edit self, faultless: Cells, enabled: Cells) {
  for index, sound in faultless.lines {
    drivers = line_of(k => enabled.lines[index][k] >> 1)
    (linked, readers) = (@is_linked.lines[index], @readers.lines[index])
    (conducting, untraced) = (@conducting.lines[index], @untraced.lines[index])
    @conducting.lines[index] =
      line_of(k => conducting[k] | (sound[k] & linked[k] & (readers[k] | drivers[k])))
    @untraced.lines[index] = line_of(k => untraced[k] & ~drivers[k])
  }
}

// A driver is traced unless its code may have been mixed with another's.
fn Evidence.note_mixtures(
  edit self,
  wiring: Wiring,
  round: Counting,
  mistakes: [Mistake],
  mixtures: Set<Lows>,
) {
  for mistake in mistakes {
    if not round.enabled.get(enable_cell(mistake.pin)) { continue }
    if mistake.lows == 0 { @note_stuck(wiring, mistake.pin) }
    if mixtures.has(mistake.lows) { @untraced.set(level_cell(mistake.pin)) }
  }

  if mixtures.is_empty() { return }
  mixed = mixtures.keys()
  for index, enabled in round.enabled.lines {
    (readers, conducting) = (@readers.lines[index], @conducting.lines[index])
    unheard_outputs = line_of(k => (enabled[k] >> 1) & ~readers[k] & ~conducting[k])
    cells.each_pin(index, unheard_outputs, pin => {
      if is_within_any(round.expected_at(wiring, pin), mixed) { @untraced.set(level_cell(pin)) }
    })
  }
}

simd fn is_within_any(sent: Lows, mixtures: [Lows]) -> Bool {
  mixtures.any(mix => mix & sent == sent)
}

// Whether driving this pin alone could show something new. On a flawless board, it never could.
// Once a pin isn't suspicious, it stays so.
pub fn Evidence.is_suspicious(self, wiring: Wiring, pin: PinId) -> Bool {
  net = wiring.net_of(pin)
  if is_rail(net) or @conducts(pin) or not @untraced.get(level_cell(pin)) { return false }

  // A reader that missed its own net's signal is already known to be open.
  not (@can_read(pin) and @was_low[net])
}

pub fn Evidence.next_suspect(self, wiring: Wiring, from: PinId) -> PinId? {
  claim safety.is_safe_probe(wiring, result)

  for index in from / 32..wiring.kinds.words.size {
    var left = @untraced.word(index) & ~@conducting.word(index)
    while left != 0 {
      pin = 32 * index + left.trailing_zeros() / 2
      if pin >= from and @is_suspicious(wiring, pin) { return pin }
      left &= left - 1
    }
  }

  none
}

// `changed` has the pins whose readings changed when `driver` pulled low alone.
pub fn Evidence.note_probe(edit self, wiring: Wiring, driver: PinId, changed: [PinId]) {
  for pin in changed {
    if @can_read(pin) { @note_signal(wiring, driver, pin) }
  }

  if @can_read(driver) and not changed.has(driver) { @note_stuck(wiring, driver) }
  @untraced.clear(level_cell(driver))
}

fn Evidence.note_signal(edit self, wiring: Wiring, driver: PinId, reader: PinId) {
  // A pin hears itself inside its chip, however bad its joint is.
  if driver == reader { return }
  @conducting.set(level_cell(driver))
  @note_contact(wiring, reader, wiring.net_of(driver))
  for pin in [driver, reader] { @was_low[wiring.net_of(pin)] = true }
}

// A pin that can't move its own level is held by a rail.
fn Evidence.note_stuck(edit self, wiring: Wiring, pin: PinId) {
  @note_contact(wiring, pin, if @resting.get(level_cell(pin)) { power } else { ground })
}

fn Evidence.note_contact(edit self, wiring: Wiring, pin: PinId, net: NetId) {
  @conducting.set(level_cell(pin))
  @touching.join(wiring.net_of(pin), net)
}
