// Picks out the nets that have to be examined, which on a good unit are few.
part of diagnosis

fn nets_with_passive_pins(board: Board) -> Bits {
  claim result.size == board.wiring.net_count()
  claim every id: Int {
    result.has(id) == any pin in board.passive_pins { pin.net == id }
  }

  var has_passive = Bits.zeros(board.wiring.net_count())
  for pin in board.passive_pins { has_passive.set(pin.net) }
  has_passive
}

// Any other connection passes without being examined, unless it has a passive part's pin.
fn nets_in_doubt(board: Board, seen: Evidence, groups: [List<NetId>]) -> Bits {
  proved require survey.are_links(board.wiring, seen.is_linked)
  claim result.size == board.wiring.net_count() and result.has(ground)
  claim every id: Int {
    if is_in_any(groups, id) { result.has(id) }
  }

  claim every id in 0..board.first_spare() {
    result.has(id)
      or is_sound(board.wiring, seen, id)
      or any pin in board.passive_pins { pin.net == id }
  }

  var in_doubt = nets_with_odd_pins(board, seen)
  prove every id in rail_count..board.first_spare() {
    if not in_doubt.has(id) and board.wiring.listed(id).size > 0 {
      is_sound(board.wiring, seen, id)
    }
  }

  for rail in [ground, power] { in_doubt.set(rail) }
  for group in groups {
    for net in group { in_doubt.set(net) }
  }

  in_doubt
}

fn set_in_either(a: Bits, b: Bits) -> List<Size> {
  require a.size == b.size
  claim every at in 0..a.size {
    if a.has(at) or b.has(at) { result.has(at) }
  }

  var found = List<Size>()
  for index, word in a.words {
    for offset in bits.ones(word | b.words[index]) {
      invariant every at in 0..64 * index + 64 {
        if a.has(at) or b.has(at) { found.has(at) or _rest.has(at - 64 * index) }
      }

      found.push(index * bits.word_size + offset)
    }
  }

  found
}

spec fn is_accounted_for(board: Board, seen: Evidence, odd: Bits, pin: Int) -> Bool {
  if not 0 <= pin < board.wiring.pin_nets.size { return true }
  net = board.wiring.pin_nets[pin]
  net >= board.first_spare()
    or odd.has(net)
    or (seen.is_linked.has(2 * pin)
      and seen.conducting.has(2 * pin)
      and not seen.misreading.has(2 * pin))
}

// Leaves out each net whose pins are all linked and conducting, and each spare, unless a pin
// misread.
fn nets_with_odd_pins(board: Board, seen: Evidence) -> Bits {
  claim result.size == board.wiring.net_count()
  claim every pin in 0..board.wiring.pin_count() { is_accounted_for(board, seen, result, pin) }

  var odd = Bits.zeros(board.wiring.net_count())
  for index in 0..cells.lines_for(board.wiring.pin_count()) {
    invariant odd.size == board.wiring.net_count()
    invariant every pin in 0..index * pins_per_line { is_accounted_for(board, seen, odd, pin) }

    for pin in unproven_pins(seen, index) {
      invariant odd.size == board.wiring.net_count()
      invariant every done in 0..(index + 1) * pins_per_line {
        _rest.has(done) or is_accounted_for(board, seen, odd, done)
      }

      if pin >= board.wiring.pin_count() { continue }
      net = board.wiring.net_of(pin)
      if not board.is_spare(net) or seen.misread(pin) { odd.set(net) }
    }
  }

  odd
}

inline fn unproven_pins(seen: Evidence, index: Size) -> cells.Pins {
  claim every pin in index * pins_per_line..(index + 1) * pins_per_line {
    result.has(pin)
      or (seen.is_linked.has(2 * pin) and seen.has_contact(pin) and not seen.has_misread(pin))
  }

  heard = cells.both(seen.is_linked.lines[index], seen.conducting.lines[index])
  cells.pins_in(
    index,
    cells.without(cells.full, cells.without(heard, seen.misreading.lines[index])),
  )
}
