// The drivers of held nets. They never change while the chips have their pins, so what they do is
// worked out once, and each pattern is only checked for keeping them as they are.
part of circuit

// This takes the holders' drivers out of `kinds`, so that a pattern's other drivers are all that's
// left to follow.
fn Circuit.add_holders(edit self, wiring: Wiring, unit: Unit) {
  for net, hold in wiring.holds {
    :passive(label) = hold.holder else continue
    if hold.level == :low and not unit.passive_opens.has(label) { @keep_low(net) }
  }

  @released = @resting
  var holding = Bits.zeros(wiring.kinds.size)
  for net, hold in wiring.holds {
    :scanned(pin) = hold.holder else continue
    holding.set(enable_cell(pin))
    if hold.level == :high {
      holding.set(level_cell(pin))
    } else if @kinds.get(enable_cell(pin)) {
      if @is_open.get(level_cell(pin)) { @resting.clear(level_cell(pin)) } else { @keep_low(net) }
    }

    @kinds.clear(enable_cell(pin))
  }

  @holding = words_of(holding)
}

// Low wins, so all that the net touches reads as if it were on ground, unless it touches a rail.
fn Circuit.keep_low(edit self, net: NetId) {
  group = @group_of.get(net) else return @tie(net, ground)
  if is_rail(@groups[group][0]) or not @low_groups.add(group) { return }
  for index in 0..@groups[group].size { @tie(@groups[group][index], ground) }
}

// Checks any holders in a pattern's next word, and returns whether it has nothing else. `checked`
// counts the words of `holding` that have come so far.
inline fn Circuit.has_only_holders(self, word: Word, edit checked: Size) -> Bool {
  held = @holding.get(checked) else return false
  if held.index != word.index { return false }
  checked += 1
  if word.cells == held.cells { return true }
  check_word(held, word.cells)
  false
}

fn Circuit.check_holders_in_rows(self, count: Size, rows: [Line]) {
  for held in @holding {
    for line in rows[held.index / words_per_line * count..][..count] {
      check_word(held, line[held.index % words_per_line])
    }
  }
}

inline fn check_word(held: Word, sent: u64) {
  enables = held.cells & ~level_cells
  if sent & (enables | (enables >> 1)) != held.cells { panic("a holder isn't driving its level") }
}
