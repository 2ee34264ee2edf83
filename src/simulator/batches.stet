// Works out the readings for many patterns at once, with a bit of each net's column for each.
part of circuit

// A net's column has a bit for each pattern in which it's low, and this one if it has a driver.
const has_driver: u32 = 1 << 31

// `rows` has `count` patterns, laid out as for Wires.shift_rows. This replaces each with what the
// chain would capture just before it was sent, and leaves the circuit as it was.
//
// It returns false, and changes no row, unless the patterns would be safe even if they were all
// sent together.
pub fn Circuit.answer_rows(edit self, count: Size, edit rows: [Line]) -> Bool {
  if count > columns.max_rows or @wiring.net_count() > @first_padless { return false }
  @check_holders_in_rows(count, rows)

  var driven = List<u32>(), lows = @lows.take()
  lows.grow_to(@wiring.net_count(), 0)
  if not @note_drivers(count, rows, edit lows, edit driven) { return false }

  is_listed = driven.size <= columns.max_followed(@wiring)
  if is_listed {
    for group in Set.of(driven.filter_map(net => @group_of.get(net))) {
      share_lows(@groups[group], edit lows)
      for net in @groups[group] { driven.push(u32(net)) }
    }
  } else {
    for group in @groups { share_lows(group, edit lows) }
  }

  reached = columns.few_pins_on(@wiring, driven)
  @write_readings(count, reached, lows, edit rows)
  if is_listed {
    for net in driven { lows[net] = 0 }
  } else {
    lows.fill(0)
  }

  @lows = lows
  true
}

// The level cells of the pins that a pattern has pulling low, if they can drive.
inline fn pulled_low(word: u64) -> u64 { (word >> 1) & ~word & level_cells }

// Fills in the columns of the nets that are driven by any pattern but the last, and lists the first
// few of those nets. Returns false if one has two drivers, or is a rail or held.
simd fn Circuit.note_drivers(
  self,
  count: Size,
  rows: [Line],
  edit lows: [u32],
  edit driven: List<u32>,
) -> Bool {
  simd512.enable()
  for rail in [ground, power] { lows[rail] = has_driver }
  for net, _ in @wiring.holds { lows[net] = has_driver }
  (pin_nets, most) = (@wiring.pin_nets[..], columns.max_followed(@wiring))
  var clashes: u32 = 0
  for index, kinds in @kinds.lines {
    patterns = rows[index * count..(index + 1) * count - 1]
    var enabled = cells.blank
    for pattern in patterns {
      for k in 0..words_per_line { enabled[k] |= pattern[k] }
    }

    drivers = line_of(k => enabled[k] & kinds[k] & ~level_cells)
    if cells.is_blank(drivers) { continue }
    is_open = @is_open.lines[index]
    block = columns.of_rows(patterns.size, number => {
      pattern = patterns[number]
      line_of(k => pulled_low(pattern[k]) & ~is_open[k])
    })

    line_nets = pin_nets[index * cells.pins_per_line..]
    cells.each_pin(0, drivers, pin => {
      net = line_nets[pin]
      clashes |= lows[net]
      lows[net] = columns.column(block, pin) | has_driver
    })

    if driven.size <= most {
      cells.each_pin(0, drivers, pin => driven.push(line_nets[pin]))
    }
  }

  clashes == 0
}

fn share_lows(group: [NetId], edit lows: [u32]) {
  var column: u32 = 0
  for net in group { column |= lows[net] }
  for net in group { lows[net] = column }
}

// If there's a `reached`, no other pins are on driven nets.
simd fn Circuit.write_readings(self, count: Size, reached: Cells?, lows: [u32], edit rows: [Line]) {
  simd512.enable()
  var block = columns.blank_block
  for index in 0..@resting.lines.size {
    edit lines = rows[index * count..(index + 1) * count]
    resting = @resting.lines[index]
    if reached is some(mask) and cells.is_blank(mask.lines[index]) {
      for edit line in lines { line = resting }
    } else {
      if reached is some(mask) {
        columns.rows_of_some(@wiring.pin_nets, index, mask.lines[index], lows, edit block)
      } else {
        columns.rows_of_nets(@wiring.pin_nets, index, lows, edit block)
      }

      (follows, kinds, is_open) =
        (@follows.lines[index], @kinds.lines[index], @is_open.lines[index])

      // A pin hears itself inside its chip, even if its joint is open.
      hears_itself = line_of(k => is_open[k] & kinds[k] & (kinds[k] >> 1))
      for number in reverse 0..count - 1 {
        (net_is_low, pattern) = (columns.row(block, number), lines[number])
        lines[number + 1] = line_of(k => {
          resting[k] & ~((net_is_low[k] & follows[k]) | (pulled_low(pattern[k]) & hears_itself[k]))
        })
      }
    }

    lines[0] = @levels.lines[index]
  }
}
