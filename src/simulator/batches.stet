// Works out the readings for many patterns at once, with a bit of each net's column for each.
part of circuit

// A net's column has a bit for each pattern in which it's low, and this one if it has a driver.
const has_driver: u32 = 1 << 31

// The patterns in which a driver pulls its net low.
data Drive { net: u32, column: u32 }

// `rows` has `count` patterns, laid out as for Wires.shift_rows. This replaces each with what the
// chain would capture just before it was sent, and leaves the circuit as it was.
//
// It returns false, and changes no row, unless the patterns would be safe even if they were all
// sent together.
pub fn Circuit.answer_rows(edit self, count: Size, edit rows: [Line]) -> Bool {
  if count > columns.max_rows or @wiring.net_count() > @first_padless { return false }

  var found = @drives.take(), lows = @lows.take()
  found.grow_to(@resting.lines.size.ceil_div(lines_per_task), [])
  found.parallel_each((task, edit shared) => {
    // Neighbors in the list share a cache line, which each push would take from another core.
    var drives = shared.take()
    @find_drives(
      task * lines_per_task,
      count,
      rows.chunk_up_to(task, lines_per_task * count),
      edit drives,
    )
    shared = drives
  })

  lows.grow_to(@wiring.net_count(), 0)
  if not note_drives(found, edit lows) { return false }

  // With few drivers, it's quicker to follow their nets than to look at every pin.
  has_few = found.sum(drives => drives.size) < @resting.lines.size / 4 + 2
  var driven = List<NetId>()
  if has_few {
    driven = found.flat_map(drives => drives.map(drive => NetId(drive.net)))
  }

  var is_live = List.filled(@resting.lines.size, not has_few)
  if has_few {
    for group in Set.of(driven.filter_map(net => @group_of.get(net))) {
      share_lows(@groups[group], edit lows)
      driven.extend(@groups[group])
    }

    for net in driven {
      for pin in @wiring.pins_on(net) { is_live[pin / cells.pins_per_line] = true }
    }
  } else {
    for group in @groups { share_lows(group, edit lows) }
  }

  rows.parallel_chunks(lines_per_task * count, (start, edit chunk) => {
    @write_readings(start / count, count, is_live, lows, edit chunk)
  })

  if has_few {
    for net in driven { lows[net] = 0 }
  } else {
    lows.fill(0)
  }

  @lows = lows
  @drives = found
  true
}

// The level cells of the pins that a pattern has pulling low, if they can drive.
inline fn pulled_low(word: u64) -> u64 { (word >> 1) & ~word & level_cells }

// Lists each driver that any pattern but the last enables. `rows` has the lines from `first` on.
simd fn Circuit.find_drives(
  self,
  first: Size,
  count: Size,
  rows: [Line],
  edit drives: List<Drive>,
) {
  simd512.enable()
  drives.clear()
  pin_nets = @wiring.pin_nets[..]
  for at in 0..rows.size / count {
    patterns = rows[at * count..(at + 1) * count - 1]
    var enabled = cells.blank
    for pattern in patterns {
      for k in 0..words_per_line { enabled[k] |= pattern[k] }
    }

    (kinds, is_open) = (@kinds.lines[first + at], @is_open.lines[first + at])
    drivers = line_of(k => enabled[k] & kinds[k] & ~level_cells)
    if cells.is_blank(drivers) { continue }
    block = columns.of_rows(patterns.size, number => {
      pattern = patterns[number]
      line_of(k => pulled_low(pattern[k]) & ~is_open[k])
    })

    cells.each_pin(first + at, drivers, pin => {
      drives.push(Drive { net: pin_nets[pin], column: columns.column(block, pin) })
    })
  }
}

// Fills in the driven nets' columns. Returns false if one has two drivers, or is a rail.
fn note_drives(found: [List<Drive>], edit lows: [u32]) -> Bool {
  for rail in [ground, power] { lows[rail] = has_driver }
  var clashes: u32 = 0
  for drives in found {
    for drive in drives {
      clashes |= lows[drive.net]
      lows[drive.net] = drive.column | has_driver
    }
  }

  clashes == 0
}

fn share_lows(group: [NetId], edit lows: [u32]) {
  var column: u32 = 0
  for net in group { column |= lows[net] }
  for net in group { lows[net] = column }
}

// `rows` has the lines from number `first` on. A line that isn't live has no pin on a driven net.
simd fn Circuit.write_readings(
  self,
  first: Size,
  count: Size,
  is_live: [Bool],
  lows: [u32],
  edit rows: [Line],
) {
  simd512.enable()
  var block = columns.blank_block
  for index in first..first + rows.size / count {
    edit lines = rows[(index - first) * count..(index - first + 1) * count]
    resting = @resting.lines[index]
    if is_live[index] {
      columns.rows_of_nets(@wiring.pin_nets, index, lows, edit block)
      (follows, kinds, is_open) =
        (@follows.lines[index], @kinds.lines[index], @is_open.lines[index])

      // A pin hears itself inside its chip, even if its joint is open.
      hears_itself = line_of(k => is_open[k] & kinds[k] & (kinds[k] >> 1))
      for number in reverse 0..count - 1 {
        (net_is_low, pattern) = (columns.row(block, number), lines[number])
        lines[number + 1] = line_of(k => {
          resting[k] & ~((net_is_low[k] & follows[k]) | (pulled_low(pattern[k]) & hears_itself[k]))
        })
      }
    } else {
      for edit line in lines { line = resting }
    }

    lines[0] = @levels.lines[index]
  }
}
