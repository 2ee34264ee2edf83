// Writes a round's patterns, a batch at a time.
part of patterns

// Some of a round's patterns that are sent together. They're followed by an idle one, which fetches
// the last reading.
pub data Batch { first: Size, count: Size }

pub fn Batch.row_count(self) -> Size { @count + 1 }

// If a round has too many patterns for one batch, the complements get their own.
pub fn Codes.batches(self) -> List<Batch> {
  claim result == [Batch { first: 0, count: 2 * @width }]
    or result == [Batch { first: 0, count: @width }, Batch { first: @width, count: @width }]

  if @pattern_count() < columns.max_rows { return [Batch { first: 0, count: @pattern_count() }] }
  [Batch { first: 0, count: @width }, Batch { first: @width, count: @width }]
}

// Returns the level that each pin's net is sent in a pattern, given a line's planes.
inline fn levels_in(pairs: [Line], width: Int, number: Size) -> Line {
  claim every pin in 0..pins_per_line {
    has_cell(result, 2 * pin) == is_sent_high(pairs, width, number, pin)
  }

  plane = columns.row(pairs, if number < width { number } else { number - width })
  flipped_if(number >= width, plane)
}

inline fn flipped_if(is_flipped: Bool, levels: Line) -> Line {
  claim every pin in 0..pins_per_line {
    has_cell(result, 2 * pin) == (has_cell(levels, 2 * pin) != is_flipped)
  }

  flip = if is_flipped { level_cells } else { 0 }
  line_of(k => levels[k] ^ flip)
}

spec fn is_sent_high(pairs: [Line], width: Int, number: Int, pin: Int) -> Bool {
  if number < width {
    columns.has_in_row(pairs, number, pin)
  } else {
    not columns.has_in_row(pairs, number - width, pin)
  }
}

pub spec fn Counting.has_batch(self, batch: Batch) -> Bool {
  batch.first + batch.count <= 2 * @codes.width
}

spec fn enables_only(line: Line, enabled: Line) -> Bool {
  every k in 0..words_per_line { line[k] & ~level_cells & ~enabled[k] == 0 }
}

// Each pin that's enabled in `enabled` is driving its level for this pattern.
spec fn drives_levels(line: Line, enabled: Line, pairs: [Line], width: Int, number: Int) -> Bool {
  every pin in 0..pins_per_line {
    if has_cell(enabled, 2 * pin + 1) and not has_cell(enabled, 2 * pin) {
      has_cell(line, 2 * pin + 1)
        and has_cell(line, 2 * pin) == is_sent_high(pairs, width, number, pin)
    }
  }
}

// In each of the batch's patterns, each driver sends that bit of its code. No other pin pulls low
// unless it's a low holder.
pub spec fn Counting.is_sent_in(self, wiring: Wiring, batch: Batch, rows: [Line]) -> Bool {
  every row in 0..batch.count {
    every pin, net in wiring.pin_nets {
      wiring.is_low_holder_spec(pin)
        or protocol.pulls_low(rows, batch.count + 1, row, pin)
          == (@enabled.has(2 * pin + 1) and @pulls_low(net, batch.first + row))
    }
  }
}

// Writes a batch, laid out as for Wires.shift_rows.
pub simd fn Counting.write_rows(self, _wiring: Wiring, batch: Batch, edit rows: [Line]) {
  require rows.size == @enabled.lines.size * batch.row_count()
  proved require @is_started(_wiring), @has_batch(batch)
  claim @is_sent_in(_wiring, batch, rows)

  // No pattern enables a pin that isn't one of the round's drivers.
  claim every row in 0..batch.row_count() {
    every pin: PinId {
      if row_has(rows, batch.row_count(), row, 2 * pin + 1) {
        any it in @drivers { it == pin }
      }
    }
  }

  simd512.enable()
  (width, pair_count, row_count) = (@codes.width, @pair_count(), batch.row_count())
  for index, enabled in @enabled.lines {
    invariant every at in 0..index * row_count {
      enables_only(rows[at], @enabled.lines[at / row_count])
    }

    invariant index * pair_count <= @planes.size
    invariant every done in 0..index {
      every row in 0..batch.count {
        drives_levels(
          rows[done * row_count + row],
          @enabled.lines[done],
          pairs_for(@planes, pair_count, done),
          width,
          batch.first + row,
        )
      }
    }

    pairs = @planes[index * pair_count..(index + 1) * pair_count]
    write_line(
      enabled,
      pairs,
      width,
      batch.first,
      edit rows[index * row_count..(index + 1) * row_count],
    )
  }

  prove every row in 0..row_count {
    every pin: PinId {
      if row_has(rows, row_count, row, 2 * pin + 1) { @enabled.has(2 * pin + 1) }
    }
  }

  prove every row in 0..batch.count {
    every pin, net in _wiring.pin_nets {
      if @enabled.has(2 * pin + 1) {
        protocol.pulls_low(rows, row_count, row, pin) == @pulls_low(net, batch.first + row)
      }
    }
  } by {
    index = pin / pins_per_line
    line_shows_net(self, _wiring, pin, batch.first + row)
    prove @has_driver(net) and not @enabled.has(2 * pin)
    prove drives_levels(
      rows[index * row_count + row],
      @enabled.lines[index],
      pairs_for(@planes, pair_count, index),
      width,
      batch.first + row,
    )
  }
}

// Writes one line of each pattern from number `first` on, and then one of the idle pattern.
inline fn write_line(enabled: Line, pairs: [Line], width: Int, first: Size, edit lines: [Line]) {
  require lines.size > 0
  claim every line in lines { enables_only(line, enabled) }
  claim every row in 0..lines.size - 1 {
    drives_levels(lines[row], enabled, pairs, width, first + row)
  }

  driven_count = if cells.is_blank(enabled) { 0 } else { lines.size - 1 }
  for row in 0..driven_count {
    lines[row] = driving(enabled, levels_in(pairs, width, first + row))
  }

  for row in driven_count..lines.size { lines[row] = blank }
}

inline fn driving(enabled: Line, levels: Line) -> Line {
  claim enables_only(result, enabled)
  claim every pin in 0..pins_per_line {
    if has_cell(enabled, 2 * pin + 1) and not has_cell(enabled, 2 * pin) {
      has_cell(result, 2 * pin + 1) and has_cell(result, 2 * pin) == has_cell(levels, 2 * pin)
    }
  }

  line_of(k => enabled[k] | (levels[k] & (enabled[k] >> 1) & level_cells))
}
