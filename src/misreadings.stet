// Compares a round's readings with what its drivers sent.
part of patterns

// A reader's pin, and the batch's patterns in which it didn't read what was sent.
pub data Error { pin: u32, patterns: u32 }

// A reader whose readings in a round weren't what its net's driver sent.
pub data Misreading { pin: PinId, lows: Lows }

spec fn are_in_order(errors: [Error]) -> Bool {
  every later, error in errors {
    every at in 0..later { errors[at].pin < error.pin }
  }
}

// Whether the errors say that the pin was wrong in this row of their batch.
pub spec fn has_error(errors: [Error], pin: Int, row: Int) -> Bool {
  any error in errors { error.pin == pin and has_bit(error.patterns, row) }
}

// The errors are all of readers, and name only rows of the batch.
pub spec fn are_errors(wiring: Wiring, batch: Batch, errors: [Error]) -> Bool {
  are_in_order(errors) and every error in errors {
    wiring.reads(error.pin) and every row in batch.count..64 { not has_bit(error.patterns, row) }
  }
}

// A pin's reading should differ from its resting one just where its net's driver sends a 0.
pub spec fn Counting.is_wrong(
  self,
  wiring: Wiring,
  batch: Batch,
  rows: [Line],
  resting: Cells,
  pin: Int,
  row: Int,
) -> Bool {
  has_changed = row_has(rows, batch.count + 1, row + 1, 2 * pin) != resting.has(2 * pin)
  has_changed != @pulls_low(wiring.net_at(pin), batch.first + row)
}

// `rows` has what came out while a batch went in.
pub simd fn Counting.errors(
  self,
  _wiring: Wiring,
  batch: Batch,
  rows: [Line],
  resting: Cells,
  readers: Cells,
) -> List<Error> {
  require batch.count <= columns.max_rows
  proved require @is_started(_wiring), @has_batch(batch), _wiring.are_readers(readers)
  claim are_errors(_wiring, batch, result)

  // Every wrong reading is listed, and no other.
  claim every pin in 0.._wiring.pin_count() {
    every row in 0..batch.count {
      has_error(result, pin, row)
        == (_wiring.reads(pin) and @is_wrong(_wiring, batch, rows, resting, pin, row))
    }
  }

  simd512.enable()
  (width, pair_count, row_count) = (@codes.width, @pair_count(), batch.row_count())
  var errors = List<Error>()
  for index in 0..@enabled.lines.size {
    invariant are_errors(_wiring, batch, errors)
      and every error in errors { error.pin < index * pins_per_line }
    invariant every pin in 0..index * pins_per_line {
      every row in 0..batch.count {
        has_error(errors, pin, row)
          == (_wiring.reads(pin) and @is_wrong(_wiring, batch, rows, resting, pin, row))
      }
    }

    line = LineOfBatch {
      readings: rows[index * row_count + 1..(index + 1) * row_count],
      pairs: @planes[index * pair_count..(index + 1) * pair_count],
      resting: resting.lines[index],
      reached: @reached.lines[index],
      width,
      first: batch.first,
    }

    reads = readers.lines[index]
    prove every pin in index * pins_per_line..(index + 1) * pins_per_line {
      has_cell(reads, 2 * (pin - index * pins_per_line)) == _wiring.reads(pin)
    }

    prove every pin in index * pins_per_line..(index + 1) * pins_per_line {
      every row in 0..batch.count {
        if _wiring.reads(pin) {
          line.is_wrong(pin - index * pins_per_line, row)
            == @is_wrong(_wiring, batch, rows, resting, pin, row)
        }
      }
    } by {
      line_shows_net(self, _wiring, pin, batch.first + row)
      prove pin / pins_per_line == index
      prove line.pairs == pairs_for(@planes, pair_count, index)
      prove row_has(rows, row_count, row + 1, 2 * pin)
        == has_cell(line.readings[row], 2 * (pin % pins_per_line))
      prove resting.has(2 * pin) == has_cell(line.resting, 2 * (pin % pins_per_line))
      prove @reached.has(2 * pin) == has_cell(line.reached, 2 * (pin % pins_per_line))
    }

    line.add_errors(index, reads, edit errors)
  }

  errors
}

// One line of a batch's readings, and what it takes to judge them.
data LineOfBatch {
  readings: [Line],
  pairs: [Line],
  resting: Line,
  reached: Line,
  width: Int,
  first: Size,
} where 1 <= width <= 32, pairs.size == (width + 1) / 2, first + readings.size <= 2 * width

spec fn LineOfBatch.is_wrong(self, pin: Int, row: Int) -> Bool {
  opaque

  0 <= row < @readings.size
    and (has_cell(@readings[row], 2 * pin) != has_cell(@resting, 2 * pin))
      != (has_cell(@reached, 2 * pin) and not is_sent_high(@pairs, @width, @first + row, pin))
}

inline fn LineOfBatch.wrong_cells(self, row: Size) -> Line {
  require row < @readings.size
  claim never panics
  claim every pin in 0..pins_per_line { has_cell(result, 2 * pin) == @is_wrong(pin, row) }

  unlike_sent(@readings[row], @resting, levels_in(@pairs, @width, @first + row), @reached)
}

inline fn unlike_sent(reading: Line, resting: Line, sent: Line, reached: Line) -> Line {
  claim every cell in 0..cells.cells_per_line {
    has_cell(result, cell)
      == ((has_cell(reading, cell) != has_cell(resting, cell))
        != (has_cell(reached, cell) and not has_cell(sent, cell)))
  }

  line_of(k => reading[k] ^ resting[k] ^ (~sent[k] & reached[k]))
}

// Returns the level cells of those pins in `reads` that are wrong in any row.
inline fn LineOfBatch.wrong_readers(self, reads: Line) -> Line {
  claim every pin in 0..pins_per_line {
    has_cell(result, 2 * pin)
      == (has_cell(reads, 2 * pin) and any row in 0..@readings.size { @is_wrong(pin, row) })
  }

  var any_wrong = blank
  for row in 0..@readings.size {
    invariant every pin in 0..pins_per_line {
      has_cell(any_wrong, 2 * pin) == any done in 0..row { @is_wrong(pin, done) }
    }

    any_wrong = cells.either(any_wrong, @wrong_cells(row))
  }

  cells.both(any_wrong, reads)
}

inline fn LineOfBatch.wrong_columns(self) -> Block {
  claim every row in 0..columns.max_rows {
    every pin in 0..pins_per_line {
      columns.has_in_column(result, row, pin) == @is_wrong(pin, row)
    }
  }

  columns.of_rows(@readings.size, row => @wrong_cells(row))
}

inline fn LineOfBatch.add_errors(self, index: Size, reads: Line, edit errors: List<Error>) {
  spec first = index * pins_per_line
  proved require @readings.size <= columns.max_rows
  proved require are_in_order(errors) and every error in errors { error.pin < first }
  claim are_in_order(errors) and (old errors).is_prefix_of(errors)
  claim every at in old errors.size..errors.size { @is_error(errors[at], first, reads) }
  claim every pin in first..first + pins_per_line {
    every row in 0..@readings.size {
      if has_cell(reads, 2 * (pin - first)) and @is_wrong(pin - first, row) {
        has_error(errors, pin, row)
      }
    }
  }

  any_wrong = @wrong_readers(reads)
  if cells.is_blank(any_wrong) { return }
  block = @wrong_columns()
  for pin in cells.pins_in(index, any_wrong) {
    invariant every later: Int {
      if _rest.has(later) {
        has_cell(any_wrong, 2 * (later - first)) and every error in errors { error.pin < later }
      }
    }

    invariant every done in first..first + pins_per_line {
      if has_cell(any_wrong, 2 * (done - first)) and not _rest.has(done) {
        any error in errors { error.pin == done }
      }
    }

    errors.push(Error { pin: u32(pin), patterns: columns.column(block, pin) })
  }
}

spec fn LineOfBatch.is_error(self, error: Error, first: Int, reads: Line) -> Bool {
  has_cell(reads, 2 * (error.pin - first)) and every row in 0..64 {
    has_bit(error.patterns, row) == @is_wrong(error.pin - first, row)
  }
}

// Whether the pin was low in a pattern, going by the errors of a round's batches.
pub spec fn Counting.was_low(
  self,
  wiring: Wiring,
  first: [Error],
  second: [Error],
  pin: Int,
  number: Int,
) -> Bool {
  is_wrong = has_error(first, pin, number) != has_error(second, pin, number - @codes.width)
  @pulls_low(wiring.net_at(pin), number) != is_wrong
}

// Merges the errors of a round's first batch with those of its second, if it has one.
pub fn Counting.misreadings(
  self,
  wiring: Wiring,
  first: [Error],
  second: [Error],
) -> List<Misreading> {
  proved require @is_started(wiring), are_in_order(first), are_in_order(second)
  proved require every error in first + second { wiring.reads(error.pin) }
  claim every error in first {
    any misreading in result { misreading.pin == error.pin }
  }

  claim every error in second {
    any misreading in result { misreading.pin == error.pin }
  }

  claim every misreading in result {
    wiring.reads(misreading.pin) and every number in 0..64 {
      has_bit(misreading.lows, number) == @was_low(wiring, first, second, misreading.pin, number)
    }
  }

  var misreadings = List<Misreading>(), a: Size = 0, b: Size = 0
  misreadings.reserve_exact(first.size + second.size)
  while a < first.size or b < second.size {
    invariant every at in 0..a {
      (b == second.size or first[at].pin < second[b].pin)
        and any misreading in misreadings { misreading.pin == first[at].pin }
    }

    invariant every at in 0..b {
      (a == first.size or second[at].pin < first[a].pin)
        and any misreading in misreadings { misreading.pin == second[at].pin }
    }

    pin = if b == second.size {
      first[a].pin
    } else {
      min(second[b].pin, first.get(a)?.pin else second[b].pin)
    }

    (in_first, in_second) = (take_error(first, pin, edit a), take_error(second, pin, edit b))
    misreadings.push(Misreading {
      pin,
      lows: flipped(@expected_at(wiring, pin), in_first, in_second, @codes.width),
    })
  }

  misreadings
}

// Returns the patterns in which the pin was wrong, and moves `next` past its error if it has one.
inline fn take_error(errors: [Error], pin: u32, edit next: Size) -> u32 {
  proved require are_in_order(errors), next <= errors.size
  proved require every at, error in errors { (error.pin < pin) == (at < next) }
  claim every row: Int { has_bit(result, row) == has_error(errors, pin, row) }
  claim next == if errors.get(old next)?.pin == pin { old next + 1 } else { old next }

  if errors.get(next)?.pin != pin { return 0 }
  next += 1
  errors[next - 1].patterns
}

inline fn flipped(lows: Lows, first: u32, second: u32, width: Int) -> Lows {
  require 1 <= width <= 32
  claim every n in 0..64 {
    has_bit(result, n) == (has_bit(lows, n) != (has_bit(first, n) != has_bit(second, n - width)))
  }

  lows ^ first ^ (u64(second) << width)
}
