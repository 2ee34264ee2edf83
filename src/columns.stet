// Turns rows of levels on their side. A column has one pin's level in each of up to 32 rows, so
// that one lookup by the pin's net serves for all of them.
part proofs/columns

import ./cells {
  Cells, Line, blank, has_cell, has_only_levels, line_of, pins_per_line, words_per_line,
}
import ./nets { Wiring }
import ./protocol { level_cell, level_cells }

pub const max_rows = 32

// One line of each row, or else the columns of that line's pins. As rows, number 2n is in the level
// cells of `block[n]` and 2n + 1 in its enable cells. As columns, pin p's is in `block[p % 16]`, in
// the 32 bits that held its cells.
pub type Block = [Line; max_rows / 2]

pub const blank_block: Block = [blank; max_rows / 2]

// Whether a line's pin is set in row `number`, given the pairs of rows that a block starts with.
pub spec fn has_in_row(pairs: [Line], number: Int, pin: Int) -> Bool {
  0 <= number < 2 * pairs.size and has_cell(pairs[number / 2], 2 * pin + number % 2)
}

// The same, for a block of columns.
pub spec fn has_in_column(block: Block, number: Int, pin: Int) -> Bool {
  0 <= pin < pins_per_line and has_bit(block[pin % 16][pin / 32], pin / 16 % 2 * 32 + number)
}

// Returns the levels of row `number`, given the pairs of rows that a block starts with.
pub inline fn row(pairs: [Line], number: Size) -> Line {
  claim has_only_levels(result)
  claim every pin in 0..pins_per_line {
    has_cell(result, 2 * pin) == has_in_row(pairs, number, pin)
  }

  pair = pairs[number / 2]
  line_of(k => (pair[k] >> (number % 2)) & level_cells)
}

// Returns the columns of the level cells in `count` rows.
pub inline fn of_rows(count: Size, levels: fn(Size) -> Line) -> Block {
  claim every number in 0..max_rows {
    every pin in 0..pins_per_line {
      has_in_column(result, number, pin) == (number < count and has_cell(levels(number), 2 * pin))
    }
  }

  var block = blank_block
  for pair in 0..count / 2 {
    invariant every number in 0..max_rows {
      every pin in 0..pins_per_line {
        has_in_row(block, number, pin) == (number < 2 * pair and has_cell(levels(number), 2 * pin))
      }
    }

    put_pair(edit block, pair, levels(2 * pair), levels(2 * pair + 1))
  }

  if count % 2 == 1 { put_pair(edit block, count / 2, levels(count - 1), blank) }

  // The rows are all there before they're turned.
  prove every number in 0..max_rows {
    every pin in 0..pins_per_line {
      has_in_row(block, number, pin) == (number < count and has_cell(levels(number), 2 * pin))
    }
  }

  transpose(edit block)
  block
}

inline fn put_pair(edit block: Block, pair: Size, even: Line, odd: Line) {
  claim every number in 0..max_rows {
    every pin in 0..pins_per_line {
      has_in_row(block, number, pin)
        == if number / 2 != pair {
          has_in_row(old block, number, pin)
        } else {
          has_cell(if number % 2 == 0 { even } else { odd }, 2 * pin)
        }
    }
  }

  block[pair] = pair_of(even, odd)
}

inline fn pair_of(even: Line, odd: Line) -> Line {
  claim every pin in 0..pins_per_line {
    has_cell(result, 2 * pin) == has_cell(even, 2 * pin)
      and has_cell(result, 2 * pin + 1) == has_cell(odd, 2 * pin)
  }

  line_of(k => (even[k] & level_cells) | ((odd[k] & level_cells) <<% 1))
}

pub inline fn column(block: Block, pin: Size) -> u32 {
  claim every number in 0..max_rows {
    has_bit(result, number) == has_in_column(block, number, pin % pins_per_line)
  }

  u32.wrap(block[pin % 16][pin / 32 % words_per_line] >> (pin / 16 % 2 * 32))
}

// In each row of `pairs`, the line's pin has that row's bit of `column`.
pub spec fn has_column(pairs: [Line], pin: Int, column: u32) -> Bool {
  every number in 0..2 * pairs.size { has_in_row(pairs, number, pin) == has_bit(column, number) }
}

// Gives `block` the rows of line number `index`, if each pin's column is its net's in `by_net`.
// Beyond the last pin, they're net 0's.
pub inline fn rows_of_nets(pin_nets: [u32], index: Size, by_net: [u32], edit block: Block) {
  claim every pin in 0..pins_per_line {
    net = pin_nets.get(index * pins_per_line + pin) else 0
    net < by_net.size and has_column(block, pin, by_net[net])
  }

  rest = pin_nets[index * pins_per_line..]
  if rest.size >= pins_per_line {
    gather(rest, by_net, edit block)
  } else {
    var padded = [u32(0); pins_per_line]
    padded[..rest.size].copy_from(rest)
    gather(padded, by_net, edit block)
  }

  transpose(edit block)
}

// The same for just the pins in `picked`. The others' columns are 0.
pub inline fn rows_of_some(
  pin_nets: [u32],
  index: Size,
  picked: Line,
  by_net: [u32],
  edit block: Block,
) {
  claim every pin in 0..pins_per_line {
    if has_cell(picked, 2 * pin) {
      pin_nets.get(index * pins_per_line + pin) is some(net)
        and net < by_net.size
        and has_column(block, pin, by_net[net])
    }
  }

  block = blank_block
  prove every pin in 0..pins_per_line { column_of(block, pin) == 0 }
  nets = pin_nets[index * pins_per_line..]
  for pin in cells.pins_in(0, picked) {
    invariant every other: Int {
      if _rest.has(other) { has_cell(picked, 2 * other) }
    }

    invariant every other in 0..pins_per_line {
      if has_cell(picked, 2 * other) and not _rest.has(other) {
        other < nets.size
          and nets[other] < by_net.size
          and column_of(block, other) == by_net[nets[other]]
      } else {
        column_of(block, other) == 0
      }
    }

    fill_column(edit block, pin, by_net[nets[pin]])
  }

  transpose(edit block)
}

spec fn column_of(block: Block, pin: Int) -> u32 {
  opaque

  require 0 <= pin < pins_per_line
  claim every number in 0..max_rows { has_bit(result, number) == has_in_column(block, number, pin) }

  word = block[pin % 16][pin / 32]
  if pin / 16 % 2 == 0 { u32.wrap(word) } else { u32.wrap(word >> 32) }
}

inline fn fill_column(edit block: Block, pin: Size, bits: u32) {
  proved require pin < pins_per_line and column_of(block, pin) == 0
  claim every other in 0..pins_per_line {
    column_of(block, other) == if other == pin { bits } else { column_of(old block, other) }
  }

  block[pin % 16][pin / 32 % words_per_line] |= u64(bits) << (pin / 16 % 2 * 32)
}

// With more driven nets than this, it's quicker to look up every pin than to follow the nets.
pub fn max_followed(wiring: Wiring) -> Size { wiring.net_count() / 64 + 1 }

// Returns the level cells of the pins on these nets, unless that's too many for `rows_of_some`.
pub fn few_pins_on(wiring: Wiring, nets: [u32]) -> Cells? {
  claim if result is some(pins) {
    pins.lines.size == cells.lines_for(wiring.pin_count()) and every cell: Int {
      pins.has(cell)
        == (cell % 2 == 0 and wiring.pin_nets.get(cell / 2) is some(net) and nets.has(net))
    }
  }

  if nets.size > max_followed(wiring) { return none }
  if nets.sum(net => wiring.pins_on(net).size) > wiring.pin_count() / 8 + 2 { return none }
  var pins = Cells.zeros(wiring.pin_count())
  for net in nets { set_net(wiring, net, edit pins) }

  pins
}

inline fn set_net(wiring: Wiring, net: Size, edit pins: Cells) {
  claim pins.lines.size == old pins.lines.size
  claim every cell: Int {
    pins.has(cell)
      == ((old pins).has(cell)
        or (cell >= 0
          and cell % 2 == 0
          and wiring.pin_nets.get(cell / 2) is some(its_net)
          and its_net == net))
  }

  for pin in wiring.pins_on(net) { pins.set(level_cell(pin)) }
  prove every pin, its_net in wiring.pin_nets {
    if its_net == net { pins.has(2 * pin) }
  }
}

fn gather(nets: [u32], by_net: [u32], edit block: Block) {
  require nets.size >= pins_per_line
  claim every pin in 0..pins_per_line {
    nets[pin] < by_net.size and column_of(block, pin) == by_net[nets[pin]]
  }

  for k in 0..words_per_line {
    for p in 0..16 {
      invariant every pin in 0..32 * k + 32 {
        if pin < 32 * k or pin % 16 < p {
          nets[pin] < by_net.size and column_of(block, pin) == by_net[nets[pin]]
        }
      }

      block[p][k] = u64(by_net[nets[32 * k + p]]) | (u64(by_net[nets[32 * k + 16 + p]]) << 32)
    }
  }
}

// Transposes 16 squares at once, each of 16 by 16 pairs of bits, by exchanging their corners.
inline fn transpose(edit block: Block) {
  claim every pin in 0..pins_per_line {
    every number in 0..max_rows {
      has_in_row(block, number, pin) == has_in_column(old block, number, pin)
        and has_in_column(block, number, pin) == has_in_row(old block, number, pin)
    }
  }

  exchange<8>(edit block)
  exchange<4>(edit block)
  exchange<2>(edit block)
  exchange<1>(edit block)

  // Each exchange has swapped one bit of a pair's row number with that bit of its column number.
  prove every k in 0..words_per_line {
    every i in 0..16 {
      every j in 0..16 { are_mirrored(block, old block, k, i, j) }
    }
  } by {
    cases i
    cases j
  }

  proof rows_are_columns(block, old block)
}

// Swaps the upper word's far corners with the lower one's near corners.
inline fn swap_corners<distance>(upper: u64, lower: u64) -> (u64, u64) {
  claim every j in 0..16 {
    if j / distance % 2 == 0 {
      pairs_at(result.0, j) == pairs_at(upper, j)
        and pairs_at(result.1, j) == pairs_at(upper, j + distance)
    } else {
      pairs_at(result.0, j) == pairs_at(lower, j - distance)
        and pairs_at(result.1, j) == pairs_at(lower, j)
    }
  }

  near: u64 = match distance {
    8 => 0x0000_ffff_0000_ffff
    4 => 0x00ff_00ff_00ff_00ff
    2 => 0x0f0f_0f0f_0f0f_0f0f
    else => 0x3333_3333_3333_3333
  }

  moved = ((upper >> (2 * distance)) ^ lower) & near
  (upper ^ (moved <<% (2 * distance)), lower ^ moved)
}

inline fn exchange<distance>(edit block: Block) {
  claim every i in 0..16 {
    every k in 0..words_per_line { is_exchanged<distance>(block[i][k], old block, i, k) }
  }

  for pair in 0..8 {
    invariant every i in 0..16 {
      every k in 0..words_per_line {
        if i / (2 * distance) * distance + i % distance < pair {
          is_exchanged<distance>(block[i][k], old block, i, k)
        } else {
          block[i][k] == (old block)[i][k]
        }
      }
    }

    low = pair / distance * 2 * distance + pair % distance
    var upper = block[low], lower = block[low + distance]
    prove upper == (old block)[low] and lower == (old block)[low + distance]
    for k in 0..words_per_line {
      (upper[k], lower[k]) = swap_corners<distance>(block[low][k], block[low + distance][k])
    }

    (block[low], block[low + distance]) = (upper, lower)
  }
}
