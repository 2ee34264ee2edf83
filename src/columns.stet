// Turns rows of levels on their side. A column has one pin's level in each of up to 32 rows, so
// that one lookup by the pin's net serves for all of them.
import ./cells { Cells, Line, blank, line_of, pins_per_line, words_per_line }
import ./nets { Wiring }
import ./protocol { level_cell, level_cells }

pub const max_rows = 32

// One line of each row, or else the columns of that line's pins. As rows, number 2n is in the level
// cells of `block[n]` and 2n + 1 in its enable cells. As columns, pin p's is in `block[p % 16]`, in
// the 32 bits that held its cells.
pub type Block = [Line; max_rows / 2]

pub const blank_block: Block = [blank; max_rows / 2]

// Returns the levels of row `number`, given the pairs of rows that a block starts with.
pub inline fn row(pairs: [Line], number: Size) -> Line {
  pair = pairs[number / 2]
  line_of(k => (pair[k] >> (number % 2)) & level_cells)
}

// `levels` returns a row with only level cells set.
pub inline fn of_rows(count: Size, levels: fn(Size) -> Line) -> Block {
  var block = blank_block
  for pair in 0..count / 2 {
    (even, odd) = (levels(2 * pair), levels(2 * pair + 1))
    block[pair] = line_of(k => even[k] | (odd[k] <<% 1))
  }

  if count % 2 == 1 { block[count / 2] = levels(count - 1) }
  transpose(edit block)
  block
}

pub inline fn column(block: Block, pin: Size) -> u32 {
  u32.wrap(block[pin % 16][pin / 32 % words_per_line] >> (pin / 16 % 2 * 32))
}

// Gives `block` the rows of line number `index`, if each pin's column is its net's in `by_net`.
// Beyond the last pin, they're net 0's.
pub inline fn rows_of_nets(pin_nets: [u32], index: Size, by_net: [u32], edit block: Block) {
  rest = pin_nets[index * pins_per_line..]
  if rest.size >= pins_per_line {
    gather(rest, by_net, edit block)
  } else {
    var padded = [u32(0); pins_per_line]
    padded[..rest.size].copy_from(rest)
    gather(padded, by_net, edit block)
  }

  transpose(edit block)
}

// The same for just the pins in `picked`. The others' columns are 0.
pub inline fn rows_of_some(
  pin_nets: [u32],
  index: Size,
  picked: Line,
  by_net: [u32],
  edit block: Block,
) {
  block = blank_block
  nets = pin_nets[index * pins_per_line..]
  cells.each_pin(0, picked, pin => {
    block[pin % 16][pin / 32 % words_per_line] |= u64(by_net[nets[pin]]) << (pin / 16 % 2 * 32)
  })

  transpose(edit block)
}

// With more driven nets than this, it's quicker to look up every pin than to follow the nets.
pub fn max_followed(wiring: Wiring) -> Size { wiring.net_count() / 64 + 1 }

// Returns the level cells of the pins on these nets, unless that's too many for `rows_of_some`.
pub fn few_pins_on(wiring: Wiring, nets: [u32]) -> Cells? {
  if nets.size > max_followed(wiring) { return none }
  if nets.sum(net => wiring.pins_on(net).size) > wiring.pin_count() / 8 + 2 { return none }
  var pins = Cells.zeros(wiring.pin_count())
  for net in nets {
    for pin in wiring.pins_on(net) { pins.set(level_cell(pin)) }
  }

  pins
}

fn gather(nets: [u32], by_net: [u32], edit block: Block) {
  require nets.size >= pins_per_line

  for k in 0..words_per_line {
    for p in 0..16 {
      block[p][k] = u64(by_net[nets[32 * k + p]]) | (u64(by_net[nets[32 * k + 16 + p]]) << 32)
    }
  }
}

// Transposes 16 squares at once, each of 16 by 16 pairs of bits, by exchanging their corners.
inline fn transpose(edit block: Block) {
  exchange(edit block, 8, 0x0000_ffff_0000_ffff)
  exchange(edit block, 4, 0x00ff_00ff_00ff_00ff)
  exchange(edit block, 2, 0x0f0f_0f0f_0f0f_0f0f)
  exchange(edit block, 1, 0x3333_3333_3333_3333)
}

inline fn exchange(edit block: Block, distance: Int, mask: u64) {
  for pair in 0..8 {
    low = pair / distance * 2 * distance + pair % distance
    for k in 0..words_per_line {
      moved = ((block[low][k] >> (2 * distance)) ^ block[low + distance][k]) & mask
      block[low + distance][k] ^= moved
      block[low][k] ^= moved <<% (2 * distance)
    }
  }
}
