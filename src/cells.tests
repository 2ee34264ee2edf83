test "cells agree with a row of bits, across words and lines" (marked: List<u16>) {
  pin_count = 600
  var row = Bits.zeros(2 * pin_count), all = Cells.zeros(pin_count)
  for n in marked {
    row.set(n % row.size)
    all.set(n % row.size)
  }

  expect all == Cells.of(row) and all.to_bits(row.size) == row
  var visited = List<Int>()
  for index, line in all.lines { each_pin(index, line, pin => visited.push(pin)) }
  expect visited == Set.of(marked.map(n => Int(n) % row.size)).keys().sorted().map(cell => cell / 2)

  var yielded = List<Int>()
  for index, line in all.lines {
    for pin in pins_in(index, line) { yielded.push(pin) }
  }

  expect yielded == List.filled_by(pin_count, pin => pin).filter(pin => row.get(2 * pin))

  for n in marked { all.clear(n % row.size) }
  expect all.lines.all(line => is_blank(line))
}
