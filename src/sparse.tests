test "a pattern has the cells that were set, in any order" (cells: List<u8>) {
  var pattern = Pattern.new(), plain = bits.Bits.zeros(320)
  for cell in cells {
    pattern.set(cell)
    plain.set(cell)
  }

  expect List.filled_by(5, index => pattern.word(index)) == plain.words
}
