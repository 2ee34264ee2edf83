fn Bits.unpacked(self) -> List<Bool> { List.filled_by(@size, at => @get(at)) }

fn packed(plain: [Bool]) -> Bits {
  var row = Bits.zeros(plain.size)
  for at, is_set in plain {
    if is_set { row.set(at) }
  }

  row
}

fn lowest_bits(value: u64, width: Width) -> List<Bool> {
  List.filled_by(width, at => (value >> at) % 2 == 1)
}

test "pushing words agrees with a plain list" (fields: List<(u64, Width)>) {
  var row = Bits.new(), plain = List<Bool>()
  for (value, width) in fields {
    row.push(value, width)
    plain.append(lowest_bits(value, width))
  }

  expect row.unpacked() == plain
  expect row == packed(plain)
}

test "a slice agrees with a plain list, at every alignment" (a: u64, b: u64, c: u64) {
  plain = lowest_bits(a, 64) + lowest_bits(b, 64) + lowest_bits(c, 64)
  row = packed(plain)
  for from in 0..=64 {
    for count in [0, 1, 63, 64, 65, 128] {
      expect row.slice(from, count) == packed(plain[from..from + count])
    }
  }
}

test "clearing a bit leaves the others" {
  var row = packed(List.filled(130, true))
  at = each(0, 63, 64, 129)
  row.clear(at)
  expect row.unpacked() == List.filled_by(130, other => other != at)
}

test "each_one visits the bits that are set" (word: u64) {
  var visited = List<Int>()
  each_one(word, at => visited.push(at))
  expect List.filled_by(64, at => visited.has(at)) == lowest_bits(word, 64)
  expect visited.size == word.count_ones()
}

test "ones yields what each_one visits" (word: u64) {
  var visited = List<Int>()
  each_one(word, at => visited.push(at))
  expect ones(word).map(at => Int(at)) == visited
}
