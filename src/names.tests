// These differ only near their ends, and are on both sides of the size that fits in a key.
fn name_for(n: u8) -> Text { "abcdefghijklmnopqrstuvw"[..n % 24] + "{n / 24}" }

test "a table agrees with a plain list" (numbers: List<u8>) {
  var table_of_names = NameTable.new(), plain = List<Text>()
  for n in numbers {
    expect table_of_names.add(name_for(n)) == not plain.has(name_for(n))
    plain.push_unique(name_for(n))
  }

  expect List.filled_by(table_of_names.size(), index => table_of_names.list.text(index)) == plain
  for n in 0..256 {
    expect table_of_names.find(name_for(u8(n))) == plain.find(name_for(u8(n)))
  }
}

test "no name is empty" {
  var names = NameTable.new()
  _ = names.add("a_name_that_is_long")
  expect not names.has("")
}

fn list_of(numbers: [u8]) -> NameList {
  var names = NameList.new()
  for n in numbers { names.push(name_for(n)) }
  names
}

test "lists can be cut, joined and searched for repeats" (a: List<u8>, b: List<u8>, cut: u8) {
  (kept, skipped) = (min(a.size, cut % 16), min(b.size, cut / 16))
  var names = list_of(a)
  names.truncate(kept)
  names.extend(list_of(b), skipped, b.size)

  numbers = a[..kept] + b[skipped..]
  expect names == list_of(numbers)
  expect names.has_repeat() == (Set.of(numbers).size < numbers.size)
}

test "a list and a table find the same names, even after a table is cleared" (
  a: List<u8>,
  b: List<u8>,
) {
  var known = NameTable.new(), wanted = NameTable.new()
  for n in a { _ = known.add(name_for(n)) }

  for numbers in [a, b] {
    wanted.clear()
    for n in numbers { _ = wanted.add(name_for(n)) }
    expected = Set.of(numbers).keys().map(n => Set.of(a).keys().find(n).map(at => u32(at)))
    expect known.find_all(wanted) == expected and known.list.find_all(wanted) == expected
  }
}
