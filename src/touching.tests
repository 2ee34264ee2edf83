test "nets that touch through others are in one group" {
  var touching = Touching.new()
  for (a, b) in [(9, 2), (7, 7), (5, 3), (4, 8), (8, 5), (3, 4)] { touching.join(a, b) }
  expect touching.groups() == [[3, 4, 5, 8], [2, 9]]
}
