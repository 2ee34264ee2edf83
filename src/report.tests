test "an erratic pin is named" {
  board = boards.parse("part p 0x11 2\nio A B\nchip U p\nnet X U.A U.B")
  expect fault_text(board, 2, :erratic(1))
    == "erratic   U.B on X: no lasting fault fits its readings"
}
