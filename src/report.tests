import ./cells { Cells }
import ./survey { Survey }

test "an erratic pin is named" {
  board = boards.parse("part p 0x11 2\nio A B\nchip U p\nnet X U.A U.B")

  // U.B reads low at rest.
  var resting = Cells.zeros(2), out = List<u8>()
  resting.set(0)
  seen = Evidence.new(board.wiring, Survey.of(board.wiring).is_linked, resting)
  finding = Finding { net: 2, verdict: :failed, fault: :erratic, obstacle: none, stuck_at: none }
  write_fault(board, seen, finding, :erratic, edit out)
  expect out == "erratic   U.B on X: no lasting fault fits its readings\n"
}
