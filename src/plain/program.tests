// The plain version of the whole program, which the fast one is compared with. It keeps a record
// for each pin and net, sends every word by itself, and simulates one pattern at a time. To change
// what the program does, change this first.
import ./boards { NoChips, NoConnections }
import ./chain { Chain }
import ./diagnosis
import ./protocol { Wires }
import ./report
import ./statements { Invalid }
import ./tester
import ./units

// Returns the exit code, and the report or the complaint, for files named board and unit.
pub fn run(board_text: Str, unit_text: Str) -> (u8, Text) {
  board = boards.parse(board_text) catch e {
    return match e {
      Invalid(invalid) => (2, "board:{invalid.line}: {invalid.message}")
      NoChips(_) => (2, "board: the board has no chips")
      NoConnections(_) => (2, "board: the board has no connections")
    }
  }

  unit = units.parse(board, unit_text) catch e { return (2, "unit:{e.line}: {e.message}") }
  results = with Wires = Chain.new(board, unit) {
    tester.run(board) catch mismatch { return (4, report.mismatch_text(board, mismatch)) }
  }

  found = diagnosis.diagnose(board, results.evidence)
  code: u8 = match found.verdict() {
    :passed => 0
    :failed => 1
    :incomplete => 3
  }

  (code, report.results_text(board, results, found))
}
