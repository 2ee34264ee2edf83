// soldertest BOARD UNIT
//
// Puts a simulated unit behind the test wires, tests it against the board's description, and prints
// what the test found.
import cli
import io
import system
import ./board_files
import ./boards { Board, NoChips, NoConnections }
import ./diagnosis
import ./nets
import ./protocol { Wires }
import ./report
import ./simulator/chain { Chain }
import ./solder { Solder }
import ./statements { Invalid }
import ./tester
import ./units { Unit }

// Finds open and bridged solder joints through a simulated board's scan chain.
data Options {
  board: cli.File,  // the board's chips and intended connections
  unit: cli.File,   // the faults of the simulated unit, or an empty file if it has none
}

Options is cli.Cli { board as "BOARD", unit as "UNIT" }

table Exit    | code: u8 {
  passed      | 0
  faults      | 1
  bad_input   | 2
  incomplete  | 3
  wrong_chips | 4
  lost_output | 5
}

// So the tester's rules are the whole program's.
claim never uses Wires except [tester.run]

data BadInput { message: Text }

fn read_board(file: cli.File) -> Board {
  if board_files.read_quickly(file.path()) is some(board) { return board }
  bytes = read_bytes(file)
  text = as_text(file, bytes)
  boards.parse(text) catch e {
    fail match e {
      Invalid(invalid) => bad_line(file, invalid)
      NoChips(_) => BadInput { message: "{file}: the board has no chips" }
      NoConnections(_) => BadInput { message: "{file}: the board has no connections" }
    }
  }
}

fn read_unit(board: Board, file: cli.File) -> Unit {
  bytes = read_bytes(file)
  text = as_text(file, bytes)
  units.parse(board, text) catch invalid { fail bad_line(file, invalid) }
}

fn read_bytes(file: cli.File) -> List<u8> {
  io.read(file.path()) catch e { fail BadInput { message: e.unquoted() } }
}

fn as_text(file: cli.File, bytes: [u8]) -> Str {
  if bytes.utf8() is some(text) { return text }
  at = bytes.find_invalid_utf8() else panic("the bytes aren't UTF-8")
  line = bytes[..at].count(byte => byte == '\n') + 1
  fail bad_line(file, Invalid { line, message: "it isn't UTF-8 text" })
}

fn bad_line(file: cli.File, invalid: Invalid) -> BadInput {
  BadInput { message: "{file}:{invalid.line}: {invalid.message}" }
}

fn test_unit(board: Board, unit: Unit) -> (List<u8>, Exit) {
  // A unit passes only if each of its connections was seen to be sound, or has a waiver and never
  // read wrongly. A held net is never seen to be sound, so it needs a waiver.
  claim if result.1 == :passed {
    last tester.run(tested) returned results
      and identical(tested, board)
      and every id in 0..board.wiring.net_count() {
        if board.is_connection_spec(id) {
          diagnosis.deserves_pass(board, results.evidence, id)
            or diagnosis.is_excused(board, results.evidence, id)
        }
      }
  }

  // No unit passes unless at least one connection was tested.
  claim if result.1 == :passed {
    last tester.run returned results and any id in 0..board.wiring.net_count() {
      board.is_connection_spec(id) and diagnosis.deserves_pass(board, results.evidence, id)
    }
  }

  // Nothing was found on a unit that passed, so a waiver never hides a fault or a bridge.
  claim if result.1 == :passed {
    last diagnosis.diagnose returned found
      and found.bridges.is_empty_spec()
      and every finding in found.findings { finding.fault is none }
  }

  // If a unit passes with an open joint on a connection, that connection has a waiver, and the
  // report lists that very joint as waived.
  claim if result.1 == :passed {
    last diagnosis.diagnose(_, seen) returned found and every solder: Solder {
      if tester.has_answered_as(board.wiring, solder) {
        found.waives_all_opens(board, seen, solder)
      }
    }
  }

  // The line is told to stop just if the chips differ, and a fault is never taken for a mere gap.
  claim (result.1 == :wrong_chips) == (tester.run failed _)
  claim every diagnosis.diagnose(_, _) returned found {
    (result.1 == :faults) == (found.verdict() == :failed)
  }

  // The report gets the diagnosis of this test's evidence.
  claim before report.results_text(_, results, found) {
    last tester.run returned tested
      and identical(tested, results)
      and last diagnosis.diagnose(diagnosed, seen) returned made
      and identical(diagnosed, board)
      and identical(seen, results.evidence)
      and identical(made, found)
  }

  // What's reported is true of every unit that would have given the same readings.
  claim before report.results_text(_, results, found) {
    every solder: Solder {
      if tester.has_answered_as(board.wiring, solder) {
        found.is_true_of(board, results.evidence, solder)
      }
    }
  }

  results = with Wires = Chain.new(board, unit) {
    tester.run(board) catch mismatch {
      return (report.mismatch_text(board, mismatch), :wrong_chips)
    }
  }

  found = diagnosis.diagnose(board, results.evidence)
  exit: Exit = match found.verdict() {
    :passed => :passed
    :failed => :faults
    :incomplete => :incomplete
  }

  prove every solder: Solder {
    if exit == :passed and results.evidence.fits(board.wiring, solder) {
      found.waives_all_opens(board, results.evidence, solder)
    }
  } by {
    diagnosis.pass_waives_opens(board, results.evidence, solder, found)
  }

  (report.results_text(board, results, found), exit)
}

fn stop(exit: Exit, message: Str) -> u8 {
  io.report(exit.code, "soldertest: {system.unquoted_line(message)}")
}

fn main() -> u8 {
  // Once the command line has been read, the exit code is 0 only for a unit that passed.
  claim result != 0 or read_board never called or last test_unit returned (_, :passed)

  options = cli.read<Options>("soldertest") catch e { return cli.report(e) }
  board = read_board(options.board) catch e { return stop(:bad_input, e.message) }
  unit = read_unit(board, options.unit) catch e { return stop(:bad_input, e.message) }
  (text, exit) = test_unit(board, unit)
  io.write_stdout(text) catch e { return stop(:lost_output, "the report is incomplete: {e}") }
  exit.code
}
