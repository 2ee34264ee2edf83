// The files in examples/, and what README.md shows of them.
import server/scenarios
import /src/main { with_tool }
import ./command { expect_same_as_plain, run_on }

const example_board: [u8] = embed "../../examples/logger.board"
const example_unit: [u8] = embed "../../examples/faulty.unit"
const held_example_board: [u8] = embed "../../examples/held.board"
const held_example_unit: [u8] = embed "../../examples/held.unit"
const readme: [u8] = embed "../../README.md"

test "the README shows what its example prints" with scenarios {
  (board, unit) = each((example_board, example_unit), (held_example_board, held_example_unit))
  with_tool(() => {
    result = run_on(board.utf8_lossy(), unit.utf8_lossy())
    shown = result.stdout.trim_end().replace("\n", "\n    ")
    expect result.exit_code == 1 and readme.contains("prints\n\n    {shown}\n\n")
  })
}

test "the README shows what a good unit prints with waivers" with scenarios {
  waiver = "waive SERIAL power"
  with_tool(() => {
    result = run_on(example_board.utf8_lossy() + waiver, "")
    shown = result.stdout.trim_end().replace("\n", "\n    ")
    expect result.exit_code == 0 and readme.contains("\n\n    {waiver}\n\n")
    expect readme.contains("prints\n\n    {shown}\n\n")
  })
}

test "the example's reports are the plain version's" with scenarios {
  with_tool(() => {
    for unit in ["", example_unit.utf8_lossy(), "fit U2 pipit"] {
      expect_same_as_plain(example_board.utf8_lossy(), unit)
    }
  })
}
