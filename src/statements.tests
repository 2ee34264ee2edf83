import random
import ./boards
import ./samples
import ./units

test "a bad ending is refused on its own line, wherever it is in either file" (seed: u64) {
  var rng = random.new(seed)
  sample = samples.sample(edit rng, 8)
  message = "a line must end with LF or CR LF"
  samples.each_bad_ending(edit rng, sample.board, (text, line) => {
    expect boards.parse(text) fails Invalid { line, message }
  })

  board = boards.parse(sample.board)
  samples.each_bad_ending(edit rng, "# from the oven\r\n{sample.unit}", (text, line) => {
    expect units.parse(board, text) fails Invalid { line, message }
  })
}

// Adds a comment that has `character` to one line, and returns that line's number too.
fn with_comment(edit rng: random.Rng, text: Str, character: Str) -> (Text, Int) {
  var lines = text.lines().map(line => "{line}")
  at = rng.below(lines.size)
  lines[at].add(" #{"-".repeat(rng.below(70))}{character}{"-".repeat(rng.below(3))}")
  (lines.join("\n"), at + 1)
}

test "any line's comment is refused just if it has a control character" (seed: u64) {
  var rng = random.new(seed)
  sample = samples.sample(edit rng, 8)
  board = boards.parse(sample.board)
  for code in 0..256 {
    character = "{Char(u8(code))}"
    if character == "\n" or samples.bad_endings.has(character) { continue }
    (board_text, board_line) = with_comment(edit rng, sample.board, character)
    (unit_text, unit_line) = with_comment(edit rng, sample.unit, character)
    if code is 0..=0x1f | 0x7f..=0x9f and character != "\t" {
      message = "a comment has a control character"
      expect boards.parse(board_text) fails Invalid { line: board_line, message }
      expect units.parse(board, unit_text) fails Invalid { line: unit_line, message }
    } else {
      expect boards.parse(board_text) == board
      expect units.parse(board, unit_text) == units.parse(board, sample.unit)
    }
  }
}
