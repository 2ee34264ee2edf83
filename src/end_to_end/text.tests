// Line endings, comments and encodings, in both files.
import random
import server/scenarios { CommandResult, run_command, write_file }
import /src/main { with_tool }
import /src/samples
import ./command { expect_result, refused, reported }
import ./descriptions { one_net, small_board, unwired_board }

fn bad_ending(place: Str) -> CommandResult { refused("{place}: a line must end with LF or CR LF") }

test "LF and CR LF may be mixed, and a comment may hold any other text" with scenarios {
  with_tool(() => {
    for comment in ["10\u{a0}kΩ", samples.odd_comment] {
      board = "{unwired_board}net X U1.A U2.A\r\nnet Y U1.B U2.B # {comment}\r\n"
      expect_result(board, "# from the oven\r\nopen U1.B", reported(1, [
        "chain     2 chips, as described",
        "patterns  2 counting, 1 to follow up",
        "open      one or more of U1.B U2.B on Y",
        "FAIL: 2 connections, 1 passed, 1 failed, 0 untested",
      ]))
    }
  })
}

test "a comment doesn't hide the next statement" with scenarios {
  net = unwired_board + "net X U1.A U2.A"
  with_tool(() => {
    for ending in samples.bad_endings {
      expect_result("{net} # data{ending}net Y U1.B U2.B\n", "open U1.B\n", bad_ending("board:5"))
      expect_result(
        "{net}\nnet Y U1.B U2.B\n",
        "\r\n# from the oven{ending}open U1.B\n",
        bad_ending("unit:2"),
      )
    }
  })
}

test "a bad ending is refused at a file's very end" with scenarios {
  board = unwired_board + "net X U1.A U2.A\nnet Y U1.B U2.B"
  with_tool(() => {
    for ending in samples.bad_endings {
      expect_result(board + ending, "", bad_ending("board:6"))
      expect_result(board, ending, bad_ending("unit:1"))
    }
  })
}

test "a bad ending comes after an earlier line's mistake, and before any other" with scenarios {
  with_tool(() => {
    expect_result("wire\n\r", "", refused("board:1: a board has no statement wire"))
    for line in ["wire \r ", "part \u{1b} \u{a0} # \r\r\nwire", "\r"] {
      expect_result(line, "", bad_ending("board:1"))
      expect_result(unwired_board + line, "\r", bad_ending("board:5"))
      expect_result(small_board, line, bad_ending("unit:1"))
    }
  })
}

test "a terminal's control codes can't make a comment look like a statement" with scenarios {
  message = "a comment has a control character"
  with_tool(() => {
    board = one_net + "# note\u{1b}Enet Y U1.B U2.B\n"
    expect_result(board, "open U1.B\n", refused("board:7: {message}"))
    expect_result(one_net, "# note\u{1b}Eopen U1.A\n", refused("unit:1: {message}"))
    expect_result(one_net + "# \u{1b} \r \n", "", bad_ending("board:7"))
    expect_result(one_net, "open \u{1b} # note", refused("unit:1: a word has a control character"))
    expect_result(one_net, "open\u{a0} \u{1b}", refused("unit:1: a space isn't ASCII"))
  })
}

test "a comment that was saved as Latin-1 is refused on its line" with scenarios {
  with_tool(() => {
    write_file("board", concat([one_net, "# 10 ", [0xb5], "F\n"]))
    write_file("unit", "")
    expect run_command("board unit") == refused("board:7: it isn't UTF-8 text")
  })
}

// A stray byte, two cut-off characters, an overlong one, a surrogate and one beyond U+10FFFF.
const not_utf8: List<List<u8>> = [
  [0xb5],
  [0xc2],
  [0xe2, 0x80],
  [0xc0, 0x8a],
  [0xed, 0xa0, 0x80],
  [0xf4, 0x90, 0x80, 0x80],
]

test "either file's first line that isn't UTF-8 comes before any other mistake" (seed: u64)
    with scenarios {
  var rng = random.new(seed)
  sample = samples.sample(edit rng, 8)
  with_tool(() => {
    for (file, text) in [("board", sample.board), ("unit", sample.unit)] {
      var lines = samples.spoil(edit rng, text).split('\n').map(line => copy line.bytes)
      first = rng.below(lines.size)
      for at in [first, rng.between(first, lines.size - 1)] {
        bad = not_utf8[rng.below(not_utf8.size)]
        lines[at] = if rng.chance(0.5) {
          concat([lines[at], "x", bad])
        } else {
          concat([bad, "x", lines[at]])
        }
      }

      write_file("board", sample.board)
      write_file(file, lines.join("\n"))
      expect run_command("board unit") == refused("{file}:{first + 1}: it isn't UTF-8 text")
    }
  })
}
