// Compares the command with its plain version, on generated files.
import random
import server/scenarios
import /src/main { with_tool }
import /src/samples
import ./command { expect_same_as_plain }

test "random boards get the plain version's reports" (seed: u64) with scenarios {
  var rng = random.new(seed)
  sample = samples.sample(edit rng, [4, 32, 300][rng.below(3)])
  with_tool(() => expect_same_as_plain(sample.board, sample.unit))
}

test "a mistake gets the plain version's complaint" (seed: u64) with scenarios {
  var rng = random.new(seed)
  sample = samples.sample(edit rng, 12)
  with_tool(() => {
    for _ in 0..4 {
      expect_same_as_plain(samples.spoil(edit rng, sample.board), "")
    }

    expect_same_as_plain(sample.board, samples.spoil(edit rng, sample.unit))
  })
}

// Over 32,768 drivers take two batches, and a description this long is read in windows.
test "a large board gets the plain version's report" with scenarios {
  set_time_limit(120s)
  var rng = random.new(1), board = "part p 0x1 4\n", unit = ""
  for pin in 0..1000 {
    board.add("{["io", "io", "io", "io", "in", "out"][rng.below(6)]} {pin}\n")
  }

  for chip in 0..52 { board.add("chip U{chip} p\n") }

  var labels = List.filled_by(52_000, pin => "U{pin / 1000}.{pin % 1000}")
  rng.shuffle(edit labels)
  for net, pins in labels[..15_000].chunks(3).list() { board.add("net N{net} {pins.join(" ")}\n") }
  for _ in 0..10 {
    unit.add("open {labels[rng.below(15_000)]}\n")
    unit.add("bridge {labels[rng.below(15_000)]} {labels[rng.below(labels.size)]}\n")
  }

  expect board.size > 128 * 1024
  with_tool(() => expect_same_as_plain(board, unit))
}
