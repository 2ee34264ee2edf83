import random
import system { FakeDisk }
import ./samples

with Fs, Disk, FileInfo, FileControl = FakeDisk.new()

test "a file read in windows gives the board that its text does" (seed: u64) {
  var rng = random.new(seed)
  text = samples.sample(edit rng, 20).board
  for version in [text, samples.spoil(edit rng, text)] {
    io.save("board", version)
    expected: Board? = boards.parse(version) catch _ { none }
    expect read_quickly("board", [1, 200, 100_000][rng.below(3)]) == expected
  }
}

test "a file that's missing, or isn't UTF-8 even in a comment, is left to the caller" {
  expect read_quickly("board") is none
  io.save("board", concat(["part p 0x1 2\nio A\nchip U p\n# ", [0xff]]))
  expect read_quickly("board", each(8, 100)) is none
}
