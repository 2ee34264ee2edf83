import random
import system { FakeDisk }
import ./samples

with Fs, Disk, FileInfo, FileControl = FakeDisk.new()

test "a file read in windows gives the board that its text does" (seed: u64) {
  var rng = random.new(seed)
  text = samples.sample(edit rng, 20).board
  for version in [text, samples.spoil(edit rng, text)] {
    io.save("board", version)
    expected: Board? = boards.parse(version) catch _ { none }
    expect read_quickly("board", min([7, 200, 1000][rng.below(3)], version.size - 1)) == expected
  }
}

test "a window may end anywhere, even in a line that's longer than several" {
  gap = " ".repeat(600)
  ending = each("", "\n")
  text = "\u{feff}part p 0x1 2\nio A B é\nchip U p\nnet X U.A{gap}U.é\n\nnet Y U.B{ending}"
  io.save("board", text)
  for size in 1..50 { expect read_quickly("board", size) == boards.parse(text) }
}

test "a file with a bad ending anywhere is left to the caller" {
  var rng = random.new(each(0..6))
  nets = "net X U.A J.1 # data\r\nnet Y U.B\r\n#{"-".repeat(80)}\nnet Z U.C"
  text = "part p 0x1 2 # head\nio A B C\nchip U p\npassive J\n{nets}{each("", " # last")}"
  window_size = each(7, 150)
  io.save("board", text)
  expect read_quickly("board", window_size) == boards.parse(text)

  io.save("board", text + "\r")
  expect read_quickly("board", window_size) is none
  samples.each_bad_ending(edit rng, text, (spoiled, _) => {
    io.save("board", spoiled)
    expect read_quickly("board", window_size) is none
  })
}

test "a net on the first line isn't skipped" {
  io.save("board", "{each("", "\u{feff}")}net X U.A\npart p 0x1 2\nio A\nchip U p\n")
  expect read_quickly("board", 20) is none
}

test "a file that's missing, or isn't UTF-8 even in a comment, is left to the caller" {
  expect read_quickly("board") is none
  io.save("board", concat(["part p 0x1 2\nio A\nchip U p\n# ", [0xff]]))
  expect read_quickly("board", each(8, 20)) is none
}
