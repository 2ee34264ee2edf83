import ./boards { Board }
import ./fixtures
import ./survey { Survey }

fn bus_board() -> Board {
  description = """
    part wren 0x11 4
      io A B
      in C
      out D E
    chip U1 wren
    chip U2 wren
    net BUS U1.A U1.D U2.D U2.E
    net PAIR U1.B U2.B
    net INPUTS U1.C U2.C
    ground U1.E
    """
  fixtures.board(description)
}

test "every output has a turn, a spare pin is driven, and a rail isn't" {
  board = bus_board()
  expect Survey.of(board.wiring).rounds
      .map(round => round.drivers.map(pin => board.label(pin)).join(" "))
    == ["U1.D U1.B U2.A", "U2.D", "U2.E"]
}

// Has a character for each pin, which is a dash if its driver is off.
fn drawn(line: Line) -> Text {
  List.filled_by(10, pin => ["-", "?", "0", "1"][Int((line[0] >> (2 * pin)) % 4)]).join("")
}

test "a round counts, and then sends the complements" {
  wiring = bus_board().wiring
  var round = Counting.new(wiring), rows = [blank; 3]
  round.start_round(wiring, Survey.of(wiring).rounds[0])
  round.write_rows(wiring, Batch { first: 0, count: 2 }, edit rows)
  expect rows.map(line => drawn(line)) == ["-1-0-0----", "-0-0-1----", "----------"]
  round.write_rows(wiring, Batch { first: 2, count: 2 }, edit rows)
  expect rows.map(line => drawn(line)) == ["-0-1-1----", "-1-1-0----", "----------"]
}

test "neither silence nor a bridge of two codes looks like a code" {
  codes = Codes.new(each(1, 2, 3, 16, 17, 40))
  expect codes.sender_of(0) is none
  for a in 0..codes.count {
    expect codes.sender_of(codes.sent_by(a)) == a
    for b in 0..a {
      expect codes.sender_of(codes.sent_by(a) | codes.sent_by(b)) is none
    }
  }
}

test "patterns grow with the logarithm of the drivers" {
  expect [1, 2, 3, 1024, 1025].map(count => Codes.new(count).pattern_count()) == [2, 2, 4, 20, 22]
}

test "a round of over 30 patterns is sent as its codes, and then their complements" {
  expect Codes.new(1 << 15).batches() == [Batch { first: 0, count: 30 }]
  expect Codes.new((1 << 15) + 1).batches()
    == [Batch { first: 0, count: 16 }, Batch { first: 16, count: 16 }]
}

test "the errors of two batches are merged by pin" {
  wiring = bus_board().wiring
  var round = Counting.new(wiring)
  round.start_round(wiring, Survey.of(wiring).rounds[0])

  // Pins 0 and 8 should read 0b00_11, and nothing drives pin 2.
  first = [Error { pin: 0, patterns: 0b01 }, Error { pin: 2, patterns: 0b10 }]
  second = [Error { pin: 2, patterns: 0b01 }, Error { pin: 8, patterns: 0b10 }]
  expect round.misreadings(wiring, first, second) == [
    Misreading { pin: 0, lows: 0b00_10 },
    Misreading { pin: 2, lows: 0b01_10 },
    Misreading { pin: 8, lows: 0b10_11 },
  ]
}
