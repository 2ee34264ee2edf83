import random
import ./findings
import ./samples
import ./statements { Invalid }

// The lines after these start at number 8.
const two_chips = "part wren 0x11 4\nio A\nin B\nout C\nchip U1 wren\nchip U2 wren\npassive J1 R1\n"

// The lines after these start at number 10.
const one_net = "{two_chips}net A U1.A U1.B U1.C J1.1\nground U2.C J1.2\n"

fn net_summary(board: Board, net: NetId) -> Text {
  var text = "{board.net_name(net)}: {board.wiring.pins_on(net)}"
  for label in findings.passive_labels(board, board.passive_pins_on(net)) { text.add(" {label}") }
  if board.is_spare(net) { text + " spare" } else { text }
}

test "pins are numbered along the chain, and the unconnected ones get spare nets" {
  board = parse(two_chips + "net TX U2.C J1.3 U1.B\nground U1.A\npower R1.1\nground U2.B")
  expect List.filled_by(6, pin => board.label(pin))
    == ["U1.A", "U1.B", "U1.C", "U2.A", "U2.B", "U2.C"]
  expect board.wiring.pin_nets == [ground, 2, 3, 4, ground, 2]
  expect List.filled_by(board.wiring.net_count(), net => net_summary(board, net)) == [
    "ground: [0, 4]",
    "power: [] R1.1",
    "TX: [5, 1] J1.3",
    "U1.C: [2] spare",
    "U2.A: [3] spare",
  ]
}

expect parse("# nothing\n") fails NoChips {}

// Near the end of a text, every line is left to the careful reader.
fn padded(text: Str) -> Text { "{text}\n#{"-".repeat(margin)}" }

fn expect_readers_agree(text: Str) {
  careful: Board? = parse_carefully(padded(text)) catch _ { none }
  quick: Board? = parse_quickly(padded(text)) catch _ { none }
  expect quick == careful
}

// Returns the line and the message that a description is refused with. Both readers have to agree.
fn refusal(text: Str) -> Text {
  expect_readers_agree(text)
  _ = parse(text) catch e {
    if e is Invalid(invalid) { return "{invalid.line}: {invalid.message}" }
    panic("the board has chips and connections")
  }

  "accepted"
}

test "a bad chip or net is refused on its line" {
  for (lines, expected) in [
    ("wire A U1.A", "8: a board has no statement wire"),
    ("chip U3", "8: expected: chip NAME PART"),
    ("chip U3 heron", "8: there's no part heron"),
    ("part heron 0x13 4\nchip U3 heron", "9: the part heron has no pins"),
    ("part kite 0x11 4\nin A\nchip U kite", "10: kite has the same ID as wren"),
    ("chip J1 wren", "8: J1 is already on the board"),
    ("passive U1", "8: U1 is already on the board"),
    ("chip U.3 wren", "8: the name U.3 can't have a dot"),
    ("net A", "8: expected: net NAME PIN..."),
    ("net ground U1.A", "8: ground is a rail, so leave out the word net"),
    ("net U1.A U2.A", "8: U1.A is a pin, so it can't name a net"),
    ("net J1.1 U2.A", "8: J1.1 is a pin, so it can't name a net"),
    ("net J1.1.2 U2.A", "8: J1.1.2 is a pin, so it can't name a net"),
    ("net AJ1.1 U2.A", "accepted"),
    ("net U3.3 U1.A\nchip U3 wren", "accepted"),
    ("net A U1.A\nnet A U2.A", "9: there's already a net A"),
    ("net A U1.D", "8: there's no pin U1.D"),
    ("net A J1", "8: there's no pin J1"),
    ("net A J1.", "8: there's no pin J1."),
    ("net A J1.1.2", "8: there's no pin J1.1.2"),
    ("net A J1.1.", "8: there's no pin J1.1."),
    ("net A J2.1", "8: there's no pin J2.1"),
    ("net A U1.A U1.A", "8: U1.A is already on A"),
    ("power U1.A\nnet A U1.A", "9: U1.A is already on power"),
    ("net A J1.1\nnet B J1.1", "9: J1.1 is already on A"),
  ] {
    expect refusal(two_chips + lines) == expected
  }
}

test "each pin of a hold becomes its net's holder" {
  nets = "net A U1.A U2.A\nnet B J1.1 J1.2\nhold low J1.2 U2.A\nnet C U1.C\nhold high U1.C"
  expect parse(padded(two_chips + nets)).wiring.holds == Map.of_pairs([
    (NetId(2), Hold { holder: :scanned(3), level: :low }),
    (NetId(3), Hold { holder: :passive(1), level: :low }),
    (NetId(4), Hold { holder: :scanned(2), level: :high }),
  ])

  expect_readers_agree(two_chips + nets)
}

// The last line has a mistake too, so a hold that's only checked at the end would be noticed.
test "a holder has to be a driver on an earlier net that isn't held yet" {
  for (lines, expected) in [
    ("hold", "10: expected: hold low PIN... or hold high PIN..."),
    ("hold low # U1.A", "10: expected: hold low PIN... or hold high PIN..."),
    ("hold LOW U1.A", "10: expected: hold low PIN... or hold high PIN..."),
    ("hold high U1.B", "10: U1.B can't drive, so it can't hold a net"),
    ("hold low U2.A", "10: no earlier net has U2.A"),
    ("hold low U2.C", "10: no earlier net has U2.C"),
    ("hold low J1.2", "10: no earlier net has J1.2"),
    ("hold low A", "10: no earlier net has A"),
    ("hold low U2.A\nnet B U2.A", "10: no earlier net has U2.A"),
    ("hold low J1.3\nnet B J1.3", "10: no earlier net has J1.3"),
    ("chip U3 wren\nhold low U3.A", "11: no earlier net has U3.A"),
    ("hold low U1.A U1.A", "10: A is already held"),
    ("hold low U1.C\nhold high J1.1", "11: A is already held"),
    ("hold low U1.A", "11: a board has no statement wire"),
  ] {
    expect refusal("{one_net}{lines}\nwire") == expected
    expect_readers_agree(one_net + lines)
  }
}

test "a waiver has to name a rail or an earlier net" {
  for (lines, expected) in [
    ("waive", "10: expected: waive NAME..."),
    ("waive # A", "10: expected: waive NAME..."),
    ("waive A a", "10: there's no earlier net a"),
    ("waive J1.1", "10: there's no earlier net J1.1"),
    ("waive U2.A", "10: there's no earlier net U2.A"),
    ("waive J1", "10: there's no earlier net J1"),
    ("waive B\nnet B U2.A", "10: there's no earlier net B"),
    ("waive B\nnet B U2.A\nwaive B", "10: there's no earlier net B"),
    ("waive A\nwaive A A_LONG_NAME", "11: there's no earlier net A_LONG_NAME"),
    ("waive A B\nnet A U2.A", "10: there's no earlier net B"),
    ("waive A A ground power", "11: a board has no statement wire"),
  ] {
    expect refusal("{one_net}{lines}\nwire") == expected
    expect_readers_agree(one_net + lines)
  }
}

test "just the nets that are named have waivers" {
  nets = "net A U1.A\nnet A_LONG_NAME U2.A\nnet A_LONG_NAME2 U1.B\nnet V3.3 J1.1\n"
  expect not parse(two_chips + nets).has_waivers()

  text = "waive power\n{two_chips}{nets}waive V3.3 A_LONG_NAME V3.3\nnet B U1.C\nwaive B power"
  board = parse(padded(text))
  expect board.has_waivers()
  expect List.filled_by(board.wiring.net_count(), net => net).filter(net => board.has_waiver(net))
    == [power, 3, 5, 6]

  expect_readers_agree(text)
}

test "the quick reader makes the careful one's board, or refuses with it" (seed: u64) {
  var rng = random.new(seed)
  text = samples.sample(edit rng, 20).board
  expect_readers_agree(text)
  for _ in 0..10 { expect_readers_agree(samples.spoil(edit rng, text)) }
}

test "the quick reader agrees on odd lines" {
  long = "L".repeat(each(1, 58, 59, 60, 63, 64, 70))
  for lines in [
    "net {long} U1.A U2.A J1.{long} U1.B",
    "net A U1.A{" ".repeat(long.size)}U2.A",
    "net A # U1.A",
    "net A \t \r",
    "net #A U1.A",
    "net  U1.A",
    "net power U1.A",
    "net A U1.A\nnet A U2.A",
    "net A U1.A\npower U1.A",
    "net A U1.A U1.A",
    "net A J1.1\nnet B J1.1",
    "net A J1.\u{7f}",
    "net A\u{85} U1.A",
    "net A U1.A\u{b}U2.A",
    "net A U1.A\u{0}",
    "net A U1.A\npart p 0x3 2\nio A\nnet B U2.A\nio B",
    "net A U1.A\nchip U3 wren\nnet U3.A U2.A",
    "net A U3.A\nchip U3 wren",
    "net A J1.1 U1.A\nchip U3 wren\nnet B J1.2 U1.B U3.A\nnet C U2.A J1.3",
  ] {
    expect_readers_agree(two_chips + lines)
  }
}

// Either the description is refused, or the net has each of the `pins` that's among its `words`.
fn expect_no_pin_lost(description: Str, words: [Text], pins: [Text]) {
  board = parse(description) catch _ { return }
  for pin in pins.filter(pin => words.has(pin)) {
    expect board.find_terminal(pin).map(it => board.net_name(board.net_of(it))) == words[1]
  }
}

const spaces: List<Char> = List
  .filled_by(0x10000, code => u32(code))
  .filter_map(code => Char.of(code))
  .filter(c => c.is_space())

test "a net has each pin that its line mentions, however it's spaced or placed" (seed: u64) {
  var rng = random.new(seed)
  var pins: List<Text> = ["U1.A", "U1.B.2", "U2.A", "PROCESSOR.A", "J.1", "J.2"]
  for space in spaces {
    rng.shuffle(edit pins)
    var words: List<Text> = ["net"]
    if rng.chance(0.75) { words.push(["N", "V3.3", "U1.C"][rng.below(3)]) }
    words.extend(pins[..rng.between(1, 3)])

    gap = rng.between(1, words.size - 1)
    line = "{words[..gap].join(" ")}{space}{words[gap..].join(" ")}"
    var lines: List<Text> = ["chip U1 p", "chip U2 p", "chip PROCESSOR p", "passive J", line]
    rng.shuffle(edit lines)
    expect_no_pin_lost(padded("part p 0x1 2\nio A B.2\n{lines.join("\n")}"), words, pins)
  }
}

// What may be typed in place of a space. The last three don't show, or look like one.
const slips: List<Text> = ["", ",", ".", "#", "_", "b", "0", "\u{200b}", "\u{2800}", "\u{3164}"]

test "a line is refused if the space before any chip's pin is lost or mistyped" (seed: u64) {
  var rng = random.new(seed)
  text = samples.sample(edit rng, 8).board
  (board, lines) = (parse(text), text.lines().map(line => "{line}"))
  for index, line in lines {
    words = line.words().list()
    for at, word in words {
      if word.starts_with("#") { break }
      if board.find_terminal(word) is not some(:scanned(_)) { continue }
      slip = slips[rng.below(slips.size)]
      var spoiled = copy lines
      spoiled[index] = "{words[..at].join(" ")}{slip}{words[at..].join(" ")}"
      expect refusal(spoiled.join("\n")).starts_with("{index + 1}: ")
    }
  }
}

// With so few letters, one name is often inside another.
fn short_word(edit rng: random.Rng, letters: [Str], most: Int) -> Text {
  List.filled_by(rng.between(1, most), _ => letters[rng.below(letters.size)]).join("")
}

test "a net's name is refused just if it has any chip's pin in it" (seed: u64) {
  var rng = random.new(seed)
  letters = ["U", "é", "LONG_NAME", "."]
  chips = Set.of(List.filled_by(3, _ => short_word(edit rng, letters[..3], 2))).keys()
  var declarations = List<Text>(), labels = List<Text>()
  for place, chip in chips {
    pins = Set.of(List.filled_by(3, _ => short_word(edit rng, letters, 3))).keys()
    declarations.push("part p{place} 0x{place}3 2\nio {pins.join(" ")}\nchip {chip} p{place}\n")
    labels.append(pins.map(pin => "{chip}.{pin}"))
  }

  for _ in 0..30 {
    (name, early) = (short_word(edit rng, letters, 10), rng.below(chips.size + 1))
    head = two_chips + declarations[..early].join("")
    answer = refusal("{head}net {name} U1.A\n{declarations[early..].join("")}")
    has_pin = labels.any(label => name.contains(label))
    expect answer.starts_with(if has_pin { "{head.count("\n") + 1}: " } else { "accepted" })
  }
}

test "a rail is a connection if it has a pin of any sort" {
  board = parse(two_chips + each("net A J1.1\nground J1.2", "power J1.1 U1.A\nground U1.B"))
  expect board.is_connection(ground)
  expect board.is_connection(power) == not board.wiring.pins_on(power).is_empty()
}
