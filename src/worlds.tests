// Compares the diagnosis with a plain model of what could be known. A world is one way for a small
// board to be soldered. Worlds that no safe pattern could tell apart are alike, and the diagnosis
// has to say exactly what's true in all of them.
import ./boards { Board }
import ./findings { Finding, Findings }
import ./parts { PinKind }
import ./protocol { Wires }
import ./simulator/chain { Chain }
import ./tester
import ./units

// These are in the order of the board's nets.
type Wire = ground | power | a | b | c
data PlainPin { kind: PinKind, wire: Wire }

// `blobs` has a name for the metal that each wire is part of.
data World { is_open: List<Bool>, blobs: List<Wire> }

fn all_worlds(pin_count: Int) -> List<World> {
  var layouts: List<List<Wire>> = [[:ground, :power]]
  for wire in [Wire.a, :b, :c] {
    layouts = layouts.flat_map(blobs => (Set.of(blobs).keys() + [wire]).map(blob => blobs + [blob]))
  }

  layouts.flat_map(blobs => List.filled_by(1 << pin_count, opens => World {
    is_open: List.filled_by(pin_count, pin => (opens >> pin) % 2 == 1),
    blobs,
  }))
}

// The metal that a pin touches, if its joint is sound.
fn World.blob_at(self, pins: [PlainPin], pin: Int) -> Wire? {
  if @is_open[pin] { none } else { @blobs[Int(pins[pin].wire)] }
}

fn World.reads_low(self, pins: [PlainPin], reader: Int, driver: Int?) -> Bool {
  blob = @blob_at(pins, reader) else return driver == reader
  if blob is :ground | :power { return blob == :ground }
  driver is some(pin) and @blob_at(pins, pin) == blob
}

// What each pin reads at rest, and with each driver low in turn. Since low wins, that settles what
// it would read in any other pattern.
fn World.behavior(self, pins: [PlainPin]) -> List<Bool> {
  var readings = List<Bool>()
  for reader, pin in pins {
    if pin.kind == :output { continue }
    readings.push(@reads_low(pins, reader, none))
    for driver, other in pins {
      if other.kind != :input and other.wire is :a | :b | :c {
        readings.push(@reads_low(pins, reader, driver))
      }
    }
  }

  readings
}

// Each wire also goes to a passive pin if the chain doesn't touch it, so that it still exists.
fn board_of(pins: [PlainPin]) -> Board {
  var text = "part p 0x11 2\n"
  for index, pin in pins { text.add("{pin.kind.keyword} {index}\n") }
  text.add("chip U p\npassive J\n")
  for wire in Wire.all {
    text.add(if wire is :ground | :power { "{wire.name}" } else { "net {wire.name}" })
    for index, pin in pins {
      if pin.wire == wire { text.add(" U.{index}") }
    }

    text.add(if pins.any(pin => pin.wire == wire) { "\n" } else { " J.{wire.name}\n" })
  }

  boards.parse(text) catch _ { panic("the board is valid") }
}

fn diagnose_in(board: Board, world: World) -> Findings {
  var unit = units.flawless(board)
  for pin, is_open in world.is_open {
    if is_open { unit.opens.push(pin) }
  }

  for net, blob in world.blobs { unit.bridges.push((net, Int(blob))) }
  with Wires = Chain.new(board, unit) {
    results = tester.run(board) catch _ { panic("the chips are right") }
    findings.diagnose(board, results.evidence)
  }
}

fn check_bridges(found: Findings, alike: [World]) {
  for a in 0..Wire.all.size {
    for b in 0..a {
      expect found.bridges.any(nets => nets.has(a) and nets.has(b))
        == alike.all(world => world.blobs[a] == world.blobs[b])
    }
  }
}

fn check_net(board: Board, found: Findings, finding: Finding, alike: [World]) {
  pins = board.wiring.pins_on(finding.net)
  is_dead = finding.faults.any(fault => fault is :dead(_))
  for pin in pins {
    is_surely_open = alike.all(world => world.is_open[pin])
    is_in_doubt = not is_surely_open and alike.any(world => world.is_open[pin])
    expect finding.faults.has(:open(pin)) == is_surely_open
    expect (is_dead or finding.gaps.any(gap => gap.labels.has("U.{pin}"))) == is_in_doubt
    expect not finding.faults.has(:erratic(pin))
  }

  sound_worlds = alike.filter(world => pins.all(pin => not world.is_open[pin]))
  if is_dead {
    expect finding.faults == [:dead(may_be_power: not sound_worlds.is_empty())]
    expect sound_worlds.all(world => world.blobs[finding.net] == :power)
  }

  is_bridged = found.bridges.any(nets => nets.has(finding.net))
  is_surely_sound = not pins.is_empty() and sound_worlds.size == alike.size
  expect (finding.verdict == :passed) == (is_surely_sound and not is_bridged)

  // It fails exactly when it can't be both sound and apart from the other nets.
  expect (finding.verdict == :failed) == sound_worlds.all(world => {
    world.blobs.count(blob => blob == world.blobs[finding.net]) > 1
  })
}

fn check_every_world(pins: [PlainPin]) {
  board = board_of(pins)
  var by_behavior = Map<List<Bool>, List<World>>()
  for world in all_worlds(pins.size) {
    by_behavior.get_or_insert(world.behavior(pins), []).push(world)
  }

  for _, alike in by_behavior {
    found = diagnose_in(board, alike[0])
    for world in alike[1..] { expect diagnose_in(board, world) == found }
    check_bridges(found, alike)
    expect found.findings.size == Wire.all.size
    for finding in found.findings { check_net(board, found, finding, alike) }
  }
}

// `layout` has a word for each pin, such as io:a.
fn pins_of(layout: Str) -> List<PlainPin> {
  layout.words().map(word => {
    (keyword, some(wire)) = word.cut(':') else panic("no colon")
    PlainPin {
      kind: PinKind.all.first_where(kind => kind.keyword == keyword) else panic("no such kind"),
      wire: Wire.from_name(wire) else panic("no such wire"),
    }
  })
}

test "the diagnosis says just what can be known, on some hard boards" {
  check_every_world(
    pins_of(
      each(
        "io:a io:a io:b io:b io:c io:c",
        "out:a out:a in:a out:b out:b in:b",
        "out:a io:a io:a in:b in:b out:c",
        "out:a out:a io:b io:b io:b in:c",
        "io:a in:a io:ground out:ground io:power in:b",
      )
    )
  )
}

test "the diagnosis says just what can be known, on any board of five pins" (pins: [PlainPin; 5]) {
  check_every_world(pins)
}
