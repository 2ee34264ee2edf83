// Compares the diagnosis with a plain model of what could be known. A world is one way for a small
// board to be soldered. Worlds that no safe pattern could tell apart are alike, and the diagnosis
// has to say exactly what's true in all of them.
import random
import ./boards { Board }
import ./findings { Finding, Findings }
import ./fixtures
import ./nets { Level }
import ./parts { PinKind }
import ./units

// These are in the order of the board's nets.
type Wire = ground | power | a | b | c

// A passive pin is an output that holds its wire. Any come after the chain's pins.
data PlainPin { kind: PinKind, wire: Wire, holds: Level? = none, is_passive: Bool = false }

fn label_of(pins: [PlainPin], pin: Int) -> Text {
  "{if pins[pin].is_passive { "J" } else { "U" }}.{pin}"
}

fn is_held(pins: [PlainPin], wire: Wire) -> Bool {
  pins.any(pin => pin.wire == wire and pin.holds is not none)
}

// `blobs` has a name for the metal that each wire is part of.
data World { is_open: List<Bool>, blobs: List<Wire> }

fn all_worlds(pin_count: Int) -> List<World> {
  var layouts: List<List<Wire>> = [[:ground, :power]]
  for wire in [Wire.a, :b, :c] {
    layouts = layouts.flat_map(blobs => (Set.of(blobs).keys() + [wire]).map(blob => blobs + [blob]))
  }

  layouts.flat_map(blobs => List.filled_by(1 << pin_count, opens => World {
    is_open: List.filled_by(pin_count, pin => (opens >> pin) % 2 == 1),
    blobs,
  }))
}

// The metal that a pin touches, if its joint is sound.
fn World.blob_at(self, pins: [PlainPin], pin: Int) -> Wire? {
  if @is_open[pin] { none } else { @blobs[Int(pins[pin].wire)] }
}

fn World.reads_low(self, pins: [PlainPin], reader: Int, driver: Int?) -> Bool {
  blob = @blob_at(pins, reader) else return driver == reader or pins[reader].holds == :low
  if blob is :ground | :power { return blob == :ground }
  for index, pin in pins {
    if (driver == index or pin.holds == :low) and @blob_at(pins, index) == blob { return true }
  }

  false
}

// What each pin reads at rest, and with each driver low in turn. Since low wins, that settles what
// it would read in any other pattern.
fn World.behavior(self, pins: [PlainPin]) -> List<Bool> {
  var readings = List<Bool>()
  for reader, pin in pins {
    if pin.kind == :output { continue }
    readings.push(@reads_low(pins, reader, none))
    for driver, other in pins {
      if other.kind != :input and other.wire is :a | :b | :c and not is_held(pins, other.wire) {
        readings.push(@reads_low(pins, reader, driver))
      }
    }
  }

  readings
}

// Each wire also goes to a passive pin if the chain doesn't touch it, so that it still exists.
fn board_of(pins: [PlainPin]) -> Board {
  var text = "part p 0x11 2\n"
  for index, pin in pins {
    if not pin.is_passive { text.add("{pin.kind.keyword} {index}\n") }
  }

  text.add("chip U p\npassive J\n")
  for wire in Wire.all {
    text.add(if wire is :ground | :power { "{wire.name}" } else { "net {wire.name}" })
    for index, pin in pins {
      if pin.wire == wire { text.add(" {label_of(pins, index)}") }
    }

    text.add(if pins.any(pin => pin.wire == wire) { "\n" } else { " J.{wire.name}\n" })
  }

  for index, pin in pins {
    if pin.holds is some(level) { text.add("hold {level.name} {label_of(pins, index)}\n") }
  }

  fixtures.board(text)
}

fn diagnose_in(board: Board, world: World) -> Findings {
  var unit = units.flawless(board)
  for pin, is_open in world.is_open {
    if not is_open { continue }
    if pin < board.wiring.pin_count() {
      unit.opens.push(pin)
    } else if board.find_terminal("J.{pin}") is some(:passive(label)) {
      _ = unit.passive_opens.add(label)
    }
  }

  for net, blob in world.blobs { unit.bridges.push((net, Int(blob))) }
  findings.diagnose(board, fixtures.results(board, unit).evidence)
}

fn check_bridges(found: Findings, alike: [World]) {
  // A line always lists every net that's held low, even when the readings have cleared them all.
  grounded = found.pulled_low.filter(net => alike.all(world => world.blobs[net] == :ground))
  for a in 0..Wire.all.size {
    for b in 0..a {
      share_ground = grounded.has(a) and (b == Int(Wire.ground) or grounded.has(b))
      expect (share_ground or found.bridges.any(nets => nets.has(a) and nets.has(b)))
        == alike.all(world => world.blobs[a] == world.blobs[b])
    }
  }

  for net in found.pulled_low {
    expect alike.all(world => found.low_sources.any(it => world.blobs[it] == world.blobs[net]))
  }
}

fn check_net(all: [PlainPin], found: Findings, finding: Finding, alike: [World]) {
  wire = Wire.all[finding.net]
  pins = List.filled_by(all.size, pin => pin).filter(pin => all[pin].wire == wire)
  is_dead = finding.faults.any(fault => fault is :dead(_))
  for pin in pins {
    is_surely_open = alike.all(world => world.is_open[pin])
    is_in_doubt = not is_surely_open and alike.any(world => world.is_open[pin])
    expect finding.faults.has(if all[pin].is_passive { :open_passive_holder } else { :open(pin) })
      == is_surely_open
    expect (is_dead or finding.gaps.any(gap => gap.labels.has(label_of(all, pin)))) == is_in_doubt
    expect not finding.faults.has(:erratic(pin))
  }

  sound_worlds = alike.filter(world => pins.all(pin => not world.is_open[pin]))
  if is_dead {
    expect finding.faults == [:dead(may_be_power: not sound_worlds.is_empty())]
    expect sound_worlds.all(world => world.blobs[finding.net] == :power)
  }

  is_bridged = found.bridges.any(nets => nets.has(finding.net))
    or (found.pulled_low + found.low_sources).has(finding.net)
  is_surely_sound = not pins.is_empty() and sound_worlds.size == alike.size
  expect (finding.verdict == :passed)
    == (is_surely_sound and not is_bridged and not is_held(all, wire))

  // It fails exactly when it can't be both sound and apart from the other nets, or when it may be
  // what keeps another net low.
  is_surely_faulty = sound_worlds.all(world => {
    world.blobs.count(blob => blob == world.blobs[finding.net]) > 1
  })

  expect (finding.verdict == :failed) == (is_surely_faulty or found.low_sources.has(finding.net))
}

fn check_every_world(pins: [PlainPin]) {
  board = board_of(pins)
  var by_behavior = Map<List<Bool>, List<World>>()
  for world in all_worlds(pins.size) {
    by_behavior.get_or_insert(world.behavior(pins), []).push(world)
  }

  flawless = World { is_open: List.filled(pins.size, false), blobs: Wire.all }
  for _, alike in by_behavior {
    found = diagnose_in(board, alike[0])
    for world in alike[1..] { expect diagnose_in(board, world) == found }
    check_bridges(found, alike)
    if alike.has(flawless) { expect found.verdict != :failed }
    expect found.findings.size == Wire.all.size
    for finding in found.findings { check_net(pins, found, finding, alike) }
  }
}

// `layout` has a word for each pin, such as io:a, io:a:low or passive:a:high.
fn pins_of(layout: Str) -> List<PlainPin> {
  layout.words().map(word => {
    fields = word.split(':').list()
    is_passive = fields[0] == "passive"
    keyword = if is_passive { "out" } else { fields[0] }
    PlainPin {
      kind: PinKind.all.first_where(kind => kind.keyword == keyword) else panic("no such kind"),
      wire: Wire.from_name(fields[1]) else panic("no such wire"),
      holds: fields.get(2).map(name => Level.from_name(name) else panic("no such level")),
      is_passive,
    }
  })
}

test "the diagnosis says just what can be known, on some hard boards" {
  check_every_world(
    pins_of(
      each(
        "io:a io:a io:b io:b io:c io:c",
        "out:a out:a in:a out:b out:b in:b",
        "out:a io:a io:a in:b in:b out:c",
        "out:a out:a io:b io:b io:b in:c",
        "io:a in:a io:ground out:ground io:power in:b",
      )
    )
  )
}

test "the diagnosis says just what can be known, on any board of five pins" (
  pins: [(PinKind, Wire); 5],
) {
  check_every_world(pins.map(((kind, wire)) => PlainPin { kind, wire }))
}

test "the diagnosis says just what can be known, on some hard boards with holds" {
  check_every_world(
    pins_of(
      each(
        "io:a:low in:a io:a io:b io:b out:c",
        "out:a:low in:a out:a io:b:high in:b io:c",
        "in:a io:a out:b in:b in:ground passive:a:low",
        "io:a:low in:b out:c out:c io:c passive:b:high",
        "out:a:low in:a in:a out:b out:c in:power",
      )
    )
  )
}

test "the diagnosis says just what can be known, on any small board with holds" (seed: u64) {
  var rng = random.new(seed), pins = List<PlainPin>()
  chain_size = rng.between(3, 5)
  while pins.size < 5 {
    is_passive = pins.size >= chain_size
    kind: PinKind = if is_passive { :output } else { PinKind.all[rng.below(3)] }
    wire = Wire.all[if rng.chance(0.1) { rng.below(2) } else { rng.between(2, 4) }]
    can_hold = kind != :input and wire is :a | :b | :c and not is_held(pins, wire)
    if can_hold and (is_passive or rng.chance(0.4)) {
      pins.push(PlainPin { kind, wire, holds: Level.all[rng.below(2)], is_passive })
    } else if is_passive {
      break
    } else {
      pins.push(PlainPin { kind, wire })
    }
  }

  check_every_world(pins)
}
