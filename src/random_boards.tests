// Tests boards too large for worlds.tests against the faults that were really put in them. These
// have several chips that cross words, spare pins, and long codes.
import random { Rng }
import ./bits { Width }
import ./boards { Board }
import ./cells { Line }
import ./diagnosis { Verdict }
import ./findings { Findings }
import ./fixtures
import ./nets { ground, power }
import ./parts { PinKind }
import ./protocol { Difference, Frame, Wires }
import ./samples
import ./simulator/chain { Chain }
import ./sparse { Pattern }
import ./tester
import ./units { Unit }

fn random_board(edit rng: Rng) -> Board {
  var text = "passive J\n", nets: List<Text> = List.filled(rng.between(3, 40), "")
  for chip in 0..rng.between(1, 4) {
    text.add("part p{chip} 0x{chip}1 {rng.between(2, 32)}\n")
    for pin in 0..rng.between(1, 45) {
      text.add("{PinKind.all[rng.below(3)].keyword} {pin}\n")
      if rng.chance(0.9) { nets[rng.below(nets.size)].add(" U{chip}.{pin}") }
    }

    text.add("chip U{chip} p{chip}\n")
  }

  text.add("ground{nets[0]}\npower{nets[1]}\n")
  for index, pins in nets[2..] {
    passive = if pins.is_empty() or rng.chance(0.1) { " J.{index}" } else { "" }
    text.add("net N{index}{pins}{passive}\n")
  }

  fixtures.board(text)
}

// For each net, the lowest net that it really touches.
fn true_groups(board: Board, unit: Unit) -> List<Int> {
  var groups = List.filled_by(board.wiring.net_count(), net => net)
  for (a, b) in unit.bridges {
    (low, high) = (min(groups[a], groups[b]), max(groups[a], groups[b]))
    groups = groups.map(group => if group == high { low } else { group })
  }

  groups
}

data Pin { kind: PinKind, net: Size }

fn diagnose(board: Board) -> Findings { findings.diagnose(board, tester.run(board).evidence) }

test "every open is covered, every bridge in reach is found, and nothing sound is blamed" (
  seed: u64,
) {
  var rng = random.new(seed)
  board = random_board(edit rng)
  var unit = units.flawless(board)
  for _ in 0..rng.below(20) { unit.opens.push(rng.below(board.wiring.pin_count())) }
  for _ in 0..rng.below(20) {
    unit.bridges.push((rng.below(board.wiring.net_count()), rng.below(board.wiring.net_count())))
  }

  groups = true_groups(board, unit)
  if groups[power] == ground {
    with Wires = Chain.new(board, unit) { expect diagnose(board) fails :wrong_ids(_) }
    return
  }

  found = with Wires = Chain.new(board, unit) { diagnose(board) }
  for finding in found.findings {
    for pin in board.wiring.pins_on(finding.net) {
      expect not finding.faults.has(:erratic(pin))
      if unit.opens.has(pin) {
        expect finding.verdict != :passed
        expect finding.faults.any(fault => fault == :open(pin) or fault is :dead(_))
          or finding.gaps.any(gap => gap.labels.has(board.label(pin)))
      } else {
        expect not finding.faults.has(:open(pin))
      }
    }
  }

  for nets in found.bridges { expect nets.all(net => groups[net] == groups[nets[0]]) }
  sound = List
    .filled_by(board.wiring.pin_count(), pin => pin)
    .filter(pin => not unit.opens.has(pin))
    .map(pin => Pin { kind: board.wiring.kind_of(pin), net: board.wiring.net_of(pin) })
  for driver in sound.filter(pin => pin.kind != :input and groups[pin.net] != power) {
    for reader in sound.filter(pin => pin.kind != :output and pin.net != driver.net) {
      if groups[driver.net] == groups[reader.net] and groups[driver.net] != ground {
        expect found.bridges.any(nets => nets.has(driver.net) and nets.has(reader.net))
      }
    }
  }
}

test "a flawless unit has no faults, and needs no follow-up" (seed: u64) {
  var rng = random.new(seed)
  board = random_board(edit rng)
  results = fixtures.results(board, units.flawless(board))
  expect results.follow_ups == 0
  expect findings.diagnose(board, results.evidence).verdict != :failed
}

test "a flawless unit's held nets are untested or waived, and need no follow-up" (seed: u64) {
  var rng = random.new(seed)
  board = boards.parse(samples.sample(edit rng, 100).board)
  results = fixtures.results(board, units.flawless(board))
  found = findings.diagnose(board, results.evidence)
  expect results.follow_ups == 0 and found.verdict != :failed
  for net, _ in board.wiring.holds {
    expected: Verdict = if board.has_waiver(net) { :waived } else { :untested }
    expect found.findings.any(it => it.net == net and it.verdict == expected)
  }
}

// Flips the bits of `noise` in the adapter's word number `noisy_word`.
type NoisyWires { chain: Chain, noisy_word: Int, noise: u64, words: Int = 0 }

fn NoisyWires.clock_word(edit self, tms: u64, tdi: u64, cycles: Width) -> u64 {
  tdo = with Wires = edit @chain { Wires.clock(tms, tdi, cycles) }
  @words += 1
  if @words - 1 == @noisy_word { tdo ^ @noise } else { tdo }
}

NoisyWires is Wires {
  fn clock(edit self, tms: u64, tdi: u64, cycles: Width) -> u64 { @clock_word(tms, tdi, cycles) }

  fn compare(edit self, tdi: Pattern, expected: [Line], edit differences: List<Difference>) {
    protocol.compare_by_words(
      tdi,
      expected,
      edit differences,
      (tms, word, n) => @clock_word(tms, word, n),
    )
  }

  fn shift_rows(edit self, frame: Frame, count: Size, edit rows: [Line]) {
    protocol.shift_rows_by_words(
      frame,
      count,
      edit rows,
      (tms, word, n) => @clock_word(tms, word, n),
    )
  }
}

test "one wrong reading fails its net, though the follow-up sees nothing wrong" {
  nets = "net X U.A U.B\nnet Y U.C U.D\nground U.E"
  board = boards.parse("part p 0x11 2\nio A B C D E\nchip U p\n{nets}")
  pin = each(0..5)

  // Each scan of the pins is three words, with its data in the middle one. The test ends with the
  // reading at rest, a scan that starts the round, two readings, and a reset.
  var counter = NoisyWires {
    chain: Chain.new(board, units.flawless(board)),
    noisy_word: 0,
    noise: 0,
  }

  with Wires = edit counter { _ = diagnose(board) }

  noisy = NoisyWires {
    chain: Chain.new(board, units.flawless(board)),
    noisy_word: counter.words - each(12, 6, 3),
    noise: u64(1) << (2 * pin),
  }

  found = with Wires = take noisy { diagnose(board) }
  expect found.findings.any(it => it.net == board.wiring.net_of(pin) and it.verdict == :failed)
}

// The simulator panics if a pattern is unsafe.
test "whatever the noise on TDO, the patterns are safe and each net gets a verdict" (seed: u64) {
  var rng = random.new(seed)
  board = random_board(edit rng)
  noisy = NoisyWires {
    chain: Chain.new(board, units.flawless(board)),
    noisy_word: rng.below(80),
    noise: rng.next(),
  }

  found = with Wires = take noisy {
    diagnose(board) catch _ { return }
  }

  expect found.findings.count(it => board.is_connection(it.net))
    == List.filled_by(board.wiring.net_count(), net => net).count(net => board.is_connection(net))
}
