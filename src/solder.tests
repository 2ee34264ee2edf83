// The claims about faults say nothing of a unit whose readings no Solder gives. So this checks that
// the simulator's are those of the Solder that has its faults.
import random { Rng }
import ./boards { Board }
import ./patterns { idle_pattern }
import ./protocol { Wires, enable_cell, level_cell }
import ./samples
import ./scan
import ./simulator/chain { Chain }
import ./survey { Survey }
import ./units { Unit }

fn solder_of(board: Board, unit: Unit) -> Solder {
  var metals = List.filled_by(board.wiring.net_count(), net => net)
  for (a, b) in unit.bridges {
    (kept, merged) = (metals[a], metals[b])
    metals = metals.map(metal => if metal == merged { kept } else { metal })
  }

  cut_off = board.passive_pins.filter(pin => {
    unit.passive_opens.has(pin.label)
      and board.wiring.hold_on(pin.net)?.holder == :passive(pin.label)
  })

  Solder { opens: unit.opens, metals, cut_off: cut_off.map(pin => pin.net) }
}

fn any_unit(edit rng: Rng, board: Board) -> Unit {
  var unit = units.flawless(board)
  for _ in 0..rng.below(6) { unit.opens.push(rng.below(board.wiring.pin_count())) }
  for _ in 0..rng.below(6) {
    unit.bridges.push((rng.below(board.wiring.net_count()), rng.below(board.wiring.net_count())))
  }

  for pin in board.passive_pins {
    if rng.chance(0.3) { _ = unit.passive_opens.add(pin.label) }
  }

  unit
}

fn any_pattern(edit rng: Rng, wiring: Wiring, drivers: [u32]) -> Line {
  var pattern = Cells.zeros(wiring.pin_count())
  for pin in drivers {
    pattern.set(enable_cell(pin))
    if rng.chance(0.5) { pattern.set(level_cell(pin)) }
  }

  pattern.lines[0]
}

test "the simulator reads as the model of its faults does" (seed: u64) {
  var rng = random.new(seed)
  board = boards.parse(samples.sample(edit rng, 6).board)
  (wiring, unit) = (board.wiring, any_unit(edit rng, board))
  solder = solder_of(board, unit)
  if solder.metals[ground] == solder.metals[power] { return }  // It has no power, so it stops.

  idle = idle_pattern(wiring)
  with Wires = Chain.new(board, unit) {
    scan.reset()
    scan.load(board, :preload)
    _ = scan.pins(wiring.pin_count(), idle)
    scan.load(board, :drive)
    resting = scan.pins(wiring.pin_count(), idle)
    claim solder.gives_resting(wiring, resting)

    for round in Survey.of(wiring).rounds {
      var patterns =
        List.filled_by(3, _ => any_pattern(edit rng, wiring, round.drivers)) + [cells.blank]
      idle.add_to_rows(4, edit patterns)
      var rows = copy patterns
      _ = scan.batch(wiring.pin_count(), rows.size, edit rows)
      claim solder.gives_rows(wiring, rows.size, patterns, rows)

      var changes = scan.Changes.new()
      for driver in round.drivers {
        scan.changed_pins(wiring.pin_count(), idle, driver, resting, edit changes)
        scan.changed_pins(wiring.pin_count(), idle, none, resting, edit changes)
        claim solder.gives_changes(wiring, driver, changes.pins)
      }
    }
  }
}

test "the model tells an open joint from a sound one" {
  wiring = boards.parse("part p 0x1 2\nio A B\nchip U p\nnet X U.A U.B").wiring
  (sound, open) = (Solder { opens: [], metals: [] }, Solder { opens: [1], metals: [] })
  claim sound.gives_changes(wiring, 0, [0, 1]) and not sound.gives_changes(wiring, 0, [0])
  claim open.gives_changes(wiring, 0, [0]) and not open.gives_changes(wiring, 0, [0, 1])
}
