import random
import ./boards
import ./plain/boards as plain_boards
import ./plain/patterns as plain_patterns

test "nets of any size and mix get the plain version's rounds" (seed: u64) {
  var rng = random.new(seed), part = "part p 0x1 2\n", lines = "chip U p\n", linked = List<Bool>()
  for net in 0..6 {
    mix = ["io in out", "io in", "in", "out", "in out"][rng.below(5)].words().list()
    kinds = List.filled_by([1, 2, 5, 56, 57, 58, 70][rng.below(7)], _ => mix[rng.below(mix.size)])
    lines.add("net N{net}")
    for kind in kinds {
      part.add("{kind} {linked.size}\n")
      lines.add(" U.{linked.size}")
      linked.push(kinds.size > 1 and kinds.any(it => it != "in") and kinds.any(it => it != "out"))
    }

    lines.add("\n")
  }

  found = Survey.of(boards.parse(part + lines).wiring, rng.between(1, 7))
  expect found.rounds.map(round => round.drivers.map(pin => Size(pin)))
    == plain_patterns.rounds(plain_boards.parse(part + lines))
  expect List.filled_by(linked.size, pin => found.is_linked.get(level_cell(pin))) == linked
}
