// The steps that set up a test, for inputs that are known to be valid.
import ./boards { Board }
import ./protocol { Wires }
import ./simulator/chain { Chain }
import ./tester { Results }
import ./units { Unit }

pub fn board(description: Str) -> Board {
  boards.parse(description) catch _ { panic("the board is valid") }
}

// Adds the connection that every board needs, and leaves all the chips' pins spare.
pub fn unwired_board(chips: Str) -> Board { board("{chips}\npassive J\nground J.1") }

pub fn unit(described: Board, faults: Str) -> Unit {
  units.parse(described, faults) catch _ { panic("the unit is valid") }
}

// Tests a unit that has the right chips.
pub fn results(described: Board, built: Unit) -> Results {
  with Wires = Chain.new(described, built) {
    tester.run(described) catch _ { panic("the chips are right") }
  }
}
