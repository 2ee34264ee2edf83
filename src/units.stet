// One board as it was really assembled. Only the simulator sees this, and never the tester.
import ./boards { Board }
import ./nets { NetId, PinId, Terminal, ground, power }
import ./parts { Catalog, Part }
import ./statements { Statement, each_statement }

pub data Unit {
  fitted: List<Frozen<Part>?>,  // for each place in the chain, starting nearest TDO
  opens: List<PinId> = [],
  passive_opens: Set<Size> = Set(),  // by their labels
  bridges: List<(NetId, NetId)> = [],
}

pub fn flawless(board: Board) -> Unit { Unit { fitted: board.chips.map(chip => some(chip.part)) } }

pub fn parse(board: Board, text: Str) -> Unit {
  var unit = flawless(board), catalog = board.catalog
  each_statement(text, statement => {
    if not catalog.read(statement) { unit.read(board, catalog, statement) }
  })

  unit
}

fn Unit.read(edit self, board: Board, catalog: Catalog, statement: Statement) {
  match statement.keyword {
    "open" => {
      if statement.operands.is_empty() { fail statement.invalid("expected: open PIN...") }
      for label in statement.operands {
        match find_terminal(board, label, statement) {
          :scanned(pin) => @opens.push(pin)
          :passive(index) => _ = @passive_opens.add(index)
        }
      }
    }
    "bridge" => {
      [a, b] = statement.operands else fail statement.invalid("expected: bridge PIN PIN")
      @bridges.push((find_net(board, a, statement), find_net(board, b, statement)))
    }
    "fit" => {
      [chip, part] = statement.operands else fail statement.invalid("expected: fit CHIP PART")
      @fitted[find_chip(board, chip, statement)] = catalog.find(part, statement)
    }
    "missing" => {
      [chip] = statement.operands else fail statement.invalid("expected: missing CHIP")
      @fitted[find_chip(board, chip, statement)] = none
    }
    "extra" => {
      [part] = statement.operands else fail statement.invalid("expected: extra PART")
      @fitted.push(catalog.find(part, statement))
    }
    else => fail statement.invalid("a unit has no statement {statement.keyword}")
  }
}

fn find_terminal(board: Board, label: Str, statement: Statement) -> Terminal {
  board.find_terminal(label) else fail statement.invalid("there's no pin {label}")
}

fn find_net(board: Board, label: Str, statement: Statement) -> NetId {
  match label {
    "ground" => ground
    "power" => power
    else => board.net_of(find_terminal(board, label, statement))
  }
}

fn find_chip(board: Board, name: Str, statement: Statement) -> Size {
  board.find_chip(name) else fail statement.invalid("there's no chip {name}")
}
