// The kinds of chip, as the `part`, `io`, `in` and `out` statements describe them.
import ./bits { Bits }
import ./names { NameTable }
import ./statements { Statement }

pub table PinKind | keyword: Str | can_drive: Bool | can_read: Bool {
  two_way         | "io"         | true            | true
  input           | "in"         | false           | true
  output          | "out"        | true            | false
}

pub const id_size = 32
pub const max_instruction_size = 32

// The lowest bit is always set. A broken chain reads as all zeros or all ones, so neither is a
// code.
pub type IdCode = u32 where it % 2 == 1 and it != 0xffff_ffff

// It takes two bits to number the four instructions.
pub type InstructionSize = Int where 2 <= it <= max_instruction_size

// `kinds` has two bits for each pin, which say whether it can read and whether it can drive. They
// line up with the pin's level and enable cells, so a word of them masks a word of the register.
pub data Part {
  name: Text,
  id: IdCode,
  instruction_size: InstructionSize,
  pins: NameTable = NameTable.new(),  // in the register's order, starting nearest TDO
  kinds: Bits = Bits.new(),
}

pub inline fn kind_at(kinds: Bits, pin: Int) -> PinKind {
  if not kinds.get(2 * pin) { :output } else if kinds.get(2 * pin + 1) { :two_way } else { :input }
}

// If `is_unfinished`, a list of pins would be added to the last part.
pub type Catalog {
  parts: List<Frozen<Part>> = [],
  names: NameTable = NameTable.new(),
  pub readonly is_unfinished: Bool = false,
}

pub fn Catalog.new() -> Catalog { Catalog {} }

// Returns false if the statement isn't about parts. Every statement has to be offered, since any
// other kind ends a part's pins.
pub fn Catalog.read(edit self, statement: Statement) -> Bool {
  if statement.keyword == "part" {
    @add_part(statement)
  } else if PinKind.all.first_where(kind => kind.keyword == statement.keyword) is some(kind) {
    @add_pins(statement, kind)
  } else {
    @end_part()
    return false
  }

  true
}

pub fn Catalog.end_part(edit self) { @is_unfinished = false }

fn Catalog.add_part(edit self, statement: Statement) {
  [name, id_text, size_text] =
    statement.operands else fail statement.invalid("expected: part NAME ID INSTRUCTION_BITS")

  if not @names.add(name) { fail statement.invalid("there's already a part {name}") }
  id = parse_id(id_text)
    else fail statement.invalid("an ID is an odd hex number from 0x1 to 0xfffffffd")

  instruction_size = parse_instruction_size(size_text)
    else fail statement.invalid("an instruction has 2 to {max_instruction_size} bits")

  @parts.push(Frozen.of(Part { name, id, instruction_size }))
  @is_unfinished = true
}

fn parse_id(text: Str) -> IdCode? {
  digits = try text.strip_prefix("0x")
  IdCode.of(try u32.of(try digits.parse_digits(16)))
}

fn parse_instruction_size(text: Str) -> InstructionSize? {
  InstructionSize.of(try text.parse_digits(10))
}

fn Catalog.add_pins(edit self, statement: Statement, kind: PinKind) {
  if not @is_unfinished { fail statement.invalid("pins have to follow their part") }
  @parts[@parts.size - 1].edit_value(part => {
    for pin in statement.operands {
      if not part.pins.add(pin) {
        fail statement.invalid("{part.name} already has a pin {pin}")
      }

      part.kinds.push(u64(Int(kind.can_read) + 2 * Int(kind.can_drive)), 2)
    }
  })
}

// Finds the part that a statement names.
pub fn Catalog.find(self, name: Str, statement: Statement) -> Frozen<Part> {
  part = @parts[@names.find(name) else fail statement.invalid("there's no part {name}")]
  if part.pins.size() == 0 { fail statement.invalid("the part {name} has no pins") }
  part
}
