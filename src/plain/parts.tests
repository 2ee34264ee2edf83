// The kinds of chip, as the `part`, `io`, `in` and `out` statements describe them.
import ./statements { Statement }

pub table PinKind | keyword: Str | can_drive: Bool | can_read: Bool {
  two_way         | "io"         | true            | true
  input           | "in"         | false           | true
  output          | "out"        | true            | false
}

pub const id_size = 32
pub const max_instruction_size = 32

// The lowest bit is always set. A broken chain reads as all zeros or all ones, so neither is a
// code.
pub type IdCode = u32 where it % 2 == 1 and it != 0xffff_ffff

// It takes two bits to number the four instructions.
pub type InstructionSize = Int where 2 <= it <= max_instruction_size

pub data Part {
  name: Text,
  id: IdCode,
  instruction_size: InstructionSize,
  pins: Map<Text, PinKind> = Map(),  // in the register's order, starting nearest TDO
}

// `unfinished` is the part that a list of pins would be added to.
pub type Catalog { by_name: Map<Text, Part> = Map(), unfinished: Text? = none }

pub fn Catalog.new() -> Catalog { Catalog {} }

// Returns false if the statement isn't about parts. Every statement has to be offered, since any
// other kind ends a part's pins.
pub fn Catalog.read(edit self, statement: Statement) -> Bool {
  if statement.keyword == "part" {
    @add_part(statement)
  } else if PinKind.all.first_where(kind => kind.keyword == statement.keyword) is some(kind) {
    @add_pins(statement, kind)
  } else {
    @end_part()
    return false
  }

  true
}

pub fn Catalog.end_part(edit self) { @unfinished = none }

fn Catalog.add_part(edit self, statement: Statement) {
  [name, id_text, size_text] =
    statement.operands else fail statement.invalid("expected: part NAME ID INSTRUCTION_BITS")

  if @by_name.has(name) { fail statement.invalid("there's already a part {name}") }
  id = parse_id(id_text)
    else fail statement.invalid("an ID is an odd hex number from 0x1 to 0xfffffffd")

  instruction_size = parse_instruction_size(size_text)
    else fail statement.invalid("an instruction has 2 to {max_instruction_size} bits")

  @by_name[name] = Part { name, id, instruction_size }
  @unfinished = name
}

fn parse_id(text: Str) -> IdCode? {
  digits = try text.strip_prefix("0x")
  IdCode.of(try u32.of(try digits.parse_digits(16)))
}

fn parse_instruction_size(text: Str) -> InstructionSize? {
  InstructionSize.of(try text.parse_digits(10))
}

fn Catalog.add_pins(edit self, statement: Statement, kind: PinKind) {
  name = @unfinished else fail statement.invalid("pins have to follow their part")
  edit part = @by_name.get(name) else panic("the unfinished part is in the catalog")
  for pin in statement.operands {
    if part.pins.has(pin) { fail statement.invalid("{name} already has a pin {pin}") }
    part.pins[pin] = kind
  }
}

// Finds the part that a statement names.
pub fn Catalog.find(self, name: Str, statement: Statement) -> Part {
  part = @by_name.get(name) else fail statement.invalid("there's no part {name}")
  if part.pins.is_empty() { fail statement.invalid("the part {name} has no pins") }
  part
}
