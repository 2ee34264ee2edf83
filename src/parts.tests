import ./statements { Invalid, each_statement }

fn catalog_of(text: Str) -> Catalog {
  var catalog = Catalog.new()
  each_statement(text, statement => { _ = catalog.read(statement) })
  catalog
}

test "a part keeps its pins in order" {
  catalog = catalog_of("\u{feff}part wren 0x1A1 4 # small\r\n\n  out INT#\n  io B A\n  in CLK")
  wren = catalog.parts[0]
  expect wren.name == "wren" and wren.id == 0x1a1 and wren.instruction_size == 4
  expect List.filled_by(wren.pins.size(), pin => wren.pins.list.text(pin))
    == ["INT#", "B", "A", "CLK"]
  expect List.filled_by(4, pin => kind_at(wren.kinds, pin)) == [:output, :two_way, :two_way, :input]
}

fn refusal(text: Str) -> Text {
  _ = catalog_of(text) catch Invalid(e) { return "{e.line}: {e.message}" }
  "accepted"
}

test refusal {
  "part a 0x1"                    => "1: expected: part NAME ID INSTRUCTION_BITS"
  "part a 0x1 2\npart a 0x3 2"    => "2: there's already a part a"
  "part a 0x1 1"                  => "1: an instruction has 2 to 32 bits"
  "part a 0x1 33"                 => "1: an instruction has 2 to 32 bits"
  "part a 0xfffffffd 32"          => "accepted"
  "io A"                          => "1: pins have to follow their part"
  "part a 0x1 2\nchip U1 a\nin A" => "3: pins have to follow their part"
  "part a 0x1 2\nio A\nin A"      => "3: a already has a pin A"
  "part \u{1b}[2J 0x1 2"          => "1: a word has a control character"
}

test "an ID that no chip could send is refused" {
  id = each("0x2", "0xffffffff", "0x100000001", "17", "0x", "0x-1")
  expect refusal("part a {id} 4") == "1: an ID is an odd hex number from 0x1 to 0xfffffffd"
}
