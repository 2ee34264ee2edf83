// The boards that more than one file's tests use.

pub const small_board = """
  part wren 0x10a1 4
    io A B
    in C
    out D
  part heron 0x20b3 6
    io A B C D
  chip U1 wren
  chip U2 heron
  net DATA0 U1.A U2.A
  net DATA1 U1.B U2.B
  net CLOCK U2.C U1.C
  net READY U1.D U2.D
  """

// The lines after these start at number 5.
pub const unwired_board = "part p 0x1001 4\nio A B\nchip U1 p\nchip U2 p\n"

// The lines after these start at number 7.
pub const one_net = "part p 0x1001 4\nio A B C\nchip U1 p\nchip U2 p\npassive J1\nnet X U1.A U2.A\n"

// The lines after these start at number 9.
pub const unlike_chips = """
  part p 0x1001 4
  io A B C
  part q 0x1003 5
  io A B
  chip U1 p
  chip U2 q
  passive J1
  net X U1.A U2.A
  """

// Two chips with pins of every kind, and no connections yet.
pub const mixed_pins = """
  part pU1 0x1001 2
  io A
  io B
  in C
  out D
  out E
  part pU2 0x1003 9
  io A
  io B
  in C
  out D
  out E
  chip U1 pU1
  chip U2 pU2
  """
