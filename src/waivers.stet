// Reads `waive` statements, which sign off the connections that are inspected elsewhere.
part of boards

// Each name that was waived, and how many nets came before the first line to give it.
type Waivers { names: NameTable = NameTable.new(), net_counts: List<Size> = [] }

fn Draft.add_waivers(edit self, statement: Statement) {
  if statement.operands.is_empty() { fail statement.invalid("expected: waive NAME...") }
  for name in statement.operands {
    if @waivers.names.add(name) { @waivers.net_counts.push(@net_names.size()) }
  }
}

// This is a step of its own because the quick reader keeps no table of its nets' names.
fn Draft.check_waivers(self, statement: Statement) {
  for name in statement.operands {
    if name is not "ground" | "power" and not @used_net_names.has(name) {
      fail statement.invalid("there's no earlier net {name}")
    }
  }
}

// Returns a Board's `waived`, or none if a name isn't a rail's or an earlier net's.
fn Waivers.find_nets(self, net_names: NameList) -> Bits? {
  if @names.size() == 0 { return Bits.new() }
  var waived = Bits.zeros(net_names.size()), count = 0
  for net in 0..net_names.size() {
    if @names.find_listed(net_names, net) is some(index) and net < @net_counts[index] {
      waived.set(net)
      count += 1
    }
  }

  if count == @names.size() { waived } else { none }
}
