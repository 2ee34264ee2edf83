// The simulated unit's copper and solder: which pins touch, and what each of them reads.
//
// A pin that nothing drives reads high. Low wins between drivers, and a rail beats any driver.
import graph { UnionFind }
import /src/bits { Bits }
import /src/boards { Board }
import /src/nets { NetId, ground, is_rail, power }
import /src/parts { PinKind }
import /src/protocol { each_pin_in, enable_cell, level_cell, level_cells }
import /src/units { Unit }

// A pin of a chip that's really there. A node is all the metal that it touches. It has no net if
// the board has no pad for it.
type Contact { kind: PinKind, node: Size, net: NetId? }

pub type Circuit {
  contacts: List<Contact> = [],
  readers: List<List<Size>> = [],  // for each node, the pins that would follow a driver on it
  resting: Bits = Bits.new(),      // what the chain captures when nothing is driven
  net_count: Size,
  pub readonly has_power: Bool,
}

// This covers the chips up to the first missing one, since no others can be reached.
pub fn Circuit.new(board: Board, unit: Unit) -> Circuit {
  var copper = UnionFind.new(), is_open = List.filled(board.wiring.pin_count(), false)
  for (a, b) in unit.bridges { _ = copper.union(a, b) }
  for pin in unit.opens { is_open[pin] = true }

  var circuit = Circuit {
    readers: List.filled(board.wiring.net_count(), List<Size>()),
    net_count: board.wiring.net_count(),
    has_power: copper.find(ground) != copper.find(power),
  }

  var first_pad = 0
  for place, fitted in unit.fitted {
    part = fitted else break
    pad_count = board.chips.get(place)?.part.pins.size() else 0
    for index in 0..part.pins.size() {
      kind = parts.kind_at(part.kinds, index)
      pad = first_pad + index
      net: NetId? = if index < pad_count { board.wiring.net_of(pad) } else { none }
      node = if net is some(id) and not is_open[pad] { copper.find(id) } else { circuit.add_node() }
      circuit.add_contact(Contact { kind, node, net }, is_first: index == 0)
    }

    first_pad += pad_count
  }

  circuit
}

fn Circuit.add_node(edit self) -> Size {
  @readers.push([])
  @readers.size - 1
}

// A node is named by its lowest net, so one that touches a rail has that rail's number.
fn Circuit.add_contact(edit self, contact: Contact, is_first: Bool = false) {
  if contact.kind.can_read and not is_rail(contact.node) {
    @readers[contact.node].push(@contacts.size)
  }

  @resting.push(u64(Int(contact.kind.can_read and contact.node != ground)), 1)
  @resting.push(u64(Int(is_first)), 1)
  @contacts.push(contact)
}

// Returns what the pin registers would capture while the chips drive `cells`. It panics if that
// would damage even a flawless board.
pub fn Circuit.settle(self, cells: Bits) -> Bits {
  require cells.size == @resting.size

  var captured = @resting
  var driven_nets = Bits.zeros(@net_count), low_nodes = Bits.zeros(@readers.size)
  for index, word in cells.words {
    each_pin_in(index, word & ~level_cells, pin => {
      contact = @contacts[pin]
      if not contact.kind.can_drive { return }
      net = contact.net else panic("a pin that isn't in the description is driven")
      if is_rail(net) { panic("a driver is enabled on a rail") }
      if driven_nets.get(net) { panic("two drivers are enabled on one net") }
      driven_nets.set(net)

      if cells.get(level_cell(pin)) or low_nodes.get(contact.node) { return }
      low_nodes.set(contact.node)
      for reader in @readers[contact.node] { captured.clear(level_cell(reader)) }
    })
  }

  captured
}
