// The simulated unit's copper and solder: which pins touch, and what each of them reads.
//
// A pin that nothing drives reads high. Low wins between drivers, and a rail beats any driver.
import graph { UnionFind }
import ./bits { Bits }
import ./boards { Board, NetId, ground, power }
import ./parts { PinKind }
import ./protocol { each_pin_in, enable_cell, level_cell, level_cells }
import ./units { Unit }

// A pin of a chip that's really there. A node is all the metal that it touches. It has no net if
// the board has no pad for it.
type Contact { kind: PinKind, node: Size, net: NetId? }

pub type Circuit {
  contacts: List<Contact> = [],
  readers: List<List<Size>> = [],  // for each node, the pins that would follow a driver on it
  resting: Bits = Bits.new(),      // what the chain captures when no chip drives
  net_count: Size,
  pub readonly has_power: Bool,
}

// This covers the chips up to the first missing one, since no others can be reached.
pub fn Circuit.new(board: Board, unit: Unit) -> Circuit {
  var copper = UnionFind.new(), is_open = List.filled(board.pins.size, false)
  for (a, b) in unit.bridges { _ = copper.union(a, b) }
  for pin in unit.opens { is_open[pin] = true }

  var circuit = Circuit {
    readers: List.filled(board.nets.size, List<Size>()),
    net_count: board.nets.size,
    has_power: copper.find(ground) != copper.find(power),
  }

  var first_pad = 0
  for place, fitted in unit.fitted {
    part = fitted else break
    pad_count = board.chips.get(place)?.part.pins.size else 0
    for index, kind in part.pins.values() {
      pad = first_pad + index
      net: NetId? = if index < pad_count { board.pins[pad].net } else { none }
      node = if net is some(id) and not is_open[pad] { copper.find(id) } else { circuit.add_node() }
      circuit.add_contact(Contact { kind, node, net }, is_first: index == 0)
    }

    first_pad += pad_count
  }

  for id, net in board.nets {
    hold = net.hold else continue
    if hold.is_low
        and net.passive_pins.has(hold.holder)
        and not unit.passive_opens.has(hold.holder) {
      for reader in circuit.readers[copper.find(id)] { circuit.resting.clear(level_cell(reader)) }
    }
  }

  circuit
}

fn Circuit.add_node(edit self) -> Size {
  @readers.push([])
  @readers.size - 1
}

// A node is named by its lowest net, so one that touches a rail has that rail's number.
fn Circuit.add_contact(edit self, contact: Contact, is_first: Bool = false) {
  if contact.kind.can_read and not boards.is_rail(contact.node) {
    @readers[contact.node].push(@contacts.size)
  }

  @resting.push(u64(Int(contact.kind.can_read and contact.node != ground)), 1)
  @resting.push(u64(Int(is_first)), 1)
  @contacts.push(contact)
}

// Returns what the pin registers would capture while the chips drive `cells`. It panics if that
// would damage even a flawless board.
pub fn Circuit.settle(self, cells: Bits) -> Bits {
  require cells.size == @resting.size

  var captured = @resting
  var driven_nets = Bits.zeros(@net_count), low_nodes = Bits.zeros(@readers.size)
  for index, word in cells.words {
    each_pin_in(index, word & ~level_cells, pin => {
      contact = @contacts[pin]
      if not contact.kind.can_drive { return }
      net = contact.net else panic("a pin that isn't in the description is driven")
      if boards.is_rail(net) { panic("a driver is enabled on a rail") }
      if driven_nets.get(net) { panic("two drivers are enabled on one net") }
      driven_nets.set(net)

      if cells.get(level_cell(pin)) or low_nodes.get(contact.node) { return }
      low_nodes.set(contact.node)
      for reader in @readers[contact.node] { captured.clear(level_cell(reader)) }
    })
  }

  captured
}
