// Which nets touch each other. It takes no room until some do.
import graph { UnionFind }
import ./nets { NetId }

// `sets` has the indexes of `nets`. For each net, `numbers` has one more than that index, or 0.
pub type Touching {
  nets: List<NetId> = [],
  numbers: List<u32> = [],
  sets: UnionFind = UnionFind.new(),
}

pub fn Touching.new() -> Touching { Touching {} }

pub fn Touching.join(edit self, a: NetId, b: NetId) {
  if a != b { _ = @sets.union(@index_of(a), @index_of(b)) }
}

inline fn Touching.index_of(edit self, net: NetId) -> Size {
  if net >= @numbers.size { @numbers.grow_to(net + 1, 0) }
  if @numbers[net] == 0 {
    @nets.push(net)
    @numbers[net] = u32(@nets.size)
  }

  @numbers[net] - 1
}

// Each group has two or more nets, from the lowest, so any rail comes first. The groups are in the
// order of their second nets.
pub fn Touching.groups(self) -> List<List<NetId>> {
  labels = @sets.labels(@nets.size)
  var by_label = List.filled(labels.size, List<NetId>())
  for index, net in @nets { by_label[labels[index]].push(net) }
  var groups = by_label.into_filtered(group => not group.is_empty())
  for edit group in groups { group.sort() }
  groups.sort_by_int(group => group[1])
  groups
}
