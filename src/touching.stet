// Which nets touch each other. It takes no room for a net that touches none.
import graph { UnionFind }
import ./nets { NetId }

pub type Touching { numbers: Map<NetId, Size> = Map(), sets: UnionFind = UnionFind.new() }

pub fn Touching.new() -> Touching { Touching {} }

pub fn Touching.join(edit self, a: NetId, b: NetId) {
  if a != b { _ = @sets.union(@number(a), @number(b)) }
}

fn Touching.number(edit self, net: NetId) -> Size { @numbers.get_or_insert(net, @numbers.size) }

// Each group has two or more nets, from the lowest, so any rail comes first. The groups are in the
// order of their second nets.
pub fn Touching.groups(self) -> List<List<NetId>> {
  labels = @sets.labels(@numbers.size)
  var by_label = List.filled(labels.size, List<NetId>())
  for net, number in @numbers { by_label[labels[number]].push(net) }
  var groups = by_label.into_filtered(group => not group.is_empty())
  for edit group in groups { group.sort() }
  groups.sort_by_int(group => group[1])
  groups
}
