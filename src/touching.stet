// Which nets touch each other. It takes no room until some do.
import graph { UnionFind }
import ./nets { NetId }

// `sets` has the indexes of `nets`. For each net, `numbers` has one more than that index, or 0.
pub type Touching {
  nets: List<NetId> = [],
  numbers: List<u32> = [],
  sets: UnionFind = UnionFind.new(),
}
  claim every index, net in @nets { @numbers.get(net) is some(number) and number == index + 1 }
  claim every net, number in @numbers { number == 0 or @nets.get(number - 1) == net }
  claim every index: Size {
    if index < @nets.size {
      0 <= @sets.smallest_in_set(index) < @nets.size
    } else {
      @sets.smallest_in_set(index) == index
    }
  }

// Nets that have been joined, directly or through others, have the same leader.
pub spec fn Touching.leader(self, net: Int) -> Int {
  opaque

  number = @numbers.get(net) else 0
  if number == 0 { return net }
  @nets.get(@sets.smallest_in_set(number - 1)) else net
}

pub spec fn Touching.joins(self, a: Int, b: Int) -> Bool { @leader(a) == @leader(b) }

pub fn Touching.new() -> Touching {
  claim every net: Int { result.leader(net) == net }

  Touching {}
}

pub fn Touching.join(edit self, a: NetId, b: NetId) {
  claim @leader(a) == (old self).leader(a) or @leader(a) == (old self).leader(b)
  claim every net: Int {
    @leader(net)
      == if (old self).joins(net, a) or (old self).joins(net, b) {
        @leader(a)
      } else {
        (old self).leader(net)
      }
  }

  if a == b { return }
  (first, second) = (@index_of(a), @index_of(b))
  _ = @sets.union(first, second)
}

inline fn Touching.index_of(edit self, net: NetId) -> Size {
  claim @nets.get(result) == net and (old @nets).is_prefix_of(@nets)
  claim every other: Int { @leader(other) == (old self).leader(other) }

  if net >= @numbers.size { @numbers.grow_to(net + 1, 0) }
  if @numbers[net] == 0 {
    @nets.push(net)
    @numbers[net] = u32(@nets.size)
  }

  @numbers[net] - 1
}

// The group has its lowest net first, and all that are joined to that, but no others.
pub spec fn Touching.is_group(self, group: [NetId]) -> Bool {
  group.size >= 2
    and (every net in group { group[0] <= net and @joins(net, group[0]) })
    and every net: NetId {
      if @joins(net, group[0]) { group.has(net) }
    }
}

// No net that's joined to another is left out.
pub spec fn Touching.are_groups(self, groups: [List<NetId>]) -> Bool {
  (every group in groups { @is_group(group) }) and every a: NetId {
    every b: NetId {
      if a != b and @joins(a, b) {
        any group in groups { group.has(a) }
      }
    }
  }
}

// Each group has two or more nets, from the lowest, so any rail comes first. The groups are in the
// order of their second nets.
pub fn Touching.groups(self) -> List<List<NetId>> {
  claim @are_groups(result)

  labels = @sets.labels(@nets.size)
  var by_label = List.filled(labels.size, List<NetId>())
  for index, net in @nets {
    invariant every label, group in by_label { @has_label(group, label, index) }

    by_label[labels[index]].push(net)
  }

  var groups = List<List<NetId>>()
  for label, group in by_label {
    invariant every it in groups { @is_group(it) }
    invariant every index, net in @nets {
      if labels[index] < label {
        any it in groups { it.has(net) }
      }
    }

    if group.is_empty() { continue }
    if group.size < 2 { panic("a net is only listed once it's joined to another") }
    sorted = group.sorted()
    prove every net: NetId { sorted.has(net) == group.has(net) }
    prove @is_group(sorted)
    groups.push(sorted)
  }

  groups.sort_by_int(group => group[1])
  groups
}

// Of the first `count` nets, the group has just those whose sets have this label.
spec fn Touching.has_label(self, group: [NetId], label: Int, count: Int) -> Bool {
  every net: NetId {
    group.has(net)
      == (@numbers.get(net) is some(number)
        and 0 < number <= count
        and @sets.smallest_in_set(number - 1) == label)
  }
}
