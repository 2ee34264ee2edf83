// Which nets the report's `bridge` lines list.
part of diagnosis

pub type Bridges {
  // Each is a set of nets that touch. The readings can't show which of their pins do.
  pub readonly groups: List<List<NetId>>,

  // Each of `pulled_low` touches one or more of `low_sources`, and the readings can't show which.
  // If either list is empty, so is the other.
  pub readonly pulled_low: List<NetId>,
  pub readonly low_sources: List<NetId>,

  // The same again, for looking up a net: the lowest net of its group, and whether it's in either
  // of the other two lists.
  lowest: Map<NetId, NetId>,
  is_low: Bits,
}
  claim every id: NetId { @lowest.has(id) == is_in_any(@groups, id) }
  claim every id: NetId {
    @is_low.has(id) == (@pulled_low.has(id) or @low_sources.has(id))
  }

spec fn is_in_any(groups: [List<NetId>], id: Int) -> Bool {
  any group in groups {
    any net in group { net == id }
  }
}

// The net is on a `bridge` line.
pub spec fn Bridges.has_spec(self, id: NetId) -> Bool {
  is_in_any(@groups, id) or @pulled_low.has(id) or @low_sources.has(id)
}

fn Bridges.has(self, id: NetId) -> Bool {
  claim result == @has_spec(id)

  @lowest.has(id) or @is_low.get(id)
}

// There's no `bridge` line.
pub spec fn Bridges.is_empty_spec(self) -> Bool { @groups.size == 0 and @pulled_low.size == 0 }

fn Bridges.is_empty(self) -> Bool {
  claim result == @is_empty_spec()

  @groups.is_empty() and @pulled_low.is_empty()
}

// Nets that are called bridged do touch.
spec fn Bridges.is_true_of(self, solder: Solder) -> Bool {
  (every group in @groups {
    every a in group {
      every b in group { solder.touch(a, b) }
    }
  })
    and every net in @pulled_low {
      any source in @low_sources { source != net and solder.touch(net, source) }
    }
}

// Adds the nets among `ids` that are pulled low to the groups that were seen to touch.
fn Bridges.new(
  wiring: Wiring,
  seen: Evidence,
  take groups: List<List<NetId>>,
  ids: [NetId],
) -> Bridges {
  proved require seen.touching.are_groups(groups)
  claim result.groups == old groups
  claim every id: NetId {
    result.pulled_low.has(id) == (ids.has(id) and is_pulled_low_spec(wiring, seen, id))
  }

  claim every id: NetId {
    result.low_sources.has(id)
      == (not result.pulled_low.is_empty() and wiring.should_be_low_spec(id))
  }

  claim every id in ids { result.knows_level(wiring, seen, id) }
  claim every solder: Solder {
    if seen.fits(wiring, solder) { result.is_true_of(solder) }
  } by {
    lows_have_sources(wiring, seen, solder, result.pulled_low, result.low_sources)
  }

  pulled_low = ids.filter(id => is_pulled_low(wiring, seen, id))
  low_sources: List<NetId> = if pulled_low.is_empty() { [] } else { wiring.low_nets() }

  var is_low = Bits.zeros(wiring.net_count())
  for id in pulled_low { is_low.set(id) }
  for id in low_sources { is_low.set(id) }

  lowest = lowest_nets(groups)
  prove every id: NetId { is_lowest(seen.touching, id, lowest.get(id) else id) }
  Bridges { groups, pulled_low, low_sources, lowest, is_low }
}

// Whether the net has a reader that's wrongly low at rest, and a holder may be the cause.
spec fn is_pulled_low_spec(wiring: Wiring, seen: Evidence, id: NetId) -> Bool {
  opaque

  not wiring.low_means_ground(id)
    and not wiring.is_held_low(id)
    and any pin in wiring.listed(id) { seen.is_low_at_rest_spec(wiring, pin) }
}

inline fn is_pulled_low(wiring: Wiring, seen: Evidence, id: NetId) -> Bool {
  claim result == is_pulled_low_spec(wiring, seen, id)

  not wiring.low_means_ground(id)
    and wiring.pins_on(id).any(pin => seen.is_low_at_rest(wiring, pin))
    and not wiring.should_be_low(id)
}

spec fn is_lowest(touching: Touching, id: NetId, lowest: NetId) -> Bool {
  touching.joins(id, lowest) and every net: NetId {
    if touching.joins(net, id) { lowest <= net }
  }
}

// For each net that's in a group, the group's lowest.
fn lowest_nets(groups: [List<NetId>]) -> Map<NetId, NetId> {
  claim every id: NetId { result.has(id) == is_in_any(groups, id) }
  claim every id, lowest in result {
    any group in groups { group.has(id) and group[0] == lowest }
  }

  var lowest = Map<NetId, NetId>()
  for group in groups {
    for net in group { lowest[net] = group[0] }
  }

  lowest
}

// The readings show the net stuck at this level, or at neither.
spec fn seems_stuck_at(wiring: Wiring, seen: Evidence, id: NetId, level: Level?) -> Bool {
  is_low = seen.touching.joins(id, ground) or is_pulled_low_spec(wiring, seen, id)
  is_high = seen.touching.joins(id, power)
  match level {
    some(:low) => is_low
    some(:high) => is_high
    none => not is_low and not is_high
  }
}

// A held net is judged without its `stuck_level`.
spec fn Bridges.knows_level(self, wiring: Wiring, seen: Evidence, id: NetId) -> Bool {
  wiring.is_held(id) or seems_stuck_at(wiring, seen, id, @stuck_level_spec(id))
}

// The level of the rail that the net is, or that shares a line with it.
spec fn Bridges.stuck_level_spec(self, id: NetId) -> Level? {
  lowest = @lowest.get(id) else id
  if @is_low.has(id) or lowest == ground { :low } else if lowest == power { :high } else { none }
}

fn Bridges.stuck_level(self, id: NetId) -> Level? {
  claim result == @stuck_level_spec(id)

  lowest = @lowest.get(id) else id
  if @is_low.get(id) or lowest == ground { :low } else if lowest == power { :high } else { none }
}
