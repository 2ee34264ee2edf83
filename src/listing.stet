// Builds a Wiring from lists of each net's pins.
part of nets

// What `pin_nets` has for a pin that isn't on a net yet.
const loose: u32 = 0xffff_ffff

// The lists of a Wiring, while they grow and needn't agree.
pub type Listing {
  pub kinds: Bits = Bits.new(),
  pub readonly pin_nets: List<u32> = [],  // of the pins that were given to `connect`
  rail_pins: [List<u32>; rail_count] = [[], []],
  members: List<u32> = [],
  starts: List<u32> = [0, 0, 0],
}

pub fn Listing.new() -> Listing { Listing {} }

pub inline fn Listing.pin_count(self) -> Size { @kinds.size / 2 }
pub inline fn Listing.net_count(self) -> Size { @starts.size - 1 }

// Makes the pins that were added to `kinds` loose. When the chips come before the nets, as is
// usual, the long lists are made just once.
fn Listing.make_room(edit self) {
  if @pin_nets.size == @pin_count() { return }
  if @pin_nets.is_empty() {
    @pin_nets.reserve_exact(@pin_count())
    @members.reserve_exact(@pin_count())
    @starts.reserve_exact(@pin_count() / 2)
  }

  @pin_nets.grow_to(@pin_count(), loose)
}

// `net` is a rail, or the one that `end_net` will make next. If the pin is already on a net, this
// returns that net and changes nothing.
pub fn Listing.connect(edit self, pin: PinId, net: NetId) -> NetId? {
  @make_room()
  if @pin_nets[pin] != loose { return NetId(@pin_nets[pin]) }
  @pin_nets[pin] = u32(net)
  if is_rail(net) { @rail_pins[net].push(u32(pin)) } else { @members.push(u32(pin)) }
  none
}

// Makes a net of the members that were added since the last one.
pub inline fn Listing.end_net(edit self) { @starts.push(u32(@members.size)) }

// Adds a net for the members between each two of `starts`, and doesn't look for repeats.
pub fn Listing.add_nets(edit self, members: [u32], starts: [u32]) {
  @make_room()
  offset = @members.size - Int(starts[0])
  @members.extend(members[starts[0]..starts[starts.size - 1]])
  for start in starts[1..] { @starts.push(u32(offset + start)) }
}

// Gives each pin that isn't listed a net of its own, so that a bridge to it is found like any
// other. Returns none if a pin is listed twice or has no kind, or if the last net wasn't ended.
pub fn Wiring.of(take listing: Listing) -> Wiring? {
  claim if result is some(wiring) { wiring.kinds == old listing.kinds }

  Listing { kinds, pin_nets: room, rail_pins, members: listed, starts: listed_starts } =
    take listing
  var pin_nets = room, members = listed, starts = listed_starts
  if not are_kinds(kinds) or not are_in_order(starts, members.size) { return none }

  pin_nets.clear()
  pin_nets.grow_to(kinds.size / 2, loose)
  tell_rails(rail_pins, edit pin_nets)
  tell_members(rail_pins, members, starts, edit pin_nets)
  add_spare_nets(rail_pins, edit members, edit starts, edit pin_nets)

  // Each pin is now listed at least once, so any more mean that one is listed twice.
  if rail_pins[ground].size + rail_pins[power].size + members.size > pin_nets.size { return none }
  proof listed_just_once(pin_nets, rail_pins, members, starts)
  Wiring { kinds, pin_nets, rail_pins, members, starts }
}

fn are_kinds(kinds: Bits) -> Bool {
  claim if result { kinds.size % 2 == 0 }
  claim if result {
    every pin in 0..kinds.size / 2 { kinds.has(2 * pin) or kinds.has(2 * pin + 1) }
  }

  for index in 0..kinds.words.size {
    if not has_kinds(kinds.word(index), min(kinds.size - 64 * index, 64)) { return false }
  }

  kinds.size % 2 == 0
}

inline fn has_kinds(word: u64, width: Width) -> Bool {
  claim if result {
    every at in 0..width { at % 2 == 1 or has_bit(word, at) or has_bit(word, at + 1) }
  }

  ~(word | (word >> 1)) & level_cells & bits.low_mask(width) == 0
}

simd fn are_in_order(starts: [u32], member_count: Size) -> Bool {
  claim result == are_starts(starts, member_count)

  starts.size > rail_count
    and starts[rail_count] == 0
    and starts.last() == u32.of(member_count)
    and starts.is_sorted()
}

spec fn is_listed(
  rail_pins: [List<u32>; rail_count],
  members: [u32],
  starts: [u32],
  pin: Int,
  net: Int,
) -> Bool {
  if 0 <= net < rail_count {
    return any it in rail_pins[net] { it == pin }
  }

  rail_count <= net < starts.size - 1
    and any at in 0..members.size { starts[net] <= at < starts[net + 1] and members[at] == pin }
}

fn tell_rails(rail_pins: [List<u32>; rail_count], edit pin_nets: [u32]) {
  claim every pin, net in pin_nets {
    net == (old pin_nets)[pin] or (net < rail_count and any it in rail_pins[net] { it == pin })
  }

  for pin in rail_pins[ground] { pin_nets[pin] = ground }
  for pin in rail_pins[power] { pin_nets[pin] = power }
}

const run_size = 1024

// Puts each member on its net.
fn tell_members(
  rail_pins: [List<u32>; rail_count],
  members: [u32],
  starts: [u32],
  edit pin_nets: [u32],
) {
  proved require are_starts(starts, members.size)
  claim every pin, net in pin_nets {
    net == (old pin_nets)[pin] or is_listed(rail_pins, members, starts, pin, net)
  }

  // Nets are short, so the end of a loop for each would be mispredicted. This marks where they
  // begin in a run of members, and then goes through the run.
  var next_net = rail_count + 1
  for first in 0..members.size by run_size {
    pins = members[first..min(first + run_size, members.size)]
    var net = u32(next_net - 1), begun = [u32(0); run_size]
    spec first_net = next_net
    while starts[next_net] < first + pins.size {
      invariant every at in 0..run_size { begun[at] < next_net and starts[begun[at]] <= first + at }
      invariant every done in first_net..next_net { begun[starts[done] - first] >= done }

      begun[starts[next_net] - first] = u32(next_net)
      next_net += 1
    }

    for at, pin in pins {
      invariant first_net - 1 <= net < next_net and starts[net] <= first + at <= starts[net + 1]

      if at + 16 < pins.size { pin_nets.prefetch(pins[at + 16]) }
      net = max(net, begun[at])

      // Of the nets that begin at one place, all but the last are empty, so that one has the
      // member.
      prove starts[net] <= first + at < starts[net + 1]
      pin_nets[pin] = net
    }
  }
}

simd fn add_spare_nets(
  rail_pins: [List<u32>; rail_count],
  edit members: List<u32>,
  edit starts: List<u32>,
  edit pin_nets: [u32],
) {
  proved require are_starts(starts, members.size)
  proved require every pin, net in pin_nets {
    net == loose or is_listed(rail_pins, members, starts, pin, net)
  }

  claim are_starts(starts, members.size)
  claim every pin, net in pin_nets { is_listed(rail_pins, members, starts, pin, net) }

  for first in 0..pin_nets.size by 64 {
    invariant are_starts(starts, members.size)

    for at in bits.ones(loose_pins(pin_nets[first..])) {
      invariant every pin, net in pin_nets {
        (net == loose and (pin >= first + 64 or _rest.has(pin - first)))
          or is_listed(rail_pins, members, starts, pin, net)
      }

      pin_nets[first + at] = u32(starts.size - 1)
      members.push(u32(first + at))
      starts.push(u32(members.size))
    }
  }
}

// Has a bit for each of the first 64 pins that's loose.
inline fn loose_pins(pin_nets: [u32]) -> u64 {
  claim every k in 0..64 {
    has_bit(result, k) == (k < pin_nets.size and pin_nets[k] == loose)
  }

  if pin_nets.size >= 64 { return masks.bitmask_x64(k => pin_nets[k] == loose) }
  masks.bitmask_x64(k => pin_nets.get(k) == loose)
}

proof fn listed_just_once(
  pin_nets: [u32],
  rail_pins: [List<u32>; rail_count],
  members: [u32],
  starts: [u32],
) {
  require are_starts(starts, members.size)
  require every pin, net in pin_nets { is_listed(rail_pins, members, starts, pin, net) }
  require rail_pins[0].size + rail_pins[1].size + members.size <= pin_nets.size
  claim is_consistent(pin_nets, rail_pins, members, starts)
  claim every pin in members { pin < pin_nets.size }

  all = rail_pins[0] + rail_pins[1] + members
  covers_once(all, pin_nets.size)
}

// If a list has room for just the numbers below `count`, and has them all, it has nothing else and
// no repeats.
proof fn covers_once(list: [u32], count: Int) {
  require list.size <= count,
    every n in 0..count {
      any it in list { it == n }
    }

  claim every at, n in list {
    n < count and every earlier in 0..at { list[earlier] != n }
  }

  pigeonhole(range_list(0, count), n => n, list.map(it => Int(it)))
}
