// The checks that `Draft.read` can't finish by itself, and so puts in a queue.
//
// A hold or a waiver has to name something on an earlier line, but the quick reader keeps no tables
// to look that up in. So it calls `settle` once, at the end, and the careful reader calls it after
// each statement. A net's name can be spoiled by a later line, so both recheck those at the end.
part of boards

type LateChecks {
  // These wait for `settle`. Each is queued with the number of nets that came before it.
  queued_holds: List<StatedHold> = [],
  queued_waivers: NameTable = NameTable.new(),
  nets_before_waiver: List<Size> = [],

  // What has been settled.
  holds: Map<NetId, Hold> = Map(),
  waived: List<u32> = [],

  // A name that was checked against every pin so far is queued when another part is declared.
  checked_names: List<DottedName> = [],
  queued_names: List<DottedName> = [],
}

// One pin of a `hold` statement.
data StatedHold { label: Text, level: Level, nets_before: Size }

// Only a name that has a dot could have a pin in it.
data DottedName { net: NetId, line: Int }

// Why a hold or a waiver is refused.
data BadReference { message: Text }

fn LateChecks.add_holds(edit self, statement: Statement, nets_before: Size) {
  usage = "expected: hold low PIN... or hold high PIN..."
  [name, _, ..] = statement.operands else fail statement.invalid(usage)
  level = Level.from_name(name) else fail statement.invalid(usage)
  for label in statement.operands[1..] {
    @queued_holds.push(StatedHold { label, level, nets_before })
  }
}

fn LateChecks.add_waivers(edit self, statement: Statement, nets_before: Size) {
  if statement.operands.is_empty() { fail statement.invalid("expected: waive NAME...") }
  for name in statement.operands {
    if @queued_waivers.add(name) { @nets_before_waiver.push(nets_before) }
  }
}

fn LateChecks.queue_names(edit self) {
  @queued_names.extend(@checked_names)
  @checked_names.clear()
}

fn LateChecks.is_settled(self) -> Bool { @queued_holds.is_empty() and @queued_waivers.size() == 0 }

// The reader gives each chain pin's net, and the net that each queued waiver names, if any.
fn LateChecks.settle(edit self, draft: Draft, pin_nets: [u32], waiver_nets: [u32?]) {
  for stated in @queued_holds {
    (holder, net) = draft.find_holder(stated, pin_nets)
      else fail BadReference { message: "no earlier net has {stated.label}" }

    if holder is :scanned(pin) and not draft.can_drive(pin) {
      fail BadReference { message: "{stated.label} can't drive, so it can't hold a net" }
    }

    if @holds.has(net) {
      fail BadReference { message: "{draft.net_names.text(net)} is already held" }
    }

    @holds[net] = Hold { holder, level: stated.level }
  }

  for index, nets_before in @nets_before_waiver {
    match waiver_nets[index] {
      some(net) if net < nets_before => @waived.push(net)
      else => fail BadReference {
        message: "there's no earlier net {@queued_waivers.list.text(index)}",
      }
    }
  }

  @queued_holds.clear()
  @queued_waivers.clear()
  @nets_before_waiver.clear()
}

fn LateChecks.recheck_names(self, draft: Draft) {
  for name in @queued_names {
    draft.check_net_name(draft.net_names.text(name.net), name.line)
  }
}

// Returns none unless a `net` line before the hold has its pin.
fn Draft.find_holder(self, stated: StatedHold, pin_nets: [u32]) -> (Terminal, NetId)? {
  (holder, net) = if find_pin(@chips, @chip_names, stated.label) is some(pin) {
    (Terminal.scanned(pin), NetId(try pin_nets.get(pin)))
  } else {
    label = try @passive_labels.find(stated.label)
    (Terminal.passive(label), @passive_nets[label])
  }

  if is_rail(net) or net >= stated.nets_before { none } else { (holder, net) }
}

fn Draft.can_drive(self, pin: PinId) -> Bool {
  chip = @chips[@chips.partition_point(it => it.first_pin <= pin) - 1]
  parts.kind_at(chip.part.kinds, pin - chip.first_pin).can_drive
}
