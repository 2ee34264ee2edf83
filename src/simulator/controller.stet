// The state machine that TMS steers in every chip. It's JTAG's.
import /src/protocol { Scan }

pub table State       | if_low: State        | if_high: State {
  reset               | :idle                | :reset
  idle                | :idle                | :select_data
  select_data         | :capture_data        | :select_instruction
  capture_data        | :shift_data          | :exit_data
  shift_data          | :shift_data          | :exit_data
  exit_data           | :pause_data          | :update_data
  pause_data          | :pause_data          | :resume_data
  resume_data         | :shift_data          | :update_data
  update_data         | :idle                | :select_data
  select_instruction  | :capture_instruction | :reset
  capture_instruction | :shift_instruction   | :exit_instruction
  shift_instruction   | :shift_instruction   | :exit_instruction
  exit_instruction    | :pause_instruction   | :update_instruction
  pause_instruction   | :pause_instruction   | :resume_instruction
  resume_instruction  | :shift_instruction   | :update_instruction
  update_instruction  | :idle                | :select_data
}

spec fn state_after(scan: Scan, cycles: Int) -> State {
  if cycles <= 0 { return :idle }
  before = state_after(scan, cycles - 1)
  if scan.tms_at(cycles - 1) { before.if_high } else { before.if_low }
}

// A scan, as the tester's claims define it, captures the register that it means to, shifts each of
// its cells once, and then updates it and goes idle.
pub proof fn scan_shifts_its_cells(scan: Scan) {
  require 1 <= scan.select_cycles <= 2, scan.size > 0

  spec is_data = scan.select_cycles == 1
  spec shifting = if is_data { State.shift_data } else { State.shift_instruction }
  claim state_after(scan, scan.first_shift() - 1)
    == if is_data { State.capture_data } else { State.capture_instruction }
  claim every cycle in 0..scan.cycles() {
    (state_after(scan, cycle) == shifting) == (0 <= cycle - scan.first_shift() < scan.size)
  }

  claim state_after(scan, scan.cycles() - 1)
    == if is_data { State.update_data } else { State.update_instruction }
  claim state_after(scan, scan.cycles()) == :idle
}

test "five high cycles reset it from any state" {
  expect each(State.all).if_high.if_high.if_high.if_high.if_high == :reset
}
