// The state machine that TMS steers in every chip. It's JTAG's.

pub table State       | if_low: State        | if_high: State {
  reset               | :idle                | :reset
  idle                | :idle                | :select_data
  select_data         | :capture_data        | :select_instruction
  capture_data        | :shift_data          | :exit_data
  shift_data          | :shift_data          | :exit_data
  exit_data           | :pause_data          | :update_data
  pause_data          | :pause_data          | :resume_data
  resume_data         | :shift_data          | :update_data
  update_data         | :idle                | :select_data
  select_instruction  | :capture_instruction | :reset
  capture_instruction | :shift_instruction   | :exit_instruction
  shift_instruction   | :shift_instruction   | :exit_instruction
  exit_instruction    | :pause_instruction   | :update_instruction
  pause_instruction   | :pause_instruction   | :resume_instruction
  resume_instruction  | :shift_instruction   | :update_instruction
  update_instruction  | :idle                | :select_data
}

test "five high cycles reset it from any state" {
  expect each(State.all).if_high.if_high.if_high.if_high.if_high == :reset
}
