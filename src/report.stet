// Puts a test's results into words.
import ./boards { Board }
import ./identify { Answer, Mismatch }

pub fn mismatch_text(board: Board, mismatch: Mismatch) -> Text {
  lines: List<Text> = match mismatch {
    :wrong_ids(differences) => differences.map(it => difference_text(board, it.place, it.found))
    :wrong_instruction_size(place) => {
      chip = board.chips[place]
      ["{chip.name}: its instruction register doesn't have {chip.part.instruction_size} bits"]
    }
    :wrong_pin_count(place) => {
      chip = board.chips[place]
      pins = chip.part.pins.size.with_noun("pin")
      ["{chip.name}: its pin register doesn't have {pins}"]
    }
  }

  var text = ""
  for line in lines { text.add("chain     {line}\n") }
  text + "STOPPED: the chips differ from the description, so no connection was tested\n"
}

fn difference_text(board: Board, place: Size, found: Answer) -> Text {
  found_text = answer_text(board, found)
  if board.chips.get(place) is some(chip) {
    "{chip.name}: expected {answer_text(board, :chip(chip.part.id))}, found {found_text}"
  } else {
    "after {board.chips[place - 1].name}: expected {answer_text(board, :end)}, found {found_text}"
  }
}

fn answer_text(board: Board, answer: Answer) -> Text {
  match answer {
    :chip(id) => {
      name = board.chips.first_where(chip => chip.part.id == id)?.part.name else "another part"
      "{name} (0x{id.hex(8)})"
    }
    :end => "the end of the chain"
    :silence => "no answer"
  }
}
