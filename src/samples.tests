// Random descriptions of boards and units, in every layout that the syntax allows.
import random { Rng }

pub data Sample { board: Text, unit: Text }

// Names of up to eight bytes are stored differently from longer ones, so these are on both sides.
const prefixes: List<Text> = ["", "", "", "", "x", "ABCDE", "ABCDEF", "é", "A_RATHER_LONG_NAME_"]

fn name(edit rng: Rng, letter: Str, number: Int) -> Text {
  suffix = if rng.chance(0.05) { "#" } else { "" }
  "{prefixes[rng.below(prefixes.size)]}{letter}{number}{suffix}"
}

// An editor may show any of these as a line's end.
pub const bad_endings: List<Text> = ["\r", "\u{b}", "\u{c}", "\u{85}", "\u{2028}", "\u{2029}"]

// Each of these is next to a bad ending or a control character, or shares some of its bytes.
pub const odd_comment = "\t~\u{a0}\u{c5}\u{df}\u{2005}\u{2027}\u{202a}\u{20a8}\u{3029}"

fn line(edit rng: Rng, words: [Text]) -> Text {
  if rng.chance(0.8) { return words.join(" ") + "\n" }
  gaps = [" ", "   ", "\t", " \t"]
  endings = ["\n", "\r\n", " \n\n", " # U1.A é \t\n", "\n# net A B\n", " #{odd_comment}\r\n"]
  indent = if rng.chance(0.3) { "  " } else { "" }
  "{indent}{words.join(gaps[rng.below(gaps.size)])}{endings[rng.below(endings.size)]}"
}

fn keyword(edit rng: Rng, output_share: F64) -> Text {
  if rng.chance(output_share) { "out" } else if rng.chance(0.25) { "in" } else { "io" }
}

// The board has up to four kinds of chip, with up to `max_pins` pins each.
pub fn sample(edit rng: Rng, max_pins: Int) -> Sample {
  var board = line(edit rng, ["passive", "J", "CONNECTOR"]), unit = ""
  var parts = List<List<Text>>(), labels = List<Text>(), free = List<Text>(), net_count = 0
  output_share = [0.0, 0.1, 0.4][rng.below(3)]
  hold_share = [0.0, 0.0, 0.1, 0.5][rng.below(4)]
  waiver_share = [0.0, 0.0, 0.3, 1.0][rng.below(4)]
  var inputs = Set<(Int, Text)>(), drivers = Set<Text>(), late_holds = ""
  var late_waivers = List<Text>()
  chip_count = rng.between(1, 6)
  for chip in 0..chip_count {
    if parts.is_empty() or (parts.size < 4 and rng.chance(0.5)) {
      // A round number of pins fills the register's last word, or its last line.
      count = if rng.chance(0.2) { min(max_pins, 256) } else { rng.between(1, max_pins) }
      pins = List.filled_by(count, pin => name(edit rng, ["P", "", "P."][rng.below(3)], pin))
      header = "0x{parts.size}1 {rng.between(2, 32)}"
      board.add("part p{parts.size} {header}\n")
      unit.add("part twin{parts.size} {header}\n")
      for pin in pins {
        kind = keyword(edit rng, output_share)
        if kind == "in" { _ = inputs.add((parts.size, pin)) }
        board.add(line(edit rng, [kind, pin]))
        unit.add("{keyword(edit rng, 0.3)} {pin}\n")
      }

      parts.push(pins)
    }

    chip_name = name(edit rng, "U", chip)
    part = rng.below(parts.size)
    board.add(line(edit rng, ["chip", chip_name, "p{part}"]))
    labels.append(parts[part].map(pin => "{chip_name}.{pin}"))
    drivers.extend(
      parts[part].filter(pin => not inputs.has((part, pin))).map(pin => "{chip_name}.{pin}")
    )
    free.extend(labels[labels.size - parts[part].size..])

    // A twin passes for the real part, but its pins are of other kinds.
    if rng.chance(0.05) { unit.add("fit {chip_name} twin{part}\n") }
    if rng.chance(0.01) { unit.add("fit {chip_name} p0\n") }
    if rng.chance(0.01) { unit.add("missing {chip_name}\n") }

    // Most boards list their nets last, but some have them between the chips.
    if chip < chip_count - 1 and rng.chance(0.8) { continue }
    rng.shuffle(edit free)
    spare_count = rng.below(free.size / 4 + 1)
    while free.size > spare_count {
      var words: List<Text> = match rng.below(30) {
        0 => ["ground"]
        1 => ["power"]
        else => ["net", name(edit rng, ["N", "N", "N", "V3."][rng.below(4)], net_count)]
      }

      size = if rng.chance(0.6) { 2 } else { rng.between(1, 12) }
      words.append(free.split_off(max(free.size - size, 0)))
      if rng.chance(0.1) {
        labels.push("{["J", "CONNECTOR"][rng.below(2)]}.{net_count}")
        _ = drivers.add(labels[labels.size - 1])
        words.insert(words.size - rng.below(2), labels[labels.size - 1])
      }

      board.add(line(edit rng, words))
      net_count += 1

      if rng.chance(waiver_share) {
        waived = if words[0] == "net" { words[1] } else { words[0] }
        is_early = rng.chance(0.5)
        if is_early { board.add(line(edit rng, ["waive", waived])) }
        if not is_early or rng.chance(0.1) { late_waivers.push(waived) }
      }

      holder = words[rng.below(words.size)]
      if words[0] != "net" or not drivers.has(holder) or not rng.chance(hold_share) { continue }
      hold = line(edit rng, ["hold", ["low", "high"][rng.below(2)], holder])
      if rng.chance(0.5) { board.add(hold) } else { late_holds = hold + late_holds }
    }
  }

  board.add(late_holds)
  rng.shuffle(edit late_waivers)
  for names in late_waivers.chunks(3) { board.add(line(edit rng, ["waive"] + names)) }

  most_faults = [1, 4, labels.size / 8 + 1, labels.size][rng.below(4)]
  for _ in 0..rng.below(most_faults) { unit.add("open {labels[rng.below(labels.size)]}\n") }
  for _ in 0..rng.below(most_faults / 4 + 2) {
    other = match rng.below(40) {
      0 => "ground"
      1 => "power"
      else => labels[rng.below(labels.size)]
    }

    unit.add("bridge {labels[rng.below(labels.size)]} {other}\n")
  }

  if rng.chance(0.2) { board = board.trim_end() }
  if rng.chance(0.1) { board = "\u{feff}".repeat(rng.between(1, 2)) + board }
  Sample { board, unit }
}

// Puts a bad ending before each of the text's characters in turn, and then at its end. `check` gets
// each of those texts, with the number of the spoiled line.
pub fn each_bad_ending<E>(edit rng: Rng, text: Str, check: fn(Str, Int) fails E) {
  for at in 0..=text.size {
    if at < text.size and text.bytes.decode_char(at) is none { continue }
    rest = "{bad_endings[rng.below(bad_endings.size)]}{text[at..]}"
    if not rest.starts_with("\r\n") { check("{text[..at]}{rest}", text[..at].count("\n") + 1) }
  }
}

// Makes one mistake, most often by putting a word or a line where it doesn't belong.
pub fn spoil(edit rng: Rng, text: Str) -> Text {
  var lines = text.split('\n').map(line => line.split(' ').map(word => "{word}"))
  source = copy lines[rng.below(lines.size)]
  at = rng.below(lines.size)
  word = rng.below(lines[at].size)
  oddities =
    bad_endings + ["ground", "power", "net", "J", "J.", ".", "#", "\u{0}", "\u{7f}", " #\u{1b}"]
  match rng.below(8) {
    0 => lines.insert(at, source)
    1 => lines[at][word] = source[min(word, source.size - 1)]
    2 => lines[at][word] = source[rng.below(source.size)]
    3 => lines[at][word] = oddities[rng.below(oddities.size)]
    4 => lines[at][word].add(oddities[rng.below(oddities.size)])
    5 => lines[at].truncate(word)
    6 => lines[at][word].add(source[rng.below(source.size)])
    else => _ = lines.remove(at)
  }

  lines.map(words => words.join(" ")).join("\n")
}
