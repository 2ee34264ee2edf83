// The syntax that both input files share: one statement on each line, made of words.
import masks

pub data Statement { line: Int, keyword: Str, operands: [Str] }
pub data Invalid { line: Int, message: Text }

pub fn Statement.invalid(self, message: Str) -> Invalid { Invalid { line: @line, message } }

const blanks = ascii_set(" \t")
const visible = ascii_set_where(c => c is '!'..='~')

// A file may start with a byte order mark, and one that was converted twice may have two.
pub fn without_marks(text: Str) -> Str { text.trim_prefix("\u{feff}").trim_prefix("\u{feff}") }

pub fn each_statement(text: Str, handle: fn(Statement) fails Invalid) {
  lines = without_marks(text)
  var words = List<Str>(), at: Size = 0, line = 0
  while at < lines.size {
    line += 1
    at = read_line(lines, at, line, edit words, handle)
  }
}

// A control is any character that an editor may show as a line's end, or that a terminal may act
// on, apart from tab.
spec fn has_control_at(text: [u8], at: Int) -> Bool {
  if not 0 <= at < text.size { return false }
  (text[at] is 0..=0x1f | 0x7f and text[at] != '\t')
    or (text[at] == 0xc2 and text.get(at + 1) is some(0x80..=0x9f))  // U+0080 to U+009F
    or text[at..].starts_with("\u{2028}")
    or text[at..].starts_with("\u{2029}")
}

// The same test for three bytes of UTF-8, in a form that can be vectorized.
inline fn starts_control(first: u8, second: u8, third: u8) -> Bool {
  (first < ' ' and first != '\t')
    or first == 0x7f
    or (first == 0xc2 and second is 0x80..=0x9f)
    or (first == 0xe2 and second == 0x80 and third is 0xa8 | 0xa9)
}

// Returns where the first control from `start` on is, or else the text's size.
simd fn find_control(text: [u8], start: Size) -> Size {
  require start <= text.size
  claim start <= result <= text.size and (result == text.size or has_control_at(text, result))
  claim every at in start..result { not has_control_at(text, at) }

  // A control that starts in a block of 32 bytes may take two more.
  var at = start
  while at + 34 <= text.size {
    invariant start <= at <= text.size
      and every done in start..at { not has_control_at(text, done) }

    found = masks.bitmask_x32(k => starts_control(text[at + k], text[at + k + 1], text[at + k + 2]))
    if found != 0 { return at + masks.first_set_bit(found) }
    at += 32
  }

  while at < text.size {
    if starts_control(text[at], text.get(at + 1) else 0, text.get(at + 2) else 0) { break }
    at += 1
  }

  at
}

// For the line that `start` is in, returns where its ending starts and where the next line does.
// Returns none if it has a control other than LF or CR LF.
pub inline fn find_ending(text: [u8], start: Size) -> (Size, Size)? {
  end = find_control(text, start)
  if end == text.size { return (end, end) }
  if text[end] == '\n' { return (end, end + 1) }
  if text[end] == '\r' and text.get(end + 1) == '\n' { (end, end + 2) } else { none }
}

// Passes on the statement of the line that starts at `start`, if it has one, and returns where the
// next line starts. `words` is scratch space.
//
// A comment starts at a word that begins with #, so that RESET# can still be a name.
pub inline fn read_line(
  text: Str,
  start: Size,
  line: Int,
  edit words: List<Str>,
  handle: fn(Statement) fails Invalid,
) -> Size {
  from text

  // What's taken for one line looks like one line, even in a terminal, so it can't hide a second
  // statement.
  claim if succeeds {
    every at in start..result {
      if has_control_at(text.bytes, at) {
        text.bytes[at..result] == "\n" or text.bytes[at..result] == "\r\n"
      }
    }
  }

  (line_end, next) = find_ending(text, start) else fail control_mistake(text[start..], line)

  words.clear()
  var at = text.bytes.skip(start, blanks)
  while at < line_end and text[at] != '#' {
    var end = text.bytes.skip(at, visible)
    if end < line_end and not blanks.has(text[end]) {
      end += text.bytes[end..line_end].find_in_or_end(blanks)
      check_word(text[at..end], line)
    }

    words.push(text[at..end])
    at = text.bytes.skip(end, blanks)
  }

  if not words.is_empty() {
    handle(Statement { line, keyword: words[0], operands: words[1..] })
  }

  next
}

// The first line of `text` has a control besides its ending. A word's own mistake comes after a bad
// ending, and before the comment's.
fn control_mistake(text: Str, line: Int) -> Invalid {
  (before, after) = text.cut('\n')
  content = if after is none { before } else { before.trim_suffix("\r") }
  if content.chars.any(c => c is '\u{b}'..='\r' | '\u{85}' | '\u{2028}' | '\u{2029}') {
    return Invalid { line, message: "a line must end with LF or CR LF" }
  }

  for word in content.words() {
    if word.starts_with("#") { break }
    check_word(word, line) catch invalid { return invalid }
  }

  Invalid { line, message: "a comment has a control character" }
}

// Names are printed in the report as they are, and one word mustn't look like two.
fn check_word(word: Str, line: Int) {
  if word.chars.any(c => c.is_unsafe_to_print()) {
    fail Invalid { line, message: "a word has a control character" }
  }

  if word.chars.any(c => c.is_space()) { fail Invalid { line, message: "a space isn't ASCII" } }
}
