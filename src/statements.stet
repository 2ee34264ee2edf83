// The syntax that both input files share: one statement on each line, made of words.

pub data Statement { line: Int, keyword: Str, operands: [Str] }
pub data Invalid { line: Int, message: Text }

pub fn Statement.invalid(self, message: Str) -> Invalid { Invalid { line: @line, message } }

const blanks = ascii_set(" \t\r\u{c}")
const visible = ascii_set_where(c => c is '!'..='~')
const separators = ascii_set(" \t\r\u{c}\n")

// A file may start with a byte order mark, and one that was converted twice may have two.
pub fn without_marks(text: Str) -> Str { text.trim_prefix("\u{feff}").trim_prefix("\u{feff}") }

pub fn each_statement(text: Str, handle: fn(Statement) fails Invalid) {
  lines = without_marks(text)
  var words = List<Str>(), at: Size = 0, line = 0
  while at < lines.size {
    line += 1
    at = read_line(lines, at, line, edit words, handle)
  }
}

// A break is any character that an editor may show as a line's end.
spec fn has_break_at(text: [u8], at: Int) -> Bool {
  if not 0 <= at < text.size { return false }
  text[at] is '\n' | '\r' | '\u{b}' | '\u{c}'
    or text[at..].starts_with("\u{85}")
    or text[at..].starts_with("\u{2028}")
    or text[at..].starts_with("\u{2029}")
}

// Passes on the statement of the line that starts at `start`, if it has one, and returns where the
// next line starts. `words` is scratch space.
//
// A comment starts at a word that begins with #, so that RESET# can still be a name.
pub inline fn read_line(
  text: Str,
  start: Size,
  line: Int,
  edit words: List<Str>,
  handle: fn(Statement) fails Invalid,
) -> Size {
  from text

  // What's taken for one line looks like one line, so it can't hide a second statement.
  claim if succeeds {
    every at in start..result {
      if has_break_at(text.bytes, at) {
        text.bytes[at..result] == "\n" or text.bytes[at..result] == "\r\n"
      }
    }
  }

  words.clear()
  var at = text.bytes.skip(start, blanks)
  while at < text.size and text[at] is not '\n' | '#' {
    var end = text.bytes.skip(at, visible)
    if end < text.size and not separators.has(text[end]) {
      end += text.bytes[end..].find_in_or_end(separators)
      check_word(text[at..end], line)
    }

    words.push(text[at..end])
    at = text.bytes.skip(end, blanks)
  }

  if not words.is_empty() {
    handle(Statement { line, keyword: words[0], operands: words[1..] })
  }

  min(at + text.bytes[at..].find_or_end('\n') + 1, text.size)
}

// Names are printed in the report as they are, and one word mustn't look like two.
fn check_word(word: Str, line: Int) {
  if word.chars.any(c => c.is_unsafe_to_print()) {
    fail Invalid { line, message: "a word has a control character" }
  }

  if word.chars.any(c => c.is_space()) { fail Invalid { line, message: "a space isn't ASCII" } }
}
