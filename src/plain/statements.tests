// The syntax that both input files share: one statement on each line, made of words.

pub data Statement { line: Int, keyword: Str, operands: List<Str> }
pub data Invalid { line: Int, message: Text }

pub fn Statement.invalid(self, message: Str) -> Invalid { Invalid { line: @line, message } }

// A comment starts at a word that begins with #, so that RESET# can still be a name.
pub fn each_statement(text: Str, handle: fn(Statement) fails Invalid) {
  unmarked = text.trim_prefix("\u{feff}").trim_prefix("\u{feff}").replace("\r\n", "\n")
  for index, content in unmarked.split('\n').list() {
    line = index + 1
    if content.chars.any(c => c is '\r' | '\u{b}' | '\u{c}' | '\u{85}' | '\u{2028}' | '\u{2029}') {
      fail Invalid { line, message: "a line must end with LF or CR LF" }
    }

    var words = List<Str>()
    for word in content.words() {
      if word.starts_with("#") { break }

      // Names are printed in the report as they are.
      if word.chars.any(c => c.is_unsafe_to_print()) {
        fail Invalid { line, message: "a word has a control character" }
      }

      if word.chars.any(c => c.is_space()) { fail Invalid { line, message: "a space isn't ASCII" } }
      words.push(word)
    }

    // The words have none, so any that's left is in the comment.
    if content.chars.any(c => Int(c) is 0..=8 | 0xa..=0x1f | 0x7f..=0x9f) {
      fail Invalid { line, message: "a comment has a control character" }
    }

    if words.is_empty() { continue }
    operands = words.split_off(1)
    handle(Statement { line, keyword: words[0], operands })
  }
}
