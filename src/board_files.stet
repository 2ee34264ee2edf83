// Reads a board's description from a file, without holding all of it in memory.
import cores
import io
import ./boards { Board, HasMistake, QuickReader }
import ./statements

// A window has enough pieces for several cores, and still fits in their caches.
const default_window_size = 512 * 1024

// Returns none if there's any trouble, or if this is a pipe, which can't be read twice. The caller
// then reads it whole, and can say what's wrong.
pub fn read_quickly(path: Path, window_size: Size = default_window_size) -> Board? {
  require window_size > 0

  {
    stat = try io.stat(path)
    if stat.kind != :file { return none }

    // A large board's lists are several times quicker to fault in, and to read at random.
    if stat.size > default_window_size { cores.use_huge_pages() }
    file = io.open(path)
    file.fail_if_changed(() => read_windows(file, min(window_size, stat.size + 1)))
  } catch _ {
    none
  }
}

fn read_windows(file: io.File, window_size: Int) -> Board {
  var reader = QuickReader.new(), window = List.filled(window_size, u8(0)), at = 0
  loop {
    size = file.read_at(at, edit window)
    is_last = size < window.size

    // The next window starts with the line that this one cuts off.
    end = if is_last { size } else { (window.find_last('\n') else -1) + 1 }
    text = window[..end].utf8() else fail HasMistake {}
    reader.add(if at == 0 { statements.without_marks(text) } else { text })
    if is_last { break }
    if end == 0 { window.grow_by(window.size, 0) }
    at += end
  }

  reader.finish()
}
