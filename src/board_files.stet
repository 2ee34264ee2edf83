// Reads a board's description from a file, on all cores and without holding all of it in memory.
import cores
import io
import ./boards { Board, HasMistake, Piece, QuickReader }
import ./statements

// Each core reads its own windows of the file, which then stay in its cache.
const default_window_size = 128 * 1024

// Returns none if the file is small, or has any trouble, or is a pipe, which can't be read twice.
// The caller then reads it whole, and can say what's wrong.
pub fn read_quickly(path: Path, window_size: Size = default_window_size) -> Board? {
  require window_size > 0

  {
    stat = try io.stat(path)
    if stat.kind != :file or stat.size <= window_size { return none }

    // A large board's lists are several times quicker to fault in, and to read at random.
    cores.use_huge_pages()
    file = io.open(path)
    file.fail_if_changed(() => read_windows(file, window_size))
  } catch _ {
    none
  }
}

fn read_windows(file: io.File, window_size: Size) -> Board {
  size = file.size()
  var reader = QuickReader.new(), at: Size = 0
  while at < size {
    (bytes, _) = lines_in(file, size, at, at + window_size, true)
    text = bytes.utf8() else fail HasMistake {}
    lines = if at == 0 { statements.without_marks(text) } else { text }
    left = lines.size - reader.add_head(lines)
    at += text.size - left
    if left > 0 { break }
  }

  known = reader.known()
  starts = List.filled_by((size - at).ceil_div(window_size), index => at + index * window_size)
  finished = cores.fold(
    starts,
    :in_order,
    reader,
    start => {
      (bytes, skipped) = lines_in(file, size, start, start + window_size, start == at)
      Piece.of(known, bytes[skipped..].utf8() else fail HasMistake {})
    },
    (edit sum, take piece) => sum.add_piece(piece),
  )

  finished.finish()
}

// Returns the lines that start from `start` up to `end`, after some number of bytes to be skipped.
// Unless `is_line_start`, it takes the byte before to show whether a line starts at once.
fn lines_in(
  file: io.File,
  size: Size,
  start: Size,
  end: Size,
  is_line_start: Bool,
) -> (List<u8>, Size) {
  from = if is_line_start { start } else { start - 1 }
  var bytes = read_range(file, from, min(end + 256, size))
  skipped = if is_line_start { 0 } else { bytes.find_or_end('\n') + 1 }
  if from + skipped >= min(end, size) { return ([], 0) }

  var searched = min(end, size) - 1 - from
  loop {
    if bytes[searched..].find('\n') is some(offset) {
      bytes.truncate(searched + offset + 1)
      break
    }

    searched = bytes.size
    if from + searched == size { break }
    bytes.append(read_range(file, from + searched, min(from + 2 * searched, size)))
  }

  (bytes, skipped)
}

fn read_range(file: io.File, from: Size, to: Size) -> List<u8> {
  file.read_exact(from, to - from) else fail file.error(:changed)
}
