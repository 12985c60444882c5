// Cuts the steps of a log into pieces of whole lines. Those of a file can be read in any order.
import io
import ./layouts { Span }
import ./stencils { window }

// A file's steps are in `start..end`. A piece has the lines that begin in `piece_size` of those
// bytes.
pub data LogFile { file: io.File, start: Size, end: Size, piece_size: Size }

// A way to read a log. A stream's piece is the whole lines that have arrived, whatever its number.
pub type Input = file(LogFile) | stream(io.Reader)

// How far past its own bytes a piece is read at first, to get the end of its last line.
const overhang = 256

// Puts a piece's lines in the buffer, with a window to spare after them, and returns where they
// are. Returns none if the log ends before that piece.
pub fn Input.read(edit self, number: Size, edit buffer: List<u8>) -> Span? {
  match edit self {
    :file(file) => file.read(number, edit buffer)
    :stream(reader) => read_arrived(edit reader, edit buffer)
  }
}

// Waits until the reader has a whole line, and for no more, since a pipe may be slow. Returns its
// size with any ending, which is 0 only at the end of the input.
pub fn buffer_line(edit reader: io.Reader) -> Size {
  var searched = 0
  loop {
    if reader.buffered()[searched..].find('\n') is some(at) { return searched + at + 1 }
    searched = reader.buffered().size
    if reader.fill(searched + 1) == searched { return searched }
  }
}

fn read_arrived(edit reader: io.Reader, edit buffer: List<u8>) -> Span? {
  first_size = buffer_line(edit reader)
  if first_size == 0 { return none }
  size = (reader.buffered().find_last('\n') else first_size - 1) + 1
  buffer.grow_to(size + window, 0)
  buffer[..size].copy_from(reader.buffered()[..size])
  reader.skip(size)
  Span { from: 0, to: size }
}

fn LogFile.read(self, number: Size, edit buffer: List<u8>) -> Span? {
  first = @start + number * @piece_size
  if first >= @end { return none }

  // The byte before the piece says whether a line begins with it.
  origin = max(first - 1, @start)
  last = min(first + @piece_size, @end) - 1 - origin
  var size = @read_more(edit buffer, origin, 0, last + overhang), from = 0
  if number > 0 {
    from = (buffer[..last].find('\n') else return Span { from, to: from }) + 1
  }

  var searched = last
  loop {
    if buffer[searched..size].find('\n') is some(at) { return Span { from, to: searched + at + 1 } }
    if origin + size == @end { return Span { from, to: size } }
    searched = size
    size = @read_more(edit buffer, origin, size, 2 * size - last)
  }
}

// Reads on until the buffer has `wanted` bytes or the log ends, and returns how many it has.
fn LogFile.read_more(self, edit buffer: List<u8>, origin: Size, size: Size, wanted: Size) -> Size {
  new_size = min(wanted, @end - origin)
  buffer.grow_to(new_size + window, 0)
  if @file.read_at(origin + size, edit buffer[size..new_size]) < new_size - size {
    fail @file.error(:busy)  // It has become shorter, and this is how a Reader says so too.
  }

  new_size
}
