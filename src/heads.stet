// Reads what comes before a log's first step. After that, a line's meaning doesn't depend on those
// before it, so the rest can be read in pieces.
import io
import ./fields { Field }
import ./layouts { Layout }
import ./pieces
import ./tallies { Tally }

// The layout has a column in place of each heading. `word_sizes` are from the first few steps.
pub data Head { layout: Layout, tally: Tally, word_sizes: Set<Int>, first_step_size: Size }

// There's no line if the fault is in the log as a whole.
pub data BadLog { line: Int?, message: Text }

const sample_size = 4096

const byte_order_mark = "\u{feff}"

// Leaves the reader at the first step. Fails unless there is one, and it can be read.
pub fn read(edit reader: io.Reader, fields: [Field], take layout: Layout) -> Head {
  _ = pieces.buffer_line(edit reader)
  if reader.buffered().starts_with(byte_order_mark) { reader.skip(byte_order_mark.size) }

  var tally = Tally.new()
  loop {
    size = pieces.buffer_line(edit reader)
    if size == 0 { fail BadLog { line: none, message: "the log has no steps" } }
    line = reader.buffered()[..size]
    number = tally.total + 1
    if number <= layout.skipped_lines {
      tally.add(:skipped)
    } else if layout.reason_to_skip(line) is some(reason) {
      tally.add(reason)
    } else if layout.has_header() {
      layout.read_header(line) catch e { fail BadLog { line: number, message: e.message } }
      tally.add(:header)
    } else if line.trim().has('\r') {
      // The whole log would pass for this one step.
      message = "lines have to end with a line feed, and not a carriage return alone"
      fail BadLog { line: number, message }
    } else {
      layout.read(fields, line, (_, _) => {}) catch e {
        fail BadLog { line: number, message: e.message }
      }

      return Head {
        word_sizes: word_sizes(layout, fields, reader.buffered()),
        layout,
        tally,
        first_step_size: size,
      }
    }

    reader.skip(size)
  }
}

fn word_sizes(layout: Layout, fields: [Field], text: [u8]) -> Set<Int> {
  var sizes = Set<Int>()
  for line in text.first_items(sample_size).cut_last('\n').0.lines() {
    if layout.reason_to_skip(line) is not none { continue }
    layout.read(fields, line, (_, reading) => {
      if reading.value is :word(word) { sizes.add(word.size) }
    }) catch _ {
      break
    }  // It's reported if the comparison gets that far.
  }

  sizes
}
