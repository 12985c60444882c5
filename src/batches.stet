// Turns a piece of a log, which is some whole lines, into a batch of packed steps.
import masks
import ./fields { Step }
import ./landmarks { Landmarks }
import ./layouts { Layout }
import ./maps { Machine }
import ./packing { Packing }
import ./tallies { Tally }
import ./tapes { Tape }
import ./values { Value }

pub data Unreadable { line: Int, message: Text }

// Its lines are numbered from 1, wherever they are in the log.
pub data Batch {
  tape: Tape,
  landmarks: List<Int> = [],
  lines: Int = 0,
  skipped: Tally = Tally.new(),  // The lines that are neither steps on the tape nor `unreadable`.
  unreadable: Unreadable? = none,
  first_cut_lines: Map<Int, Int> = Map(),  // By field, the first line that overflows its width.
  is_unfinished: Bool = false,             // Whether the last line has no ending.
}

pub type Scanner { layout: Layout, landmarks: Landmarks }

pub fn Scanner.new(machine: Machine, packing: Packing, layout: Layout) -> Scanner {
  Scanner { layout, landmarks: Landmarks.new(machine, packing) }
}

// Fills an empty batch. The lines after one that can't be read are only counted.
pub fn Scanner.scan(edit self, text: [u8], edit batch: Batch) {
  var at = 0
  while at < text.size and batch.unreadable is none {
    end = line_end(text, at)
    @scan_line(text[at..end], edit batch)
    at = end
  }

  @count(text[at..], edit batch)
  batch.is_unfinished = not text.is_empty() and not text.ends_with("\n")
  batch.landmarks = @landmarks.find(batch.tape, 0)
}

// Counts lines that come after the comparison has stopped.
pub fn Scanner.count(self, text: [u8], edit batch: Batch) {
  if text.is_empty() { return }
  may_be_skipped = @layout.first_bytes_of_skipped_lines()
  var lines = 0, skipped = 0
  each_line_start(text, start => {
    lines += 1
    if not may_be_skipped[text[start]] { return }
    batch.skipped.add(@layout.reason_to_skip(text[start..line_end(text, start)]) else return)
    skipped += 1
  })

  batch.lines += lines
  batch.skipped.add(:after_stop, lines - skipped)
}

fn Scanner.scan_line(edit self, line: [u8], edit batch: Batch) {
  batch.lines += 1
  if @layout.reason_to_skip(line) is some(reason) { return batch.skipped.add(reason) }

  var values = List<Value>()
  values.reserve(@layout.sources.size)
  @layout.read(batch.tape.packing.fields, line, (field, reading) => {
    if reading.is_cut { _ = batch.first_cut_lines.get_or_insert(field, batch.lines) }
    values.push(reading.value)
  }) catch e {
    batch.unreadable = Unreadable { line: batch.lines, message: e.message }
    return
  }

  batch.tape.push(Step { line: batch.lines, values })
}

fn line_end(text: [u8], start: Int) -> Int {
  min(start + text[start..].find_or_end('\n') + 1, text.size)
}

simd fn each_line_start(text: [u8], visit: fn(Int)) {
  visit(0)
  var at: Size = 0
  while at + 64 < text.size {
    var endings = masks.bitmask_x64(k => text[at + k] == '\n')
    while endings != 0 {
      visit(at + masks.first_set_bit(endings) + 1)
      endings = masks.clear_first_set_bit(endings)
    }

    at += 64
  }

  for start in at + 1..text.size {
    if text[start - 1] == '\n' { visit(start) }
  }
}
