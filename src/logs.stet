// Reads a log one step at a time, and counts the lines that aren't steps.
import io
import streams
import system
import ./fields { Field, Step }
import ./landmarks { Landmarks }
import ./layouts { Layout }
import ./maps { Machine }
import ./packing { Packing }
import ./tallies { Reason, Tally }
import ./tapes { Tape }
import ./values { Value }

pub data Unreadable { line: Int, message: Text }

pub type Log {
  reader: io.Reader,
  lines: streams.LineReader,
  fields: List<Field>,
  layout: Layout,
  pub readonly packing: Frozen<Packing>,
  landmarks: Landmarks,
  needs_header: Bool,
  tally: Tally,
  first_cut_lines: List<Int?>,
  // The log seems to end at this line. It's only an error if the comparison gets that far.
  pub readonly unreadable: Unreadable? = none,
  // The last line, if it has no line ending, as when an emulator dies while writing it.
  pub readonly unfinished_line: Int? = none,
}

pub data Summary {
  tally: Tally,
  first_cut_lines: List<Int?>,  // For each field, the first line that overflows its width.
}

const byte_order_mark = "\u{feff}"

pub fn Log.new(take reader: io.Reader, machine: Machine, layout: Layout) -> Log {
  fields = machine.fields
  packing = Packing.new(fields)
  Log {
    reader,
    lines: streams.LineReader.new(system.no_limit),
    fields,
    layout,
    landmarks: Landmarks.new(machine, packing),
    packing: Frozen.of(packing),
    needs_header: layout.has_header(),
    tally: Tally.new(),
    first_cut_lines: fields.map(_ => none),
  }
}

pub fn Log.has_cycles_per_step(self) -> Bool {
  @layout.sources.any(source => source?.is_per_step == true)
}

// Adds more steps to the tape, and gives the landmarks among them to `note`. Returns false if there
// are no more.
pub fn Log.load(edit self, edit tape: Tape, note: fn(Int)) -> Bool {
  tape.push(@next_step() else return false)
  for index in @landmarks.find(tape, tape.end - 1) { note(index) }
  true
}

// Returns none at the end of the log, or from an unreadable line on. The caller has to count each
// step that it's given.
fn Log.next_step(edit self) -> Step? {
  while @unreadable is none and @next_line() {
    if @reason_to_skip() is some(reason) {
      @tally.add(reason)
      continue
    }

    step = @parse_line() catch e {
      @unreadable = Unreadable { line: @lines.number, message: e.message }
      @tally.add(:unreadable)
      return none
    }

    if step is not none { return step }
  }

  none
}

// Reads the rest of the log, only to count it. `steps` says what became of the steps before that.
pub fn Log.finish(edit self, steps: Tally) -> Summary {
  while @next_line() { @tally.add(@reason_to_skip() else :after_stop) }

  var tally = @tally
  for reason in Reason.all { tally.add(reason, steps.count(reason)) }
  if tally.total != @lines.number { panic("every line is counted exactly once") }
  Summary { tally, first_cut_lines: @first_cut_lines }
}

fn Log.next_line(edit self) -> Bool {
  has_line = @lines.next(() => @reader.next()) catch streams.LineTooLong(_) {
    panic("lines have no limit")
  }

  if has_line and not @lines.line_with_ending().ends_with("\n") { @unfinished_line = @lines.number }
  has_line
}

fn text_of(lines: streams.LineReader) -> [u8] {
  line = lines.line()
  if lines.number == 1 { line.strip_prefix(byte_order_mark) else line } else { line }
}

fn Log.reason_to_skip(self) -> Reason? {
  if @lines.number <= @layout.skipped_lines { return :skipped }
  text = text_of(@lines).trim_start()
  if text.is_empty() { return :blank }
  if @layout.ignored_prefixes.any(prefix => text.starts_with(prefix)) { return :ignored }
  none
}

// Returns none for the header.
fn Log.parse_line(edit self) -> Step? {
  if @needs_header {
    @layout.read_header(text_of(@lines))
    @needs_header = false
    @tally.add(:header)
    return none
  }

  line = @lines.number
  var values = List<Value>()
  values.reserve(@fields.size)
  @layout.read(@fields, text_of(@lines), (at, reading) => {
    if reading.is_cut and @first_cut_lines[at] is none { @first_cut_lines[at] = line }
    values.push(reading.value)
  })

  Step { line, values }
}
