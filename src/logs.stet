// Takes a log's batches in order, and counts the lines that aren't steps.
import io
import ./batches { Batch, Scanner, Unreadable }
import ./heads { Head }
import ./maps { Machine }
import ./packing { Packing }
import ./pieces { Input }
import ./tallies { Reason, Tally }
import ./tapes { Tape }

pub type Log {
  input: Input,
  pieces_read: Size = 0,
  text: List<u8> = [],
  scanner: Scanner,
  pub readonly packing: Frozen<Packing>,
  pub readonly is_per_step: Bool,  // Whether it gives each step's own cycles.
  lines: Int,
  tally: Tally,
  first_cut_lines: List<Int?>,
  last: Unreadable? = none,  // The line that ends the steps, once it has been loaded.
  // The log seems to end at this line. It's only an error if the comparison gets that far.
  pub readonly unreadable: Unreadable? = none,
  // The last line, if it has no line ending, as when an emulator dies while writing it.
  pub readonly unfinished_line: Int? = none,
}

pub data Summary {
  tally: Tally,
  first_cut_lines: List<Int?>,  // For each field, the first line that overflows its width.
}

pub fn Log.new(take reader: io.Reader, machine: Machine, head: Head) -> Log {
  packing = Packing.new(machine.fields)
  Log {
    input: :stream(reader),
    scanner: Scanner.new(machine, packing, head.layout),
    packing: Frozen.of(packing),
    is_per_step: head.layout.sources.any(source => source?.is_per_step == true),
    lines: head.tally.total,
    tally: head.tally,
    first_cut_lines: machine.fields.map(_ => none),
  }
}

// Adds more steps to the tape, and gives the landmarks among them to `note`. Returns false at the
// end of the log, or from an unreadable line on. The caller has to count each step that it's given.
pub fn Log.load(edit self, edit tape: Tape, note: fn(Int)) -> Bool {
  start = tape.end
  while tape.end == start and @last is none {
    batch = @next_batch(is_counting: false) else break
    tape.append(batch.tape, 0, batch.tape.end, lines_before: @lines)
    for index in batch.landmarks { note(start + index) }
    for field, line in batch.first_cut_lines {
      if @first_cut_lines[field] is none { @first_cut_lines[field] = @lines + line }
    }

    @last = batch.unreadable.map(bad => Unreadable { ..bad, line: @lines + bad.line })
    @count(batch)
    if batch.is_unfinished { @unfinished_line = @lines }
  }

  if tape.end == start { @unreadable = @last }
  tape.end > start
}

// Reads the rest of the log, only to count it. `steps` says what became of the steps before that,
// and `first_unread` is the line of the first that was loaded and never asked for.
pub fn Log.finish(edit self, steps: Tally, first_unread: Int?) -> Summary {
  if @last is not none {
    @tally.add(if @unreadable is none { :after_stop } else { :unreadable })
  }

  while @next_batch(is_counting: true) is some(batch) {
    @tally.add(:after_stop, batch.tape.size() + Int(batch.unreadable is not none))
    @count(batch)
  }

  var tally = @tally
  for reason in Reason.all { tally.add(reason, steps.count(reason)) }
  if tally.total != @lines { panic("every line is counted exactly once") }

  unread = first_unread else if @unreadable is none { @last?.line } else { none }
  first_cut_lines = @first_cut_lines.map(line => {
    if line is some(cut) and unread is some(first) and cut >= first { none } else { line }
  })

  Summary { tally, first_cut_lines }
}

fn Log.count(edit self, batch: Batch) {
  @lines += batch.lines
  for reason in Reason.all { @tally.add(reason, batch.skipped.count(reason)) }
}

fn Log.next_batch(edit self, is_counting: Bool) -> Batch? {
  span = try @input.read(@pieces_read, edit @text)
  @pieces_read += 1
  var batch = Batch { tape: Tape.new(@packing) }
  if is_counting {
    @scanner.count(span.of(@text), edit batch)
  } else {
    @scanner.scan(@text[span.from..], span.to - span.from, edit batch)
  }

  batch
}
