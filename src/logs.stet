// Takes a log's batches in order, and counts the lines that aren't steps.
import io
import ./batches { Batch, Cut, Scanner, Unreadable }
import ./feeds
import ./fields { Field, Limit, Side }
import ./heads { Head }
import ./layouts { Layout }
import ./maps { Machine }
import ./packing { Packing }
import ./pieces { Input, LogFile }
import ./tallies { Reason, Tally }
import ./tapes { Tape }
import ./tracking { Tracker }

pub type Log {
  side: Side,
  spent: Batch? = none,
  tracker: Tracker?,
  pub readonly packing: Frozen<Packing>,
  pub readonly is_per_step: Bool,  // Whether it gives each step's own cycles.
  lines: Int,
  tally: Tally,
  first_cut_lines: Map<Cut, Int> = Map(),
  last: Unreadable? = none,              // The line that ends the steps, once it has been loaded.
  pub readonly is_at_end: Bool = false,  // Whether every one of its steps has been loaded.
  // The log seems to end at this line. It's only an error if the comparison gets that far.
  pub readonly unreadable: Unreadable? = none,
  // The last line, if it has no line ending, as when an emulator dies while writing it.
  pub readonly unfinished_line: Int? = none,
}
  claim @unreadable is none or @last is not none

// It has no more steps to give.
pub spec fn Log.is_over(self) -> Bool { @is_at_end or @unreadable is not none }

pub data Summary { tally: Tally, first_cut_lines: Map<Cut, Int> }

// A log that has been read as far as its first step.
pub data Opened { inputs: List<Input>, head: Head }

// Large enough that handing out a piece costs little, and small enough to stay in a core's cache.
const usual_piece_size = 256 * 1024

// Short lines get smaller pieces, or their batches would be huge.
const lines_in_a_piece = 10_000

// With no path, it's standard input. A long file is opened once for each of `cores`.
pub fn open(
  path: Path?,
  fields: [Field],
  layout: Layout,
  cores: Int = 1,
  max_piece_size: Size = usual_piece_size,
) -> Opened {
  if path is some(name) and is_long_file(name, max_piece_size) {
    file = io.open(name)
    var reader = file.reader()
    head = heads.read(edit reader, fields, layout)
    (start, end) =
      (reader.position(), reader.size() else return Opened { inputs: [:stream(reader)], head })
    piece_size = min(max_piece_size, lines_in_a_piece * head.first_step_size)
    var files = open_again(name, file, cores - 1)
    files.push(file)
    var inputs = List<Input>()
    for each in take files {
      inputs.push(:file(LogFile { file: each, start, end, piece_size }))
    }

    return Opened { inputs, head }
  }

  var reader = io.reader_or_stdin(path)
  head = heads.read(edit reader, fields, layout)
  Opened { inputs: [:stream(reader)], head }
}

// If the path can't be looked at, opening it will say why.
fn is_long_file(path: Path, piece_size: Size) -> Bool {
  stat = (io.stat(path) catch _ { none }) else return false
  stat.kind is :file and stat.size > piece_size
}

// These only add speed, so it stops short if the file has been replaced or can't be opened.
fn open_again(path: Path, file: io.File, count: Int) -> List<io.File> {
  var files = List<io.File>()
  for _ in 0..count {
    again = io.open(path) catch _ { break }
    if not again.stat().is_same_file(file.stat()) { break }
    files.push(again)
  }

  files
}

pub fn Log.new(
  side: Side,
  take opened: Opened,
  machine: Machine,
  packing: Frozen<Packing>,
  max_handler: Limit,
) -> Log {
  Opened { inputs, head } = take opened
  declared = Frozen.of(Packing.new(machine.declared(), packing.word_size))
  feeds.open(side, inputs, Scanner.new(machine, declared, head.layout))
  Log {
    side,
    tracker: Tracker.of(machine, max_handler),
    packing,
    is_per_step: head.layout.sources.any(source => source?.is_per_step == true),
    lines: head.tally.total,
    tally: head.tally,
  }
}

// Adds more steps to the tape, and gives the landmarks among them to `note`. Returns false at the
// end of the log, or from an unreadable line on. The caller has to count each step that it's given.
pub fn Log.load(edit self, edit tape: Tape, note: fn(Int)) -> Bool {
  claim tape.extends(old tape)
  claim if succeeds {
    result == (tape.end > old tape.end) and (result or @is_over())
  }

  claim if (old self).is_over() { @is_over() and tape.end == old tape.end }

  // It's only at its end once the feed has said so.
  claim old @is_at_end or not @is_at_end or last feeds.next_batch returned none

  start = tape.end
  while tape.end == start and @last is none and not @is_at_end {
    var batch = feeds.next_batch(@side, is_after_stop: false, spent: @spent.take()) else {
      @is_at_end = true
      break
    }

    if edit @tracker is some(tracker) {
      tracker.add(edit tape, batch, lines_before: @lines)
    } else {
      tape.absorb(edit batch.tape, lines_before: @lines)
    }

    for index in batch.landmarks { note(start + index) }
    for cut, line in batch.first_cut_lines {
      _ = @first_cut_lines.get_or_insert(cut, @lines + line)
    }

    @last = batch.unreadable.map(bad => Unreadable { ..bad, line: @lines + bad.line })
    if batch.is_unfinished { @unfinished_line = @lines + batch.lines }
    @count(batch)
  }

  if tape.end == start { @unreadable = @last }
  tape.end > start
}

// Reads the rest of the log, only to count it. `steps` says what became of the steps before that,
// and `first_unread` is the line of the first that was loaded and never asked for.
pub fn Log.finish(edit self, steps: Tally, first_unread: Int?) -> Summary {
  // The walk's counts reach the report under the same reasons.
  claim if succeeds {
    every reason: Reason {
      result.tally.count(reason) == @tally.count(reason) + steps.count(reason)
    }
  }

  if @last is not none {
    @tally.add(if @unreadable is none { :after_stop } else { :unreadable })
  }

  while take feeds.next_batch(@side, is_after_stop: true, spent: @spent.take()) is some(batch) {
    @tally.add(:after_stop, batch.tape.size() + Int(batch.unreadable is not none))
    @count(batch)
  }

  var tally = @tally
  for done, reason in Reason.all {
    invariant every each: Reason {
      tally.count(each) == @tally.count(each) + if Int(each) < done { steps.count(each) } else { 0 }
    }

    tally.add(reason, steps.count(reason))
  }

  if tally.total != @lines { panic("every line is counted exactly once") }

  unread = first_unread else if @unreadable is none { @last?.line } else { none }
  var first_cut_lines = @first_cut_lines
  if unread is some(first) { first_cut_lines.retain((_, line) => line < first) }
  Summary { tally, first_cut_lines }
}

fn Log.count(edit self, take batch: Batch) {
  @lines += batch.lines
  for reason in Reason.all { @tally.add(reason, batch.skipped.count(reason)) }
  @spent = batch
}
