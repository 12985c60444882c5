// tracediff MAP EMULATOR REFERENCE
//
// Opens the three files, compares the logs and prints the report.
import cli
import io
import printf
import system
import ./alignment { Limits }
import ./feeds
import ./fields { Both, Limit, Side }
import ./heads { BadLog }
import ./logs { Log, Opened }
import ./maps { TraceMap }
import ./packing { Packing, word_size_for }
import ./report
import ./traces { Trace }

// Finds the first difference that matters between an emulator's trace and a reference trace.
data Options {
  map: cli.File,                               // declares the fields, and where each log has them
  emulator: cli.FileOrDash,                    // the emulator's log, or - for standard input
  reference: cli.FileOrDash,                   // the reference log, or - for standard input
  max_loop: Limit = Limits {}.max_loop,        // the most steps in one pass of a waiting loop
  max_shift: Limit = Limits {}.max_shift,      // the most steps that an interrupt may be late
  max_handler: Limit = Limits {}.max_handler,  // the most steps in an interrupt's handler
}

Options is cli.Cli {
  map as "MAP", emulator as "EMULATOR", reference as "REFERENCE"
}

type BadInput { message: Text }

const trouble_code: u8 = 2

fn bad_input(file: Str, line: Int?, message: Str) -> BadInput {
  place = if line is some(number) { ":{number}" } else { "" }
  BadInput { message: "{file}{place}: {message}" }
}

fn read_map(file: cli.File) -> TraceMap {
  text = io.reader(file.path()).read_all().utf8_lossy()
  maps.parse(text) catch e { fail bad_input(file.text(), e.line, e.message) }
}

fn open_log(map: TraceMap, side: Side, file: cli.FileOrDash) -> Opened {
  logs.open(
    file.path(),
    map.machine.declared(),
    map.layouts.of(side),
    feeds.core_count(),
  ) catch BadLog(bad) {
    fail bad_input(file.text(), bad.line, bad.message)
  }
}

fn open_traces(map: TraceMap, options: Options) -> Both<Trace> {
  emulator = open_log(map, :emulator, options.emulator)
  reference = open_log(map, :reference, options.reference)
  word_size = word_size_for(emulator.head.word_sizes.union(reference.head.word_sizes))
  (machine, packing) = (map.machine, Frozen.of(Packing.new(map.machine.fields, word_size)))
  Both {
    emulator: Trace.new(
      machine,
      options.max_handler,
      Log.new(:emulator, emulator, machine, packing, options.max_handler),
    ),
    reference: Trace.new(
      machine,
      options.max_handler,
      Log.new(:reference, reference, machine, packing, options.max_handler),
    ),
  }
}

fn refuse_unreadable(trace: Trace, file: cli.FileOrDash) {
  if trace.unreadable() is some(bad) { fail bad_input(file.text(), bad.line, bad.message) }
}

// The report quotes the logs, which may hold anything.
fn print(text: Str) {
  io.write_stdout(text.split('\n').map(line => printf.replace_control_chars(line)).join("\n"))
}

// Returns the exit code.
fn run(options: Options) -> u8 {
  // It only says that the logs agree if the walk did, and no line stopped either from being read.
  claim if succeeds and result == 0 {
    any alignment.compare(traces: traces) returned outcome {
      outcome.finding is :agreed and traces.emulator.is_at_end() and traces.reference.is_at_end()
    }
  }

  if options.emulator.file() is none and options.reference.file() is none {
    fail BadInput { message: "only one log can come from standard input" }
  }

  map = read_map(options.map)
  limits = Limits {
    max_loop: options.max_loop,
    max_shift: options.max_shift,
    max_handler: options.max_handler,
  }

  var traces = open_traces(map, options)

  // allow(slow-guard): it's only called once.
  outcome = alignment.compare(map.machine, limits, edit traces)

  if outcome.finding.rests_on_an_end() {
    // An unreadable line only looks like the end of its log.
    refuse_unreadable(traces.emulator, options.emulator)
    refuse_unreadable(traces.reference, options.reference)
  }

  var text = report.finding(map.machine, outcome)
  for side in Side.all {
    text.add(report.damage(outcome.finding, side, traces.of(side)))
  }

  // This is printed first, since counting the rest of two huge logs takes a while.
  print(text + report.timing(map.machine, outcome.seen))

  summaries = Both {
    emulator: traces.emulator.finish(outcome.seen.tallies.emulator),
    reference: traces.reference.finish(outcome.seen.tallies.reference),
  }

  print(report.coverage(map.machine.declared(), outcome.seen, summaries))
  outcome.finding.exit_code()
}

fn complain(message: Str) -> u8 {
  io.report(trouble_code, "tracediff: {system.unquoted_line(message)}")
}

fn main() -> u8 {
  options = cli.read<Options>("tracediff") catch e { return cli.report(e) }
  feeds.with_helpers(() => run(options)) catch failure {
    match failure {
      BadInput(bad) => complain(bad.message)
      io.Error { reason: :closed, .. } => 141  // As after `| head`, and what SIGPIPE would give.
      io.Error(e) => complain(e.unquoted())
    }
  }
}
