// Compares logs that are written out in a test, where a comma and a blank may end each line.
import io
import server/scenarios { CommandResult, run_command, write_file }
import ./alignment { Limits, Outcome, Pace }
import ./fields { Both, Limit, Mismatches, Side }
import ./logs { Log }
import ./main
import ./maps { TraceMap }
import ./packing { Packing }
import ./tallies { Reason }
import ./traces { Trace }

// A map for two logs whose columns are these fields, in order. `rules` are more of its lines.
pub fn plain_map(fields: [Str], rules: Str = "") -> Text {
  var declarations = "", layout = ""
  for at, field in fields {
    declarations.add("field {field}\n")
    layout.add("{field.cut(' ').0} = column {at + 1}\n")
  }

  "{declarations}{rules}\nlog emulator\n{layout}log reference\n{layout}"
}

type SomeBits = Int where 0 <= it < 0xff

// Bits to omit from three 8-bit fields. The flag 20 is always among them.
pub data Omitted { a: SomeBits, x: SomeBits, p: SomeBits }

pub fn Omitted.rules(self) -> Text {
  fields = [("a", @a), ("x", @x), ("p", if @p | 0x20 == 0xff { 0x20 } else { @p | 0x20 })]
  fields
    .filter(((_, bits)) => bits != 0)
    .map(((name, bits)) => "omit {name} {bits.hex(1)}\n")
    .join("")
}

fn with_line_endings(log: Str) -> Text { log.replace(", ", "\n") }

pub fn trace_of(map: TraceMap, side: Side, text: Str, max_handler: Limit) -> Trace {
  path: Path = "./{side.name}"
  io.save(path, with_line_endings(text), durable: false)
  opened = logs.open(path, map.machine.declared(), map.layouts.of(side), max_piece_size: 500)
  packing = Frozen.of(Packing.new(map.machine.fields))
  Trace.new(map.machine, max_handler, Log.new(side, opened, map.machine, packing, max_handler))
}

// The tallies in the result cover the whole of both logs. They're compared twice, to check that
// taking steps in bulk changes nothing.
pub fn compare_logs(
  map_text: Str,
  emulator: Str,
  reference: Str,
  limits: Limits = Limits {},
) -> Outcome {
  map = maps.parse(map_text)
  (outcome, reached) = compare_at(:in_bulk, map, emulator, reference, limits)
  (plain, plain_reached) = compare_at(:step_by_step, map, emulator, reference, limits)
  expect outcome == plain and reached == plain_reached

  // Maps are equal in any order, but the report follows theirs.
  expect outcome.seen.drift.kinds.keys() == plain.seen.drift.kinds.keys()
  expect outcome.seen.drift.skews.keys() == plain.seen.drift.skews.keys()
  outcome
}

// Also returns how many steps of each log had been read at the stop.
fn compare_at(
  pace: Pace,
  map: TraceMap,
  emulator: Str,
  reference: Str,
  limits: Limits,
) -> (Outcome, List<Int>) {
  var traces = Both {
    emulator: trace_of(map, :emulator, emulator, limits.max_handler),
    reference: trace_of(map, :reference, reference, limits.max_handler),
  }

  var outcome = alignment.compare(map.machine, limits, edit traces, pace)
  reached = Side.all.map(side => traces.of(side).passed + traces.of(side).unpassed())
  for side in Side.all {
    expect traces.of(side).unreadable() is none
    outcome.seen.tallies.of(side) = traces.of(side).finish(outcome.seen.tallies.of(side)).tally
  }

  (outcome, reached)
}

// The finding in a few words. Line numbers are the emulator's and then the reference's.
pub fn brief(outcome: Outcome) -> Text {
  match outcome.finding {
    :agreed => "agreed"
    :unchecked => "unchecked"
    :diverged(found) => "fields {found.suspects.map(suspect => suspect.field)} at {found.steps.emulator.line}/{found.steps.reference.line}"
    :missed(missed) => "only the {missed.interrupt.side.name} took {missed.interrupt.entry.line}"
    :unanswered(taken) => "the logs ended after the {taken.side.name} took {taken.entry.line}"
    :lost(taken, _) => "no return from the {taken.side.name}'s {taken.entry.line}"
    :ended(ending) => "{ending.side.name} ended before {ending.next.line}"
  }
}

pub fn counts(outcome: Outcome, reason: Reason) -> (Int, Int) {
  (outcome.seen.tallies.emulator.count(reason), outcome.seen.tallies.reference.count(reason))
}

// For each field that was passed over as timed, the number of steps and the lines of the first.
pub fn timed_counts(outcome: Outcome) -> Text {
  fields = outcome.seen.timed.keys().sorted()
  lines = fields.map(field => {
    Mismatches { steps, first } = outcome.seen.timed[field]
    "field {field} in {steps} from {first.emulator.line}/{first.reference.line}"
  })

  lines.join(", ")
}

// Runs the real main on files that have just this text.
pub fn run_on_files(map: Str, emulator: Str, reference: Str, options: Str = "") -> CommandResult {
  var result: CommandResult? = none
  scenarios.run(main.main, autostart: false, files: [("console.map", map)], () => {
    write_file("emulator.log", emulator)
    write_file("reference.log", reference)
    result = run_command("console.map emulator.log reference.log {options}")
  })

  result else panic("the command has run")
}

pub fn run_on_logs(map: Str, emulator: Str, reference: Str, options: Str = "") -> CommandResult {
  run_on_files(
    map,
    with_line_endings(emulator) + "\n",
    with_line_endings(reference) + "\n",
    options,
  )
}

pub fn expect_result(
  map: Str,
  emulator: Str,
  reference: Str,
  expected: CommandResult,
  options: Str = "",
) {
  expect run_on_logs(map, emulator, reference, options) == expected
}
