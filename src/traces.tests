import sim
import system { FakeDisk }
import ./helpers { plain_map, trace_of }
import ./maps { State }
import ./plain_traces
import ./values { Value }

with Fs, Disk, FileInfo, FileControl = FakeDisk.new()

// Handlers are entered at F0 and E0, and return at FF.
fn open(text: Str, max_handler: Limit = 100) -> Trace {
  map = maps.parse(plain_map(["pc 16 address"], "interrupt F0 E0\nreturn pc FF"))
  trace_of(map, :emulator, text, max_handler)
}

test "a handler reaches to its own return, past those that interrupt it" {
  var trace = open("FF, F0, F1, {each("E0", "F0")}, FF, F2, FF, E0, FF, 2")
  expect trace.interrupt() is none
  expect trace.interrupt(1) == 0xf0 and trace.handler_size(1) == 6 and trace.handler_size(3) == 2
  expect trace.skip_handlers(1) == 9

  trace.advance()
  var handler = trace.take_handler()
  expect handler.returns and handler.around.entry.line == 2 and handler.trace.unpassed() == 6
  expect handler.trace.interrupt() is none and handler.trace.handler_size(2) == 2
  expect trace.peek()?.line == 8
}

test "a handler that the log cuts off has the rest of the log" {
  var trace = open("F0, F1, F2")
  expect trace.skip_handlers(0) is none
  handler = trace.take_handler()
  expect not handler.returns and handler.trace.unpassed() == 3
  expect trace.peek() is none and trace.lost_in is none
}

test "nothing follows a handler that's over the limit, however far ahead the log was read" {
  var at_limit = open("F0, F1, F2, FF, 1", max_handler: 4)
  expect at_limit.handler_size() == 4

  var trace = open("F0, F1, F2, FF, 1", max_handler: 3)
  _ = trace.peek(each(0, 4))
  handler = trace.take_handler()
  expect not handler.returns and handler.trace.unpassed() == 3
  expect trace.peek() is none and trace.lost_in?.line == 1
}

// Each of these is done to a trace and to its plain version. Some take a number of steps.
type Action =
  | peek
  | pass
  | neighborhood
  | handler_size
  | skip_handlers
  | upcoming
  | steps_to_interrupt
  | ends_within_limit
  | take_handler

fn any_value(usual: Value, other: Value) -> Value {
  if Sim.below(40) == 0 { :unknown } else if Sim.below(12) == 0 { other } else { usual }
}

// The address 0 and the kind RETURN_FROM_IT are both packed as zeros, and so is an unknown value.
fn any_steps(count: Int) -> List<Step> {
  var line = 0
  List.filled_by(count, _ => {
    line += 1 + Int(Sim.below(30) == 0)
    address: u64 = if Sim.below(12) == 0 { sim.one_of([0, 0xf0]) } else { 0xf000 }
    kind = if Sim.below(4) > 0 { "NOP" } else { sim.one_of(["RTI", "RETURN_FROM_IT", "LDA"]) }
    values = [
      Value.number(address),
      any_value(:word(kind), :word("NOP")),
      any_value(:number(1), :number(0)),
      any_value(:number(9), :number(8)),
    ]
    Step { line, values }
  })
}

fn log_of(steps: [Step]) -> Text {
  var lines = List<Text>.filled(steps.last()?.line else 0, "")
  for step in steps {
    words = step.values.map(value => match value {
      :unknown => "?"
      :number(number) => number.hex(1)
      :word(word) => word
    })

    lines[step.line - 1] = words.join(" ")
  }

  lines.join(", ")
}

fn expect_same_moves(edit trace: Trace, edit plain: plain_traces.Trace, actions: Int) {
  for _ in 0..actions {
    steps = Sim.below(sim.one_of([2, 5, 30]))
    match Action.all[Sim.below(Action.all.size)] {
      :peek => {
        expect trace.peek(steps) == plain.peek(steps)
        expect trace.interrupt(steps) == plain.interrupt(steps)
      }
      :pass => {
        expect trace.peek(steps) == plain.peek(steps)
        if plain.peek(steps) is none { continue }
        for _ in 0..steps { plain.advance() }
        if steps == 1 { trace.advance() } else { trace.skip(steps) }
      }
      :neighborhood => {
        expect trace.peek() == plain.peek()
        next = plain.peek() else continue
        expect trace.neighborhood() == plain.neighborhood()
        (writers, plain_writers) = (trace.writers_after(next), plain.writers_after(next))
        for field in 0..next.values.size {
          expect writers.last_write(field) == plain_writers.last_write(field)
        }
      }
      :handler_size => {
        expect trace.handler_size(steps) == plain.handler_size(steps)
      }
      :skip_handlers => {
        expect trace.skip_handlers(steps) == plain.skip_handlers(steps)
      }
      :upcoming => { expect trace.upcoming(steps) == plain.upcoming(steps) }
      :steps_to_interrupt => {
        expect trace.steps_to_interrupt(2, steps) == plain.steps_to_interrupt(2, steps)
      }
      :ends_within_limit => {
        expect trace.ends_within_handler_limit(steps) == plain.ends_within_handler_limit(steps)
      }
      :take_handler => {
        expect trace.interrupt() == plain.interrupt()
        if plain.interrupt() is none { continue }
        var handler = trace.take_handler(), plain_handler = plain.take_handler()
        expect handler.around == plain_handler.around and handler.returns == plain_handler.returns
        expect_same_moves(edit handler.trace, edit plain_handler.trace, actions / 4)
      }
    }

    expect trace.unpassed() == plain.unpassed() and trace.lost_in == plain.lost_in
  }
}

test "a trace reads, brackets and remembers just what the plain one does" (state: State, size: u8) {
  rules =
    "state {state.name}\ninterrupt 0 F0\nreturn op RTI RETURN_FROM_IT\nwrites a LDA RETURN_FROM_IT"
  map = maps.parse(plain_map(["pc 16 address", "op text kind", "a 8", "sp 8 stack"], rules))
  steps = any_steps(1 + Int(size))
  max_handler = sim.one_of([1, 3, 20, Int.max_value()])
  var trace = trace_of(map, :emulator, log_of(steps), max_handler)
  var plain = plain_traces.Trace.new(map.machine, max_handler, steps)
  expect_same_moves(edit trace, edit plain, actions: 200)
}
