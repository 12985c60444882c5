// Walks through both traces together, as far as the first difference that matters.
//
// Steps are paired off while they agree, and a waiting loop is only looked for where they don't. An
// interrupt's handler is set aside until the other log takes the same interrupt, and then the two
// handlers are walked through in the same way.
import ./backlogs { Backlog, Parked }
import ./fields { Both, Limit, Pair, Side, Step, differences }
import ./findings { Divergence, Ending, Finding, Interrupt, Missed, Suspect, Wait }
import ./loops
import ./maps { Machine }
import ./shifts { Inheritance }
import ./tallies { Tally }
import ./traces { Handler, Trace }

const context_steps = 2

// These bound how far the walk looks, and so how much it keeps in memory.
pub data Limits { max_loop: Limit = 256, max_shift: Limit = 1000, max_handler: Limit = 100_000 }

// What the walk saw on its way.
pub data Observations {
  tallies: Both<Tally>,
  unknown_counts: Both<List<Int>>,             // For each field, the compared steps that lacked it.
  folded_passes: Map<u64, Both<Int>> = Map(),  // By the lowest address in the loop.
  interrupts: Int = 0,
  early_interrupts: Both<Int> = Both.same(0),
  largest_shift: Shift? = none,
  inherited: Excused? = none,
}

// The steps of shifted handlers that differed, but only in what they inherited.
pub data Excused { steps: Int, first: Pair }

pub data Shift { steps: Int, entries: Pair }

pub data Outcome {
  finding: Finding,
  seen: Observations,
  outstanding: List<Interrupt>,  // For each log, the first that the other hadn't taken at the stop.
}

type Walk {
  machine: Machine,
  limits: Limits,
  seen: Observations,
  backlogs: Both<Backlog>,
  main_steps: Int = 0,  // How many have been compared outside handlers.
}

// What the walk remembers of the code that it's in: the main program, or a pair of handlers.
type Level {
  handlers: Pair? = none,                // Their first steps.
  inheritance: Inheritance? = none,      // Only shifted handlers have one.
  history: Deque<Pair> = Deque(),        // The latest steps that agreed.
  waits: Both<Wait?> = Both.same(none),  // What has been folded since the last of them.
}

// Ends the walk, from however deep in handlers it is.
type Stop { finding: Finding }

pub fn compare(machine: Machine, limits: Limits, edit traces: Both<Trace>) -> Outcome {
  seen = Observations {
    tallies: Both.same(Tally.new()),
    unknown_counts: Both.same(List.filled(machine.fields.size, 0)),
  }

  backlogs = Both { emulator: Backlog.new(), reference: Backlog.new() }
  var walk = Walk { machine, limits, seen, backlogs }

  var finding = walk.run(edit traces, Level {}) catch Stop(stop) { stop.finding }
  lost =
    Side.all.filter_map(side => traces.of(side).lost_in.map(entry => Interrupt { side, entry }))
  finding = walk.settle(edit traces, finding)
  outstanding = Side.all.filter_map(side => walk.oldest_interrupt(side))

  // A trace that's lost in a handler only seems to have ended.
  if not finding.is_serious() and lost.first() is some(first) { finding = :lost(first) }
  if finding is :agreed and outstanding.first() is some(first) { finding = :unanswered(first) }

  for side in Side.all {
    walk.seen.tallies.of(side).add(:unmatched, walk.backlogs.of(side).steps)
  }

  Outcome { finding, seen: walk.seen, outstanding }
}

fn Walk.run(edit self, edit traces: Both<Trace>, take level: Level) -> Finding {
  loop {
    if @meet_interrupt(edit traces, edit level) { continue }

    if next_pair(edit traces) is some(pair) and @differing(pair, level).is_empty() {
      if level.inheritance is not none { @count_inherited(pair) }
      @pass(edit traces, pair)
      level.remember(pair, @limits)
      if level.handlers is none { @count_main_step() }
    } else if not Side.all.any(side => @fold(edit traces, side, edit level)) {
      return @conclude(edit traces, level)
    }
  }
}

fn next_pair(edit traces: Both<Trace>) -> Pair? {
  Both { emulator: try traces.emulator.peek(), reference: try traces.reference.peek() }
}

fn Walk.differing(self, pair: Pair, level: Level) -> List<Int> {
  found = differences(@machine.fields, pair.emulator.value, pair.reference.value)
  inheritance = level.inheritance else return found
  found.filter(field => not inheritance.explains(@machine.fields, pair, field))
}

fn Walk.count_inherited(edit self, pair: Pair) {
  if differences(@machine.fields, pair.emulator.value, pair.reference.value).is_empty() { return }
  @seen.inherited = Excused {
    steps: (@seen.inherited?.steps else 0) + 1,
    first: @seen.inherited?.first else pair,
  }
}

// Moves past two steps that have been compared.
fn Walk.pass(edit self, edit traces: Both<Trace>, pair: Pair) {
  for side in Side.all {
    traces.of(side).advance()
    @seen.tallies.of(side).add(:compared)
    for at, value in pair.of(side).values {
      if not value.is_known() { @seen.unknown_counts.of(side)[at] += 1 }
    }
  }
}

fn Level.remember(edit self, take pair: Pair, limits: Limits) {
  @waits = Both.same(none)
  @history.push_back(pair)

  // Judging a loop takes up to three passes of it.
  if @history.size > 3 * limits.max_loop { @history.pop_front() }
}

// Skips one pass of a waiting loop. Returns false if the trace doesn't go on with one.
fn Walk.fold(edit self, edit traces: Both<Trace>, side: Side, edit level: Level) -> Bool {
  pass = @waiting_pass(edit traces, side, level.history) else return false
  for _ in pass {
    while traces.of(side).interrupt() is some(address) {
      @take_interrupt(edit traces.of(side), side, address, level)
    }

    traces.of(side).advance()
    @seen.tallies.of(side).add(:folded)
  }

  address = pass.map(step => @machine.address_of(step.value)).min() else panic("a pass has steps")
  @seen.folded_passes.get_or_insert(address, Both.same(0)).of(side) += 1

  edit wait = level.waits.of(side)
  wait = Wait {
    first: wait?.first else pass[0],
    passes: (wait?.passes else 0) + 1,
    last_pass: pass,
  }

  true
}

// Interrupts may arrive during the pass, and their handlers aren't part of it.
fn Walk.waiting_pass(
  self,
  edit traces: Both<Trace>,
  side: Side,
  history: Deque<Pair>,
) -> List<Frozen<Step>>? {
  var following = Both.same<Frozen<Step>?>(none), pass = List<Frozen<Step>>()
  if traces.of(side.other()).skip_handlers(0) is some(at) {
    following.of(side.other()) = traces.of(side.other()).peek(at)
  }

  edit trace = traces.of(side)
  var next = trace.skip_handlers(0)
  while pass.size < @limits.max_loop {
    at = try next
    pass.push(try trace.peek(at))
    next = trace.skip_handlers(at + 1)
    following.of(side) = if next is some(position) { trace.peek(position) } else { none }
    if loops.is_waiting(@machine, history, side, pass, following) { return pass }
  }

  none
}

// Moves the walk on if a trace's next step enters a handler. Returns false if that step is to be
// treated like any other.
fn Walk.meet_interrupt(edit self, edit traces: Both<Trace>, edit level: Level) -> Bool {
  addresses = Both {
    emulator: traces.emulator.interrupt(),
    reference: traces.reference.interrupt(),
  }

  for side in Side.all {
    if addresses.of(side) is some(address) and @backlogs.of(side.other()).has(address) {
      @take_interrupt(edit traces.of(side), side, address, level)
      return true
    }
  }

  side: Side = if addresses.emulator is not none { :emulator } else { :reference }
  address = addresses.of(side) else return false
  other = side.other()
  if addresses.of(other) == address {
    // Some handlers never return. That's no obstacle if both logs enter them together.
    if Side.all.any(each => traces.of(each).handler_size() is none) { return false }
  } else if addresses.of(other) is none {
    if traces.of(other).peek() is none { return false }

    // The other log may only be waiting for this same interrupt.
    is_idle = @backlogs.of(other).oldest() is none
    if is_idle and @fold(edit traces, other, edit level) { return true }
  }

  @take_interrupt(edit traces.of(side), side, address, level)
  true
}

// Compares the trace's next handler with the other log's, or sets it aside until there is one.
fn Walk.take_interrupt(edit self, edit trace: Trace, side: Side, address: u64, level: Level) {
  handler = trace.take_handler()
  if @backlogs.of(side.other()).remove(address) is some(partner) {
    return @compare_handlers(partner, side.other(), handler, level)
  }

  // Interrupts that pile up would otherwise fill the memory, as when one is never acknowledged.
  is_piling_up = @backlogs.of(side).steps > @limits.max_handler
  @backlogs.of(side)
    .add(Parked { handler, address, main_steps: @main_steps, progress: @progress() })
  if is_piling_up and @oldest_interrupt(side) is some(interrupt) {
    fail Stop { finding: :missed(Missed { interrupt, wait: level.waits.of(side) }) }
  }
}

// The log of `early` ran its handler first.
fn Walk.compare_handlers(
  edit self,
  take parked: Parked,
  early: Side,
  take late: Handler,
  outer: Level,
) {
  shift = @main_steps - parked.main_steps
  is_shifted = @progress() != parked.progress or outer.inheritance is not none
  handlers = Both.led_by(early, take parked.handler, late)
  around = Both { emulator: handlers.emulator.around, reference: handlers.reference.around }
  entries = Both { emulator: around.emulator.entry, reference: around.reference.entry }
  returns = Both { emulator: handlers.emulator.returns, reference: handlers.reference.returns }
  @seen.interrupts += 1
  if shift > 0 { @seen.early_interrupts.of(early) += 1 }
  if shift > (@seen.largest_shift?.steps else 0) {
    @seen.largest_shift = Shift { steps: shift, entries }
  }

  var traces = Both {
    emulator: take handlers.emulator.trace,
    reference: take handlers.reference.trace,
  }

  inheritance: Inheritance? = if is_shifted {
    Inheritance.of(@machine.fields, around)
  } else {
    none
  }

  finding = @run(edit traces, Level { handlers: entries, inheritance }) catch Stop(stop) {
    stop.finding
  }

  if finding is :agreed { return }

  for side in Side.all {
    @seen.tallies.of(side).add(:after_stop, traces.of(side).unpassed())
  }

  if finding is :ended(Ending { side, .. }) and returns.of(side) {
    fail Stop { finding: :lost(Interrupt { side: side.other(), entry: entries.of(side.other()) }) }
  }

  fail Stop { finding }
}

// This grows whenever either log moves on to another step of the code that it's in.
fn Walk.progress(self) -> Int {
  Side.all.sum(side => {
    tally = @seen.tallies.of(side)
    tally.count(:compared) + tally.count(:folded) + tally.count(:after_stop)
  })
}

fn Walk.count_main_step(edit self) {
  @main_steps += 1
  for side in Side.all {
    parked = @backlogs.of(side).oldest() else continue
    if @main_steps - parked.main_steps > @limits.max_shift {
      fail Stop {
        finding: :missed(Missed {
          interrupt: Interrupt { side, entry: parked.handler.around.entry },
        }),
      }
    }
  }
}

fn Walk.oldest_interrupt(self, side: Side) -> Interrupt? {
  Interrupt { side, entry: (try @backlogs.of(side).oldest()).handler.around.entry }
}

// If the walk stopped while one log was still owed an interrupt, that may be the real fault. This
// reads on to find out, and returns the finding that should be reported.
fn Walk.settle(edit self, edit traces: Both<Trace>, take finding: Finding) -> Finding {
  for late in Side.all {
    edit trace = traces.of(late)
    if finding is :diverged(divergence) and divergence.handlers is none {
      if @skip_to_owed_interrupt(edit trace, late) is :overdue(interrupt) {
        return :missed(Missed { interrupt, divergence })
      }
    } else if finding is :ended(Ending { wait: none, .. }) {
      // A log may end in a handler because of a fault in it, so the two are still compared.
      @catch_up(edit trace, late) catch Stop(stop) {
        if stop.finding.is_serious() { return stop.finding }
      }
    }
  }

  finding
}

fn Walk.catch_up(edit self, edit trace: Trace, late: Side) {
  loop {
    match @skip_to_owed_interrupt(edit trace, late) {
      :found(address) => @take_interrupt(edit trace, late, address, Level {})
      :overdue(interrupt) => fail Stop { finding: :missed(Missed { interrupt }) }
      :nothing_left => return
    }
  }
}

type Search = found(u64) | overdue(Interrupt) | nothing_left

// Passes over steps, without comparing them, as far as an interrupt that the other log has taken.
fn Walk.skip_to_owed_interrupt(edit self, edit trace: Trace, late: Side) -> Search {
  interrupt = @oldest_interrupt(late.other()) else return :nothing_left
  since = @backlogs.of(late.other()).oldest()?.main_steps else panic("there's an oldest interrupt")
  for _ in @main_steps - since..=@limits.max_shift {
    if trace.peek() is none { return :nothing_left }
    if trace.interrupt() is some(address) {
      if @backlogs.of(late.other()).has(address) { return :found(address) }
      @seen.tallies.of(late).add(:after_stop, trace.take_handler().trace.unpassed())
    } else {
      trace.advance()
      @seen.tallies.of(late).add(:after_stop)
    }
  }

  :overdue(interrupt)
}

// The traces can't be lined up any further, and this says why.
fn Walk.conclude(edit self, edit traces: Both<Trace>, level: Level) -> Finding {
  for side in Side.all {
    wait = level.waits.of(side)
    if traces.of(side.other()).peek() is some(next) and @has_run_out(edit traces.of(side), wait) {
      return :ended(Ending { side, next, wait })
    }
  }

  steps = next_pair(edit traces) else return :agreed
  @pass(edit traces, steps)
  suspects = @differing(steps, level).map(field => suspect(traces, field))
  context = level.history.map(pair => pair).last_items(context_steps)
  :diverged(Divergence { steps, suspects, context, waits: level.waits, handlers: level.handlers })
}

// Whether the trace has nothing left, or just the start of another pass of the loop that it's in.
fn Walk.has_run_out(self, edit trace: Trace, wait: Wait?) -> Bool {
  var at = 0
  for expected in wait?.last_pass else [] {
    // A handler with no end in reach may be the one that the log stops in.
    at = trace.skip_handlers(at) else return at > 0 and trace.peek(at + @limits.max_handler) is none
    step = trace.peek(at) else return true
    if not loops.is_same_but_for_timing(@machine.fields, expected.value, step.value) {
      return false
    }

    at += 1
  }

  trace.peek() is none
}

fn suspect(traces: Both<Trace>, field: Int) -> Suspect {
  writes = Both {
    emulator: traces.emulator.writers.last_write(field),
    reference: traces.reference.writers.last_write(field),
  }

  Suspect { field, writes }
}
