// Walks through both traces together, as far as the first difference that matters.
//
// Steps are paired off while they agree. Only where they don't is a waiting loop looked for, so a
// line is never skipped if it could be compared.
import ./fields { Both, Limit, Pair, Side, Step, differences }
import ./findings { Divergence, Ending, Finding, Suspect, Wait }
import ./loops
import ./maps { Machine }
import ./tallies { Tally }
import ./traces { Trace }

const context_steps = 2

// These bound how far the walk looks, and so how much it keeps in memory.
pub data Limits { max_loop: Limit = 256, max_handler: Limit = 100_000 }

// What the walk saw on its way.
pub data Observations {
  tallies: Both<Tally>,
  unknown_counts: Both<List<Int>>,             // For each field, the compared steps that lacked it.
  folded_passes: Map<u64, Both<Int>> = Map(),  // By the lowest address in the loop.
}

pub data Outcome { finding: Finding, seen: Observations }

type Walk { machine: Machine, limits: Limits, seen: Observations }

// What the walk remembers of the code that it's in.
type Recent {
  history: Deque<Pair> = Deque(),        // The latest steps that agreed.
  waits: Both<Wait?> = Both.same(none),  // What has been folded since the last of them.
}

pub fn compare(machine: Machine, limits: Limits, edit traces: Both<Trace>) -> Outcome {
  seen = Observations {
    tallies: Both.same(Tally.new()),
    unknown_counts: Both.same(List.filled(machine.fields.size, 0)),
  }

  var walk = Walk { machine, limits, seen }
  finding = walk.run(edit traces)
  Outcome { finding, seen: walk.seen }
}

fn Walk.run(edit self, edit traces: Both<Trace>) -> Finding {
  var recent = Recent {}
  loop {
    if next_pair(edit traces) is some(pair) and @differing(pair).is_empty() {
      @pass(edit traces, pair)
      recent.remember(pair, @limits)
    } else if not Side.all.any(side => @fold(edit traces, side, edit recent)) {
      return @conclude(edit traces, recent)
    }
  }
}

fn next_pair(edit traces: Both<Trace>) -> Pair? {
  Both { emulator: try traces.emulator.peek(), reference: try traces.reference.peek() }
}

fn Walk.differing(self, pair: Pair) -> List<Int> {
  differences(@machine.fields, pair.emulator.value, pair.reference.value)
}

// Moves past two steps that have been compared.
fn Walk.pass(edit self, edit traces: Both<Trace>, pair: Pair) {
  for side in Side.all {
    traces.of(side).advance()
    @seen.tallies.of(side).add(:compared)
    for at, value in pair.of(side).values {
      if not value.is_known() { @seen.unknown_counts.of(side)[at] += 1 }
    }
  }
}

fn Recent.remember(edit self, take pair: Pair, limits: Limits) {
  @waits = Both.same(none)
  @history.push_back(pair)

  // Judging a loop takes up to three passes of it.
  if @history.size > 3 * limits.max_loop { @history.pop_front() }
}

// Skips one pass of a waiting loop. Returns false if the trace doesn't go on with one.
fn Walk.fold(edit self, edit traces: Both<Trace>, side: Side, edit recent: Recent) -> Bool {
  pass = @waiting_pass(edit traces, side, recent.history) else return false
  for _ in pass { traces.of(side).advance() }
  @seen.tallies.of(side).add(:folded, pass.size)

  address = pass.map(step => @machine.address_of(step.value)).min() else panic("a pass has steps")
  @seen.folded_passes.get_or_insert(address, Both.same(0)).of(side) += 1

  edit wait = recent.waits.of(side)
  wait = Wait {
    first: wait?.first else pass[0],
    passes: (wait?.passes else 0) + 1,
    last_pass: pass,
  }

  true
}

fn Walk.waiting_pass(
  self,
  edit traces: Both<Trace>,
  side: Side,
  history: Deque<Pair>,
) -> List<Frozen<Step>>? {
  var pass = List<Frozen<Step>>()
  var following = Both { emulator: traces.emulator.peek(), reference: traces.reference.peek() }
  while pass.size < @limits.max_loop {
    pass.push(try following.of(side))
    following.of(side) = traces.of(side).peek(pass.size)
    if loops.is_waiting(@machine, history, side, pass, following) { return pass }
  }

  none
}

// The traces can't be lined up any further, and this says why.
fn Walk.conclude(edit self, edit traces: Both<Trace>, recent: Recent) -> Finding {
  for side in Side.all {
    wait = recent.waits.of(side)
    if traces.of(side.other()).peek() is some(next) and @has_run_out(edit traces.of(side), wait) {
      return :ended(Ending { side, next, wait })
    }
  }

  steps = next_pair(edit traces) else return :agreed
  @pass(edit traces, steps)
  suspects = @differing(steps).map(field => suspect(traces, field))
  context = recent.history.map(pair => pair).last_items(context_steps)
  :diverged(Divergence { steps, suspects, context, waits: recent.waits })
}

// Whether the trace has nothing left, or just the start of another pass of the loop that it's in.
fn Walk.has_run_out(self, edit trace: Trace, wait: Wait?) -> Bool {
  some(Wait { last_pass, .. }) = wait else return trace.peek() is none
  for at, expected in last_pass {
    step = trace.peek(at) else return true
    if not loops.is_same_but_for_timing(@machine.fields, expected.value, step.value) {
      return false
    }
  }

  false
}

fn suspect(traces: Both<Trace>, field: Int) -> Suspect {
  writes = Both {
    emulator: traces.emulator.writers.last_write(field),
    reference: traces.reference.writers.last_write(field),
  }

  Suspect { field, writes }
}
