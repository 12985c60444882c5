// How the walk finds the extra passes of a waiting loop, and skips them.
part of alignment

// Steps that the log of `side` goes on with, which could be one more pass of a waiting loop.
data Pass { side: Side, steps: List<Frozen<Step>> }

// A short main loop comes back to the same values too, so both logs may seem to have a pass. The
// one with the shorter is the one that's waiting. Of two equal ones, it's the first of `sides`.
fn Walk.shortest_pass(self, edit traces: Both<Trace>, sides: [Side], level: Level) -> Pass? {
  var shortest: Pass? = none
  for side in sides {
    max_steps = if shortest is some(pass) { pass.steps.size - 1 } else { @limits.max_loop }
    if @waiting_pass(edit traces, side, level.history, max_steps) is some(steps) {
      shortest = Pass { side, steps }
    }
  }

  shortest
}

// Skips one pass of a waiting loop.
fn Walk.fold(edit self, edit traces: Both<Trace>, take pass: Pass, edit level: Level) {
  Pass { side, steps } = take pass
  for _ in steps {
    while traces.of(side).interrupt() is some(address) {
      @take_interrupt(edit traces.of(side), side, address, level)
    }

    traces.of(side).advance()
    @seen.tallies.of(side).add(:folded)
  }

  address = @route(steps).min() else panic("a pass has steps")
  @seen.folded_passes.get_or_insert(address, Both.same(0)).of(side) += 1
  edit shortest = @wait_sizes.get_or_insert(address, steps.size)
  shortest = min(shortest, steps.size)

  edit wait = level.waits.of(side)
  wait = Wait {
    side,
    first: wait?.first else steps[0],
    passes: (wait?.passes else 0) + 1,
    steps: (wait?.steps else 0) + steps.size,
    last_pass: steps,
  }
}

// Interrupts may arrive during the pass, and their handlers aren't part of it.
fn Walk.waiting_pass(
  self,
  edit traces: Both<Trace>,
  side: Side,
  history: Deque<Pair>,
  max_steps: Int,
) -> List<Frozen<Step>>? {
  var following = Both.same<Frozen<Step>?>(none), pass = List<Frozen<Step>>()
  if traces.of(side.other()).skip_handlers(0) is some(at) {
    following.of(side.other()) = traces.of(side.other()).peek(at)
  }

  edit trace = traces.of(side)
  var next = trace.skip_handlers(0)
  while pass.size < max_steps {
    at = try next
    pass.push(try trace.peek(at))
    next = trace.skip_handlers(at + 1)
    following.of(side) = if next is some(position) { trace.peek(position) } else { none }
    if loops.is_waiting(@machine, history, side, pass, following) { return pass }
  }

  none
}

// Whether the trace has nothing left, or just the start of another pass of the loop that it's in.
fn Walk.has_run_out(self, edit trace: Trace, wait: Wait?) -> Bool {
  var at = 0
  for expected in wait?.last_pass else [] {
    // A handler with no end in reach may be the one that the log stops in.
    at = trace.skip_handlers(at) else return at > 0 and trace.ends_within_handler_limit(at)
    step = trace.peek(at) else return true
    if not loops.is_same_but_for_timing(@machine.fields, expected.value, step.value) {
      return false
    }

    at += 1
  }

  trace.peek() is none
}
