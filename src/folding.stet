// How the walk finds the extra passes of a waiting loop, and skips them.
part of alignment

// Steps that the log of `side` goes on with, which could be one more pass of a waiting loop.
data Pass { side: Side, steps: List<Frozen<Step>> }

// A short main loop comes back to the same values too, so both logs may seem to have a pass. The
// one with the shorter is the one that's waiting. Of two equal ones, it's the first of `sides`.
fn Walk.shortest_pass(
  self,
  edit traces: Both<Trace>,
  sides: [Side],
  edit history: History,
) -> Pass? {
  var shortest: Pass? = none
  for side in sides {
    max_steps = if shortest is some(pass) { pass.steps.size - 1 } else { @limits.max_loop }
    if @waiting_pass(edit traces, side, edit history, max_steps) is some(steps) {
      shortest = Pass { side, steps }
    }
  }

  shortest
}

// Skips one pass of a waiting loop, and any just like it that come straight after.
fn Walk.fold(edit self, edit traces: Both<Trace>, take pass: Pass, edit level: Level) {
  Pass { side, steps } = take pass
  edit trace = traces.of(side)
  repeats = if @pace is :in_bulk { @repeats_of(edit trace, steps.size) } else { 0 }
  trace.skip(repeats * steps.size)
  @seen.tallies.of(side).add(:folded, repeats * steps.size)
  last_pass = if repeats == 0 { copy steps } else { trace.upcoming(steps.size) }
  for _ in steps {
    while trace.interrupt() is some(address) { @take_interrupt(edit trace, side, address, level) }
    trace.skip(1)
    @seen.tallies.of(side).add(:folded)
  }

  passes = repeats + 1
  address = @route(steps).min() else panic("a pass has steps")
  @seen.folded_passes.get_or_insert(address, Both.same(0)).of(side) += passes
  edit shortest = @wait_sizes.get_or_insert(address, steps.size)
  shortest = min(shortest, steps.size)

  edit wait = level.waits.of(side)
  wait = Wait {
    side,
    first: wait?.first else steps[0],
    passes: (wait?.passes else 0) + passes,
    steps: (wait?.steps else 0) + passes * steps.size,
    last_pass,
  }
}

// How many more passes follow the next one and would be folded for the same reasons. A pass is
// judged by its steps and the one after it, and folding it changes nothing else that's looked at.
fn Walk.repeats_of(self, edit trace: Trace, size: Int) -> Int {
  count = trace.plain_steps() - size
  if count <= size { return 0 }
  (rows, later) = (trace.tape.rows_from(trace.passed), trace.tape.rows_from(trace.passed + size))
  repeats = max(@untimed.first_difference(rows, later, count) - 1, 0) / size
  _ = trace.has((repeats + 1) * size)
  repeats
}

// Interrupts may arrive during the pass, and their handlers aren't part of it.
fn Walk.waiting_pass(
  self,
  edit traces: Both<Trace>,
  side: Side,
  edit history: History,
  max_steps: Int,
) -> List<Frozen<Step>>? {
  var following = Both.same<Frozen<Step>?>(none)
  if traces.of(side.other()).skip_handlers(0) is some(at) {
    following.of(side.other()) = traces.of(side.other()).peek(at)
  }

  edit trace = traces.of(side)
  first = try trace.skip_handlers(0)
  var size = 0, next: Int? = first, pass = List<Frozen<Step>>(), unpacked_to = 0
  while size < max_steps {
    at = try next
    if not trace.has(at) { return none }
    max_skip = if @pace is :in_bulk { min(trace.plain_steps(at), max_steps - size) - 1 } else { 0 }
    var last = at
    while last - at < max_skip
        and not @may_come_back(trace, history.tapes.of(side), first, last, last + 1) {
      last += 1
    }

    size += last + 1 - at
    next = trace.skip_handlers(last + 1)
    if @pace is :in_bulk and not @may_come_back(trace, history.tapes.of(side), first, last, next) {
      continue
    }

    following.of(side) = if next is some(position) { trace.peek(position) } else { none }
    unpacked_to = trace.add_upcoming(edit pass, unpacked_to, size)
    if loops.is_waiting(@machine, history.latest(3 * size), side, pass, following) { return pass }
  }

  none
}

// Rules out most passes without unpacking them, as `loops.comes_back` would. The pass is from the
// position `first` to `last`, and `next` follows it.
inline fn Walk.may_come_back(
  self,
  trace: Trace,
  history: Tape,
  first: Int,
  last: Int,
  next: Int?,
) -> Bool {
  if history.size() == 0 { return false }
  slots = @packing.slots
  is_loop = trace.address(last) == history.packed(history.end - 1, slots[@machine.address])
    or (@machine.state is :after
      and next is some(at)
      and at < trace.tape.end - trace.passed
      and trace.address(at) == trace.address(first))
  if not is_loop { return false }

  for at, field in @machine.fields {
    is_same = trace.tape.packed(trace.passed + last, slots[at])
      == history.packed(history.end - 1, slots[at])
    if field.role.is_state and not is_same { return false }
  }

  true
}

// Whether the trace has nothing left, or just the start of another pass of the loop that it's in.
fn Walk.has_run_out(self, edit trace: Trace, wait: Wait?) -> Bool {
  var at = 0
  for expected in wait?.last_pass else [] {
    // A handler with no end in reach may be the one that the log stops in.
    at = trace.skip_handlers(at) else return at > 0 and trace.ends_within_handler_limit(at)
    step = trace.peek(at) else return true
    if not loops.is_same_but_for_timing(@machine.fields, expected.value, step.value) {
      return false
    }

    at += 1
  }

  trace.peek() is none
}
