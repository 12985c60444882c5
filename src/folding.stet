// How the walk finds the extra passes of a waiting loop, and skips them.
part of alignment

// Steps that the log of `side` goes on with, which could be one more pass of a waiting loop.
data Pass { side: Side, steps: List<Frozen<Step>> }

// It has each field that isn't timing and can't be timed.
spec fn covers_steady_values(selection: Selection, packing: Packing) -> Bool {
  selection.row_size == packing.row_size and every at, field in packing.fields {
    if field.is_significant() and field.timed_at is none { selection.covers(packing.slots[at]) }
  }
}

spec fn covers_timed_bits(selection: Selection, packing: Packing) -> Bool {
  every field in packing.fields {
    if field.timed_at is some(at) {
      at.bits < packing.slots.size
        and at.bits != packing.cycles
        and selection.covers(packing.slots[at.bits])
    }
  }
}

// The later step repeats the earlier, and has the same bits timed.
spec fn is_twin(fields: [Field], earlier: [Value], later: [Value]) -> Bool {
  loops.is_repeat(fields, earlier, later) and every field in 0..fields.size {
    timed.bits_of(fields, earlier, field) == timed.bits_of(fields, later, field)
  }
}

spec fn was_judged(side: Side, steps: [Frozen<Step>]) -> Bool {
  any loops.is_waiting(side: judged_side, pass: judged) returned true {
    judged_side == side and judged == steps
  }
}

// These steps are all from one pass that was judged to be a wait.
spec fn were_judged(side: Side, steps: [Frozen<Step>]) -> Bool {
  any loops.is_waiting(side: judged_side, pass: judged) returned true {
    judged_side == side and every step in steps { judged.has(step) }
  }
}

// They're from this pass, or else from one that was judged meanwhile, in a handler.
spec fn Pass.covers(self, side: Side, steps: [Frozen<Step>]) -> Bool {
  (side == @side and every step in steps { @steps.has(step) }) or were_judged(side, steps)
}

// The log was searched for a pass of fewer steps than this, and none was found.
spec fn has_none_shorter(side: Side, size: Int) -> Bool {
  any Walk.waiting_pass(side: searched, max_steps: limit) returned found {
    searched == side and size <= (found?.size else limit + 1)
  }
}

// A short main loop comes back to the same values too, so both logs may seem to have a pass. The
// one with the shorter is the one that's waiting. Of two equal ones, it's the first of `sides`.
fn Walk.shortest_pass(
  self,
  edit traces: Both<Trace>,
  sides: [Side],
  edit history: History,
) -> Pass? {
  claim have_looked_ahead(traces, old traces)
  claim if succeeds and result is some(pass) {
    sides.has(pass.side) and was_judged(pass.side, pass.steps)
  }

  claim if succeeds {
    every side in sides {
      has_none_shorter(side, result?.steps.size else @limits.max_loop + 1)
    }
  }

  var shortest: Pass? = none
  for side in sides {
    max_steps = if shortest is some(pass) { pass.steps.size - 1 } else { @limits.max_loop }
    if @waiting_pass(edit traces, side, edit history, max_steps) is some(steps) {
      shortest = Pass { side, steps }
    }
  }

  shortest
}

// Skips one pass of a waiting loop, and any just like it that come straight after.
fn Walk.fold(
  edit self,
  edit traces: Both<Trace>,
  take pass: Pass,
  kind: Repeats,
  edit level: Level,
) {
  proved require @can_read(traces)
  claim @can_read(traces)
  claim if succeeds { @stays_complete(old self) }
  claim before Walk.pass_folded(side: each, pass: folded) { (old pass).covers(each, folded) }

  Pass { side, steps } = take pass
  edit trace = traces.of(side)
  repeats = if @pace is :in_bulk { @repeats_of(edit trace, steps, kind) } else { 0 }
  @pass_folded(edit trace, side, repeats * steps.size, steps)
  last_pass = if repeats == 0 { copy steps } else { trace.upcoming(steps.size) }
  for at in 0..steps.size {
    invariant trace.tape.packing == @packing and @stays_complete(old self)

    @fold_step(edit trace, side, steps[at..=at], level)
  }

  @note_passes(side, steps, repeats + 1, last_pass, edit level)
}

// Skips the next step outside handlers, which is the one in `judged`.
fn Walk.fold_step(edit self, edit trace: Trace, side: Side, judged: [Frozen<Step>], level: Level) {
  proved require judged.size == 1
  claim trace.tape.packing == old trace.tape.packing and @packing == old @packing
  claim if succeeds { @stays_complete(old self) }
  claim before Walk.pass_folded(side: each, pass: folded) {
    (each == side and folded == judged) or were_judged(each, folded)
  }

  @take_interrupts(edit trace, side, level)
  if not @goes_on_with(edit trace, judged) { panic("a pass is folded as it was judged") }
  @pass_folded(edit trace, side, 1, judged)
}

fn Walk.take_interrupts(edit self, edit trace: Trace, side: Side, level: Level) {
  claim trace.tape.packing == old trace.tape.packing and @packing == old @packing
  claim if succeeds { @stays_complete(old self) }
  claim before Walk.pass_folded(side: each, pass: folded) { were_judged(each, folded) }

  while trace.interrupt() is some(address) { @take_interrupt(edit trace, side, address, level) }
}

// Records passes that have been folded, for the report and for judging later ones.
fn Walk.note_passes(
  edit self,
  side: Side,
  steps: [Frozen<Step>],
  passes: Int,
  take last_pass: List<Frozen<Step>>,
  edit level: Level,
) {
  folded = loops.Folded.of(@machine, side, steps)
  @folded_loops.add(folded)
  @seen.folded_passes.get_or_insert(folded.address, Both.same(0)).of(side) += passes

  edit wait = level.waits.of(side)
  wait = Wait {
    side,
    first: wait?.first else steps[0],
    passes: (wait?.passes else 0) + passes,
    steps: (wait?.steps else 0) + passes * steps.size,
    last_pass,
  }
}

// How many more passes follow the next one and would be folded for the same reasons. A pass is
// judged by its steps and the one after it, and folding it changes nothing else that's looked at.
fn Walk.repeats_of(self, edit trace: Trace, pass: [Frozen<Step>], kind: Repeats) -> Size {
  proved require trace.tape.packing == @packing
  claim trace.looks_further_than(old trace)

  // The next pass and all those are the same as the one that was judged, apart from timing.
  claim if succeeds and result > 0 { @goes_round(trace, pass, (result + 1) * pass.size + 1) }

  size = pass.size
  if trace.plain_steps() <= 2 * size or not @goes_on_with(edit trace, pass) { return 0 }
  count = trace.plain_steps() - size
  selection = if kind is :exact { @exact_repeats } else { @timed_repeats }
  var same = trace.tape.count_same(trace.passed, trace.tape, trace.passed + size, selection, count)
  if kind is :with_any_timed_values {
    spec selected = same
    for done, field in @timed_fields {
      invariant 0 <= same <= selected
      invariant every earlier in @timed_fields[..done] {
        every at in 0..same { @is_kept_at(trace, at, size, earlier) }
      }

      same = @count_kept(trace, size, field, same)
    }
  }

  repeats = max(same - 1, 0) / size
  prove every at in 0..same {
    is_twin(@machine.fields, trace.values_at(at), trace.values_at(at + size))
  }

  proof goes_on_round(self, trace, pass, same + size)
  _ = trace.has((repeats + 1) * size)
  repeats
}

// Whether the trace's next steps are these, apart from timing.
fn Walk.goes_on_with(self, edit trace: Trace, steps: [Frozen<Step>]) -> Bool {
  claim trace.looks_further_than(old trace)
  claim if succeeds and result { @goes_round(trace, steps, steps.size) }

  for at, expected in steps {
    step = trace.peek(at) else return false
    if not loops.is_same_but_for_timing(@machine.fields, expected.value, step.value) {
      return false
    }
  }

  true
}

proof fn goes_on_round(walk: Walk, trace: Trace, pass: [Frozen<Step>], count: Int) {
  require 0 < pass.size <= count <= trace.loaded(), walk.goes_round(trace, pass, pass.size)
  require every at in 0..count - pass.size {
    is_twin(walk.machine.fields, trace.values_at(at), trace.values_at(at + pass.size))
  }

  claim walk.goes_round(trace, pass, count)
  decreases count

  if count == pass.size { return }
  goes_on_round(walk, trace, pass, count - 1)
}

// Interrupts may arrive during the pass, and their handlers aren't part of it.
fn Walk.waiting_pass(
  self,
  edit traces: Both<Trace>,
  side: Side,
  edit history: History,
  max_steps: Int,
) -> List<Frozen<Step>>? {
  claim have_looked_ahead(traces, old traces)
  claim if succeeds and result is some(steps) {
    steps.size <= max_steps and was_judged(side, steps)
  }

  first = try traces.of(side).skip_handlers(0)
  var size = 0, next: Int? = first, pass = List<Frozen<Step>>(), unpacked_to = 0
  while size < max_steps {
    edit trace = traces.of(side)
    at = try next
    if not trace.has(at) { return none }
    max_skip = if @pace is :in_bulk { min(trace.plain_steps(at), max_steps - size) - 1 } else { 0 }
    var last = at
    while last - at < max_skip
        and not @may_come_back(trace, history.tapes.of(side), first, last, last + 1) {
      last += 1
    }

    size += last + 1 - at
    next = trace.skip_handlers(last + 1)
    if @pace is :in_bulk and not @may_come_back(trace, history.tapes.of(side), first, last, next) {
      continue
    }

    following = if next is some(position) { trace.peek(position) } else { none }
    unpacked_to = trace.add_upcoming(edit pass, unpacked_to, size)
    if not loops.adds_nothing(@machine, history.latest(size + 1), side, pass, following) {
      continue
    }

    // Few passes get this far, so it's only now that more of the logs is unpacked.
    ahead = @steps_beside(edit traces.of(side.other()), pass, [])
    if loops.is_waiting(
      @machine,
      history.latest(loops.passes_judged * size),
      side,
      pass,
      following,
      ahead,
      @folded_loops,
    ) {
      return pass
    }
  }

  none
}

// The other log's next steps, after `first`. One is enough, unless the pass may hide a count. Then
// they go on while that log keeps to the loop, as far as it takes to show that it counts.
fn Walk.steps_beside(
  self,
  edit other: Trace,
  pass: [Frozen<Step>],
  first: [Frozen<Step>],
) -> List<Frozen<Step>> {
  claim other.looks_further_than(old other)

  var steps = copy first
  var at = other.add_upcoming(edit steps, 0, first.size + 1)
  if not hidden_counts.may_hide_a_count(@machine.fields, pass) { return steps }
  for done in first.size..hidden_counts.counting_passes * pass.size {
    step = steps.get(done) else break
    if @machine.address_of(step.value) != @machine.address_of(pass[done % pass.size].value) {
      break
    }

    at = other.add_upcoming(edit steps, at, done + 2)
  }

  steps
}

// Rules out most passes without unpacking them, as `loops.comes_back` would. The pass is from the
// position `first` to `last`, and `next` follows it.
inline fn Walk.may_come_back(
  self,
  trace: Trace,
  history: Tape,
  first: Int,
  last: Int,
  next: Int?,
) -> Bool {
  if history.size() == 0 { return false }
  slots = @packing.slots
  is_loop = trace.address(last) == history.packed(history.end - 1, slots[@machine.address])
    or (@machine.state is :after
      and next is some(at)
      and at < trace.tape.end - trace.passed
      and trace.address(at) == trace.address(first))
  if not is_loop { return false }

  for at, field in @machine.fields {
    is_same = trace.tape.packed(trace.passed + last, slots[at])
      == history.packed(history.end - 1, slots[at])
    if field.role.is_state and not is_same and field.timed_at is none { return false }
  }

  true
}

// Whether the trace has nothing left, or just the start of another pass of the loop that it's in.
fn Walk.has_run_out(self, edit trace: Trace, wait: Wait?) -> Bool {
  claim trace.looks_further_than(old trace)

  var at = 0
  for expected in wait?.last_pass else [] {
    // A handler with no end in reach may be the one that the log stops in.
    at = trace.skip_handlers(at) else return at > 0 and trace.ends_within_handler_limit(at)
    step = trace.peek(at) else return true
    if not loops.is_same_but_for_timing(@machine.fields, expected.value, step.value) {
      return false
    }

    at += 1
  }

  trace.peek() is none
}
