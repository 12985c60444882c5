// The walk's rules for a wait that reads or counts timed values.
//
// Such a wait's passes needn't be alike, and the poll that ends it looks like those that fail. So
// these say when a pass mustn't be folded, and which later ones may be folded along with it.
part of alignment

// Which later passes would surely be folded just as this one is. All have the same bits timed.
type Repeats = exact | with_any_timed_values

// The fields that have to be equal in such passes.
fn Repeats.selection(self, packing: Packing) -> Selection {
  Selection.of(packing, at => {
    Field { role, timed_at, .. } = packing.fields[at]
    role is :timed_bits or (role.must_match() and (self is :exact or timed_at is none))
  })
}

// A timed value may happen to be one that the other log has, though it's not timed there. That
// matters if nothing else keeps the logs apart, or if a shorter wait may end inside the pass.
fn Walk.repeats_when_apart(self, edit traces: Both<Trace>, pass: Pass, level: Level) -> Repeats {
  claim have_looked_ahead(traces, old traces)

  if @timed_fields.is_empty() { return :exact }
  other = traces.of(pass.side.other()).peek() else return :with_any_timed_values
  first = pass.steps[0]
  stays_apart = @differing(Both.led_by(pass.side, first, other), level).any(field => {
    left_out = timed.bits_in(@machine.fields, first.value, field) | @machine.fields[field].omitted
    not are_identical_outside(left_out, other.values[field], first.values[field])
  })

  branch = level.history.route(@machine.address, 1)[0]
  has_inner_branch = @route(pass.steps[..pass.steps.size - 1]).has(branch)
  if stays_apart and not has_inner_branch { :with_any_timed_values } else { :exact }
}

// The poll that ends a timed wait is folded like the others. So a log can be folded right out of a
// loop that the other is still in, when it's a value that keeps them apart.
fn Walk.has_overshot(self, edit traces: Both<Trace>, waiting: Waiting, level: Level) -> Bool {
  claim have_looked_ahead(traces, old traces)

  wait = level.waits.of(waiting.side) else return false
  if not wait.last_pass.any(step => @machine.marks.any(signs => signs.are_on(step.value))) {
    return false
  }

  next = next_pair(edit traces) else return false
  places = @route([waiting.from, next.of(waiting.side.other()), next.of(waiting.side)])
  places[0] == places[1] and places[0] != places[2]
}

// Whether a step of the pass that isn't marked writes over a timed value.
fn Walk.ends_timed_value(self, pass: Pass, history: History) -> Bool {
  if @timed_fields.is_empty() { return false }
  start = history.last_step(pass.side)
  for at, step in pass.steps {
    previous = if at == 0 { start } else { pass.steps[at - 1].value }
    if has_more_timed_bits(@machine.fields, previous, than: step.value) { return true }
  }

  false
}

// Whether the pass has a timed value in place of one that isn't, as a wait's first pass does. The
// other log wouldn't have that timed, so after folding the pass the two could really differ.
// Here and below, `entry` is the other log's next step, which enters a handler.
fn Walk.has_new_timed_value(self, pass: Pass, entry: Step, level: Level) -> Bool {
  if @timed_fields.is_empty() { return false }
  (base, steps) = @base_and_decisive_steps(pass, entry, level)
  steps.any(step => @timed_fields.any(field => {
    not timed.keeps(@machine.fields, field, base.values[field], step.value)
      or not timed.keeps(@machine.fields, field, step.values[field], base)
  }))
}

// Where a bit is newly timed, it's only by its value that the pass could be folded.
fn Walk.repeats_before_interrupt(self, pass: Pass, entry: Step, level: Level) -> Repeats {
  if @timed_fields.is_empty() { return :exact }
  (base, steps) = @base_and_decisive_steps(pass, entry, level)
  has_new_bits = steps.any(step => has_more_timed_bits(@machine.fields, step.value, than: base))
  if has_new_bits { :exact } else { :with_any_timed_values }
}

// A line from this log with values that both have reached, and the steps to set beside it. Once
// both logs have gone round the loop, it only matters what a pass ends with.
fn Walk.base_and_decisive_steps(
  self,
  pass: Pass,
  entry: Step,
  level: Level,
) -> (Step, [Frozen<Step>]) {
  agreed = level.history.last_step(pass.side)
  if level.history.route(@machine.address, pass.steps.size) == @route(pass.steps) {
    return (agreed, pass.steps.last_items(1))
  }

  // If lines show the state before, it's the next that has what the last agreed step wrote.
  next = level.waits.of(pass.side)?.first else pass.steps[0]
  (own, other) = match @machine.state {
    :before => (copy next.value, copy entry)
    :after => (agreed, level.history.last_step(pass.side.other()))
  }

  (as_timed_in_both(@machine.fields, own, other), pass.steps)
}

// The step, with each `value` only timed as far as it is in the other log's too, if that shows it.
// A write leaves a value timed in a log where it happens not to change it.
fn as_timed_in_both(fields: [Field], take step: Step, other: Step) -> Step {
  for at, field in fields {
    if field.role is :value and field.timed_at is some(timed_at) and other.values[at].is_known() {
      step.values[timed_at.bits] =
        :number(timed.bits_in(fields, step, at) & timed.bits_in(fields, other, at))
    }
  }

  step
}

// Whether anything is timed in the step and not in the other.
fn has_more_timed_bits(fields: [Field], step: Step, than: Step) -> Bool {
  for field in 0..fields.size {
    if timed.bits_in(fields, step, field) & ~timed.bits_in(fields, than, field) != 0 { return true }
  }

  false
}

spec fn Walk.is_kept_at(self, trace: Trace, at: Int, size: Int, field: Int) -> Bool {
  timed.is_kept(
    @machine.fields,
    field,
    value_in(trace.values_at(at), field),
    trace.values_at(at + size),
  )
}

// How many of the trace's next `count` steps have the same value in the field as the step `size`
// later, apart from what's timed in that.
fn Walk.count_kept(self, trace: Trace, size: Size, field: Size, count: Size) -> Size {
  proved require trace.tape.packing == @packing
  proved require every at in 0..count + size {
    trace.tape.all_fixed_at(trace.passed + at) == trace.tape.all_fixed_at(trace.passed)
  }

  claim result <= count
  claim every at in 0..result { @is_kept_at(trace, at, size, field) }

  timed_at = @machine.fields[field].timed_at else panic("only a marked field is timed")
  (tape, fixed) = (trace.tape, trace.tape.stretch_at(trace.passed).fixed)
  for at in 0..count {
    (earlier, later) = (trace.passed + at, trace.passed + at + size)
    bits = timed.as_bits(tape.value_given(fixed, later, timed_at.bits))
    (a, b) = (tape.value_given(fixed, earlier, field), tape.value_given(fixed, later, field))
    if not are_identical_outside(bits, a, b) { return at }
  }

  count
}
