// How the walk moves past steps and counts them. Each function's callers have to prove that the
// steps deserve the reason that it counts them under, if that's `compared` or `folded`.
part of alignment

// Both steps know the field, it isn't timing, their values differ where they're neither omitted
// nor timed in both, and no shift accounts for that.
spec fn really_differ(
  fields: [Field],
  inheritance: Inheritance?,
  emulator: [Value],
  reference: [Value],
  field: Int,
) -> Bool {
  0 <= field < fields.size
    and fields[field].is_significant()
    and fields[field].tells_apart(value_in(emulator, field), value_in(reference, field))
    and not is_timed(fields, emulator, reference, field)
    and not (inheritance is some(shifted) and shifted.accounts_for(fields, field, at => {
      Both { emulator: value_in(emulator, at), reference: value_in(reference, at) }
    }))
}

// The values are the same, apart from bits that are omitted, or timed in both steps.
spec fn is_timed(fields: [Field], emulator: [Value], reference: [Value], field: Int) -> Bool {
  is_alike(
    (timed.bits_of(fields, emulator, field) & timed.bits_of(fields, reference, field))
      | (fields.get(field)?.omitted else 0),
    value_in(emulator, field),
    value_in(reference, field),
  )
}

// A value differs, and is excused only as a possible copy of one that a log lacks.
spec fn is_unchecked(
  fields: [Field],
  inheritance: Inheritance?,
  emulator: [Value],
  reference: [Value],
) -> Bool {
  inheritance is some(shifted)
    and any field in 0..fields.size { is_unchecked_in(fields, shifted, emulator, reference, field) }
}

spec fn is_unchecked_in(
  fields: [Field],
  shifted: Inheritance,
  emulator: [Value],
  reference: [Value],
  field: Int,
) -> Bool {
  0 <= field < fields.size
    and fields[field].tells_apart(value_in(emulator, field), value_in(reference, field))
    and not is_timed(fields, emulator, reference, field)
    and shifted.accounts_for(fields, field, at => {
      Both { emulator: value_in(emulator, at), reference: value_in(reference, at) }
    })
    and not shifted.vouches_for(fields, field, at => {
      Both { emulator: value_in(emulator, at), reference: value_in(reference, at) }
    })
}

// If these steps are unchecked, the walk has such a step on record.
spec fn Walk.has_noted(self, level: Level, emulator: [Value], reference: [Value]) -> Bool {
  @seen.unchecked is not none
    or not is_unchecked(@machine.fields, level.inheritance, emulator, reference)
}

// Each field in which these steps differ is on record as timed, unless they're in handlers that
// inherit values.
spec fn Walk.has_told(self, level: Level, emulator: [Value], reference: [Value]) -> Bool {
  level.inheritance is not none or every at, field in @machine.fields {
    if field.is_significant()
        and field.tells_apart(value_in(emulator, at), value_in(reference, at)) {
      field.timed_at is not none and @seen.timed.has(at)
    }
  }
}

spec fn value_in(values: [Value], field: Int) -> Value { values.get(field) else :unknown }

spec fn agree(
  fields: [Field],
  inheritance: Inheritance?,
  emulator: [Value],
  reference: [Value],
) -> Bool {
  every field in 0..fields.size {
    not really_differ(fields, inheritance, emulator, reference, field)
  }
}

spec fn Walk.agree_at(self, traces: Both<Trace>, inheritance: Inheritance?, at: Int) -> Bool {
  at < traces.emulator.loaded()
    and at < traces.reference.loaded()
    and agree(
      @machine.fields,
      inheritance,
      traces.emulator.values_at(at),
      traces.reference.values_at(at),
    )
}

spec fn are_next(traces: Both<Trace>, pair: Pair) -> Bool {
  traces.emulator.has_step(0, pair.emulator.value)
    and traces.reference.has_step(0, pair.reference.value)
}

spec fn Walk.can_read(self, traces: Both<Trace>) -> Bool {
  traces.emulator.tape.packing == @packing and traces.reference.tape.packing == @packing
}

spec fn have_moved(traces: Both<Trace>, earlier: Both<Trace>, steps: Int) -> Bool {
  traces.emulator.is_steps_after(earlier.emulator, steps)
    and traces.reference.is_steps_after(earlier.reference, steps)
}

spec fn have_looked_ahead(traces: Both<Trace>, earlier: Both<Trace>) -> Bool {
  traces.emulator.looks_further_than(earlier.emulator)
    and traces.reference.looks_further_than(earlier.reference)
}

spec fn is_either_over(traces: Both<Trace>) -> Bool {
  traces.emulator.is_over() or traces.reference.is_over()
}

// The next steps really differ, or there aren't two of them.
spec fn Walk.are_apart(self, traces: Both<Trace>, level: Level) -> Bool {
  is_either_over(traces)
    or (traces.emulator.loaded() > 0
      and traces.reference.loaded() > 0
      and not @agree_at(traces, level.inheritance, 0))
}

proof fn stay_apart(walk: Walk, traces: Both<Trace>, earlier: Both<Trace>, level: Level) {
  require have_looked_ahead(traces, earlier) and walk.are_apart(earlier, level)
  claim walk.are_apart(traces, level)
}

spec fn are_exhausted(traces: Both<Trace>) -> Bool {
  traces.emulator.is_exhausted() and traces.reference.is_exhausted()
}

// Every step that has been counted was compared or folded.
pub spec fn Observations.is_complete(self) -> Bool {
  every reason: Reason {
    reason is :compared | :folded
      or (@tallies.emulator.count(reason) == 0 and @tallies.reference.count(reason) == 0)
  }
}

// Since `earlier`, each step that was counted has either agreed or been folded. And an unchecked
// one is still on record, unless one has been taken back.
spec fn Walk.stays_complete(self, earlier: Walk) -> Bool {
  (@seen.is_complete() or not earlier.seen.is_complete())
    and Walk.pass_divergence never called
    and (@seen.unchecked is not none
      or (earlier.seen.unchecked is none and Walk.count_excused(excuse: :unchecked) never called)
      or Walk.uncount_unchecked called)
}

// The one reason's count has grown by this many lines, and no other has changed.
spec fn has_counted(tally: Tally, earlier: Tally, reason: Reason, lines: Int) -> Bool {
  every each: Reason {
    tally.count(each) == earlier.count(each) + if each == reason { lines } else { 0 }
  }
}

spec fn Observations.has_compared(self, earlier: Observations, steps: Int) -> Bool {
  has_counted(@tallies.emulator, earlier.tallies.emulator, :compared, steps)
    and has_counted(@tallies.reference, earlier.tallies.reference, :compared, steps)
}

// Each field that these values lack has been counted as unknown in this many more steps.
spec fn has_noted_unknowns(counts: [Int], earlier: [Int], values: [Value], steps: Int) -> Bool {
  counts.size == earlier.size and every field in 0..counts.size {
    counts[field] == earlier[field] + if values.get(field) is some(:unknown) { steps } else { 0 }
  }
}

fn Walk.pass_agreeing(edit self, edit traces: Both<Trace>, pair: Pair, level: Level) {
  proved require are_next(traces, pair) and @agree_at(traces, level.inheritance, 0)
  proved require @has_noted(level, pair.emulator.values, pair.reference.values)
  proved require @has_told(level, pair.emulator.values, pair.reference.values)
  claim have_moved(traces, old traces, 1) and @seen.has_compared(old @seen, 1)

  @pass(edit traces, pair)
}

// The steps that a divergence is reported at have been compared too.
fn Walk.pass_divergence(edit self, edit traces: Both<Trace>, pair: Pair, level: Level) {
  proved require are_next(traces, pair) and not @agree_at(traces, level.inheritance, 0)
  claim have_moved(traces, old traces, 1) and @seen.has_compared(old @seen, 1)

  @pass(edit traces, pair)
}

// Moves past two steps that have been compared.
fn Walk.pass(edit self, edit traces: Both<Trace>, pair: Pair) {
  claim have_moved(traces, old traces, 1) and @seen.has_compared(old @seen, 1)
  claim every side: Side {
    has_noted_unknowns(
      @seen.unknown_counts.of(side),
      (old @seen).unknown_counts.of(side),
      pair.of(side).values,
      1,
    )
  }

  for side in [Side.emulator, :reference] {
    traces.of(side).advance()
    @seen.tallies.of(side).add(:compared)
    note_unknowns(edit @seen.unknown_counts.of(side), pair.of(side).values)
  }
}

fn note_unknowns(edit counts: [Int], values: [Value]) {
  claim has_noted_unknowns(counts, old counts, values, 1)

  for at, value in values {
    if not value.is_known() { counts[at] += 1 }
  }
}

// Moves past a run of steps, which have the fixed values that were last selected for.
fn Walk.pass_run(edit self, edit traces: Both<Trace>, steps: Size, level: Level) {
  proved require @can_read(traces)
  proved require every at in 0..steps { @agree_at(traces, level.inheritance, at) }
  proved require every at in 0..steps {
    @has_noted(level, traces.emulator.values_at(at), traces.reference.values_at(at))
  }

  proved require every at in 0..steps {
    @has_told(level, traces.emulator.values_at(at), traces.reference.values_at(at))
  }

  proved require every side: Side {
    every at in 0..steps {
      traces.of(side).tape.all_fixed_at(traces.of(side).passed + at) == @compared.fixed.of(side)
    }
  }

  claim @can_read(traces)
  claim if succeeds {
    have_moved(traces, old traces, steps) and @seen.has_compared(old @seen, steps)
  }

  claim if succeeds {
    every side: Side {
      every at in 0..steps {
        has_noted_unknowns(
          @seen.unknown_counts.of(side),
          (old @seen).unknown_counts.of(side),
          (old traces).of(side).values_at(at),
          steps,
        )
      }
    }
  }

  skip_run(edit traces.emulator, steps)
  skip_run(edit traces.reference, steps)
  @seen.tallies.emulator.add(:compared, steps)
  @seen.tallies.reference.add(:compared, steps)
  note_fixed(edit @seen.unknown_counts.emulator, @compared.fixed.emulator, steps)
  note_fixed(edit @seen.unknown_counts.reference, @compared.fixed.reference, steps)
}

fn skip_run(edit trace: Trace, steps: Size) {
  claim trace.tape.packing == old trace.tape.packing
  claim if succeeds { trace.is_steps_after(old trace, steps) }

  _ = trace.has(steps)
  trace.skip(steps)

  // The next step agrees, so its successor is needed. Loading that now lets the next run begin
  // here.
  _ = trace.has(1)
}

fn note_fixed(edit counts: [Int], fixed: [Fixed], steps: Size) {
  claim every field in 0..counts.size {
    counts[field] == (old counts)[field] + if fixed_in(fixed, field) is none { 0 } else { steps }
  }

  for field, edit count in counts {
    if fixed.any(each => each.field == field) { count += steps }
  }
}

// The trace's next `count` steps are the pass over and over again, apart from timing.
spec fn Walk.goes_round(self, trace: Trace, pass: [Frozen<Step>], count: Int) -> Bool {
  every at in 0..count {
    pass.size > 0
      and at < trace.loaded()
      and loops.is_repeat(@machine.fields, pass[at % pass.size].values, trace.values_at(at))
  }
}

fn Walk.pass_folded(edit self, edit trace: Trace, side: Side, steps: Size, pass: [Frozen<Step>]) {
  proved require @goes_round(trace, pass, steps)
  claim trace.is_steps_after(old trace, steps)
  claim has_counted(@seen.tallies.of(side), (old @seen).tallies.of(side), :folded, steps)
  claim @seen.tallies.of(side.other()) == (old @seen).tallies.of(side.other())

  trace.skip(steps)
  @seen.tallies.of(side).add(:folded, steps)
}

// The trace's next step takes the place of one that was compared with `partner`, and it's that one
// that now counts as folded.
fn Walk.pass_in_exchange(
  edit self,
  edit trace: Trace,
  side: Side,
  partner: Frozen<Step>,
  level: Level,
) {
  proved require trace.loaded() > 0 and match side {
    :emulator => agree(@machine.fields, level.inheritance, trace.values_at(0), partner.values)
    :reference => agree(@machine.fields, level.inheritance, partner.values, trace.values_at(0))
  }

  proved require match side {
    :emulator => @has_noted(level, trace.values_at(0), partner.values)
    :reference => @has_noted(level, partner.values, trace.values_at(0))
  }

  proved require match side {
    :emulator => @has_told(level, trace.values_at(0), partner.values)
    :reference => @has_told(level, partner.values, trace.values_at(0))
  }

  claim trace.is_steps_after(old trace, 1)
  claim has_counted(@seen.tallies.of(side), (old @seen).tallies.of(side), :folded, 1)
  claim @seen.tallies.of(side.other()) == (old @seen).tallies.of(side.other())

  trace.skip(1)
  @seen.tallies.of(side).add(:folded)
}

fn Walk.count_after_stop(edit self, side: Side, steps: Int) {
  claim has_counted(@seen.tallies.of(side), (old @seen).tallies.of(side), :after_stop, steps)

  @seen.tallies.of(side).add(:after_stop, steps)
}

// Counts the steps of the handlers that are still set aside.
fn Walk.count_unmatched(edit self) {
  claim every side: Side {
    has_counted(
      @seen.tallies.of(side),
      (old @seen).tallies.of(side),
      :unmatched,
      @backlogs.of(side).steps,
    )
  }

  @seen.tallies.emulator.add(:unmatched, @backlogs.emulator.steps)
  @seen.tallies.reference.add(:unmatched, @backlogs.reference.steps)
}
