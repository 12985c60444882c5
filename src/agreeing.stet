// How the walk compares a whole run of steps at once, on their packed rows.
//
// A run only has steps about which there's nothing to decide: both logs go on from each to another
// that agrees, with no interrupt. Everything else is left to the walk's single steps.
part of alignment

// The fields that have to be equal in a run. They follow from the other two parts.
data Compared { selection: Selection, fixed: Both<List<Fixed>>, skews: Int }

// A run stops where a timing field first differs, since the report shows those two steps.
fn Compared.of(
  packing: Packing,
  take fixed: Both<List<Fixed>>,
  skews: Map<Int, Mismatches>,
) -> Compared {
  selection = Selection.of(packing, field => {
    role = packing.fields[field].role
    not fixed.emulator.any(each => each.field == field)
      and not fixed.reference.any(each => each.field == field)
      and (role.must_match() or (role is :timing and not skews.has(field)))
  })

  Compared { selection, fixed, skews: skews.size }
}

// It has each field that isn't timing, unless a log has that among its fixed values.
spec fn covers_values(selection: Selection, packing: Packing, a: [Fixed], b: [Fixed]) -> Bool {
  selection.row_size == packing.row_size and every at, field in packing.fields {
    if field.is_significant() and fixed_in(a, at) is none and fixed_in(b, at) is none {
      selection.covers(packing.slots[at])
    }
  }
}

spec fn Compared.suits(self, packing: Packing) -> Bool {
  covers_values(@selection, packing, @fixed.emulator, @fixed.reference)
    and (every fixed in @fixed.emulator { fixed.value is :unknown })
    and (every fixed in @fixed.reference { fixed.value is :unknown })
}

// The first `count` steps of both runs have the fixed values that the selection was made for.
spec fn Walk.has_selected(self, runs: Both<Run>, count: Int) -> Bool {
  runs.emulator.tape.packing == @packing
    and runs.reference.tape.packing == @packing
    and every at in 0..count {
      runs.emulator.tape.all_fixed_at(runs.emulator.start + at) == @compared.fixed.emulator
        and runs.reference.tape.all_fixed_at(runs.reference.start + at) == @compared.fixed.reference
    }
}

spec fn Walk.runs_agree_at(self, runs: Both<Run>, inheritance: Inheritance?, at: Int) -> Bool {
  agree(
    @machine.fields,
    inheritance,
    runs.emulator.tape.values_at(runs.emulator.start + at),
    runs.reference.tape.values_at(runs.reference.start + at),
  )
}

spec fn Walk.is_unchecked_at(self, runs: Both<Run>, inheritance: Inheritance?, at: Int) -> Bool {
  is_unchecked(
    @machine.fields,
    inheritance,
    runs.emulator.tape.values_at(runs.emulator.start + at),
    runs.reference.tape.values_at(runs.reference.start + at),
  )
}

// Returns false if there's no run here.
fn Walk.compare_run(edit self, edit traces: Both<Trace>, edit level: Level) -> Bool {
  proved require @can_read(traces)
  claim @can_read(traces)
  claim if succeeds { @stays_complete(old self) }

  var available = min(traces.emulator.plain_steps(), traces.reference.plain_steps())
  if level.handlers is none { available = min(available - 1, @steps_until_missed()) + 1 }
  if available < 2 { return false }

  runs = Both { emulator: traces.emulator.run(), reference: traces.reference.run() }
  if not @select_fields(runs) { return false }
  var agreeing = @agreeing_steps(runs, 0, available, level), excused = List<(Int, Excuse)>()

  if level.inheritance is some(inheritance) {
    while agreeing < available and @excuse_at(runs, agreeing, level, inheritance) is some(excuse) {
      invariant 0 <= agreeing <= available
      invariant every at in 0..agreeing { @runs_agree_at(runs, level.inheritance, at) }
      invariant @seen.unchecked is not none
        or every at in 0..agreeing { not @is_unchecked_at(runs, level.inheritance, at) }

      // The report shows the first steps that have each excuse, so those aren't taken in bulk.
      if @seen.excused(excuse) is none { break }
      excused.push((agreeing, excuse))
      agreeing = @agreeing_steps(runs, agreeing + 1, available, level)
    }
  }

  if agreeing < 2 { return false }

  steps = @seen.drift.measure_all(edit @unsettled, @machine, runs, agreeing - 1)
  if steps == 0 { return false }

  for (at, excuse) in excused {
    if at < steps and edit @seen.excused(excuse) is some(counted) { counted.steps += 1 }
  }

  @count_timed_in(runs, steps, level)
  level.history.add(traces, steps)
  level.agree()
  if level.handlers is none { @main_steps += steps }
  @pass_run(edit traces, steps, level)
  true
}

// How many more steps can be compared outside handlers before an interrupt is too late.
fn Walk.steps_until_missed(self) -> Int {
  var waited: Int? = none
  for side in Side.all {
    parked = @backlogs.of(side).oldest() else continue
    waited = max(waited else 0, @main_steps - parked.main_steps)
  }

  if waited is some(steps) { @limits.max_shift - steps } else { Int.max_value() }
}

// Returns false if the runs have a word that's too long for their rows.
fn Walk.select_fields(edit self, runs: Both<Run>) -> Bool {
  claim if result {
    @compared.fixed.emulator == runs.emulator.tape.all_fixed_at(runs.emulator.start)
      and @compared.fixed.reference == runs.reference.tape.all_fixed_at(runs.reference.start)
  }

  (emulator, reference) = (runs.emulator.stretch(), runs.reference.stretch())
  skews = @seen.drift.skews
  if @compared.fixed.emulator == emulator.fixed
      and @compared.fixed.reference == reference.fixed
      and @compared.skews == skews.size {
    return true
  }

  if emulator.has_long_word() or reference.has_long_word() { return false }

  fixed = Both { emulator: emulator.fixed, reference: reference.fixed }
  @compared = Compared.of(@packing.value, fixed, skews)
  true
}

// The first position in `from..to` where the runs differ, or else `to`.
fn Walk.equal_steps(self, runs: Both<Run>, from: Int, to: Int) -> Int {
  proved require 0 <= from and @has_selected(runs, to)
  claim from <= result <= to
  claim every at in from..result { @runs_agree_at(runs, none, at) }

  Both { emulator, reference } = runs
  (first, other) = (emulator.start + from, reference.start + from)
  from + emulator.tape.count_same(first, reference.tape, other, @compared.selection, to - from)
}

// The runs differ here, and this says how their handlers' shift accounts for that, if it does.
fn Walk.excuse_at(
  self,
  runs: Both<Run>,
  at: Int,
  level: Level,
  inheritance: Inheritance,
) -> Excuse? {
  proved require 0 <= at and @has_selected(runs, at + 1)
  claim if result is not none { @runs_agree_at(runs, inheritance, at) }
  claim if result is some(:inherited) { not @is_unchecked_at(runs, inheritance, at) }

  spec emulator = runs.emulator.tape.values_at(runs.emulator.start + at)
  spec reference = runs.reference.tape.values_at(runs.reference.start + at)
  var found = Excuse.inherited
  for field in 0..@machine.fields.size {
    invariant every done in 0..field {
      not really_differ(@machine.fields, inheritance, emulator, reference, done)
    }

    invariant found is :unchecked or every done in 0..field {
      not is_unchecked_in(@machine.fields, inheritance, emulator, reference, done)
    }

    if not @differs_in(runs, at, field) or @is_timed_in(runs, at, field, level) { continue }
    if (try @excuse_in(runs, at, field, inheritance)) is :unchecked { found = :unchecked }
  }

  found
}

spec fn value_of(run: Run, at: Int, field: Int) -> Value {
  value_in(run.tape.values_at(run.start + at), field)
}

inline fn Walk.differs_in(self, runs: Both<Run>, at: Int, field: Size) -> Bool {
  proved require 0 <= at and @has_selected(runs, at + 1)
  claim if not result and @machine.fields[field].is_significant() {
    not @machine.fields[field].tells_apart(
      value_of(runs.emulator, at, field),
      value_of(runs.reference, at, field),
    )
  }

  slot = @packing.slots[field]
  prove value_of(runs.emulator, at, field)
    == runs.emulator.tape.value_at(runs.emulator.start + at, field)
  prove value_of(runs.reference, at, field)
    == runs.reference.tape.value_at(runs.reference.start + at, field)
  prove if slot.size == 0 {
    runs.emulator.tape.packed_at(runs.emulator.start + at, slot)
      == runs.reference.tape.packed_at(runs.reference.start + at, slot)
  }

  if not @compared.selection.has(slot) { return false }
  (a, b) = (runs.emulator.packed(at, slot), runs.reference.packed(at, slot))
  proof packing.same_bits_compare_alike(@machine.fields[field], a, b)
  a != b and (a ^ b) & ~@machine.fields[field].omitted != 0
}

fn Walk.excuse_in(
  self,
  runs: Both<Run>,
  at: Int,
  field: Size,
  inheritance: Inheritance,
) -> Excuse? {
  proved require 0 <= at and @has_selected(runs, at + 1)
  spec emulator = runs.emulator.tape.values_at(runs.emulator.start + at)
  spec reference = runs.reference.tape.values_at(runs.reference.start + at)
  claim if result is not none {
    not really_differ(@machine.fields, inheritance, emulator, reference, field)
  }

  claim if result is some(:inherited) {
    not is_unchecked_in(@machine.fields, inheritance, emulator, reference, field)
  }

  inheritance.excuse(@machine.fields, field, source => @values_in_runs(runs, at, source))
}

inline fn Walk.values_in_runs(self, runs: Both<Run>, at: Int, field: Int) -> Both<Value> {
  claim if 0 <= at and @has_selected(runs, at + 1) {
    result.emulator == value_of(runs.emulator, at, field)
      and result.reference == value_of(runs.reference, at, field)
  }

  Both {
    emulator: runs.emulator.tape.value_given(
      @compared.fixed.emulator,
      runs.emulator.start + at,
      field,
    ),
    reference: runs.reference.tape.value_given(
      @compared.fixed.reference,
      runs.reference.start + at,
      field,
    ),
  }
}
