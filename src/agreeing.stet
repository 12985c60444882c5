// How the walk compares a whole run of steps at once, on their packed rows.
//
// A run only has steps about which there's nothing to decide: both logs go on from each to another
// that agrees, with no interrupt. Everything else is left to the walk's single steps.
part of alignment

// The fields that have to be equal in a run. They follow from the other two parts.
data Compared { selection: Selection, fixed: Both<List<Fixed>>, skews: Int }

// It has each field that isn't timing, unless a log has that among its fixed values.
spec fn covers_values(selection: Selection, packing: Packing, a: [Fixed], b: [Fixed]) -> Bool {
  selection.row_size == packing.row_size and every at, field in packing.fields {
    if field.role is not :cycles | :timing and fixed_in(a, at) is none and fixed_in(b, at) is none {
      selection.covers(packing.slots[at])
    }
  }
}

spec fn Compared.suits(self, packing: Packing) -> Bool {
  covers_values(@selection, packing, @fixed.emulator, @fixed.reference)
    and (every fixed in @fixed.emulator { fixed.value is :unknown })
    and (every fixed in @fixed.reference { fixed.value is :unknown })
}

// The first `count` steps of both runs have the fixed values that the selection was made for.
spec fn Walk.has_selected(self, runs: Both<Run>, count: Int) -> Bool {
  runs.emulator.tape.packing == @packing
    and runs.reference.tape.packing == @packing
    and every at in 0..count {
      runs.emulator.tape.all_fixed_at(runs.emulator.start + at) == @compared.fixed.emulator
        and runs.reference.tape.all_fixed_at(runs.reference.start + at) == @compared.fixed.reference
    }
}

spec fn Walk.runs_agree_at(self, runs: Both<Run>, inheritance: Inheritance?, at: Int) -> Bool {
  agree(
    @machine.fields,
    inheritance,
    runs.emulator.tape.values_at(runs.emulator.start + at),
    runs.reference.tape.values_at(runs.reference.start + at),
  )
}

// Returns false if there's no run here.
fn Walk.compare_run(edit self, edit traces: Both<Trace>, edit level: Level) -> Bool {
  proved require @can_read(traces)
  claim @can_read(traces)
  claim if succeeds { @stays_complete(old self) }

  var available = min(traces.emulator.plain_steps(), traces.reference.plain_steps())
  if level.handlers is none { available = min(available - 1, @steps_until_missed()) + 1 }
  if available < 2 { return false }

  runs = Both { emulator: traces.emulator.run(), reference: traces.reference.run() }
  if not @select_fields(runs) { return false }
  var agreeing = @equal_steps(runs, 0, available), excused = List<Int>()

  // The report shows the first steps that are excused, so those aren't taken in bulk.
  if level.inheritance is some(inheritance) and @seen.inherited is not none {
    while agreeing < available and @is_excused(runs, agreeing, inheritance) {
      invariant 0 <= agreeing <= available
      invariant every at in 0..agreeing { @runs_agree_at(runs, level.inheritance, at) }

      excused.push(agreeing)
      agreeing = @equal_steps(runs, agreeing + 1, available)
    }
  }

  if agreeing < 2 { return false }

  steps = @seen.drift.measure_all(edit @unsettled, @machine, runs, agreeing - 1)
  if steps == 0 { return false }

  if edit @seen.inherited is some(inherited) { inherited.steps += excused.count(at => at < steps) }
  level.history.add(traces, steps)
  level.agree()
  if level.handlers is none { @main_steps += steps }
  @pass_run(edit traces, steps, level)
  true
}

// How many more steps can be compared outside handlers before an interrupt is too late.
fn Walk.steps_until_missed(self) -> Int {
  var waited: Int? = none
  for side in Side.all {
    parked = @backlogs.of(side).oldest() else continue
    waited = max(waited else 0, @main_steps - parked.main_steps)
  }

  if waited is some(steps) { @limits.max_shift - steps } else { Int.max_value() }
}

// Returns false if the runs have a word that's too long for their rows.
fn Walk.select_fields(edit self, runs: Both<Run>) -> Bool {
  claim if result {
    @compared.fixed.emulator == runs.emulator.tape.all_fixed_at(runs.emulator.start)
      and @compared.fixed.reference == runs.reference.tape.all_fixed_at(runs.reference.start)
  }

  (emulator, reference) = (runs.emulator.stretch(), runs.reference.stretch())
  skews = @seen.drift.skews
  if @compared.fixed.emulator == emulator.fixed
      and @compared.fixed.reference == reference.fixed
      and @compared.skews == skews.size {
    return true
  }

  if emulator.has_long_word() or reference.has_long_word() { return false }

  // A run stops where a timing field first differs, since the report shows those two steps.
  selection = Selection.of(@packing.value, field => {
    emulator.fixed_value(field) is none
      and reference.fixed_value(field) is none
      and not (@packing.fields[field].role.is_timing and skews.has(field))
  })

  fixed = Both { emulator: emulator.fixed, reference: reference.fixed }
  @compared = Compared { selection, fixed, skews: skews.size }
  true
}

// The first position in `from..to` where the runs differ, or else `to`.
fn Walk.equal_steps(self, runs: Both<Run>, from: Int, to: Int) -> Int {
  proved require 0 <= from and @has_selected(runs, to)
  claim from <= result <= to
  claim every at in from..result { @runs_agree_at(runs, none, at) }

  Both { emulator, reference } = runs
  (first, other) = (emulator.start + from, reference.start + from)
  from + emulator.tape.count_same(first, reference.tape, other, @compared.selection, to - from)
}

// Whether the runs only differ here in what their shifted handlers inherited.
fn Walk.is_excused(self, runs: Both<Run>, at: Int, inheritance: Inheritance) -> Bool {
  proved require 0 <= at and @has_selected(runs, at + 1)
  claim if result { @runs_agree_at(runs, inheritance, at) }

  spec emulator = runs.emulator.tape.values_at(runs.emulator.start + at)
  spec reference = runs.reference.tape.values_at(runs.reference.start + at)
  for field, slot in @packing.slots {
    invariant every done in 0..field {
      not really_differ(@machine.fields, inheritance, emulator, reference, done)
    }

    if not @compared.selection.has(slot)
        or runs.emulator.packed(at, slot) == runs.reference.packed(at, slot) {
      continue
    }

    is_explained = inheritance.explains(@machine.fields, field, source => {
      Both {
        emulator: runs.emulator.value(at, source),
        reference: runs.reference.value(at, source),
      }
    })

    if not is_explained { return false }
  }

  true
}
