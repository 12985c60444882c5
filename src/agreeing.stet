// How the walk compares a whole run of steps at once, on their packed rows.
//
// A run only has steps about which there's nothing to decide: both logs go on from each to another
// that agrees, with no interrupt. Everything else is left to the walk's single steps.
part of alignment

// The fields that have to be equal in a run. They follow from the other two parts.
data Compared { selection: Selection, fixed: Both<List<Fixed>>, skews: Int }

// Returns false if there's no run here.
fn Walk.compare_run(edit self, edit traces: Both<Trace>, edit level: Level) -> Bool {
  var available = min(traces.emulator.plain_steps(), traces.reference.plain_steps())
  if level.handlers is none { available = min(available - 1, @steps_until_missed()) + 1 }
  if available < 2 { return false }

  runs = Both { emulator: traces.emulator.run(), reference: traces.reference.run() }
  if not @select_fields(runs) { return false }
  var agreeing = @equal_steps(runs, 0, available), excused = List<Int>()

  // The report shows the first steps that are excused, so those aren't taken in bulk.
  if level.inheritance is some(inheritance) and @seen.inherited is not none {
    while agreeing < available and @is_excused(runs, agreeing, inheritance) {
      excused.push(agreeing)
      agreeing = @equal_steps(runs, agreeing + 1, available)
    }
  }

  if agreeing < 2 { return false }

  steps = @seen.drift.measure_all(edit @unsettled, @machine, runs, agreeing - 1)
  if steps == 0 { return false }

  if edit @seen.inherited is some(inherited) { inherited.steps += excused.count(at => at < steps) }
  level.history.add(traces, steps)
  level.agree()
  if level.handlers is none { @main_steps += steps }
  for side in Side.all {
    _ = traces.of(side).has(steps)
    traces.of(side).skip(steps)

    // The next step agrees, so its successor is needed. Loading that now lets the next run begin
    // here.
    _ = traces.of(side).has(1)
    @seen.tallies.of(side).add(:compared, steps)
    for fixed in @compared.fixed.of(side) { @seen.unknown_counts.of(side)[fixed.field] += steps }
  }

  true
}

// How many more steps can be compared outside handlers before an interrupt is too late.
fn Walk.steps_until_missed(self) -> Int {
  var waited: Int? = none
  for side in Side.all {
    parked = @backlogs.of(side).oldest() else continue
    waited = max(waited else 0, @main_steps - parked.main_steps)
  }

  if waited is some(steps) { @limits.max_shift - steps } else { Int.max_value() }
}

// Returns false if the runs have a word that's too long for their rows.
fn Walk.select_fields(edit self, runs: Both<Run>) -> Bool {
  (emulator, reference) = (runs.emulator.stretch(), runs.reference.stretch())
  skews = @seen.drift.skews
  if @compared.fixed.emulator == emulator.fixed
      and @compared.fixed.reference == reference.fixed
      and @compared.skews == skews.size {
    return true
  }

  if emulator.has_long_word() or reference.has_long_word() { return false }

  // A run stops where a timing field first differs, since the report shows those two steps.
  selection = Selection.of(@packing.value, field => {
    emulator.fixed_value(field) is none
      and reference.fixed_value(field) is none
      and not skews.has(field)
  })

  fixed = Both { emulator: emulator.fixed, reference: reference.fixed }
  @compared = Compared { selection, fixed, skews: skews.size }
  true
}

// The first position in `from..to` where the runs differ, or else `to`.
fn Walk.equal_steps(self, runs: Both<Run>, from: Int, to: Int) -> Int {
  emulator = runs.emulator.tape.rows_from(runs.emulator.start + from)
  reference = runs.reference.tape.rows_from(runs.reference.start + from)
  from + @compared.selection.first_difference(emulator, reference, to - from)
}

// Whether the runs only differ here in what their shifted handlers inherited.
fn Walk.is_excused(self, runs: Both<Run>, at: Int, inheritance: Inheritance) -> Bool {
  for field, slot in @packing.slots {
    if not @compared.selection.has(slot)
        or runs.emulator.packed(at, slot) == runs.reference.packed(at, slot) {
      continue
    }

    is_explained = inheritance.explains(@machine.fields, field, source => {
      Both {
        emulator: runs.emulator.value(at, source),
        reference: runs.reference.value(at, source),
      }
    })

    if not is_explained { return false }
  }

  true
}
