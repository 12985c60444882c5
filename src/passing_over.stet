// How the walk passes over differences that are timed in both logs, and counts them.
part of alignment

// Whether a difference in this field is passed over as timed. One that the handlers began with is
// left to their inheritance. `values_of` gives the two steps' values in a field.
inline fn Level.passes_as_timed(
  self,
  fields: [Field],
  field: Int,
  values_of: fn(Int) -> Both<Value>,
) -> Bool {
  claim if result { timed.differs_as_timed(fields, field, values_of) }
  claim if not result and timed.differs_as_timed(fields, field, values_of) {
    @inheritance is some(inheritance) and inheritance.vouches_for(fields, field, values_of)
  }

  if not timed.explains(fields, field, values_of) { return false }
  (some(inheritance), some(entries)) = (@inheritance, @handlers) else return true
  origins = timed.origins(fields, field, values_of)
  origins.emulator >= entries.emulator.line
    or origins.reference >= entries.reference.line
    or inheritance.excuse(fields, field, values_of) is not some(:inherited)
}

// The fields whose values differ, apart from those that are passed over as timed.
fn Walk.untimed_differences(self, pair: Pair, level: Level) -> List<Int> {
  spec fields = @machine.fields
  spec emulator = pair.emulator.values
  spec reference = pair.reference.values
  claim emulator.size == fields.size and reference.size == fields.size
  claim every field in result {
    0 <= field < fields.size
      and fields[field].is_significant()
      and fields[field].tells_apart(emulator[field], reference[field])
      and (not is_timed(fields, emulator, reference, field)
        or (level.inheritance is some(inheritance)
          and inheritance.vouches_for(fields, field, at => {
            Both { emulator: value_in(emulator, at), reference: value_in(reference, at) }
          })))
  }

  claim every field in 0..fields.size {
    if fields[field].is_significant()
        and fields[field].tells_apart(emulator[field], reference[field]) {
      result.has(field) or is_timed(fields, emulator, reference, field)
    }
  }

  var found = differences(@machine.fields, pair.emulator.value, pair.reference.value)
  found.retain(
    field => not level.passes_as_timed(@machine.fields, field, at => values_in(pair, at))
  )
  found
}

fn Walk.timed_differences(self, pair: Pair, level: Level) -> List<Size> {
  claim if level.inheritance is none
      and agree(@machine.fields, none, pair.emulator.values, pair.reference.values) {
    every at, field in @machine.fields {
      if field.is_significant()
          and field.tells_apart(
            value_in(pair.emulator.values, at),
            value_in(pair.reference.values, at),
          ) {
        field.timed_at is not none and result.has(at)
      }
    }
  }

  @timed_fields.filter(
    field => level.passes_as_timed(@machine.fields, field, at => values_in(pair, at))
  )
}

fn Walk.count_timed(edit self, pair: Pair, level: Level) {
  claim if agree(@machine.fields, level.inheritance, pair.emulator.values, pair.reference.values) {
    @has_told(level, pair.emulator.values, pair.reference.values)
  }

  for field in @timed_differences(pair, level) {
    @seen.timed.get_or_insert(field, Mismatches { steps: 0, first: pair }).steps += 1
  }
}

fn Walk.uncount_timed(edit self, pair: Pair, level: Level) {
  for field in @timed_differences(pair, level) {
    edit counted = @seen.timed.get(field) else panic("a step is counted before it's taken back")
    counted.steps -= 1
    if counted.steps == 0 { _ = @seen.timed.swap_remove(field) }
  }
}

// Counts the first steps of two runs. They agree, so what differs is either timed or inherited.
fn Walk.count_timed_in(edit self, runs: Both<Run>, steps: Size, level: Level) {
  proved require @has_selected(runs, steps)
  claim every at in 0..steps {
    if @runs_agree_at(runs, level.inheritance, at) {
      @has_told(
        level,
        runs.emulator.tape.values_at(runs.emulator.start + at),
        runs.reference.tape.values_at(runs.reference.start + at),
      )
    }
  }

  for done, field in @timed_fields {
    invariant level.inheritance is not none or every earlier in @timed_fields[..done] {
      @seen.timed.has(earlier) or @is_same_in_runs(runs, steps, earlier)
    }

    found = @timed_steps(runs, steps, field, level) else continue
    @seen.timed.get_or_insert(field, Mismatches {
      steps: 0,
      first: found.first,
    }).steps += found.steps
  }
}

spec fn Walk.is_same_in_runs(self, runs: Both<Run>, steps: Int, field: Int) -> Bool {
  @machine.fields.get(field)?.is_significant() != true or every at in 0..steps {
    not @machine.fields[field].tells_apart(
      value_of(runs.emulator, at, field),
      value_of(runs.reference, at, field),
    )
  }
}

fn Walk.timed_steps(self, runs: Both<Run>, steps: Size, field: Size, level: Level) -> Mismatches? {
  proved require @has_selected(runs, steps)
  claim result is not none or level.inheritance is not none or @is_same_in_runs(runs, steps, field)

  var count = 0, first: Int? = none
  for at in 0..steps {
    invariant first is not none
      or level.inheritance is not none
      or @is_same_in_runs(runs, at, field)

    if not @differs_in(runs, at, field) { continue }
    if level.inheritance is not none and not @is_timed_in(runs, at, field, level) { continue }
    count += 1
    first = first else at
  }

  at = try first
  Mismatches {
    steps: count,
    first: Both { emulator: runs.emulator.step(at), reference: runs.reference.step(at) },
  }
}

// The first position in `from..to` where the runs differ other than as timed or in omitted bits, or
// else `to`.
fn Walk.agreeing_steps(self, runs: Both<Run>, from: Int, to: Int, level: Level) -> Int {
  proved require 0 <= from and @has_selected(runs, to)
  claim from <= result <= to
  claim every at in from..result { @runs_agree_at(runs, none, at) }

  var end = @equal_steps(runs, from, to)
  if @timed_fields.is_empty() and not @omits_bits { return end }
  while end < to and @differs_only_as_timed_or_omitted(runs, end, level) {
    end = @equal_steps(runs, end + 1, to)
  }

  end
}

fn Walk.differs_only_as_timed_or_omitted(self, runs: Both<Run>, at: Int, level: Level) -> Bool {
  proved require 0 <= at and @has_selected(runs, at + 1)
  claim if result { @runs_agree_at(runs, none, at) }

  for field in 0..@machine.fields.size {
    if @differs_in(runs, at, field) and not @is_timed_in(runs, at, field, level) { return false }
  }

  true
}

inline fn Walk.is_timed_in(self, runs: Both<Run>, at: Int, field: Size, level: Level) -> Bool {
  proved require 0 <= at and @has_selected(runs, at + 1)
  claim if result {
    is_timed(
      @machine.fields,
      runs.emulator.tape.values_at(runs.emulator.start + at),
      runs.reference.tape.values_at(runs.reference.start + at),
      field,
    )
  }

  level.passes_as_timed(@machine.fields, field, source => @values_in_runs(runs, at, source))
}

// Some of its flags may really differ too.
fn Walk.lead_in(self, pair: Pair, field: Int) -> Lead? {
  fields = @machine.fields
  now = values_in(pair, field)
  bits = timed.bits_in(fields, pair.emulator.value, field)
    & timed.bits_in(fields, pair.reference.value, field)
  left_out = ~bits | fields[field].omitted
  if bits == 0 or not differ_but_for(left_out, now.emulator, now.reference) { return none }
  Lead { field, origins: timed.origins(fields, field, at => values_in(pair, at)) }
}
