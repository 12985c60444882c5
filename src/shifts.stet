// Works out what two handlers inherit. Shifted ones interrupt different steps, so they begin with
// different values, which they then save and restore. So do any two that begin with timed values
// which differ.
import ./copies { Basis, CopySource, Inheritance }
import ./fields { Both, Field, Side, Step }
import ./timed
import ./values { Value, are_identical_outside, differ, differ_but_for, is_alike }

// A handler's first step, and the steps of its log on either side of the handler.
pub data Surroundings {
  before: Frozen<Step>?,
  // The line that shows the values that the handler began with. If lines show the state after their
  // steps, that's the one before the entry, which has what its own step wrote.
  start: Frozen<Step>,
  last_shown: Frozen<Step>,  // The same, with what its log last showed for any value that it lacks.
  entry: Frozen<Step>,
  resumed: Frozen<Step>?,
}

inline fn Surroundings.line_by(self, basis: Basis) -> read Step {
  if basis is :start { @start.value } else { @last_shown.value }
}

fn Surroundings.began_with(self, basis: Basis, field: Int) -> Value {
  claim result == @first_value(basis, field)

  value = @line_by(basis).values[field]
  if value.is_known() { value } else { @entry.values[field] }
}

spec fn Surroundings.first_value(self, basis: Basis, field: Int) -> Value? {
  shown = (if basis is :start { @start } else { @last_shown }).values.get(field)
  if shown is some(:unknown) { @entry.values.get(field) } else { shown }
}

// The two handlers began with different values in this field, and may pass those on. Entering them
// changes the flags and the stack, so there the values on their first lines count too.
spec fn began_apart(
  fields: [Field],
  around: Both<Surroundings>,
  in_step: [Int],
  source: CopySource,
) -> Bool {
  (at, basis) = (source.field, source.basis)
  if fields.get(at)?.role is not some(:value | :flags | :stack) { return false }
  left_out = ignored_bits(fields, around, basis, in_step, at)
  Both { emulator, reference } = around
  are_first = emulator.first_value(basis, at) == source.entered.emulator
    and reference.first_value(basis, at) == source.entered.reference
  are_on_entry = emulator.entry.values.get(at) == source.entered.emulator
    and reference.entry.values.get(at) == source.entered.reference
  (are_first or (are_on_entry and fields.get(at)?.role is some(:flags | :stack)))
    and emulator.first_value(basis, at) is some(a)
    and reference.first_value(basis, at) is some(b)
    and not is_alike(left_out, a, b)
    and not is_alike(left_out, source.entered.emulator, source.entered.reference)
    and (begin_timed_apart(fields, around, basis, at)
      or not (shows_same(emulator.before, reference.before, at, left_out)
        and shows_same(emulator.resumed, reference.resumed, at, left_out)))
}

// Omitted bits only count in what handlers begin with if timing accounts for their differing. Then
// a handler may copy them to a field that compares them, or set flags by them.
fn ignored_bits(
  fields: [Field],
  around: Both<Surroundings>,
  basis: Basis,
  in_step: [Int],
  field: Int,
) -> u64 {
  claim result == 0 or result == fields[field].omitted
  claim result == fields[field].omitted or in_step.has(field) or fields[field].timed_at is not none

  omitted = fields[field].omitted
  if omitted == 0 { return 0 }
  is_from_shift = in_step.has(field) and not interrupt_same(around, field, left_out: ~omitted)
  if is_from_shift or begin_timed_apart(fields, around, basis, field) { 0 } else { omitted }
}

// The two handlers begin with values that differ, but only where they're timed in both. A mark
// covers flags that its step leaves alone, so it doesn't account for omitted ones.
fn begin_timed_apart(
  fields: [Field],
  around: Both<Surroundings>,
  basis: Basis,
  field: Int,
) -> Bool {
  Both { emulator, reference } = around
  (a, b) = (emulator.began_with(basis, field), reference.began_with(basis, field))
  bits = emulator.timed_bits(fields, basis, field) & reference.timed_bits(fields, basis, field)
  Field { role, omitted, .. } = fields[field]
  left_out = if role is :flags { omitted } else { omitted & ~bits }
  differ_but_for(left_out, a, b) and are_identical_outside(bits | omitted, a, b)
}

// Of the value that it began with. If only the entry shows that, it has to have been timed before.
fn Surroundings.timed_bits(self, fields: [Field], basis: Basis, field: Int) -> u64 {
  bits = timed.bits_in(fields, @line_by(basis), field)
  if @line_by(basis).values[field].is_known() {
    bits
  } else {
    bits & timed.bits_in(fields, @entry.value, field)
  }
}

spec fn shows_same(a: Frozen<Step>?, b: Frozen<Step>?, field: Int, left_out: u64) -> Bool {
  a?.values.get(field) is some(x)
    and b?.values.get(field) is some(y)
    and x is not :unknown
    and y is not :unknown
    and not differ_but_for(left_out, x, y)
}

// What was last shown only adds anything if a log lacks some of it at the start.
spec fn is_source(
  fields: [Field],
  around: Both<Surroundings>,
  in_step: [Int],
  source: CopySource,
) -> Bool {
  began_apart(fields, around, in_step, source)
    and (source.basis is :start
      or any side: Side { around.of(side).last_shown != around.of(side).start })
}

// Up to these handlers, only timing has made omitted bits differ in the fields that are `in_step`.
pub fn inheritance(fields: [Field], around: Both<Surroundings>, in_step: [Int]) -> Inheritance {
  claim every source: CopySource {
    result.sources.has(source) == is_source(fields, around, in_step, source)
  }

  var sources = sources_by(:start, fields, around, in_step)
  Both { emulator, reference } = around
  if emulator.last_shown != emulator.start or reference.last_shown != reference.start {
    sources.append(sources_by(:last_shown, fields, around, in_step))
  }

  Inheritance { sources, is_shifted: true }
}

fn sources_by(
  basis: Basis,
  fields: [Field],
  around: Both<Surroundings>,
  in_step: [Int],
) -> List<CopySource> {
  claim every source: CopySource {
    result.has(source) == (source.basis == basis and began_apart(fields, around, in_step, source))
  }

  var sources = List<CopySource>()
  Both { emulator, reference } = around
  for at, field in fields {
    invariant every source: CopySource {
      sources.has(source)
        == (source.field < at
          and source.basis == basis
          and began_apart(fields, around, in_step, source))
    }

    if not field.role.is_state { continue }
    began = first_values(around, basis, at)

    // If the interrupted code had the same value in both logs, entering the handler is at fault.
    left_out = ignored_bits(fields, around, basis, in_step, at)
    was_same =
      interrupt_same(around, at, left_out) and not begin_timed_apart(fields, around, basis, at)
    if was_same or are_identical_outside(left_out, began.emulator, began.reference) { continue }
    sources.push(CopySource { field: at, entered: began, basis })

    entered = Both { emulator: emulator.entry.values[at], reference: reference.entry.values[at] }
    if field.role is :flags | :stack
        and entered != began
        and not are_identical_outside(left_out, entered.emulator, entered.reference) {
      sources.push(CopySource { field: at, entered, basis })
    }
  }

  sources
}

inline fn first_values(around: Both<Surroundings>, basis: Basis, field: Int) -> Both<Value> {
  Both {
    emulator: around.emulator.began_with(basis, field),
    reference: around.reference.began_with(basis, field),
  }
}

// Handlers that the logs enter together only inherit timed values, or what one that they interrupt
// has inherited. Returns none if there's nothing.
pub fn unshifted_inheritance(
  fields: [Field],
  around: Both<Surroundings>,
  in_step: [Int],
  outer: Inheritance?,
) -> Inheritance? {
  claim if result is some(found) {
    every source in found.sources {
      began_apart(fields, around, in_step, source)
        and differ(source.entered.emulator, source.entered.reference)
        and (outer is not none or begin_timed_apart(fields, around, source.basis, source.field))
    }
  }

  sources = inheritance(fields, around, in_step).sources.filter(source => {
    CopySource { field, entered, basis } = source
    differ(entered.emulator, entered.reference)
      and (begin_timed_apart(fields, around, basis, field)
        or outer?.excuse(fields, field, at => first_values(around, basis, at)) == :inherited)
  })

  if sources.is_empty() { none } else { Inheritance { sources, is_shifted: false } }
}

// The code that the handlers interrupt shows the same value in both logs, before them and after.
fn interrupt_same(around: Both<Surroundings>, field: Int, left_out: u64) -> Bool {
  is_same(around.emulator.before, around.reference.before, field, left_out)
    and is_same(around.emulator.resumed, around.reference.resumed, field, left_out)
}

fn is_same(a: Frozen<Step>?, b: Frozen<Step>?, field: Int, left_out: u64) -> Bool {
  claim result == shows_same(a, b, field, left_out)

  a is some(x)
    and b is some(y)
    and x.values[field].is_known()
    and y.values[field].is_known()
    and not differ_but_for(left_out, x.values[field], y.values[field])
}
