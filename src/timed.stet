// What's timed in a step, and how values compare once that's left out.
//
// A step carries this in two tracked fields for each one that can be timed, with the roles
// `timed_bits` and `timed_origin`. tracking.stet fills them in.
import ./fields { Both, Field, Step }
import ./values { Value, are_identical_outside, differ, is_alike }

pub spec fn bits_of(fields: [Field], values: [Value], field: Int) -> u64 {
  if fields.get(field)?.timed_at is some(at) and values.get(at.bits) is some(:number(bits)) {
    bits
  } else {
    0
  }
}

pub spec fn is_kept(fields: [Field], field: Int, earlier: Value, later: [Value]) -> Bool {
  later.get(field) is some(value) and is_alike(bits_of(fields, later, field), earlier, value)
}

pub spec fn differs_as_timed(
  fields: [Field],
  field: Int,
  values_of: fn(Int) -> Both<Value>,
) -> Bool {
  fields.get(field)?.timed_at is some(at)
    and values_of(at.bits) is Both { emulator: :number(a), reference: :number(b) }
    and fields[field].tells_apart(values_of(field).emulator, values_of(field).reference)
    and is_alike(
      (a & b) | fields[field].omitted,
      values_of(field).emulator,
      values_of(field).reference,
    )
}

pub fn bits_in(fields: [Field], step: Step, field: Int) -> u64 {
  claim result == bits_of(fields, step.values, field)

  at = fields[field].timed_at else return 0
  as_bits(step.values[at.bits])
}

pub inline fn as_bits(value: Value) -> u64 {
  if value is :number(bits) { bits } else { 0 }
}

// The lines of the marked steps that last wrote the field, as of a step of each log.
pub inline fn origins(fields: [Field], field: Int, values_of: fn(Int) -> Both<Value>) -> Both<Int> {
  at = fields[field].timed_at else panic("only a marked field is timed")
  Both { emulator: :number(emulator), reference: :number(reference) } =
    values_of(at.origin) else panic("an origin is a line's number")
  Both { emulator: Int(emulator), reference: Int(reference) }
}

// Whether the field differs in two steps, but only where it's timed in both. Omitted bits don't
// count. `values_of` gives their values in a field.
pub inline fn explains(fields: [Field], field: Int, values_of: fn(Int) -> Both<Value>) -> Bool {
  claim result == differs_as_timed(fields, field, values_of)

  at = fields[field].timed_at else return false
  (now, bits) = (values_of(field), values_of(at.bits))
  fields[field].tells_apart(now.emulator, now.reference)
    and are_identical_outside(
      (as_bits(bits.emulator) & as_bits(bits.reference)) | fields[field].omitted,
      now.emulator,
      now.reference,
    )
}

// Whether a later step of the same log has this value in the field, apart from what's timed in it.
// What isn't has to be as it was, even if it was timed then, since another step may have changed
// it.
pub inline fn keeps(fields: [Field], field: Int, earlier: Value, later: Step) -> Bool {
  claim result == is_kept(fields, field, earlier, later.values)

  earlier == later.values[field]
    or are_identical_outside(bits_in(fields, later, field), earlier, later.values[field])
}

// Both values are known, and the later isn't kept.
pub inline fn changes(fields: [Field], field: Int, earlier: Value, later: Step) -> Bool {
  differ(earlier, later.values[field]) and not keeps(fields, field, earlier, later)
}
