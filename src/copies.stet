// Judges whether a difference in two handlers is only a copy of what they began with, or is new.
// shifts.stet works out what that was.
import ./fields { Both, Field, Side }
import ./values { Value, Width, differ_but_for, distance }

// Whether values are what handlers had at their start, or only what their logs last showed. Either
// may be copied, but only the first are inherited.
pub type Basis = start | last_shown

// A field that the two handlers may have begun with different values in.
pub data CopySource { field: Int, entered: Both<Value>, basis: Basis }

fn CopySource.is_inherited(self) -> Bool { @basis is :start }

pub data Inheritance { sources: List<CopySource>, is_shifted: Bool }

pub fn Inheritance.has(self, field: Int) -> Bool {
  @sources.any(source => source.is_inherited() and source.field == field)
}

// A shift accounts for flags, for copies of an inherited pair of values or of their bytes, and for
// copies of stack pointers that are still as far apart as they were.
pub spec fn Inheritance.accounts_for(
  self,
  fields: [Field],
  field: Int,
  values_of: fn(Int) -> Both<Value>,
) -> Bool {
  match fields.get(field)?.role {
    some(:flags) => (any source in @sources { source.basis is :start })
      or could_be_copy(fields, field, values_of(field), @sources, true)
    some(:value | :stack) => could_be_copy(fields, field, values_of(field), @sources, false)
      or any source in @sources { has_stack_offset(fields, field, values_of, source) }
    else => false
  }
}

// It accounts for them without supposing anything of a value that a log lacks. Flags never need
// that.
pub spec fn Inheritance.vouches_for(
  self,
  fields: [Field],
  field: Int,
  values_of: fn(Int) -> Both<Value>,
) -> Bool {
  match fields.get(field)?.role {
    some(:flags) => (any source in @sources { source.basis is :start })
      or could_be_copy(fields, field, values_of(field), @sources, true)
    some(:value | :stack) => could_be_copy(fields, field, values_of(field), @sources, true)
      or any source in @sources { has_stack_offset(fields, field, values_of, source) }
    else => false
  }
}

spec fn has_stack_offset(
  fields: [Field],
  field: Int,
  values_of: fn(Int) -> Both<Value>,
  source: CopySource,
) -> Bool {
  source.basis is :start
    and fields.get(source.field) is some(Field { role: :stack, width: some(width), .. })
    and has_no_unknown(values_of(field))
    and could_be(omitted_in(fields, field), values_of(field), values_of(source.field))
    and are_as_far_apart(values_of(source.field), source.entered, width)
}

spec fn omitted_in(fields: [Field], field: Int) -> u64 { fields.get(field)?.omitted else 0 }

spec fn has_no_unknown(pair: Both<Value>) -> Bool {
  pair.emulator is not :unknown and pair.reference is not :unknown
}

spec fn could_be(left_out: u64, now: Both<Value>, entered: Both<Value>) -> Bool {
  not differ_but_for(left_out, now.emulator, entered.emulator)
    and not differ_but_for(left_out, now.reference, entered.reference)
}

// The values are a copy of one source, or else each byte in which they differ is a copy of a byte
// of one. If that `is_sure`, it supposes nothing of a value that a log lacks.
spec fn could_be_copy(
  fields: [Field],
  field: Int,
  now: Both<Value>,
  sources: [CopySource],
  is_sure: Bool,
) -> Bool {
  opaque

  claim if result {
    has_no_new_byte(fields, field, now, sources) or any source in sources {
      could_be(omitted_in(fields, field) | omitted_in(fields, source.field), now, source.entered)
    }
  }

  own = omitted_in(fields, field)
  is_whole = any source in sources {
    now == source.entered
      or (could_be_from(own, omitted_in(fields, source.field), now, source.entered)
        and (not is_sure or (has_no_unknown(now) and has_no_unknown(source.entered))))
  }

  is_whole
    or (differing_bits(own, now) != 0 and every place in 0..8 {
      byte_of(differing_bits(own, now), place) == 0 or any source in sources {
        (not is_sure or has_no_unknown(source.entered))
          and could_have_byte(fields, byte_of(own, place), bytes_of(now, place), source)
      }
    })
}

spec fn could_have_byte(fields: [Field], own: u64, now: Both<Value>, source: CopySource) -> Bool {
  any place in 0..8 {
    8 * place < (fields.get(source.field)?.width else 0)
      and could_be_from(
        own,
        byte_of(omitted_in(fields, source.field), place),
        now,
        bytes_of(source.entered, place),
      )
  }
}

// The copy's `own` omitted bits may be anything. The source's are as each log showed them, or else
// in both logs as one of them did.
spec fn could_be_from(own: u64, its: u64, now: Both<Value>, entered: Both<Value>) -> Bool {
  could_be(own, now, entered)
    or (could_be(own | its, now, entered)
      and not differ_but_for(own | ~its, now.emulator, now.reference)
      and any side: Side { not differ_but_for(own, now.of(side), entered.of(side)) })
}

spec fn are_as_far_apart(now: Both<Value>, entered: Both<Value>, width: Width) -> Bool {
  now is Both { emulator: :number(x), reference: :number(y) }
    and entered is Both { emulator: :number(a), reference: :number(b) }
    and distance(x, y, width) == distance(a, b, width)
}

// They're numbers that differ, and each byte in which they do is like the same byte of one source
// in both logs, apart from omitted bits.
spec fn has_no_new_byte(
  fields: [Field],
  field: Int,
  now: Both<Value>,
  sources: [CopySource],
) -> Bool {
  own = omitted_in(fields, field)
  differing_bits(own, now) != 0 and every place in 0..8 {
    byte_of(differing_bits(own, now), place) == 0 or any source in sources {
      any from in 0..8 {
        could_be(
          byte_of(own, place) | byte_of(omitted_in(fields, source.field), from),
          bytes_of(now, place),
          bytes_of(source.entered, from),
        )
      }
    }
  }
}

// A value is `unchecked` if it can only be a copy of one that a log lacks.
pub type Excuse = inherited | unchecked

// How the shift accounts for this field's differing in two steps of the handlers, if it does.
// `values_of` gives their values in a field.
pub fn Inheritance.excuse(
  self,
  fields: [Field],
  field: Int,
  values_of: fn(Int) -> Both<Value>,
) -> Excuse? {
  claim if result is not none { fields[field].role is :value | :flags | :stack }
  claim (result is not none) == @accounts_for(fields, field, values_of)
  claim (result is some(:inherited)) == @vouches_for(fields, field, values_of)

  // Handlers that began alike are excused nothing.
  claim if @sources.is_empty() { result is none }

  // Nor is a register that differs in a byte that's new, unless it has what the stack pointers
  // hold.
  claim if result is not none and fields[field].role is :value {
    has_no_new_byte(fields, field, values_of(field), @sources) or any source in @sources {
      could_be(
        fields[field].omitted | omitted_in(fields, source.field),
        values_of(field),
        source.entered,
      )
        or (fields.get(source.field)?.role == :stack
          and has_no_unknown(values_of(field))
          and has_no_unknown(values_of(source.field))
          and could_be(fields[field].omitted, values_of(field), values_of(source.field)))
    }
  }

  if not fields[field].role.is_state { return none }

  // Moving any inherited value about may set flags.
  is_flags = fields[field].role is :flags
  if is_flags and @sources.any(source => source.is_inherited()) { return :inherited }

  now = values_of(field)
  has_offset = @sources.any(source => {
    source.is_inherited()
      and fields[source.field].role is :stack
      and is_stack_copy(fields, field, now, values_of(source.field), source)
  })

  if has_offset or may_be_copy(fields, field, now, @sources, is_sure: true) { return :inherited }
  if is_flags or not may_be_copy(fields, field, now, @sources, is_sure: false) { return none }
  :unchecked
}

inline fn may_be_copy(
  fields: [Field],
  field: Int,
  now: Both<Value>,
  sources: [CopySource],
  is_sure: Bool,
) -> Bool {
  claim result == could_be_copy(fields, field, now, sources, is_sure)

  own = fields[field].omitted
  is_whole = sources.any(source => {
    now == source.entered
      or ((not is_sure or (are_known(now) and are_known(source.entered)))
        and may_be_from(own, fields[source.field].omitted, now, source.entered))
  })

  if is_whole { return true }
  differing = differing_bits(own, now)
  for place in 0..8 {
    if byte_of(differing, place) == 0 { continue }
    is_copied = sources.any(source => {
      (not is_sure or are_known(source.entered))
        and may_have_byte(fields, byte_of(own, place), bytes_of(now, place), source)
    })

    if not is_copied { return false }
  }

  differing != 0
}

fn may_have_byte(fields: [Field], own: u64, now: Both<Value>, source: CopySource) -> Bool {
  claim result == could_have_byte(fields, own, now, source)

  Field { width, omitted, .. } = fields[source.field]
  for place in 0..(width else 0).ceil_div(8) {
    if may_be_from(own, byte_of(omitted, place), now, bytes_of(source.entered, place)) {
      return true
    }
  }

  false
}

// There are none unless both values are numbers.
inline fn differing_bits(left_out: u64, pair: Both<Value>) -> u64 {
  claim if pair is Both { emulator: :number(x), reference: :number(y) } {
    every bit in 0..64 {
      ((result >> bit) & 1 == 1)
        == ((left_out >> bit) & 1 == 0 and (x >> bit) & 1 != (y >> bit) & 1)
    }
  } else {
    result == 0
  }

  Both { emulator: :number(a), reference: :number(b) } = pair else return 0
  (a ^ b) & ~left_out
}

// Places count from the lowest byte.
type Place = Int where 0 <= it < 8

inline fn byte_of(number: u64, place: Place) -> u64 {
  claim result == u64(number.le_bytes()[place])

  (number >> (8 * place)) & 0xff
}

inline fn bytes_of(pair: Both<Value>, place: Place) -> Both<Value> {
  claim every side: Side {
    result.of(side)
      == if pair.of(side) is :number(whole) {
        Value.number(byte_of(whole, place))
      } else {
        :unknown
      }
  }

  Both { emulator: byte_in(pair.emulator, place), reference: byte_in(pair.reference, place) }
}

inline fn byte_in(value: Value, place: Place) -> Value {
  if value is :number(number) { :number(byte_of(number, place)) } else { :unknown }
}

inline fn are_known(pair: Both<Value>) -> Bool {
  pair.emulator.is_known() and pair.reference.is_known()
}

inline fn may_match(left_out: u64, a: Both<Value>, b: Both<Value>) -> Bool {
  not differ_but_for(left_out, a.emulator, b.emulator)
    and not differ_but_for(left_out, a.reference, b.reference)
}

// A log may show the source's omitted bits as clear though they aren't, and then its copy has them
// like the other log's.
inline fn may_be_from(own: u64, its: u64, now: Both<Value>, entered: Both<Value>) -> Bool {
  claim result == could_be_from(own, its, now, entered)

  if not may_match(own | its, now, entered) { return false }
  is_emulators = not differ_but_for(own, now.emulator, entered.emulator)
  is_references = not differ_but_for(own, now.reference, entered.reference)
  (is_emulators and is_references)
    or ((is_emulators or is_references)
      and not differ_but_for(own | ~its, now.emulator, now.reference))
}

inline fn is_stack_copy(
  fields: [Field],
  field: Int,
  now: Both<Value>,
  stacks: Both<Value>,
  source: CopySource,
) -> Bool {
  are_known(now)
    and may_match(fields[field].omitted, now, stacks)
    and has_kept_offset(fields, source, stacks)
}

// Whether the two stack pointers, which are `now`, have moved by the same amount since the entry.
fn has_kept_offset(fields: [Field], stack: CopySource, now: Both<Value>) -> Bool {
  claim fields[stack.field].width is some(bits)
    and result == are_as_far_apart(now, stack.entered, bits)

  width = fields[stack.field].width else panic("a stack pointer is a number")
  Both { emulator: :number(a), reference: :number(b) } = stack.entered else return false
  Both { emulator: :number(x), reference: :number(y) } = now else return false
  distance(a, x, width) == distance(b, y, width)
}
