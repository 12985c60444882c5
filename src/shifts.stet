// Two shifted handlers interrupt different steps, so they begin with different values, which they
// then save and restore. So do any two that begin with timed values which differ. This tells those
// inherited differences from new ones.
import ./fields { Both, Field, Side, Step }
import ./timed
import ./values { Value, Width, differ, differ_but_for, distance }

// A handler's first step, and the steps of its log on either side of the handler.
pub data Surroundings {
  before: Frozen<Step>?,
  // The line that shows the values that the handler began with. If lines show the state after their
  // steps, that's the one before the entry, which has what its own step wrote.
  start: Frozen<Step>,
  last_shown: Frozen<Step>,  // The same, with what its log last showed for any value that it lacks.
  entry: Frozen<Step>,
  resumed: Frozen<Step>?,
}

// What handlers are taken to begin with: their `start` lines, or the values that their logs last
// showed. Only the first are inherited, but either may be copied.
type Basis = start | last_shown

inline fn Surroundings.line_by(self, basis: Basis) -> read Step {
  if basis is :start { @start.value } else { @last_shown.value }
}

fn Surroundings.began_with(self, basis: Basis, field: Int) -> Value {
  claim result == @first_value(basis, field)

  value = @line_by(basis).values[field]
  if value.is_known() { value } else { @entry.values[field] }
}

spec fn Surroundings.first_value(self, basis: Basis, field: Int) -> Value? {
  shown = (if basis is :start { @start } else { @last_shown }).values.get(field)
  if shown is some(:unknown) { @entry.values.get(field) } else { shown }
}

// A field that the two handlers may have begun with different values in.
data CopySource { field: Int, entered: Both<Value>, basis: Basis }

fn CopySource.is_inherited(self) -> Bool { @basis is :start }

pub type Inheritance { sources: List<CopySource>, pub readonly is_shifted: Bool }

// The two handlers began with different values in this field, and may pass those on. Entering them
// changes the flags and the stack, so there the values on their first lines count too.
spec fn began_apart(
  fields: [Field],
  around: Both<Surroundings>,
  in_step: [Int],
  source: CopySource,
) -> Bool {
  (at, basis) = (source.field, source.basis)
  if not 0 <= at < fields.size { return false }
  left_out = ignored_bits(fields, around, basis, in_step, at)
  Both { emulator, reference } = around
  are_first = emulator.first_value(basis, at) == source.entered.emulator
    and reference.first_value(basis, at) == source.entered.reference
  are_on_entry = emulator.entry.values.get(at) == source.entered.emulator
    and reference.entry.values.get(at) == source.entered.reference
  fields.get(at)?.role is some(:value | :flags | :stack)
    and (are_first or (are_on_entry and fields.get(at)?.role is some(:flags | :stack)))
    and emulator.first_value(basis, at) is some(a)
    and reference.first_value(basis, at) is some(b)
    and not timed.is_alike(left_out, a, b)
    and not timed.is_alike(left_out, source.entered.emulator, source.entered.reference)
    and (begin_timed_apart(fields, around, basis, at)
      or not (shows_same(emulator.before, reference.before, at, left_out)
        and shows_same(emulator.resumed, reference.resumed, at, left_out)))
}

// Omitted bits only count in what handlers begin with if timing accounts for their differing. Then
// a handler may copy them to a field that compares them, or set flags by them.
fn ignored_bits(
  fields: [Field],
  around: Both<Surroundings>,
  basis: Basis,
  in_step: [Int],
  field: Int,
) -> u64 {
  claim result == 0 or result == fields[field].omitted
  claim result == fields[field].omitted or in_step.has(field) or fields[field].timed_at is not none

  omitted = fields[field].omitted
  if omitted == 0 { return 0 }
  is_from_shift = in_step.has(field) and not interrupt_same(around, field, left_out: ~omitted)
  if is_from_shift or begin_timed_apart(fields, around, basis, field) { 0 } else { omitted }
}

// The two handlers begin with values that differ, but only where they're timed in both. A mark
// covers flags that its step leaves alone, so it doesn't account for omitted ones.
fn begin_timed_apart(
  fields: [Field],
  around: Both<Surroundings>,
  basis: Basis,
  field: Int,
) -> Bool {
  Both { emulator, reference } = around
  (a, b) = (emulator.began_with(basis, field), reference.began_with(basis, field))
  bits = emulator.timed_bits(fields, basis, field) & reference.timed_bits(fields, basis, field)
  Field { role, omitted, .. } = fields[field]
  left_out = if role is :flags { omitted } else { omitted & ~bits }
  differ_but_for(left_out, a, b) and timed.is_same_but_for(bits | omitted, a, b)
}

// Of the value that it began with. If only the entry shows that, it has to have been timed before.
fn Surroundings.timed_bits(self, fields: [Field], basis: Basis, field: Int) -> u64 {
  bits = timed.bits_in(fields, @line_by(basis), field)
  if @line_by(basis).values[field].is_known() {
    bits
  } else {
    bits & timed.bits_in(fields, @entry.value, field)
  }
}

spec fn shows_same(a: Frozen<Step>?, b: Frozen<Step>?, field: Int, left_out: u64) -> Bool {
  a?.values.get(field) is some(x)
    and b?.values.get(field) is some(y)
    and x is not :unknown
    and y is not :unknown
    and not differ_but_for(left_out, x, y)
}

// What was last shown only adds anything if a log lacks some of it at the start.
spec fn is_source(
  fields: [Field],
  around: Both<Surroundings>,
  in_step: [Int],
  source: CopySource,
) -> Bool {
  began_apart(fields, around, in_step, source)
    and (source.basis is :start
      or any side: Side { around.of(side).last_shown != around.of(side).start })
}

// Up to these handlers, only timing has made omitted bits differ in the fields that are `in_step`.
pub fn Inheritance.of(fields: [Field], around: Both<Surroundings>, in_step: [Int]) -> Inheritance {
  claim every source: CopySource {
    result.sources.has(source) == is_source(fields, around, in_step, source)
  }

  var sources = sources_by(:start, fields, around, in_step)
  Both { emulator, reference } = around
  if emulator.last_shown != emulator.start or reference.last_shown != reference.start {
    sources.append(sources_by(:last_shown, fields, around, in_step))
  }

  Inheritance { sources, is_shifted: true }
}

fn sources_by(
  basis: Basis,
  fields: [Field],
  around: Both<Surroundings>,
  in_step: [Int],
) -> List<CopySource> {
  claim every source: CopySource {
    result.has(source) == (source.basis == basis and began_apart(fields, around, in_step, source))
  }

  var sources = List<CopySource>()
  Both { emulator, reference } = around
  for at, field in fields {
    invariant every source: CopySource {
      sources.has(source)
        == (source.field < at
          and source.basis == basis
          and began_apart(fields, around, in_step, source))
    }

    if not field.role.is_state { continue }
    began = first_values(around, basis, at)

    // If the interrupted code had the same value in both logs, entering the handler is at fault.
    left_out = ignored_bits(fields, around, basis, in_step, at)
    was_same =
      interrupt_same(around, at, left_out) and not begin_timed_apart(fields, around, basis, at)
    if was_same or timed.is_same_but_for(left_out, began.emulator, began.reference) { continue }
    sources.push(CopySource { field: at, entered: began, basis })

    entered = Both { emulator: emulator.entry.values[at], reference: reference.entry.values[at] }
    if field.role is :flags | :stack
        and entered != began
        and not timed.is_same_but_for(left_out, entered.emulator, entered.reference) {
      sources.push(CopySource { field: at, entered, basis })
    }
  }

  sources
}

inline fn first_values(around: Both<Surroundings>, basis: Basis, field: Int) -> Both<Value> {
  Both {
    emulator: around.emulator.began_with(basis, field),
    reference: around.reference.began_with(basis, field),
  }
}

// Handlers that the logs enter together only inherit timed values, or what one that they interrupt
// has inherited. Returns none if there's nothing.
pub fn Inheritance.unshifted(
  fields: [Field],
  around: Both<Surroundings>,
  in_step: [Int],
  outer: Inheritance?,
) -> Inheritance? {
  claim if result is some(found) {
    every source in found.sources {
      began_apart(fields, around, in_step, source)
        and differ(source.entered.emulator, source.entered.reference)
        and (outer is not none or begin_timed_apart(fields, around, source.basis, source.field))
    }
  }

  sources = Inheritance.of(fields, around, in_step).sources.filter(source => {
    CopySource { field, entered, basis } = source
    differ(entered.emulator, entered.reference)
      and (begin_timed_apart(fields, around, basis, field)
        or outer?.excuse(fields, field, at => first_values(around, basis, at)) == :inherited)
  })

  if sources.is_empty() { none } else { Inheritance { sources, is_shifted: false } }
}

pub fn Inheritance.has(self, field: Int) -> Bool {
  @sources.any(source => source.is_inherited() and source.field == field)
}

// The code that the handlers interrupt shows the same value in both logs, before them and after.
fn interrupt_same(around: Both<Surroundings>, field: Int, left_out: u64) -> Bool {
  is_same(around.emulator.before, around.reference.before, field, left_out)
    and is_same(around.emulator.resumed, around.reference.resumed, field, left_out)
}

fn is_same(a: Frozen<Step>?, b: Frozen<Step>?, field: Int, left_out: u64) -> Bool {
  claim result == shows_same(a, b, field, left_out)

  a is some(x)
    and b is some(y)
    and x.values[field].is_known()
    and y.values[field].is_known()
    and not differ_but_for(left_out, x.values[field], y.values[field])
}

// A shift accounts for flags, for copies of an inherited pair of values or of their bytes, and for
// copies of stack pointers that are still as far apart as they were.
pub spec fn Inheritance.accounts_for(
  self,
  fields: [Field],
  field: Int,
  values_of: fn(Int) -> Both<Value>,
) -> Bool {
  match fields.get(field)?.role {
    some(:flags) => (any source in @sources { source.basis is :start })
      or could_be_copy(fields, field, values_of(field), @sources, true)
    some(:value | :stack) => could_be_copy(fields, field, values_of(field), @sources, false)
      or any source in @sources { has_stack_offset(fields, field, values_of, source) }
    else => false
  }
}

// It accounts for them without supposing anything of a value that a log lacks. Flags never need
// that.
pub spec fn Inheritance.vouches_for(
  self,
  fields: [Field],
  field: Int,
  values_of: fn(Int) -> Both<Value>,
) -> Bool {
  match fields.get(field)?.role {
    some(:flags) => (any source in @sources { source.basis is :start })
      or could_be_copy(fields, field, values_of(field), @sources, true)
    some(:value | :stack) => could_be_copy(fields, field, values_of(field), @sources, true)
      or any source in @sources { has_stack_offset(fields, field, values_of, source) }
    else => false
  }
}

spec fn has_stack_offset(
  fields: [Field],
  field: Int,
  values_of: fn(Int) -> Both<Value>,
  source: CopySource,
) -> Bool {
  source.basis is :start
    and fields.get(source.field) is some(Field { role: :stack, width: some(width), .. })
    and has_no_unknown(values_of(field))
    and could_be(omitted_in(fields, field), values_of(field), values_of(source.field))
    and are_as_far_apart(values_of(source.field), source.entered, width)
}

spec fn omitted_in(fields: [Field], field: Int) -> u64 { fields.get(field)?.omitted else 0 }

spec fn has_no_unknown(pair: Both<Value>) -> Bool {
  pair.emulator is not :unknown and pair.reference is not :unknown
}

spec fn could_be(left_out: u64, now: Both<Value>, entered: Both<Value>) -> Bool {
  not differ_but_for(left_out, now.emulator, entered.emulator)
    and not differ_but_for(left_out, now.reference, entered.reference)
}

// The values are a copy of one source, or else each byte in which they differ is a copy of a byte
// of one. If that `is_sure`, it supposes nothing of a value that a log lacks.
spec fn could_be_copy(
  fields: [Field],
  field: Int,
  now: Both<Value>,
  sources: [CopySource],
  is_sure: Bool,
) -> Bool {
  opaque

  claim if result {
    has_no_new_byte(fields, field, now, sources) or any source in sources {
      could_be(omitted_in(fields, field) | omitted_in(fields, source.field), now, source.entered)
    }
  }

  own = omitted_in(fields, field)
  is_whole = any source in sources {
    now == source.entered
      or (could_be_from(own, omitted_in(fields, source.field), now, source.entered)
        and (not is_sure or (has_no_unknown(now) and has_no_unknown(source.entered))))
  }

  is_whole
    or (differing_bits(own, now) != 0 and every place in 0..8 {
      byte_of(differing_bits(own, now), place) == 0 or any source in sources {
        (not is_sure or has_no_unknown(source.entered))
          and could_have_byte(fields, byte_of(own, place), bytes_of(now, place), source)
      }
    })
}

spec fn could_have_byte(fields: [Field], own: u64, now: Both<Value>, source: CopySource) -> Bool {
  any place in 0..8 {
    8 * place < (fields.get(source.field)?.width else 0)
      and could_be_from(
        own,
        byte_of(omitted_in(fields, source.field), place),
        now,
        bytes_of(source.entered, place),
      )
  }
}

// The copy's `own` omitted bits may be anything. The source's are as each log showed them, or else
// in both logs as one of them did.
spec fn could_be_from(own: u64, its: u64, now: Both<Value>, entered: Both<Value>) -> Bool {
  could_be(own, now, entered)
    or (could_be(own | its, now, entered)
      and not differ_but_for(own | ~its, now.emulator, now.reference)
      and any side: Side { not differ_but_for(own, now.of(side), entered.of(side)) })
}

spec fn are_as_far_apart(now: Both<Value>, entered: Both<Value>, width: Width) -> Bool {
  now is Both { emulator: :number(x), reference: :number(y) }
    and entered is Both { emulator: :number(a), reference: :number(b) }
    and distance(x, y, width) == distance(a, b, width)
}

// They're numbers that differ, and each byte in which they do is like the same byte of one source
// in both logs, apart from omitted bits.
spec fn has_no_new_byte(
  fields: [Field],
  field: Int,
  now: Both<Value>,
  sources: [CopySource],
) -> Bool {
  own = omitted_in(fields, field)
  differing_bits(own, now) != 0 and every place in 0..8 {
    byte_of(differing_bits(own, now), place) == 0 or any source in sources {
      any from in 0..8 {
        could_be(
          byte_of(own, place) | byte_of(omitted_in(fields, source.field), from),
          bytes_of(now, place),
          bytes_of(source.entered, from),
        )
      }
    }
  }
}

// A value is `unchecked` if it can only be a copy of one that a log lacks.
pub type Excuse = inherited | unchecked

// How the shift accounts for this field's differing in two steps of the handlers, if it does.
// `values_of` gives their values in a field.
pub fn Inheritance.excuse(
  self,
  fields: [Field],
  field: Int,
  values_of: fn(Int) -> Both<Value>,
) -> Excuse? {
  claim if result is not none { fields[field].role is :value | :flags | :stack }
  claim (result is not none) == @accounts_for(fields, field, values_of)
  claim (result is some(:inherited)) == @vouches_for(fields, field, values_of)

  // Handlers that began alike are excused nothing.
  claim if @sources.is_empty() { result is none }

  // Nor is a register that differs in a byte that's new, unless it has what the stack pointers
  // hold.
  claim if result is not none and fields[field].role is :value {
    has_no_new_byte(fields, field, values_of(field), @sources) or any source in @sources {
      could_be(
        fields[field].omitted | omitted_in(fields, source.field),
        values_of(field),
        source.entered,
      )
        or (fields.get(source.field)?.role == :stack
          and has_no_unknown(values_of(field))
          and has_no_unknown(values_of(source.field))
          and could_be(fields[field].omitted, values_of(field), values_of(source.field)))
    }
  }

  if not fields[field].role.is_state { return none }

  // Moving any inherited value about may set flags.
  is_flags = fields[field].role is :flags
  if is_flags and @sources.any(source => source.is_inherited()) { return :inherited }

  now = values_of(field)
  has_offset = @sources.any(source => {
    source.is_inherited()
      and fields[source.field].role is :stack
      and is_stack_copy(fields, field, now, values_of(source.field), source)
  })

  if has_offset or may_be_copy(fields, field, now, @sources, is_sure: true) { return :inherited }
  if is_flags or not may_be_copy(fields, field, now, @sources, is_sure: false) { return none }
  :unchecked
}

inline fn may_be_copy(
  fields: [Field],
  field: Int,
  now: Both<Value>,
  sources: [CopySource],
  is_sure: Bool,
) -> Bool {
  claim result == could_be_copy(fields, field, now, sources, is_sure)

  own = fields[field].omitted
  is_whole = sources.any(source => {
    now == source.entered
      or ((not is_sure or (are_known(now) and are_known(source.entered)))
        and may_be_from(own, fields[source.field].omitted, now, source.entered))
  })

  if is_whole { return true }
  differing = differing_bits(own, now)
  for place in 0..8 {
    if byte_of(differing, place) == 0 { continue }
    is_copied = sources.any(source => {
      (not is_sure or are_known(source.entered))
        and may_have_byte(fields, byte_of(own, place), bytes_of(now, place), source)
    })

    if not is_copied { return false }
  }

  differing != 0
}

fn may_have_byte(fields: [Field], own: u64, now: Both<Value>, source: CopySource) -> Bool {
  claim result == could_have_byte(fields, own, now, source)

  Field { width, omitted, .. } = fields[source.field]
  for place in 0..(width else 0).ceil_div(8) {
    if may_be_from(own, byte_of(omitted, place), now, bytes_of(source.entered, place)) {
      return true
    }
  }

  false
}

// There are none unless both values are numbers.
inline fn differing_bits(left_out: u64, pair: Both<Value>) -> u64 {
  claim if pair is Both { emulator: :number(x), reference: :number(y) } {
    every bit in 0..64 {
      ((result >> bit) & 1 == 1)
        == ((left_out >> bit) & 1 == 0 and (x >> bit) & 1 != (y >> bit) & 1)
    }
  } else {
    result == 0
  }

  Both { emulator: :number(a), reference: :number(b) } = pair else return 0
  (a ^ b) & ~left_out
}

// Places count from the lowest byte.
type Place = Int where 0 <= it < 8

inline fn byte_of(number: u64, place: Place) -> u64 {
  claim result == u64(number.le_bytes()[place])

  (number >> (8 * place)) & 0xff
}

inline fn bytes_of(pair: Both<Value>, place: Place) -> Both<Value> {
  claim every side: Side {
    result.of(side)
      == if pair.of(side) is :number(whole) {
        Value.number(byte_of(whole, place))
      } else {
        :unknown
      }
  }

  Both { emulator: byte_in(pair.emulator, place), reference: byte_in(pair.reference, place) }
}

inline fn byte_in(value: Value, place: Place) -> Value {
  if value is :number(number) { :number(byte_of(number, place)) } else { :unknown }
}

inline fn are_known(pair: Both<Value>) -> Bool {
  pair.emulator.is_known() and pair.reference.is_known()
}

inline fn may_match(left_out: u64, a: Both<Value>, b: Both<Value>) -> Bool {
  not differ_but_for(left_out, a.emulator, b.emulator)
    and not differ_but_for(left_out, a.reference, b.reference)
}

// A log may show the source's omitted bits as clear though they aren't, and then its copy has them
// like the other log's.
inline fn may_be_from(own: u64, its: u64, now: Both<Value>, entered: Both<Value>) -> Bool {
  claim result == could_be_from(own, its, now, entered)

  if not may_match(own | its, now, entered) { return false }
  is_emulators = not differ_but_for(own, now.emulator, entered.emulator)
  is_references = not differ_but_for(own, now.reference, entered.reference)
  (is_emulators and is_references)
    or ((is_emulators or is_references)
      and not differ_but_for(own | ~its, now.emulator, now.reference))
}

inline fn is_stack_copy(
  fields: [Field],
  field: Int,
  now: Both<Value>,
  stacks: Both<Value>,
  source: CopySource,
) -> Bool {
  are_known(now)
    and may_match(fields[field].omitted, now, stacks)
    and has_kept_offset(fields, source, stacks)
}

// Whether the two stack pointers, which are `now`, have moved by the same amount since the entry.
fn has_kept_offset(fields: [Field], stack: CopySource, now: Both<Value>) -> Bool {
  claim fields[stack.field].width is some(bits)
    and result == are_as_far_apart(now, stack.entered, bits)

  width = fields[stack.field].width else panic("a stack pointer is a number")
  Both { emulator: :number(a), reference: :number(b) } = stack.entered else return false
  Both { emulator: :number(x), reference: :number(y) } = now else return false
  distance(a, x, width) == distance(b, y, width)
}
