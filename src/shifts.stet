// Two shifted handlers interrupt different steps, so they begin with different values, which they
// then save and restore. This tells those inherited differences from new ones.
import ./fields { Both, Field, Step }
import ./values { Value, Width, differ, distance }

// A handler's first step, and the steps of its log on either side of the handler.
pub data Surroundings { before: Frozen<Step>?, entry: Frozen<Step>, resumed: Frozen<Step>? }

// A field that the two handlers may have begun with different values in.
data Inherited { field: Int, entered: Both<Value> }

pub type Inheritance { inherited: List<Inherited> }

// The two handlers began with these values in this field, and may pass them on.
spec fn is_inherited(fields: [Field], around: Both<Surroundings>, source: Inherited) -> Bool {
  at = source.field
  fields.get(at)?.role is some(:value | :flags | :stack)
    and around.emulator.entry.values.get(at) == source.entered.emulator
    and around.reference.entry.values.get(at) == source.entered.reference
    and source.entered.emulator != source.entered.reference
    and not (shows_same(around.emulator.before, around.reference.before, at)
      and shows_same(around.emulator.resumed, around.reference.resumed, at))
}

spec fn shows_same(a: Frozen<Step>?, b: Frozen<Step>?, field: Int) -> Bool {
  a?.values.get(field) is some(value) and value is not :unknown and b?.values.get(field) == value
}

pub fn Inheritance.of(fields: [Field], around: Both<Surroundings>) -> Inheritance {
  claim every source: Inherited {
    result.inherited.has(source) == is_inherited(fields, around, source)
  }

  var inherited = List<Inherited>()
  for at, field in fields {
    entered = Both {
      emulator: around.emulator.entry.values[at],
      reference: around.reference.entry.values[at],
    }

    // If the interrupted code had the same value in both logs, entering the handler is at fault.
    was_same = is_same(around.emulator.before, around.reference.before, at)
      and is_same(around.emulator.resumed, around.reference.resumed, at)
    if field.role.is_state and entered.emulator != entered.reference and not was_same {
      inherited.push(Inherited { field: at, entered })
    }
  }

  Inheritance { inherited }
}

fn is_same(a: Frozen<Step>?, b: Frozen<Step>?, field: Int) -> Bool {
  claim result == shows_same(a, b, field)

  a is some(x)
    and b is some(y)
    and x.values[field].is_known()
    and x.values[field] == y.values[field]
}

// A shift accounts for flags, for copies of an inherited pair of values, and for copies of stack
// pointers that are still as far apart as they were.
pub spec fn Inheritance.accounts_for(
  self,
  fields: [Field],
  field: Int,
  values_of: fn(Int) -> Both<Value>,
) -> Bool {
  match fields.get(field)?.role {
    some(:flags) => @inherited.size > 0
    some(:value | :stack) => any source in @inherited {
      could_be(values_of(field), source.entered)
        or (fields.get(source.field) is some(Field { role: :stack, width: some(width), .. })
          and values_of(field) == values_of(source.field)
          and are_as_far_apart(values_of(field), source.entered, width))
    }
    else => false
  }
}

spec fn could_be(now: Both<Value>, entered: Both<Value>) -> Bool {
  not differ(now.emulator, entered.emulator) and not differ(now.reference, entered.reference)
}

spec fn are_as_far_apart(now: Both<Value>, entered: Both<Value>, width: Width) -> Bool {
  now is Both { emulator: :number(x), reference: :number(y) }
    and entered is Both { emulator: :number(a), reference: :number(b) }
    and distance(x, y, width) == distance(a, b, width)
}

// Whether the shift accounts for this field's differing in two steps of the handlers. `values_of`
// gives their values in a field.
pub fn Inheritance.explains(
  self,
  fields: [Field],
  field: Int,
  values_of: fn(Int) -> Both<Value>,
) -> Bool {
  claim if result { fields[field].role is :value | :flags | :stack }
  claim result == @accounts_for(fields, field, values_of)

  // Handlers that began alike are excused nothing.
  claim if @inherited.is_empty() { not result }

  // Nor is a register whose values are new, unless they're just what the stack pointers hold.
  claim if result and fields[field].role is :value {
    any source in @inherited {
      could_be(values_of(field), source.entered)
        or (fields.get(source.field)?.role == :stack
          and values_of(field) == values_of(source.field))
    }
  }

  if not fields[field].role.is_state { return false }

  // Moving any inherited value about may set flags.
  if fields[field].role is :flags { return not @inherited.is_empty() }

  now = values_of(field)
  @inherited.any(source => {
    is_copy(now, source.entered)
      or (fields[source.field].role is :stack
        and now == values_of(source.field)
        and has_kept_offset(fields, source, now))
  })
}

fn is_copy(now: Both<Value>, entered: Both<Value>) -> Bool {
  not differ(now.emulator, entered.emulator) and not differ(now.reference, entered.reference)
}

// Whether the two stack pointers, which are `now`, have moved by the same amount since the entry.
fn has_kept_offset(fields: [Field], stack: Inherited, now: Both<Value>) -> Bool {
  claim fields[stack.field].width is some(bits)
    and result == are_as_far_apart(now, stack.entered, bits)

  width = fields[stack.field].width else panic("a stack pointer is a number")
  Both { emulator: :number(a), reference: :number(b) } = stack.entered else return false
  Both { emulator: :number(x), reference: :number(y) } = now else return false
  distance(a, x, width) == distance(b, y, width)
}
