// Two shifted handlers interrupt different steps, so they begin with different values, which they
// then save and restore. This tells those inherited differences from new ones.
import ./fields { Both, Field, Step }
import ./values { Value, differ, distance }

// A handler's first step, and the steps of its log on either side of the handler.
pub data Surroundings { before: Frozen<Step>?, entry: Frozen<Step>, resumed: Frozen<Step>? }

// A field that the two handlers may have begun with different values in.
data Inherited { field: Int, entered: Both<Value> }

pub type Inheritance { inherited: List<Inherited> }

pub fn Inheritance.of(fields: [Field], around: Both<Surroundings>) -> Inheritance {
  var inherited = List<Inherited>()
  for at, field in fields {
    entered = Both {
      emulator: around.emulator.entry.values[at],
      reference: around.reference.entry.values[at],
    }

    // If the interrupted code had the same value in both logs, entering the handler is at fault.
    was_same = is_same(around.emulator.before, around.reference.before, at)
      and is_same(around.emulator.resumed, around.reference.resumed, at)
    if field.role.is_state and entered.emulator != entered.reference and not was_same {
      inherited.push(Inherited { field: at, entered })
    }
  }

  Inheritance { inherited }
}

fn is_same(a: Frozen<Step>?, b: Frozen<Step>?, field: Int) -> Bool {
  a is some(x)
    and b is some(y)
    and x.values[field].is_known()
    and x.values[field] == y.values[field]
}

// Whether the shift accounts for this field's differing in two steps of the handlers. `values_of`
// gives their values in a field.
pub fn Inheritance.explains(
  self,
  fields: [Field],
  field: Int,
  values_of: fn(Int) -> Both<Value>,
) -> Bool {
  claim if result { fields[field].role is :value | :flags | :stack }

  if not fields[field].role.is_state { return false }

  // Moving any inherited value about may set flags.
  if fields[field].role is :flags { return not @inherited.is_empty() }

  now = values_of(field)
  @inherited.any(source => {
    is_copy(now, source.entered)
      or (fields[source.field].role is :stack
        and now == values_of(source.field)
        and has_kept_offset(fields, source, now))
  })
}

fn is_copy(now: Both<Value>, entered: Both<Value>) -> Bool {
  not differ(now.emulator, entered.emulator) and not differ(now.reference, entered.reference)
}

// Whether the two stack pointers, which are `now`, have moved by the same amount since the entry.
fn has_kept_offset(fields: [Field], stack: Inherited, now: Both<Value>) -> Bool {
  width = fields[stack.field].width else panic("a stack pointer is a number")
  Both { emulator: :number(a), reference: :number(b) } = stack.entered else return false
  Both { emulator: :number(x), reference: :number(y) } = now else return false
  distance(a, x, width) == distance(b, y, width)
}
