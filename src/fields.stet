// The fields that a map declares, and the steps that hold their values.
import ./values { Value, Width, differ_but_for }

// A log's fields have to match the other's, or else are timing. The `tracked` ones are in no log.
pub type Family = matched | timing | tracked

// A field that `is_state` holds something that steps write, such as a register.
pub table Role | family: Family | is_state: Bool | is_unique: Bool | may_be_text: Bool {
  address      | :matched       | false          | true            | false  // Where the step's instruction is.
  kind         | :matched       | false          | true            | true  // Its opcode or mnemonic.
  value        | :matched       | true           | false           | true
  flags        | :matched       | true           | false           | true  // A value that steps set as a side effect.
  stack        | :matched       | true           | true            | false  // The stack pointer.
  cycles       | :timing        | false          | true            | false
  timing       | :timing        | false          | false           | true
  timed_bits   | :tracked       | false          | false           | false  // Those of another field that are timed.
  timed_origin | :tracked       | false          | false           | false  // The line of the marked step that wrote it.
}

pub inline fn Role.must_match(self) -> Bool { @family is :matched }

// The positions of the two fields that follow what's timed in another. See timed.stet.
pub data TimedAt { bits: Size, origin: Size }

type SomeBits = u64 where it != u64.max_value()

// A field with no width holds a word.
pub data Field {
  name: Text,
  width: Width?,
  role: Role,
  omitted: SomeBits = 0,      // The bits that aren't compared. Steps still have them.
  timed_at: TimedAt? = none,  // Only if steps are marked for it.
} where width is not none or omitted == 0

// A difference in it can be a divergence. The claims go by this, and the code by the table.
pub spec fn Field.is_significant(self) -> Bool {
  @role is not :cycles | :timing | :timed_bits | :timed_origin
}

// A value that a log could give for this field.
pub spec fn Field.admits(self, value: Value) -> Bool {
  match value {
    :unknown => true
    :number(number) => @width is some(width) and (width == 64 or number >> width == 0)
    :word(_) => @width is none and @role is not :cycles
  }
}

// Whether two of its values differ in what's compared.
pub inline fn Field.tells_apart(self, a: Value, b: Value) -> Bool { differ_but_for(@omitted, a, b) }

// One line of a log. It has a value for each field, in the order that the map declares them, and
// then for any tracked ones.
pub data Step { line: Int, values: List<Value> }

// A number of steps that the user allows for something.
pub type Limit = Int where it >= 1

pub type Side = emulator | reference

pub data Both<T> { emulator: T, reference: T }

// A step of each log, which the comparison has lined up.
pub type Pair = Both<Frozen<Step>>

// How many pairs of steps differed in some way, and the first that did.
pub data Mismatches { steps: Int, first: Pair }

pub fn Side.other(self) -> Side {
  if self is :emulator { :reference } else { :emulator }
}

pub fn Both.same<T: Copy>(value: T) -> Both<T> { Both { emulator: value, reference: value } }

// `first` is for `side`, and `second` for the other.
pub fn Both.led_by<T>(side: Side, take first: T, take second: T) -> Both<T> {
  match side {
    :emulator => Both { emulator: first, reference: second }
    :reference => Both { emulator: second, reference: first }
  }
}

pub fn Both.of(self, side: Side) -> edit T {
  if side is :emulator { @emulator } else { @reference }
}

// Returns the positions of the fields whose values really differ.
pub fn differences(fields: [Field], a: Step, b: Step) -> List<Int> {
  require a.values.size == fields.size, b.values.size == fields.size
  claim every at in 0..fields.size {
    result.has(at)
      == (fields[at].is_significant() and fields[at].tells_apart(a.values[at], b.values[at]))
  }

  claim every at in result { 0 <= at < fields.size }

  var found = List<Int>()
  for at, field in fields {
    if field.role.must_match() and field.tells_apart(a.values[at], b.values[at]) { found.push(at) }
  }

  found
}

test "only known values that aren't timing can differ" {
  fields = [
    Field { name: "pc", width: 16, role: :address },
    Field { name: "a", width: 8, role: :value },
    Field { name: "y", width: 8, role: :value },
    Field { name: "scanline", width: 9, role: :timing },
  ]
  a = Step { line: 1, values: [:number(1), :number(2), :unknown, :number(4)] }
  b = Step { line: 2, values: [:number(1), :number(3), :number(0), :number(5)] }
  expect differences(fields, a, b) == [1]
}
