// What's timed in a step, and how values compare once that's left out.
//
// A step carries this in two derived fields for each field that can be timed. They have the bits
// that are timed, and the line of the marked step that last wrote it. See tracking.stet.
import ./fields { Field, Step }

// Anything but numeric flags is either timed in all of these or not at all.
pub const all_bits = u64.max_value()

pub fn bits_in(fields: [Field], step: Step, field: Int) -> u64 {
  at = fields[field].timed_at else return 0
  if step.values[at] is :number(bits) { bits } else { 0 }
}

// The line of the marked step that last wrote a value which is timed.
pub fn origin_in(fields: [Field], step: Step, field: Int) -> Int {
  at = fields[field].timed_at else panic("only a marked field is timed")
  :number(line) = step.values[at + 1] else panic("a derived field is a number")
  Int(line)
}
