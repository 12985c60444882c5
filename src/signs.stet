// Tells the steps that have one of some values in a field.
import ./fields { Field, Step }
import ./packing { Packing }
import ./tapes { Tape }
import ./values { Value }

// `keys` are the values as a row has them, and `filter` quickly rules out most other keys.
pub type Signs {
  pub readonly field: Size,
  values: Set<Value> = Set(),
  keys: Set<u64> = Set(),
  filter: [Bool; 1024] = [false; 1024],
}

pub fn Signs.new(field: Size) -> Signs { Signs { field } }

pub fn Signs.add(edit self, fields: [Field], take value: Value) {
  if Packing.new(fields).pack(@field, value) is some(key) {
    @keys.add(key)
    @filter[bucket_of(key)] = true
  }

  @values.add(value)
}

pub fn Signs.are_on(self, step: Step) -> Bool { @values.has(step.values[@field]) }

// The last such step in `from..to`, which are all in one stretch. It doesn't unpack them.
pub fn Signs.last_in(self, tape: Tape, from: Int, to: Int) -> Int? {
  var found: Int? = none
  @visit_backward(tape, from, to, index => {
    found = index
    false
  })

  found
}

// Passes each such step to `visit`, from the last, for as long as that returns true.
pub fn Signs.visit_backward(self, tape: Tape, from: Int, to: Int, visit: fn(Int) -> Bool) {
  if from >= to { return }
  fixed = tape.stretch_at(from).fixed_value(@field)
  if fixed is some(value) and not @values.has(value) { return }

  // Rows have neither a fixed value nor the cycle count.
  if fixed is not none or @field == tape.packing.cycles {
    for index in reverse from..to {
      if @values.has(tape.value(index, @field)) and not visit(index) { return }
    }

    return
  }

  slot = tape.packing.slots[@field]
  for index in reverse from..to {
    key = tape.packed(index, slot)
    if @filter[bucket_of(key)] and @keys.has(key) and not visit(index) { return }
  }
}

// One of 1,024.
pub fn bucket_of(packed: u64) -> Int { Int((packed *% 0x9e37_79b9_7f4a_7c15) >> 54) }
