// Tells the steps that a map's lines pick out, by their having one of some values in a field.
import ./fields { Field, Step }
import ./packing { Packing }
import ./tapes { Tape }
import ./values { Value }

// A step has the signs if any one of these fields has one of its values.
pub type Signs { by_field: List<FieldSigns> = [] }

// `keys` are the values as a row has them, and `filter` quickly rules out most others.
type FieldSigns {
  field: Size,
  values: Set<Value> = Set(),
  keys: Set<u64> = Set(),
  filter: [Bool; 1024] = [false; 1024],
}

pub fn Signs.new() -> Signs { Signs {} }

pub fn Signs.is_empty(self) -> Bool { @by_field.is_empty() }

// Each field that they go by, with each of its values.
pub fn Signs.list(self) -> List<(Size, Value)> {
  @by_field.flat_map(signs => signs.values.map(value => (signs.field, copy value)))
}

pub fn Signs.add(edit self, fields: [Field], field: Size, take value: Value) {
  at = @by_field.find_where(signs => signs.field == field) else @by_field.size
  if at == @by_field.size { @by_field.push(FieldSigns { field }) }
  edit signs = @by_field[at]
  if Packing.new(fields).pack(field, value) is some(key) { signs.keys.add(key) }
  signs.filter[bucket_of(start_of(value))] = true
  signs.values.add(value)
}

pub inline fn Signs.are_on(self, step: Step) -> Bool {
  @by_field.any(signs => {
    value = step.values[signs.field]
    signs.filter[bucket_of(start_of(value))] and signs.values.has(value)
  })
}

// The last such step in `from..to`, which are all in one stretch. It doesn't unpack them.
pub inline fn Signs.last_in(self, tape: Tape, from: Int, to: Int) -> Int? {
  var found: Int? = none
  for signs in @by_field {
    signs.visit_backward(tape, found else from, to, index => {
      found = index
      false
    })
  }

  found
}

// Like `last_in`, but it passes all such steps to `visit`, in any order and perhaps twice.
pub fn Signs.each_in(self, tape: Tape, from: Int, to: Int, visit: fn(Int)) {
  for signs in @by_field {
    signs.visit_backward(tape, from, to, index => {
      visit(index)
      true
    })
  }
}

// Passes each such step to `visit`, from the last, for as long as that returns true.
fn FieldSigns.visit_backward(self, tape: Tape, from: Int, to: Int, visit: fn(Int) -> Bool) {
  if from >= to { return }
  fixed = tape.stretch_at(from).fixed_value(@field)
  if fixed is some(value) and not @values.has(value) { return }

  // Rows have neither a fixed value nor the cycle count.
  if fixed is not none or @field == tape.packing.cycles {
    for index in reverse from..to {
      if @values.has(tape.value(index, @field)) and not visit(index) { return }
    }

    return
  }

  (slot, row_size) = (tape.packing.slots[@field], tape.packing.row_size)
  rows = tape.rows_from(from)[slot.offset..]
  var offset = (to - from - 1) * row_size
  while offset >= 0 {
    key = rows.load_le64(offset) & slot.mask
    if @filter[bucket_of(key)] and @keys.has(key) and not visit(from + offset / row_size) { return }
    offset -= row_size
  }
}

// Up to its first 8 bytes. That's its key, if it has one.
inline fn start_of(value: Value) -> u64 {
  match value {
    :unknown => 0
    :number(number) => number
    :word(word) => word.bytes.load_le64_padded()
  }
}

// One of 1,024.
inline fn bucket_of(key: u64) -> Int { Int((key *% 0x9e37_79b9_7f4a_7c15) >> 54) }
