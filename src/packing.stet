// Packs a step's values into a short row of bytes, so that many steps can be compared at once.
import ./fields { Field }
import ./values { Value }

pub type SlotSize = Int where 0 <= it <= 8

// Where a row has one field's value. A number is little-endian, and a word is padded with zeros.
pub data Slot { offset: Size, size: SlotSize, mask: u64 }

// The cycle count's slot is empty, since it differs in every step and is kept beside the row.
pub type Packing {
  pub readonly fields: List<Field>,
  pub readonly slots: List<Slot>,
  pub readonly cycles: Size?,
  pub readonly row_size: Size,
}

pub fn Packing.new(fields: [Field], word_size: SlotSize = 8) -> Packing {
  var slots = List<Slot>(), row_size = 0
  for field in fields {
    size = if field.role is :cycles { 0 } else { field.width?.ceil_div(8) else word_size }
    mask = if size == 0 { 0 } else { u64.max_value() >> (64 - 8 * size) }
    slots.push(Slot { offset: row_size, size, mask })
    row_size += size
  }

  Packing { fields, slots, cycles: fields.find_where(field => field.role is :cycles), row_size }
}

// Many machines' mnemonics all have one size, and then rows needn't have room for more. A longer
// word is still compared, only more slowly.
pub fn word_size_for(sampled_sizes: Set<Int>) -> SlotSize {
  if sampled_sizes.keys() is [size] { SlotSize.of(size) else 8 } else { 8 }
}

expect word_size_for(Set.of([3])) == 3
expect word_size_for(each(Set.of([2, 4]), Set.of([9]), Set<Int>())) == 8

// Returns none for a value that a row can't hold: an unknown one, or a word that doesn't fit.
pub fn Packing.pack(self, field: Int, value: Value) -> u64? {
  match value {
    :unknown => none
    :number(number) => number
    :word(word) => if word.size <= @slots[field].size and not word.has(0) {
      word.bytes.load_le64_padded()
    } else {
      none
    }
  }
}

pub inline fn Packing.unpack(self, field: Int, packed: u64) -> Value {
  if @fields[field].width is not none { return :number(packed) }
  bytes = packed.le_bytes()
  :word(bytes[..packed.bit_width().ceil_div(8)].utf8() else panic("only a word is packed as one"))
}
