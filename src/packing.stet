// Packs a step's values into a short row of bytes, so that many steps can be compared at once.
part proofs/packing

import ./fields { Field, Step }
import ./values { Value }

pub type SlotSize = Int where 0 <= it <= 8

// Where a row has one field's value. A number is little-endian, and a word is padded with zeros.
pub data Slot { offset: Size, size: SlotSize, mask: u64 }

// The cycle count's slot is empty, since it differs in every step and is kept beside the row.
pub type Packing {
  pub readonly fields: List<Field>,
  pub readonly slots: List<Slot>,
  pub readonly cycles: Size?,
  pub readonly row_size: Size,
  pub readonly word_size: SlotSize,
}
  claim @slots.size == @fields.size
  claim are_laid_out(@slots, @row_size)
  claim every at in 0..@fields.size { @slots[at].suits(@fields[at]) }
  claim @cycles == @fields.find_where(field => field.role is :cycles)

// The slots are inside a row and don't overlap, and each mask covers just its slot's bytes.
pub spec fn are_laid_out(slots: [Slot], row_size: Int) -> Bool {
  (every slot in slots {
    slot.offset + slot.size <= row_size and slot.is_masked_exactly()
  })
    and every later in 0..slots.size {
      every at in 0..later { slots[at].offset + slots[at].size <= slots[later].offset }
    }
}

pub spec fn Slot.is_masked_exactly(self) -> Bool {
  @mask == if @size == 0 { 0 } else { u64.max_value() >> (64 - 8 * @size) }
}

// A slot has room for every bit of its field.
pub spec fn Slot.suits(self, field: Field) -> Bool {
  if field.role is :cycles { @size == 0 } else { 8 * @size >= (field.width else 0) }
}

pub fn Packing.new(fields: [Field], word_size: SlotSize = 8) -> Packing {
  claim result.fields == fields

  var slots = List<Slot>(), row_size = 0
  for field in fields {
    size = if field.role is :cycles { 0 } else { field.width?.ceil_div(8) else word_size }
    mask = if size == 0 { 0 } else { u64.max_value() >> (64 - 8 * size) }
    slots.push(Slot { offset: row_size, size, mask })
    row_size += size
  }

  cycles = fields.find_where(field => field.role is :cycles)
  Packing { fields, slots, cycles, row_size, word_size }
}

// Many machines' mnemonics all have one size, and then rows needn't have room for more. A longer
// word is still compared, only more slowly.
pub fn word_size_for(sampled_sizes: Set<Int>) -> SlotSize {
  if sampled_sizes.keys() is [size] { SlotSize.of(size) else 8 } else { 8 }
}

expect word_size_for(Set.of([3])) == 3
expect word_size_for(each(Set.of([2, 4]), Set.of([9]), Set<Int>())) == 8

// The little-endian number in `size` bytes from `at`.
pub spec fn number_in(bytes: [u8], at: Int, size: Int) -> u64 {
  opaque

  byte_in(bytes, at, size, 0)
    | (byte_in(bytes, at, size, 1) <<% 8)
    | (byte_in(bytes, at, size, 2) <<% 16)
    | (byte_in(bytes, at, size, 3) <<% 24)
    | (byte_in(bytes, at, size, 4) <<% 32)
    | (byte_in(bytes, at, size, 5) <<% 40)
    | (byte_in(bytes, at, size, 6) <<% 48)
    | (byte_in(bytes, at, size, 7) <<% 56)
}

spec fn byte_in(bytes: [u8], at: Int, size: Int, place: Int) -> u64 {
  if place < size { u64(bytes.get(at + place) else 0) } else { 0 }
}

// The value that a slot's number stands for.
pub spec fn meaning(field: Field, packed: u64) -> Value {
  opaque

  claim result is not :unknown

  if field.width is not none { return :number(packed) }
  bytes = packed.le_bytes()
  :word(bytes[..(packed.bit_width() + 7) / 8].utf8() else "")
}

// A map has at most one cycle count, and a log gives only values that their fields admit.
pub spec fn Packing.can_hold(self, step: Step) -> Bool {
  step.values.size == @fields.size and every at, field in @fields {
    field.admits(step.values[at]) and (field.role is not :cycles or at == @cycles)
  }
}

// Returns none for a value that a row can't hold: an unknown one, or a word that doesn't fit.
pub fn Packing.pack(self, field: Int, value: Value) -> u64? {
  require 0 <= field < @fields.size
  claim if value is :number(number) { result == number }

  // Nothing is lost in packing a value.
  claim if result is some(packed) and @fields[field].admits(value) {
    meaning(@fields[field], packed) == value
      and (@fields[field].role is :cycles or packed & @slots[field].mask == packed)
  }

  proof if value is :word(word) and word.size <= @slots[field].size and not word.has(0) {
    word_reads_back(@fields[field], @slots[field], word, word.bytes.load_le64_padded())
  }

  match value {
    :unknown => none
    :number(number) => number
    :word(word) => if word.size <= @slots[field].size and not word.has(0) {
      word.bytes.load_le64_padded()
    } else {
      none
    }
  }
}

pub inline fn Packing.unpack(self, field: Int, packed: u64) -> Value {
  require 0 <= field < @fields.size
  claim result == meaning(@fields[field], packed)

  if @fields[field].width is not none { return :number(packed) }
  bytes = packed.le_bytes()
  :word(bytes[..packed.bit_width().ceil_div(8)].utf8() else panic("only a word is packed as one"))
}
