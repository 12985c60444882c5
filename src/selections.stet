// Compares some of the fields of many rows at once.
import masks
import cpu/simd512
import ./packing { Packing, Slot }

const block = 64

// A block of bytes covers several short rows, or one part of a long one. `parts` has a bit for each
// selected byte of a block, for each such part.
pub type Selection {
  parts: List<u64>,
  row_size: Size,
  block_rows: Size,
  row_starts: u64,  // A bit for each row that begins in a block.
}

pub fn Selection.of(packing: Packing, is_selected: fn(Int) -> Bool) -> Selection {
  row_size = packing.row_size
  block_rows = max(block / row_size, 1)
  var row_starts: u64 = 0
  for row in 0..block_rows { row_starts |= u64(1) << (row * row_size) }

  parts = List.filled(row_size.ceil_div(block), u64(0))
  var selection = Selection { parts, row_size, block_rows, row_starts }
  for field, slot in packing.slots {
    if is_selected(field) { selection.set(slot, true) }
  }

  selection
}

pub fn Selection.has(self, slot: Slot) -> Bool {
  slot.size > 0 and (@parts[slot.offset / block] >> (slot.offset % block)) & 1 != 0
}

pub fn Selection.set(edit self, slot: Slot, is_selected: Bool) {
  for at in slot.offset..slot.offset + slot.size {
    bits = @row_starts << (at % block)
    edit part = @parts[at / block]
    part = if is_selected { part | bits } else { part & ~bits }
  }
}

// The first of `count` rows that differs, or else `count`. A block has to follow the last of them.
pub fn Selection.first_difference(self, a: [u8], b: [u8], count: Size) -> Size {
  if count == 0 { return 0 }
  var end = count * @row_size
  for part, selected in @parts {
    offset = part * block
    end = first_byte(a[offset..], b[offset..], end, selected, @block_rows * @row_size)
    if end < count * @row_size { end -= end % @row_size }
  }

  end / @row_size
}

// Like `first_difference`, from the other end.
pub fn Selection.last_difference(self, a: [u8], b: [u8], count: Size) -> Size? {
  if count == 0 { return none }
  var last: Size? = none
  for part, selected in @parts {
    (first, size) = (last else 0, count - (last else 0))
    offset = first * @row_size + part * block
    byte = last_byte(a[offset..], b[offset..], size * @row_size, selected, @block_rows * @row_size)
    if byte is some(at) { last = first + at / @row_size }
  }

  last
}

// Looks at a block every `step` bytes. Returns `size` if no byte before that differs.
simd fn first_byte(a: [u8], b: [u8], size: Size, selected: u64, step: Size) -> Size {
  simd512.enable()
  var at: Size = 0
  while at + 4 * step <= size and differing_in_four(a[at..], b[at..], step) & selected == 0 {
    at += 4 * step
  }

  while at < size {
    found = differing(a[at..][..block], b[at..][..block]) & selected
    if found != 0 { return min(at + masks.first_set_bit(found), size) }
    at += step
  }

  size
}

simd fn last_byte(a: [u8], b: [u8], size: Size, selected: u64, step: Size) -> Size? {
  simd512.enable()
  var end = size
  while end >= 4 * step {
    at = end - 4 * step
    if differing_in_four(a[at..], b[at..], step) & selected != 0 { break }
    end = at
  }

  while end > 0 {
    at = max(end - step, 0)
    var found = differing(a[at..][..block], b[at..][..block]) & selected
    if end - at < block { found &= (u64(1) << (end - at)) - 1 }
    if found != 0 { return at + found.bit_width() - 1 }
    end = at
  }

  none
}

inline fn differing(a: [u8], b: [u8]) -> u64 {
  require a.size == block, b.size == block

  masks.bitmask_x64(k => a[k] != b[k])
}

inline fn differing_in_four(a: [u8], b: [u8], step: Size) -> u64 {
  require 3 * step + block <= a.size, 3 * step + block <= b.size

  var changed = [u8(0); block]
  for k in 0..block {
    changed[k] = (a[k] ^ b[k])
      | (a[step + k] ^ b[step + k])
      | (a[2 * step + k] ^ b[2 * step + k])
      | (a[3 * step + k] ^ b[3 * step + k])
  }

  masks.bitmask_x64(k => changed[k] != 0)
}
