// Compares some of the fields of many rows at once.
import masks
import cpu/simd512
import ./packing { Packing, Slot }

const block = 64

// `bytes` is nonzero where a selected field is, in a row and in the block that follows it.
pub type Selection { bytes: List<u8>, row_size: Size }

pub fn Selection.of(packing: Packing, is_selected: fn(Int) -> Bool) -> Selection {
  var selection = Selection {
    bytes: List.filled(packing.row_size + block, 0),
    row_size: packing.row_size,
  }

  for field, slot in packing.slots {
    if is_selected(field) { selection.set(slot, true) }
  }

  selection
}

pub fn Selection.has(self, slot: Slot) -> Bool { slot.size > 0 and @bytes[slot.offset] != 0 }

pub fn Selection.set(edit self, slot: Slot, is_selected: Bool) {
  var start = slot.offset
  while start < @bytes.size {
    for at in start..min(start + slot.size, @bytes.size) {
      @bytes[at] = if is_selected { 0xff } else { 0 }
    }

    start += @row_size
  }
}

// The first of `count` rows that differs, or else `count`. A block has to follow the last of them.
pub simd fn Selection.first_difference(self, a: [u8], b: [u8], count: Size) -> Size {
  simd512.enable()
  size = count * @row_size
  turn = block % @row_size
  var at: Size = 0, phase: Size = 0
  while at < size {
    found = differing_bytes(a[at..][..block], b[at..][..block], @bytes[phase..][..block])
    if found != 0 {
      return min((at + masks.first_set_bit(found)) / @row_size, count)
    }

    at += block
    phase += turn
    if phase >= @row_size { phase -= @row_size }
  }

  count
}

// Like `first_difference`, from the other end.
pub simd fn Selection.last_difference(self, a: [u8], b: [u8], count: Size) -> Size? {
  simd512.enable()
  size = count * @row_size
  turn = block % @row_size
  var at = size - size % block, phase = at % @row_size, in_range = (u64(1) << (size % block)) - 1
  while at >= 0 {
    found = differing_bytes(a[at..][..block], b[at..][..block], @bytes[phase..][..block]) & in_range
    if found != 0 { return (at + found.bit_width() - 1) / @row_size }
    in_range = u64.max_value()
    at -= block
    phase -= turn
    if phase < 0 { phase += @row_size }
  }

  none
}

inline fn differing_bytes(a: [u8], b: [u8], selected: [u8]) -> u64 {
  require a.size == block, b.size == block, selected.size == block

  masks.bitmask_x64(k => ((a[k] ^ b[k]) & selected[k]) != 0)
}
