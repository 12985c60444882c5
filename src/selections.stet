// Compares some of the fields of many rows at once.
part proofs/selections

import masks
import cpu/simd512
import ./packing { Packing, Slot }

const block = 64

// A block of bytes covers several short rows, or one part of a long one. `parts` has a bit for each
// selected byte of a block, for each such part.
pub type Selection {
  parts: List<u64>,
  pub readonly row_size: Size,
  block_rows: Size,
  row_starts: u64,  // A bit for each row that begins in a block.
}
  claim is_blocked(@row_size, @block_rows) and @parts.size == (@row_size + block - 1) / block
  claim are_row_starts(@row_starts, @row_size, @block_rows)
  claim repeats_for_each_row(@parts, @row_size, @block_rows)

// Whether it selects the byte at this offset in each row.
pub spec fn Selection.picks(self, offset: Int) -> Bool { has_byte(@parts, offset) }

pub spec fn Selection.covers(self, slot: Slot) -> Bool {
  every offset in slot.offset..slot.offset + slot.size { @picks(offset) }
}

// Whether two rows have the same bytes wherever it selects one.
pub spec fn Selection.is_same_row(self, a: [u8], b: [u8], row: Int) -> Bool {
  every offset in 0..@row_size {
    if @picks(offset) { is_same_byte(a, b, row * @row_size + offset) }
  }
}

pub spec fn is_same_byte(a: [u8], b: [u8], at: Int) -> Bool { a.get(at) == b.get(at) }

pub fn Selection.of(packing: Packing, is_selected: fn(Int) -> Bool) -> Selection {
  claim result.row_size == packing.row_size
  claim every field, slot in packing.slots {
    every offset in slot.offset..slot.offset + slot.size {
      result.picks(offset) == is_selected(field)
    }
  }

  row_size = packing.row_size
  block_rows = max(block / row_size, 1)
  prove is_blocked(row_size, block_rows)
  var row_starts: u64 = 0
  for row in 0..block_rows {
    invariant are_row_starts(row_starts, row_size, row)

    proof adds_a_row_start(row_starts, row_size, row)
    row_starts |= u64(1) << (row * row_size)
  }

  parts = List.filled(row_size.ceil_div(block), u64(0))
  var selection = Selection { parts, row_size, block_rows, row_starts }
  for field, slot in packing.slots {
    invariant selection.row_size == row_size
    invariant every at, each in packing.slots {
      every offset in each.offset..each.offset + each.size {
        selection.picks(offset) == (at < field and is_selected(at))
      }
    }

    if is_selected(field) { selection.set(slot, true) }
  }

  selection
}

pub fn Selection.has(self, slot: Slot) -> Bool {
  claim result == (slot.size > 0 and @picks(slot.offset))

  slot.size > 0 and (@parts[slot.offset / block] >> (slot.offset % block)) & 1 != 0
}

pub fn Selection.set(edit self, slot: Slot, is_selected: Bool) {
  require slot.offset + slot.size <= @row_size
  claim @row_size == old @row_size
  claim every offset in 0..@row_size {
    is_in_slot = slot.offset <= offset < slot.offset + slot.size
    @picks(offset) == if is_in_slot { is_selected } else { (old self).picks(offset) }
  }

  for at in slot.offset..slot.offset + slot.size {
    invariant @parts.size == old @parts.size
      and repeats_for_each_row(@parts, @row_size, @block_rows)
    invariant every offset in 0..@row_size {
      has_byte(@parts, offset)
        == if slot.offset <= offset < at { is_selected } else { has_byte(old @parts, offset) }
    }

    proof sets_in_each_row(@parts, @row_starts, @row_size, @block_rows, at, is_selected)
    bits = @row_starts << (at % block)
    edit part = @parts[at / block]
    part = if is_selected { part | bits } else { part & ~bits }
  }
}

// The first of `count` rows that differs, or else `count`. A block has to follow the last of them.
pub fn Selection.first_difference(self, a: [u8], b: [u8], count: Size) -> Size {
  claim result <= count
  claim every row in 0..result { @is_same_row(a, b, row) }
  claim result == count or not @is_same_row(a, b, result)

  if count == 0 { return 0 }
  var end = count * @row_size
  spec var rows: Int = count
  for part, selected in @parts {
    invariant 0 <= rows <= count and end == rows * @row_size

    // Those rows are the same in the parts so far.
    invariant every row in 0..rows { is_same_before(self, a, b, row, part * block) }

    // The next one, if any, is known to differ.
    invariant rows == count or not @is_same_row(a, b, rows)

    offset = part * block
    proof part_fits_a_step(self, part)
    end = first_byte(a[offset..], b[offset..], end, selected, @block_rows * @row_size)
    proof part_is_searched(self, a, b, part, rows, end)
    spec rows = end / @row_size
    if end < count * @row_size { end -= end % @row_size }
  }

  end / @row_size
}

// Like `first_difference`, from the other end.
pub fn Selection.last_difference(self, a: [u8], b: [u8], count: Size) -> Size? {
  if count == 0 { return none }
  var last: Size? = none
  for part, selected in @parts {
    (first, size) = (last else 0, count - (last else 0))
    offset = first * @row_size + part * block
    byte = last_byte(a[offset..], b[offset..], size * @row_size, selected, @block_rows * @row_size)
    if byte is some(at) { last = first + at / @row_size }
  }

  last
}

// Looks at a block every `step` bytes. Returns `size` if no byte before that differs.
simd fn first_byte(a: [u8], b: [u8], size: Size, selected: u64, step: Size) -> Size {
  proved require fits_a_step(selected, step)
  claim is_first_byte(a, b, size, selected, step, result)

  simd512.enable()
  var at: Size = 0
  while at + 4 * step <= size and differing_in_four(a[at..], b[at..], step) & selected == 0 {
    // No selected byte differs in the blocks so far.
    invariant at % step == 0 and is_same_up_to(a, b, selected, step, at)

    // None of the four blocks has a selected byte that differs.
    proof {
      block_is_searched(a, b, selected, step, at, step)
      block_is_searched(a, b, selected, step, at + step, step)
      block_is_searched(a, b, selected, step, at + 2 * step, step)
      block_is_searched(a, b, selected, step, at + 3 * step, step)
    }

    at += 4 * step
  }

  while at < size {
    found = differing(a[at..][..block], b[at..][..block]) & selected

    proof block_is_searched(
      a,
      b,
      selected,
      step,
      at,
      if found == 0 { step } else { masks.first_set_bit(found) },
    )
    if found != 0 { return min(at + masks.first_set_bit(found), size) }
    at += step
  }

  size
}

simd fn last_byte(a: [u8], b: [u8], size: Size, selected: u64, step: Size) -> Size? {
  simd512.enable()
  var end = size
  while end >= 4 * step {
    at = end - 4 * step
    if differing_in_four(a[at..], b[at..], step) & selected != 0 { break }
    end = at
  }

  while end > 0 {
    at = max(end - step, 0)
    var found = differing(a[at..][..block], b[at..][..block]) & selected
    if end - at < block { found &= (u64(1) << (end - at)) - 1 }
    if found != 0 { return at + found.bit_width() - 1 }
    end = at
  }

  none
}

inline fn differing(a: [u8], b: [u8]) -> u64 {
  require a.size == block, b.size == block
  claim every k in 0..block { has_bit(result, k) == (a[k] != b[k]) }

  masks.bitmask_x64(k => a[k] != b[k])
}

inline fn differing_in_four(a: [u8], b: [u8], step: Size) -> u64 {
  require 3 * step + block <= a.size, 3 * step + block <= b.size
  claim every k in 0..block { has_bit(result, k) == differs_in_four(a, b, step, k) }

  var changed = [u8(0); block]
  for k in 0..block {
    invariant every done in 0..k { (changed[done] != 0) == differs_in_four(a, b, step, done) }

    changed[k] = (a[k] ^ b[k])
      | (a[step + k] ^ b[step + k])
      | (a[2 * step + k] ^ b[2 * step + k])
      | (a[3 * step + k] ^ b[3 * step + k])
    prove (changed[k] != 0)
      == (a[k] != b[k]
        or a[step + k] != b[step + k]
        or a[2 * step + k] != b[2 * step + k]
        or a[3 * step + k] != b[3 * step + k]) by bits
  }

  masks.bitmask_x64(k => changed[k] != 0)
}
