// Why searching a block at a time finds the same row as searching a row at a time.
part of selections

spec fn is_blocked(row_size: Int, block_rows: Int) -> Bool {
  row_size >= 1
    and block_rows >= 1
    and if row_size <= block { block_rows * row_size <= block } else { block_rows == 1 }
}

spec fn are_row_starts(row_starts: u64, row_size: Int, rows: Int) -> Bool {
  row_size >= 1 and every k in 0..block {
    has_bit(row_starts, k) == (k < rows * row_size and k % row_size == 0)
  }
}

spec fn has_byte(parts: [u64], offset: Int) -> Bool {
  0 <= offset < parts.size * block and has_bit(parts[offset / block], offset % block)
}

// Every row in a block has the bits of the first, and there are no others.
spec fn repeats_for_each_row(parts: [u64], row_size: Int, block_rows: Int) -> Bool {
  row_size >= 1 and every at in 0..parts.size * block {
    has_byte(parts, at) == (at < block_rows * row_size and has_byte(parts, at % row_size))
  }
}

spec fn fits_a_step(selected: u64, step: Int) -> Bool {
  step >= 1 and every k in step..block { not has_bit(selected, k) }
}

spec fn is_same_up_to(a: [u8], b: [u8], selected: u64, step: Int, end: Int) -> Bool {
  step >= 1 and every at in 0..end {
    if has_bit(selected, at % step) { is_same_byte(a, b, at) }
  }
}

spec fn is_first_byte(a: [u8], b: [u8], size: Int, selected: u64, step: Int, found: Int) -> Bool {
  0 <= found <= size
    and is_same_up_to(a, b, selected, step, found)
    and (found == size or (has_bit(selected, found % step) and not is_same_byte(a, b, found)))
}

spec fn is_same_before(selection: Selection, a: [u8], b: [u8], row: Int, end: Int) -> Bool {
  every offset in 0..min(end, selection.row_size) {
    if selection.picks(offset) { is_same_byte(a, b, row * selection.row_size + offset) }
  }
}

spec fn differs_in_four(a: [u8], b: [u8], step: Int, k: Int) -> Bool {
  not (is_same_byte(a, b, k)
    and is_same_byte(a, b, step + k)
    and is_same_byte(a, b, 2 * step + k)
    and is_same_byte(a, b, 3 * step + k))
}

proof fn is_at(size: Int, row: Int, offset: Int) {
  require 0 <= row, 0 <= offset < size
  claim (row * size + offset) / size == row and (row * size + offset) % size == offset
}

proof fn adds_a_row_start(row_starts: u64, row_size: Int, row: Int) {
  require are_row_starts(row_starts, row_size, row), 0 <= row
  claim if row * row_size < block {
    are_row_starts(row_starts | u64(1) << (row * row_size), row_size, row + 1)
  }
}

proof fn sets_in_each_row(
  parts: [u64],
  row_starts: u64,
  row_size: Int,
  block_rows: Int,
  at: Int,
  is_selected: Bool,
) {
  require is_blocked(row_size, block_rows), are_row_starts(row_starts, row_size, block_rows)
  require 0 <= at < row_size
  claim every k in 0..block {
    position = at / block * block + k
    if position < block_rows * row_size {
      has_bit(row_starts <<% (at % block), k) == (position % row_size == at)
    } else {
      not has_bit(row_starts <<% (at % block), k)
    }
  }
}

proof fn part_fits_a_step(selection: Selection, part: Int) {
  require 0 <= part < selection.parts.size
  claim fits_a_step(selection.parts[part], selection.block_rows * selection.row_size)
}

proof fn block_is_searched(a: [u8], b: [u8], selected: u64, step: Int, at: Int, size: Int) {
  require 0 <= size <= step, is_same_up_to(a, b, selected, step, at), 0 <= at, at % step == 0
  require every k in 0..size {
    if has_bit(selected, k) { is_same_byte(a, b, at + k) }
  }

  claim is_same_up_to(a, b, selected, step, at + size)
  claim (at + size) % step == if size == step { 0 } else { size }
}

proof fn part_is_searched(
  selection: Selection,
  a: [u8],
  b: [u8],
  part: Int,
  rows: Int,
  found: Int,
) {
  require 0 <= part < selection.parts.size, part * block <= a.size, part * block <= b.size
  require is_first_byte(
    a[part * block..],
    b[part * block..],
    rows * selection.row_size,
    selection.parts[part],
    selection.block_rows * selection.row_size,
    found,
  )
  require every row in 0..rows { is_same_before(selection, a, b, row, part * block) }
  claim 0 <= found / selection.row_size <= rows
  claim every row in 0..found / selection.row_size {
    is_same_before(selection, a, b, row, (part + 1) * block)
  }

  claim found == rows * selection.row_size
    or not selection.is_same_row(a, b, found / selection.row_size)

  size = selection.row_size
  (start, selected, step) = (part * block, selection.parts[part], selection.block_rows * size)
  prove every row in 0..found / size { is_same_before(selection, a, b, row, start + block) } by {
    prove every offset in start..min(start + block, size) {
      if selection.picks(offset) { is_same_byte(a, b, row * size + offset) }
    } by {
      is_at(size, row, offset - start)
      bit_is_for_offset(selection, part, row * size + offset - start)
    }
  }

  if found != rows * size { bit_is_for_offset(selection, part, found) }
}

// The bit that a search of one part uses for a byte is the one for that byte's place in its row.
proof fn bit_is_for_offset(selection: Selection, part: Int, at: Int) {
  require 0 <= part < selection.parts.size, 0 <= at

  spec size = selection.row_size
  spec offset = part * block + at % size
  claim has_bit(selection.parts[part], at % (selection.block_rows * size))
    == (at % size < block and offset < size and selection.picks(offset))

  step = selection.block_rows * size
  k = at % step
  prove k % size == at % size
}
