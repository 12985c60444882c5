// What the vector code works out, one byte at a time.
part of stencils

spec fn byte_at(bytes: [u8], at: Int) -> u8 { bytes.get(at) else 0 }

spec fn rest_of(text: [u8], at: Int) -> [u8] { text[min(max(at, 0), text.size)..] }

spec fn Pass.class_at(self, k: Int) -> Class {
  require 0 <= k < window

  Class { low: @lows[k], count: @counts[k], letters: @letters[k] }
}

spec fn Pass.fits(self, line: [u8]) -> Bool {
  every k in 0..window { @class_at(k).has(byte_at(line, @offset + k)) }
}

spec fn Pass.product_for(self, text: [u8], start: Int, pick: Int) -> Int {
  if not 0 <= pick < window { return 0 }
  k = Int(@picks[pick] & 63)
  value_in_class(byte_at(text, start + k), @lows[k], @counts[k]) * @weights[pick]
}

spec fn Pass.products_for(self, text: [u8], start: Int, place: Int) -> Int {
  sum = @product_for(text, start, 2 * place) + @product_for(text, start, 2 * place + 1)
  min(max(sum, -32_768), 32_767)
}

// It's made positive, so that its remainder is the byte that it wraps to.
spec fn Pass.sum_for(self, text: [u8], start: Int, place: Int) -> Int {
  opaque

  claim result >= 0

  32_768 + @products_for(text, start, place) + (@bias.get(place) else 0)
}

spec fn total_for(passes: [Pass], line: [u8], place: Int) -> Int {
  claim result >= 0

  last = passes.last() else return 0
  total_for(passes[..passes.size - 1], line, place) + last.sum_for(line, last.offset, place)
}

spec fn row_byte(parts: [List<Pass>], line: [u8], target: Int) -> Int {
  passes = parts.get(target / part_size) else return 0
  total_for(passes, line, target % part_size) % 256
}

spec fn have_been_read(
  parts: [List<Pass>],
  text: [u8],
  line_size: Int,
  rows: [u8],
  row_size: Int,
  count: Int,
) -> Bool {
  parts.size > 0 and every at in 0..count {
    line = rest_of(text, at * line_size)
    (every pass in parts[0] { pass.fits(line) }) and every target in 0..row_size {
      byte_at(rows, at * row_size + target) == row_byte(parts, line, target)
    }
  }
}

spec fn is_slot_kept(rows: [u8], earlier: [u8], row_size: Int, slot: Slot, count: Int) -> Bool {
  every at in 0..count {
    every target in slot.offset..slot.offset + slot.size {
      byte_at(rows, at * row_size + target) == byte_at(earlier, at * row_size + target)
    }
  }
}

proof fn window_is_read(pass: Pass, line: [u8], text: [u8]) {
  require pass.offset + window <= line.size, text == line[pass.offset..pass.offset + window]
  claim every k in 0..32 {
    pass.sum_for(text, 0, k) == pass.sum_for(line, pass.offset, k)
  }

  claim every k in 0..window { text[k] == byte_at(line, pass.offset + k) }
}

proof fn earlier_rows_are_kept(
  parts: [List<Pass>],
  text: [u8],
  line_size: Int,
  rows: [u8],
  earlier: [u8],
  row_size: Size,
  count: Int,
) {
  require have_been_read(parts, text, line_size, earlier, row_size, count)
  require every at in 0..count * row_size { byte_at(rows, at) == byte_at(earlier, at) }
  claim have_been_read(parts, text, line_size, rows, row_size, count)

  prove every at in 0..count { (at + 1) * row_size <= count * row_size }
}

proof fn other_slots_are_kept(
  rows: [u8],
  earlier: [u8],
  row_size: Size,
  row: Int,
  slot: Slot,
  other: Slot,
  count: Int,
) {
  require slot.offset + slot.size <= row_size, other.offset + other.size <= row_size
  require slot.offset + slot.size <= other.offset or other.offset + other.size <= slot.offset
  require rows.size == earlier.size,
    every at in 0..rows.size {
      0 <= at - (row * row_size + slot.offset) < slot.size or rows[at] == earlier[at]
    }

  claim is_slot_kept(rows, earlier, row_size, other, count)

  prove every at in 0..count {
    at == row or (at + 1) * row_size <= row * row_size or (row + 1) * row_size <= at * row_size
  }
}
