// Why a step stays the same as its row is moved about, and its stretch is joined to others.
part of tapes

// What a step has from its stretch.
spec data Header { line: Int, fixed: List<Fixed>, epoch: u64 }

spec fn Header.moved(self, lines: Int) -> Header { Header { ..self, line: @line + lines } }

// A step is in the last stretch that doesn't start after it.
spec fn header_in(stretches: [Stretch], index: Int) -> Header {
  last = stretches.last() else return Header { line: 0, fixed: [], epoch: 0 }
  if last.start > index { return header_in(stretches[..stretches.size - 1], index) }
  Header { line: last.line + index - last.start, fixed: last.fixed, epoch: last.epoch }
}

spec fn Tape.header_at(self, index: Int) -> Header { header_in(@stretches, index) }

spec fn Tape.row_at(self, index: Int) -> Int { (index - @origin) * @packing.row_size }

spec fn Tape.tick_at(self, index: Int) -> u16 { @ticks.get(index - @origin) else 0 }

spec fn are_sorted(stretches: [Stretch]) -> Bool {
  every later in 0..stretches.size {
    every at in 0..later { stretches[at].start <= stretches[later].start }
  }
}

spec fn are_in_order(stretches: [Stretch], end: Int) -> Bool {
  are_sorted(stretches) and every stretch in stretches { 0 <= stretch.start <= end }
}

// Nothing has changed for the steps before `start`.
spec fn goes_on_from(stretches: [Stretch], earlier: [Stretch], start: Int) -> Bool {
  stretches.size > 0
    and stretches[0].start == (earlier.first()?.start else start)
    and every index in 0..start { header_in(stretches, index) == header_in(earlier, index) }
}

spec fn is_position_of(stretches: [Stretch], index: Int, position: Int) -> Bool {
  0 <= position < stretches.size
    and stretches[position].start <= index
    and every later in position + 1..stretches.size { stretches[later].start > index }
}

// One value of a step that's being pushed is in its place.
spec fn is_stored(
  packing: Packing,
  field: Int,
  value: Value,
  rows: [u8],
  row: Int,
  fixed: [Fixed],
  cycles: u64,
) -> Bool {
  if not 0 <= field < packing.fields.size { return false }
  if fixed_in(fixed, field) is some(kept) { return kept == value }
  if field == packing.cycles { return value == :number(cycles) }
  slot = packing.slots[field]
  value == meaning(packing.fields[field], number_in(rows, row + slot.offset, slot.size))
}

proof fn later_stretches_are_ignored(stretches: [Stretch], count: Int, index: Int) {
  require 0 <= count <= stretches.size
  require every later in count..stretches.size { stretches[later].start > index }
  claim header_in(stretches[..count], index) == header_in(stretches, index)

  if count < stretches.size {
    later_stretches_are_ignored(stretches[..stretches.size - 1], count, index)
  }
}

proof fn earlier_stretches_are_ignored(stretches: [Stretch], count: Int, index: Int) {
  require 0 <= count < stretches.size, stretches[count].start <= index
  claim header_in(stretches[count..], index) == header_in(stretches, index)

  if count < stretches.size - 1 {
    earlier_stretches_are_ignored(stretches[..stretches.size - 1], count, index)
  }
}

proof fn header_is_at_position(stretches: [Stretch], index: Int, position: Int) {
  require is_position_of(stretches, index, position)
  claim header_in(stretches, index) == Header {
    line: stretches[position].line + index - stretches[position].start,
    fixed: stretches[position].fixed,
    epoch: stretches[position].epoch,
  }
}

proof fn copied_steps_are_same(
  tape: Tape,
  other: Tape,
  from: Int,
  to: Int,
  shift: Int,
  lines_before: Int,
) {
  require tape.packing == other.packing
  require every at in 0..(to - from) * tape.packing.row_size {
    (tape.rows.get(tape.row_at(from) + at) else 0)
      == (other.rows.get(other.row_at(from + shift) + at) else 0)
  }

  require every index in from..to {
    tape.tick_at(index) == other.tick_at(index + shift)
      and tape.header_at(index) == other.header_at(index + shift).moved(lines_before)
  }

  claim tape.has_steps_of(other, from, to, shift, lines_before)

  prove every index in from..to {
    every slot in tape.packing.slots {
      tape.packed_at(index, slot) == other.packed_at(index + shift, slot)
    }
  } by {
    (at, other_at) = (tape.row_at(index) + slot.offset, other.row_at(index + shift) + slot.offset)
    packing.same_bytes_same_number(tape.rows, at, other.rows, other_at, slot.size)
  }
}

proof fn earlier_steps_are_kept(tape: Tape, earlier: Tape) {
  require tape.packing == earlier.packing, tape.origin == earlier.origin
  require tape.start == earlier.start, tape.end >= earlier.end
  require tape.rows.size == earlier.rows.size, tape.ticks.size == earlier.ticks.size
  require every at in 0..earlier.row_at(earlier.end) { tape.rows.get(at) == earlier.rows.get(at) }
  require every at in 0..earlier.end - earlier.origin {
    tape.ticks.get(at) == earlier.ticks.get(at)
  }

  require goes_on_from(tape.stretches, earlier.stretches, earlier.end)
  claim tape.extends(earlier)

  copied_steps_are_same(tape, earlier, earlier.start, earlier.end, 0, 0)
}

proof fn same_rows_have_same_slots(
  tape: Tape,
  start: Int,
  other: Tape,
  other_start: Int,
  selection: Selection,
  at: Int,
  slot: Slot,
) {
  require other.packing == tape.packing, selection.row_size == tape.packing.row_size
  require 0 <= tape.row_at(start) <= tape.rows.size,
    0 <= other.row_at(other_start) <= other.rows.size
  require 0 <= at, slot.offset + slot.size <= selection.row_size
  require selection.is_same_row(
    tape.rows[tape.row_at(start)..],
    other.rows[other.row_at(other_start)..],
    at,
  )
  claim if selection.covers(slot) {
    tape.packed_at(start + at, slot) == other.packed_at(other_start + at, slot)
  }

  if not selection.covers(slot) { return }
  (first, other_first) =
    (tape.row_at(start + at) + slot.offset, other.row_at(other_start + at) + slot.offset)
  prove every k in 0..slot.size { tape.rows.get(first + k) == other.rows.get(other_first + k) } by {
    prove selection.picks(slot.offset + k)
  }
}
