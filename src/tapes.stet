// A sequence of steps, kept as packed rows. A step has the same index for as long as it's kept.
part proofs/tapes

import ./fields { Step }
import ./packing { Packing, Slot, meaning, number_in }
import ./selections { Selection }
import ./values { Value }

// How far past the last row or tick a vector may read or write.
pub const slack = 64

// How many steps a cleared tape leaves room for before its first, for `absorb`.
const headroom = 512

// A value that rows can't hold. Its slot is zero, so equal values always have equal slots.
pub data Fixed { field: Size, value: Value }

// Steps on consecutive lines, which differ only in their rows and ticks. A step's cycle count is
// the `epoch` plus its tick.
pub data Stretch { start: Int, line: Int, fixed: List<Fixed>, epoch: u64 }

pub type Tape {
  pub readonly packing: Frozen<Packing>,
  pub readonly start: Int,
  pub readonly end: Int,
  origin: Int,  // The index that the first row and tick are for, which may be before `start`.
  rows: List<u8> = [],
  ticks: List<u16> = [],
  stretches: List<Stretch> = [],
}
  claim 0 <= @start <= @end
  claim are_in_order(@stretches, @end)
  claim if @stretches.size == 0 { @start == @end } else { @stretches[0].start <= @start }

// The value that a step has in a field. The claims say what the tape holds in terms of this.
pub spec fn Tape.value_at(self, index: Int, field: Int) -> Value {
  opaque

  claim if 0 <= field < @packing.fields.size {
    (result is :unknown) == (@fixed_at(index, field) is some(:unknown))
  }

  if not 0 <= field < @packing.fields.size { return :unknown }
  if @fixed_at(index, field) is some(value) { return value }
  if field == @packing.cycles {
    return :number(@header_at(index).epoch | u64(@tick_at(index)))
  }

  meaning(@packing.fields[field], @packed_at(index, @packing.slots[field]))
}

pub spec fn Tape.line_at(self, index: Int) -> Int { @header_at(index).line }

pub spec fn Tape.all_fixed_at(self, index: Int) -> [Fixed] { @header_at(index).fixed }

pub spec fn Tape.fixed_at(self, index: Int, field: Int) -> Value? {
  fixed_in(@all_fixed_at(index), field)
}

pub spec fn fixed_in(fixed: [Fixed], field: Int) -> Value? {
  at = try fixed.find_where(each => each.field == field)
  fixed[at].value
}

pub spec fn Tape.packed_at(self, index: Int, slot: Slot) -> u64 {
  number_in(@rows, @row_at(index) + slot.offset, slot.size)
}

pub spec fn Tape.values_at(self, index: Int) -> [Value] {
  opaque

  claim result.size == @packing.fields.size
  claim every field in 0..result.size { result[field] == @value_at(index, field) }

  range_list(0, @packing.fields.size).map(field => @value_at(index, field))
}

pub spec fn Tape.has_step(self, index: Int, step: Step) -> Bool {
  @start <= index < @end and step.line == @line_at(index) and step.values == @values_at(index)
}

// Its steps in `from..to` are those that the other has `shift` places further on.
pub spec fn Tape.has_steps_of(
  self,
  other: Tape,
  from: Int,
  to: Int,
  shift: Int,
  lines_before: Int,
) -> Bool {
  every index in from..to {
    @line_at(index) == lines_before + other.line_at(index + shift)
      and @values_at(index) == other.values_at(index + shift)
  }
}

// It still has all of the earlier tape's steps.
pub spec fn Tape.extends(self, earlier: Tape) -> Bool {
  @packing == earlier.packing
    and @start == earlier.start
    and @end >= earlier.end
    and @has_steps_of(earlier, earlier.start, earlier.end, 0, 0)
}

pub fn epoch_of(cycles: u64) -> u64 { cycles & ~u64(0xffff) }

pub fn Stretch.fixed_value(self, field: Int) -> read Value? {
  claim result == fixed_in(@fixed, field)

  @fixed.first_where(fixed => fixed.field == field)?.value
}

pub fn Stretch.has_long_word(self) -> Bool { @fixed.any(fixed => fixed.value.is_known()) }

fn Stretch.line_of(self, index: Int) -> Int { @line + index - @start }

pub fn Tape.new(take packing: Frozen<Packing>, start: Size = 0) -> Tape {
  Tape { packing, start, end: start, origin: start }
}

pub fn Tape.size(self) -> Int { @end - @start }

pub fn Tape.push(edit self, step: Step) {
  claim @extends(old self) and @end == old @end + 1
  claim if @packing.can_hold(step) { @has_step(old @end, step) }

  @make_room(1)
  spec roomy = self
  var fixed = List<Fixed>(), cycles: u64 = 0
  offset = @offset_of(@end)
  for field, slot in @packing.slots {
    invariant if @packing.can_hold(step) {
      every done in 0..field {
        is_stored(@packing.value, done, step.values[done], @rows, offset, fixed, cycles)
      }
    }

    invariant every later in field..@packing.slots.size { fixed_in(fixed, later) is none }

    spec before = (@rows, fixed, cycles)
    packed = @packing.pack(field, step.values[field])
    if packed is none { fixed.push(Fixed { field, value: step.values[field] }) }
    if field == @packing.cycles { cycles = packed else 0 }

    // The next slot is written over whatever this puts past its own.
    @rows.store_le64(offset + slot.offset, packed else 0)
    proof packing.number_has_bytes(@rows, offset + slot.offset, slot, packed else 0)
    prove every done in 0..field {
      each = @packing.slots[done]
      number_in(@rows, offset + each.offset, each.size)
        == number_in(before.0, offset + each.offset, each.size)
    }
  }

  @ticks[@end - @origin] = u16.wrap(cycles)
  continue_with(edit @stretches, @end, step.line, fixed, epoch_of(cycles))
  @end += 1
  proof earlier_steps_are_kept(self, roomy)
  prove epoch_of(cycles) | u64(u16.wrap(cycles)) == cycles by bits
}

// Growing by steps would leave the earlier blocks behind, while spare capacity costs nothing.
pub fn Tape.reserve(edit self, steps: Size) {
  @rows.reserve(max(@offset_of(@end + steps) + slack - @rows.size, 0))
  @ticks.reserve(max(@end + steps - @origin + slack - @ticks.size, 0))
}

// Room for this many rows after the last, to be filled and then passed to `add_rows`.
pub fn Tape.spare_rows(edit self, count: Size) -> edit [u8] {
  @make_room(count)
  @rows[@offset_of(@end)..]
}

// Adds a step for each of the first spare rows. They're on consecutive lines, from `line`.
pub fn Tape.add_rows(edit self, line: Int, fixed: [Fixed], epoch: u64, ticks: [u16]) {
  claim @extends(old self) and @end == old @end + ticks.size

  @ticks[@end - @origin..][..ticks.size].copy_from(ticks)
  continue_with(edit @stretches, @end, line, fixed, epoch)
  @end += ticks.size
}

// Adds the other tape's steps in `from..to`, with `lines_before` added to their line numbers.
pub fn Tape.append(edit self, other: Tape, from: Int, to: Int, lines_before: Int = 0) {
  claim @extends(old self) and @end == old @end + to - from
  claim if other.packing == @packing and to <= other.end {
    @has_steps_of(other, old @end, @end, from - old @end, lines_before)
  }

  if from == to { return }
  @make_room(to - from)
  spec roomy = self
  rows = other.rows[other.offset_of(from)..other.offset_of(to)]
  @rows[@offset_of(@end)..][..rows.size].copy_from(rows)
  @ticks[@end - @origin..][..to - from].copy_from(other.ticks_from(from)[..to - from])
  continue_as(
    edit @stretches,
    @end,
    other.stretches,
    other.position_of(from),
    from,
    to,
    lines_before,
  )
  @end += to - from
  proof earlier_steps_are_kept(self, roomy)
  proof if other.packing == @packing {
    copied_steps_are_same(self, other, roomy.end, @end, from - roomy.end, lines_before)
  }
}

// Like appending all of a tape that was cleared and then filled. If this one has only a few steps,
// it takes the other's memory in exchange for its own, and the other has to be cleared again.
pub fn Tape.absorb(edit self, edit other: Tape, lines_before: Int) {
  require other.packing == @packing, other.start == 0
  claim @extends(old self) and @end == old @end + old other.end
  claim @has_steps_of(old other, old @end, @end, -old @end, lines_before)

  kept = @size()
  if kept > -other.origin or other.end == 0 { return @append(other, 0, other.end, lines_before) }

  other.rows[other.offset_of(-kept)..other.offset_of(0)].copy_from(
    @rows_from(@start)[..kept * @packing.row_size]
  )
  other.ticks[-kept - other.origin..][..kept].copy_from(@ticks_from(@start)[..kept])
  swap(edit @rows, edit other.rows)
  swap(edit @ticks, edit other.ticks)
  @drop_released_stretches()
  continue_as(
    edit @stretches,
    @end,
    other.stretches,
    other.position_of(0),
    0,
    other.end,
    lines_before,
  )
  @origin = @end + other.origin
  @end += other.end
  proof copied_steps_are_same(self, old self, @start, old @end, 0, 0)
  proof copied_steps_are_same(self, old other, old @end, @end, -old @end, lines_before)
}

// Lets go of the steps before this one.
pub fn Tape.release_before(edit self, index: Int) {
  require index <= @end
  claim @start == max(old @start, index) and @has_steps_of(old self, @start, @end, 0, 0)

  @start = max(@start, index)
}

// Empties the tape, and counts from 0 again.
pub fn Tape.clear(edit self) {
  (@origin, @start, @end) = (-headroom, 0, 0)
  @stretches.clear()
}

pub fn Tape.step(self, index: Int) -> Step {
  claim @has_step(index, result)

  (stretch, row) = (@stretch_at(index), @rows_from(index))
  var values = List<Value>()
  values.reserve(@packing.slots.size)
  for field, slot in @packing.slots {
    invariant values.size == field
    invariant every done in 0..field {
      values[done] == meaning(@packing.fields[done], @packed_at(index, @packing.slots[done]))
    }

    packed = row.load_le64(slot.offset) & slot.mask
    proof packing.load_gives_number(@rows, @row_at(index) + slot.offset, slot)
    values.push(@packing.unpack(field, packed))
  }

  if @packing.cycles is some(field) { values[field] = @cycles(stretch, index) }
  spec in_row = values
  for at, fixed in reverse stretch.fixed {
    invariant values.size == in_row.size
    invariant every field in 0..values.size {
      values[field] == (fixed_in(stretch.fixed[at..], field) else in_row[field])
    }

    values[fixed.field] = fixed.value
  }

  Step { line: stretch.line_of(index), values }
}

pub fn Tape.line(self, index: Int) -> Int { @stretch_at(index).line_of(index) }

pub fn Tape.value(self, index: Int, field: Int) -> Value {
  require 0 <= field < @packing.fields.size
  claim result == @value_at(index, field)

  stretch = @stretch_at(index)
  if stretch.fixed_value(field) is some(value) { return value }
  if field == @packing.cycles { return @cycles(stretch, index) }
  @packing.unpack(field, @packed(index, @packing.slots[field]))
}

// Like `value`, but quicker for a caller that has the step's fixed values at hand.
pub inline fn Tape.value_given(self, fixed: [Fixed], index: Int, field: Int) -> Value {
  require 0 <= field < @packing.fields.size
  claim if fixed == @all_fixed_at(index) { result == @value_at(index, field) }

  if field == @packing.cycles or fixed.any(each => each.field == field) {
    return @value(index, field)
  }

  @packing.unpack(field, @packed(index, @packing.slots[field]))
}

pub fn Tape.packed(self, index: Int, slot: Slot) -> u64 {
  claim if slot.is_masked_exactly() { result == @packed_at(index, slot) }

  @rows.load_le64(@offset_of(index) + slot.offset) & slot.mask
}

// How many of the `count` steps from `start` on have the same selected values as the other tape's
// from `other_start` on. It only looks at their rows.
pub fn Tape.count_same(
  self,
  start: Int,
  other: Tape,
  other_start: Int,
  selection: Selection,
  count: Size,
) -> Size {
  proved require other.packing == @packing and selection.row_size == @packing.row_size
  claim result <= count
  claim every at in 0..result {
    every field, slot in @packing.slots {
      if selection.covers(slot)
          and field != @packing.cycles
          and @fixed_at(start + at, field) == other.fixed_at(other_start + at, field) {
        @value_at(start + at, field) == other.value_at(other_start + at, field)
      }
    }
  }

  same = selection.first_difference(@rows_from(start), other.rows_from(other_start), count)
  prove every at in 0..same {
    every slot in @packing.slots {
      if selection.covers(slot) {
        @packed_at(start + at, slot) == other.packed_at(other_start + at, slot)
      }
    }
  } by {
    same_rows_have_same_slots(self, start, other, other_start, selection, at, slot)
  }

  same
}

// This and `ticks_from` go on for at least `slack` items past the last step.
pub fn Tape.rows_from(self, index: Int) -> [u8] { @rows[@offset_of(index)..] }

pub fn Tape.ticks_from(self, index: Int) -> [u16] { @ticks[index - @origin..] }

pub fn Tape.stretch_at(self, index: Int) -> read Stretch {
  claim result.fixed == @header_at(index).fixed and result.epoch == @header_at(index).epoch
  claim result.line + index - result.start == @line_at(index)

  position = @position_of(index)
  proof header_is_at_position(@stretches, index, position)
  @stretches[position]
}

// Where the stretch that has this step ends.
pub fn Tape.stretch_end(self, index: Int) -> Int {
  claim @start <= index < result <= @end
  claim every later in index..result { @header_at(later).fixed == @header_at(index).fixed }

  position = @position_of(index)
  end = @stretches.get(position + 1)?.start else @end
  prove every later in index..end { @header_at(later).fixed == @stretches[position].fixed } by {
    header_is_at_position(@stretches, later, position)
  }

  end
}

fn Tape.cycles(self, stretch: Stretch, index: Int) -> Value {
  :number(stretch.epoch | u64(@ticks[index - @origin]))
}

fn Tape.offset_of(self, index: Int) -> Int { (index - @origin) * @packing.row_size }

fn Tape.position_of(self, index: Int) -> Int {
  require @start <= index < @end
  claim is_position_of(@stretches, index, result)

  @stretches.partition_point(stretch => stretch.start <= index) - 1
}

fn Tape.make_room(edit self, steps: Int) {
  claim @extends(old self) and @end == old @end

  if @end + steps - @origin + slack <= @ticks.size { return }

  // Moving the steps down is only worth it if they're fewer than those that were released.
  if @start - max(@origin, 0) > @size() {
    @rows.copy_items(@offset_of(@start), 0, @size() * @packing.row_size)
    @ticks.copy_items(@start - @origin, 0, @size())
    @origin = @start
    @drop_released_stretches()
  }

  @rows.grow_to(@offset_of(@end + steps) + slack, 0)
  @ticks.grow_to(@end + steps - @origin + slack, 0)
  proof copied_steps_are_same(self, old self, @start, @end, 0, 0)
}

fn Tape.drop_released_stretches(edit self) {
  claim every index in @start..@end { @header_at(index) == (old self).header_at(index) }

  spec dropped = if @start == @end { 0 } else { @position_of(@start) }
  prove every index in @start..@end {
    header_in(@stretches[dropped..], index) == @header_at(index)
  } by {
    earlier_stretches_are_ignored(@stretches, dropped, index)
  }

  @stretches.remove_range(0, if @start == @end { @stretches.size } else { @position_of(@start) })
}

// Goes on from `start` with the others' steps in `from..to`. The first is in the one at `position`.
fn continue_as(
  edit stretches: List<Stretch>,
  start: Int,
  others: [Stretch],
  position: Int,
  from: Int,
  to: Int,
  lines_before: Int,
) {
  proved require 0 <= start and are_in_order(stretches, start)
  proved require from < to and are_sorted(others) and is_position_of(others, from, position)
  claim are_in_order(stretches, start + to - from) and goes_on_from(stretches, old stretches, start)
  claim every index in from..to {
    header_in(stretches, start + index - from) == header_in(others, index).moved(lines_before)
  }

  for at in position..others.size {
    invariant if at == position {
      stretches == old stretches
    } else {
      goes_on_from(stretches, old stretches, start)
    }

    invariant if at > position {
      every index in from..to {
        header_in(stretches, start + index - from)
          == header_in(others[..at], index).moved(lines_before)
      }
    }

    stretch = others[at]
    if stretch.start >= to {
      prove every index in from..to {
        header_in(others[..at], index) == header_in(others, index)
      } by {
        later_stretches_are_ignored(others, at, index)
      }

      break
    }

    first = max(stretch.start, from)
    line = lines_before + stretch.line_of(first)
    continue_with(edit stretches, start + first - from, line, stretch.fixed, stretch.epoch)
  }
}

// Begins a stretch at `start`, unless the last one can just go on.
fn continue_with(edit stretches: List<Stretch>, start: Int, line: Int, fixed: [Fixed], epoch: u64) {
  proved require 0 <= start and are_in_order(stretches, start)
  claim are_in_order(stretches, start) and goes_on_from(stretches, old stretches, start)
  claim every index: Int {
    if index >= start {
      header_in(stretches, index) == Header { line: line + index - start, fixed, epoch }
    }
  }

  goes_on = stretches.last() is some(last)
    and last.line_of(start) == line
    and last.epoch == epoch
    and last.fixed == fixed
  if not goes_on { stretches.push(Stretch { start, line, fixed, epoch }) }
}
