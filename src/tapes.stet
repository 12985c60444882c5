// A sequence of steps, kept as packed rows. A step has the same index for as long as it's kept.
import ./fields { Step }
import ./packing { Packing, Slot }
import ./values { Value }

// How far past the last row or tick a vector may read or write.
pub const slack = 64

// How many steps a cleared tape leaves room for before its first, for `absorb`.
const headroom = 512

// A value that rows can't hold. Its slot is zero, so equal values always have equal slots.
pub data Fixed { field: Size, value: Value }

// Steps on consecutive lines, which differ only in their rows and ticks. A step's cycle count is
// the `epoch` plus its tick.
pub data Stretch { start: Int, line: Int, fixed: List<Fixed>, epoch: u64 }

pub type Tape {
  pub readonly packing: Frozen<Packing>,
  pub readonly start: Int,
  pub readonly end: Int,
  origin: Int,  // The index that the first row and tick are for, which may be before `start`.
  rows: List<u8> = [],
  ticks: List<u16> = [],
  stretches: List<Stretch> = [],
}

pub fn epoch_of(cycles: u64) -> u64 { cycles & ~u64(0xffff) }

pub fn Stretch.fixed_value(self, field: Int) -> read Value? {
  @fixed.first_where(fixed => fixed.field == field)?.value
}

pub fn Stretch.has_long_word(self) -> Bool { @fixed.any(fixed => fixed.value.is_known()) }

fn Stretch.line_of(self, index: Int) -> Int { @line + index - @start }

pub fn Tape.new(take packing: Frozen<Packing>, start: Int = 0) -> Tape {
  Tape { packing, start, end: start, origin: start }
}

pub fn Tape.size(self) -> Int { @end - @start }

pub fn Tape.push(edit self, step: Step) {
  @make_room(1)
  var fixed = List<Fixed>(), cycles: u64 = 0
  offset = @offset_of(@end)
  for field, slot in @packing.slots {
    packed = @packing.pack(field, step.values[field])
    if packed is none { fixed.push(Fixed { field, value: step.values[field] }) }
    if field == @packing.cycles { cycles = packed else 0 }

    // The next slot is written over whatever this puts past its own.
    @rows.store_le64(offset + slot.offset, packed else 0)
  }

  @ticks[@end - @origin] = u16.wrap(cycles)
  @continue_with(@end, step.line, fixed, epoch_of(cycles))
  @end += 1
}

// Growing by steps would leave the earlier blocks behind, while spare capacity costs nothing.
pub fn Tape.reserve(edit self, steps: Size) {
  @rows.reserve(max(@offset_of(@end + steps) + slack - @rows.size, 0))
  @ticks.reserve(max(@end + steps - @origin + slack - @ticks.size, 0))
}

// Room for this many rows after the last, to be filled and then passed to `add_rows`.
pub fn Tape.spare_rows(edit self, count: Size) -> edit [u8] {
  @make_room(count)
  @rows[@offset_of(@end)..]
}

// Adds a step for each of the first spare rows. They're on consecutive lines, from `line`.
pub fn Tape.add_rows(edit self, line: Int, fixed: [Fixed], epoch: u64, ticks: [u16]) {
  @ticks[@end - @origin..][..ticks.size].copy_from(ticks)
  @continue_with(@end, line, fixed, epoch)
  @end += ticks.size
}

// Adds the other tape's steps in `from..to`, with `lines_before` added to their line numbers.
pub fn Tape.append(edit self, other: Tape, from: Int, to: Int, lines_before: Int = 0) {
  if from == to { return }
  @make_room(to - from)
  rows = other.rows[other.offset_of(from)..other.offset_of(to)]
  @rows[@offset_of(@end)..][..rows.size].copy_from(rows)
  @ticks[@end - @origin..][..to - from].copy_from(other.ticks_from(from)[..to - from])
  for stretch in other.stretches[other.position_of(from)..] {
    if stretch.start >= to { break }
    first = max(stretch.start, from)
    line = lines_before + stretch.line_of(first)
    @continue_with(@end + first - from, line, stretch.fixed, stretch.epoch)
  }

  @end += to - from
}

// Like appending all of a tape that was cleared and then filled. If this one has only a few steps,
// it takes the other's memory in exchange for its own, and the other has to be cleared again.
pub fn Tape.absorb(edit self, edit other: Tape, lines_before: Int) {
  kept = @size()
  if kept > -other.origin or other.end == 0 { return @append(other, 0, other.end, lines_before) }

  other.rows[other.offset_of(-kept)..other.offset_of(0)].copy_from(
    @rows_from(@start)[..kept * @packing.row_size]
  )
  other.ticks[-kept - other.origin..][..kept].copy_from(@ticks_from(@start)[..kept])
  swap(edit @rows, edit other.rows)
  swap(edit @ticks, edit other.ticks)
  @drop_released_stretches()
  for stretch in other.stretches {
    @continue_with(@end + stretch.start, lines_before + stretch.line, stretch.fixed, stretch.epoch)
  }

  @origin = @end + other.origin
  @end += other.end
}

// Lets go of the steps before this one.
pub fn Tape.release_before(edit self, index: Int) {
  require index <= @end

  @start = max(@start, index)
}

// Empties the tape, and counts from 0 again.
pub fn Tape.clear(edit self) {
  (@origin, @start, @end) = (-headroom, 0, 0)
  @stretches.clear()
}

pub fn Tape.step(self, index: Int) -> Step {
  (stretch, row) = (@stretch_at(index), @rows_from(index))
  var values = List<Value>()
  values.reserve(@packing.slots.size)
  for field, slot in @packing.slots {
    values.push(@packing.unpack(field, row.load_le64(slot.offset) & slot.mask))
  }

  if @packing.cycles is some(field) { values[field] = @cycles(stretch, index) }
  for fixed in stretch.fixed { values[fixed.field] = fixed.value }
  Step { line: stretch.line_of(index), values }
}

pub fn Tape.line(self, index: Int) -> Int { @stretch_at(index).line_of(index) }

pub fn Tape.value(self, index: Int, field: Int) -> Value {
  stretch = @stretch_at(index)
  if stretch.fixed_value(field) is some(value) { return value }
  if field == @packing.cycles { return @cycles(stretch, index) }
  @packing.unpack(field, @packed(index, @packing.slots[field]))
}

pub fn Tape.packed(self, index: Int, slot: Slot) -> u64 {
  @rows.load_le64(@offset_of(index) + slot.offset) & slot.mask
}

// This and `ticks_from` go on for at least `slack` items past the last step.
pub fn Tape.rows_from(self, index: Int) -> [u8] { @rows[@offset_of(index)..] }

pub fn Tape.ticks_from(self, index: Int) -> [u16] { @ticks[index - @origin..] }

pub fn Tape.stretch_at(self, index: Int) -> read Stretch { @stretches[@position_of(index)] }

// Where the stretch that has this step ends.
pub fn Tape.stretch_end(self, index: Int) -> Int {
  @stretches.get(@position_of(index) + 1)?.start else @end
}

fn Tape.cycles(self, stretch: Stretch, index: Int) -> Value {
  :number(stretch.epoch | u64(@ticks[index - @origin]))
}

fn Tape.offset_of(self, index: Int) -> Int { (index - @origin) * @packing.row_size }

fn Tape.position_of(self, index: Int) -> Int {
  require @start <= index < @end

  @stretches.partition_point(stretch => stretch.start <= index) - 1
}

fn Tape.make_room(edit self, steps: Int) {
  if @end + steps - @origin + slack <= @ticks.size { return }

  // Moving the steps down is only worth it if they're fewer than those that were released.
  if @start - max(@origin, 0) > @size() {
    @rows.copy_items(@offset_of(@start), 0, @size() * @packing.row_size)
    @ticks.copy_items(@start - @origin, 0, @size())
    @origin = @start
    @drop_released_stretches()
  }

  @rows.grow_to(@offset_of(@end + steps) + slack, 0)
  @ticks.grow_to(@end + steps - @origin + slack, 0)
}

fn Tape.drop_released_stretches(edit self) {
  @stretches.remove_range(0, if @start == @end { @stretches.size } else { @position_of(@start) })
}

// Begins a stretch at `start`, unless the last one can just go on.
fn Tape.continue_with(edit self, start: Int, line: Int, fixed: [Fixed], epoch: u64) {
  goes_on = @stretches.last() is some(last)
    and last.line_of(start) == line
    and last.epoch == epoch
    and last.fixed == fixed
  if not goes_on { @stretches.push(Stretch { start, line, fixed, epoch }) }
}
