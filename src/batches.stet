// Turns a piece of a log, which is some whole lines, into a batch of packed steps.
import masks
import cpu/simd512
import ./fields { Step }
import ./landmarks { Landmarks }
import ./layouts { Layout }
import ./maps { Machine }
import ./packing { Packing }
import ./stencil_sets { StencilSet }
import ./stencils { Form, Stencil }
import ./tallies { Tally }
import ./tapes { Tape }
import ./values { Reading, Width }

pub data Unreadable { line: Int, message: Text }

// A way in which a field's value may have lost something as it was read.
pub type Cut = to_width(field: Int) | at_punctuation(field: Int)

// Its lines are numbered from 1, wherever they are in the log.
pub data Batch {
  tape: Tape,
  landmarks: List<Int> = [],
  lines: Int = 0,
  skipped: Tally = Tally.new(),  // The lines that are neither steps on the tape nor `unreadable`.
  unreadable: Unreadable? = none,
  first_cut_lines: Map<Cut, Int> = Map(),
  is_unfinished: Bool = false,  // Whether the last line has no ending.
}

// How many rows are read before their clocks are turned into ticks.
const max_pending = stencils.max_lines_at_once

// The `pending` lines have been read by stencils of one `form`, and aren't in the batch yet.
pub type Scanner {
  packing: Frozen<Packing>,
  layout: Layout,
  landmarks: Landmarks,
  stencils: StencilSet = StencilSet.new(),
  latest: Int? = none,  // The stencil that fitted last, which has that form.
  form: Form = Form {},
  pending: Size = 0,
  clocks: List<u8> = List.filled(8 * max_pending + 64, 0),
  ticks: List<u16> = List.filled(max_pending + 8, 0),
}

pub fn Scanner.new(machine: Machine, packing: Frozen<Packing>, layout: Layout) -> Scanner {
  Scanner { packing, layout, landmarks: Landmarks.new(machine, packing.value) }
}

pub fn Scanner.new_batch(self) -> Batch { Batch { tape: Tape.new(@packing) } }

pub fn Batch.clear(edit self) {
  @tape.clear()
  @landmarks.clear()
  @first_cut_lines.clear()
  (@lines, @skipped, @unreadable, @is_unfinished) = (0, Tally.new(), none, false)
}

// Fills an empty batch from the first `size` bytes of the text, which has a window to spare. The
// lines after one that can't be read are only counted. Pieces have to come in the log's order.
pub fn Scanner.scan(edit self, text: [u8], size: Size, edit batch: Batch) {
  if @latest is some(stencil) {
    batch.tape.reserve(size / @stencils.stencils[stencil].line_size + 2 * max_pending)
  }

  var at: Size = 0
  while at < size and batch.unreadable is none {
    if @latest is some(stencil) { at += @read_with(stencil, text[at..], size - at, edit batch) }
    if at < size { at += @read_misfit(text[at..], size - at, edit batch) }
  }

  @flush(edit batch)
  @count(text[at..size], edit batch)
  batch.is_unfinished = size > 0 and text[size - 1] != '\n'
  batch.landmarks = @landmarks.find(batch.tape)
}

// Counts lines that come after the comparison has stopped.
pub fn Scanner.count(self, text: [u8], edit batch: Batch) {
  if text.is_empty() { return }
  var skipped = 0
  lines = count_lines(text, @layout.ignored_prefixes.map(prefix => prefix[0]), start => {
    batch.skipped.add(@layout.reason_to_skip(text[start..line_end(text, start)]) else return)
    skipped += 1
  })

  batch.lines += lines
  batch.skipped.add(:after_stop, lines - skipped)
}

// Reads at least the first line, and returns how many bytes it has read.
fn Scanner.read_misfit(edit self, text: [u8], size: Size, edit batch: Batch) -> Size {
  (line_size, outline) = stencil_sets.outline_of(text, size)
  for rank in 0..@stencils.candidates(outline).size {
    stencil = @stencils.candidates(outline)[rank]
    if @stencils.stencils[stencil].form != @form {
      @flush(edit batch)
      @form = @stencils.stencils[stencil].form
    }

    @latest = stencil
    bytes = @read_with(stencil, text, size, edit batch)
    if bytes > 0 { return bytes }
  }

  @flush(edit batch)
  @read_line(text[..line_size], outline, edit batch)
  line_size
}

// Reads lines for as long as they fit the stencil, and returns their size.
fn Scanner.read_with(edit self, stencil: Int, text: [u8], size: Size, edit batch: Batch) -> Size {
  line_size = @stencils.stencils[stencil].line_size
  var at: Size = 0
  loop {
    edit rows = batch.tape.spare_rows(max_pending)[@pending * @packing.row_size..]
    edit clocks = @clocks[8 * @pending..]
    first_line = batch.lines + @pending + 1
    max_lines = min(max_pending - @pending, (size - at) / line_size)
    count = @stencils.stencils[stencil].read(
      @packing.value,
      text[at..],
      max_lines,
      edit rows,
      edit clocks,
      (row, field) => note_cut(edit batch.first_cut_lines, :to_width(field), first_line + row),
    )

    at += count * line_size
    @pending += count
    if @pending < max_pending { return at }
    @flush(edit batch)
  }
}

// Adds the pending lines to the batch.
fn Scanner.flush(edit self, edit batch: Batch) {
  if @pending == 0 { return }
  var width: Width = 64
  if @packing.cycles is some(field) {
    width = @packing.fields[field].width else panic("a cycle count is a number")
  }

  tick_bits = values.low_bits(0xffff, width)

  // Repeating the last clock makes whole blocks of them, with no new bits.
  last = @clocks.load_le64(8 * (@pending - 1))
  for at in @pending..@pending.round_up(8) { @clocks.store_le64(8 * at, last) }
  changed_bits = to_ticks(@clocks, @pending, @form.has_decimal_clock, tick_bits, edit @ticks)

  var start = 0
  while start < @pending {
    first = @clock(start)
    var end = if changed_bits & ~tick_bits == 0 { @pending } else { start + 1 }
    while end < @pending and (@clock(end) ^ first) & ~tick_bits == 0 { end += 1 }

    kept = values.low_bits(first, width)
    if kept != first and @packing.cycles is some(field) {
      note_cut(edit batch.first_cut_lines, :to_width(field), batch.lines + 1)
    }

    batch.tape.add_rows(batch.lines + 1, @form.fixed, tapes.epoch_of(kept), @ticks[start..end])
    batch.lines += end - start
    start = end
  }

  @stencils.earn(@pending)
  @pending = 0
}

fn Scanner.clock(self, at: Int) -> u64 {
  bytes = @clocks.load_le64(8 * at)
  if @form.has_decimal_clock { stencils.decimal_clock(bytes) } else { bytes }
}

// Returns the bits that aren't the same in all the clocks.
simd fn to_ticks(
  clocks: [u8],
  count: Size,
  is_decimal: Bool,
  tick_bits: u64,
  edit ticks: [u16],
) -> u64 {
  require count <= max_pending, clocks.size >= 8 * max_pending + 64, ticks.size >= max_pending + 8

  simd512.enable()
  var in_any = [u64(0); 8], in_all = [u64.max_value(); 8]
  for at in 0..count by 8 {
    block = clocks[8 * at..][..64]
    var numbers = [u64(0); 8]
    if is_decimal {
      numbers = stencils.decimal_clocks(block)
    } else {
      for k in 0..8 { numbers[k] = block.load_le64(8 * k) }
    }

    for k in 0..8 {
      ticks[at + k] = u16.wrap(numbers[k] & tick_bits)
      in_any[k] |= numbers[k]
      in_all[k] &= numbers[k]
    }
  }

  var any: u64 = 0, all = u64.max_value()
  for k in 0..8 { (any, all) = (any | in_any[k], all & in_all[k]) }
  any ^ all
}

// Reads a line in the ordinary way, and may cut a stencil from it.
fn Scanner.read_line(edit self, line: [u8], outline: u64, edit batch: Batch) {
  batch.lines += 1
  if @layout.reason_to_skip(line) is some(reason) { return batch.skipped.add(reason) }

  var step = Step { line: batch.lines, values: [] }, wide_fields = List<Int>()
  step.values.reserve(@layout.sources.size)
  @layout.read(@packing.fields, line, (field, reading) => {
    if reading.is_cut_to_width {
      note_cut(edit batch.first_cut_lines, :to_width(field), step.line)
      wide_fields.push(field)
    }

    if reading.is_cut_at_punctuation {
      note_cut(edit batch.first_cut_lines, :at_punctuation(field), step.line)
    }

    step.values.push(reading.value)
  }) catch e {
    batch.unreadable = Unreadable { line: batch.lines, message: e.message }
    return
  }

  batch.tape.push(step)
  @stencils.earn(1)
  if not line.ends_with("\n") { return }
  @stencils.offer(outline, () => {
    @latest = none
    readings = List.filled_by(step.values.size, field => Reading {
      value: step.values[field],
      is_cut_to_width: wide_fields.has(field),
    })

    Stencil.of(@layout, @packing.value, line, readings)
  })
}

fn note_cut(edit first_cut_lines: Map<Cut, Int>, cut: Cut, line: Int) {
  edit first = first_cut_lines.get_or_insert(cut, line)
  first = min(first, line)
}

fn line_end(text: [u8], start: Int) -> Int {
  min(start + text[start..].find_or_end('\n') + 1, text.size)
}

// Calls `visit` with the start of each line that begins with a blank or one of the `initials`, and
// maybe others.
simd fn count_lines(text: [u8], initials: [u8], visit: fn(Int)) -> Int {
  simd512.enable()
  (low, high) = (initials.min() else ' ', initials.max() else ' ')
  visit(0)
  var lines = 1, at: Size = 0
  while at + 64 < text.size {
    block = text[at..][..65]
    endings = masks.bitmask_x64(k => block[k] == '\n')
    var suspects =
      endings & masks.bitmask_x64(k => (block[k + 1] <= ' ') | (block[k + 1] -% low <= high -% low))
    while suspects != 0 {
      visit(at + masks.first_set_bit(suspects) + 1)
      suspects = masks.clear_first_set_bit(suspects)
    }

    lines += endings.count_ones()
    at += 64
  }

  for start in at + 1..text.size {
    if text[start - 1] != '\n' { continue }
    visit(start)
    lines += 1
  }

  lines
}
