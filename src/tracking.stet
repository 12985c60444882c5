// Follows which of a log's values are timed, and adds that to its steps as they're loaded.
import ./fields { Field, Step }
import ./maps { Machine, State }
import ./packing { Slot }
import ./signs { Signs }
import ./tapes { Tape }
import ./timed { all_bits }
import ./values { Value, differ }

// What the map says that a step does to a field.
type Effect = marked | declared | unsaid

// A field that can be timed, and the steps that are marked for it or declared to write it.
type Rule { field: Size, timed_at: Size, is_bitwise: Bool, marks: List<Signs>, writes: Signs? }

// The latest value that the log showed, its timed bits, and the line of the last marked step.
data Track { value: Value = :unknown, bits: u64 = 0, origin: Int = 0 }

pub type Tracker {
  state: State,
  rules: List<Rule>,
  tracks: List<Track>,  // One for each rule.
  previous: Step? = none,
  effects: List<Effect> = [],  // This and the next are scratch space.
  spare: Tape? = none,
}

// Returns none if nothing is marked.
pub fn Tracker.of(machine: Machine) -> Tracker? {
  rules = machine.timed_fields().map(field => Rule.of(machine, field))
  if rules.is_empty() { return none }
  Tracker { state: machine.state, tracks: rules.map(_ => Track {}), rules }
}

fn Rule.of(machine: Machine, field: Size) -> Rule {
  Field { timed_at, role, width, .. } = machine.fields[field]
  var writes = machine.kind.map(kind => Signs.new(kind))
  for kind, written in machine.writes {
    if written.has(field) and edit writes is some(signs) { signs.add(machine.fields, kind) }
  }

  Rule {
    field,
    timed_at: timed_at else panic("a timed field has derived ones"),
    is_bitwise: role is :flags and width is not none,
    marks: machine.marks.filter(mark => mark.field == field).map(mark => mark.signs),
    writes,
  }
}

// Adds the log's next steps to the tape. They're in `batch`, whose rows lack the derived fields.
pub fn Tracker.add(edit self, edit tape: Tape, batch: Tape, lines_before: Int) {
  claim tape.extends(old tape)

  var tracked = @spare.take() else Tape.new(tape.packing)
  tracked.clear()
  while tracked.end < batch.end {
    @add_run(edit tracked, batch, batch.stretch_end(tracked.end), lines_before)
  }

  tape.absorb(edit tracked, lines_before)
  @spare = tracked
}

// Adds the batch's steps up to `end`, which are all in one stretch. Only two are unpacked.
fn Tracker.add_run(edit self, edit tracked: Tape, batch: Tape, end: Int, lines_before: Int) {
  (first, packing) = (tracked.end, copy tracked.packing)
  edit rows = tracked.spare_rows(end - first)
  widen(batch.rows_from(first), batch.packing.row_size, edit rows, packing.row_size, end - first)

  line = batch.line(first)
  @observe(Step { ..batch.step(first), line: lines_before + line })
  for at, rule in @rules {
    rule.find_effects(batch, first + Int(@state is :after), end - first - 1, edit @effects)
    edit derived = rows[packing.slots[rule.timed_at].offset..]
    first_author = lines_before + line + Int(@state is :after)
    @tracks[at].follow(rule, batch, first, @effects, first_author, edit derived, packing.row_size)
  }

  if end - 1 > first {
    @previous = Step { ..batch.step(end - 1), line: lines_before + batch.line(end - 1) }
  }

  stretch = batch.stretch_at(first)
  tracked.add_rows(line, stretch.fixed, stretch.epoch, batch.ticks_from(first)[..end - first])
}

// Copies each row to the start of a longer one, along with up to 7 bytes that follow it.
fn widen(rows: [u8], row_size: Size, edit wide_rows: [u8], wide_size: Size, count: Size) {
  for offset in 0..row_size by 8 {
    for row in 0..count {
      wide_rows.store_le64(row * wide_size + offset, rows.load_le64(row * row_size + offset))
    }
  }
}

fn Tracker.observe(edit self, take step: Step) {
  author: read Step? = if @state is :after { step } else { @previous }
  for at, rule in @rules {
    edit track = @tracks[at]
    value = step.values[rule.field]
    if author is some(by) {
      track.pass(rule.effect_of(by), by.line, value.is_known(), rule.changed(track.value, value))
    }

    if value.is_known() { track.value = value }
  }

  @previous = step
}

// Takes in a line that shows what the step on the line `author` did.
inline fn Track.pass(edit self, effect: Effect, author: Int, is_known: Bool, changed: u64) {
  // Only a marked step makes anything timed, and any other ends that for what it changes.
  claim if effect is not :marked or not is_known { @bits & ~(old @bits) == 0 }
  claim if effect is not :marked { @bits & changed == 0 and @origin == old @origin }

  match effect {
    :marked => {
      if is_known { @bits = all_bits }
      @origin = author
    }
    :declared => @bits = 0
    :unsaid => @bits &= ~changed
  }
}

// The step at `first` has been observed. This takes in one more line for each effect, and writes
// the derived fields of them all. The authors are on consecutive lines.
fn Track.follow(
  edit self,
  rule: Rule,
  batch: Tape,
  first: Int,
  effects: [Effect],
  first_author: Int,
  edit derived: [u8],
  row_size: Size,
) {
  slot = batch.packing.slots[rule.field]
  last = batch.value(first + effects.size, rule.field)
  is_known = last.is_known()
  var shown = batch.packed(first, slot)
  @store(edit derived, 0)
  for at, effect in effects {
    packed = batch.packed(first + at + 1, slot)
    @pass(effect, first_author + at, is_known, rule.widened(shown ^ packed))
    @store(edit derived, (at + 1) * row_size)
    shown = packed
  }

  if is_known { @value = last }
}

inline fn Track.store(self, edit derived: [u8], offset: Int) {
  derived.store_le64(offset, @bits)
  derived.store_le64(offset + 8, u64(@origin))
}

fn Rule.effect_of(self, step: Step) -> Effect {
  if @marks.any(signs => signs.are_on(step)) { return :marked }
  if @writes is some(signs) and signs.are_on(step) { :declared } else { :unsaid }
}

// Lists the effects of `count` steps from `from` on.
fn Rule.find_effects(self, batch: Tape, from: Int, count: Size, edit effects: List<Effect>) {
  effects.clear()
  effects.grow_to(count, :unsaid)
  if @writes is some(signs) { note_effect(signs, :declared, batch, from, edit effects) }
  for signs in @marks { note_effect(signs, :marked, batch, from, edit effects) }
}

fn note_effect(signs: Signs, effect: Effect, batch: Tape, from: Int, edit effects: [Effect]) {
  signs.visit_backward(batch, from, from + effects.size, index => {
    effects[index - from] = effect
    true
  })
}

// The bits that stop being timed if the field goes from one value to the other.
fn Rule.changed(self, from: Value, to: Value) -> u64 {
  if from is :number(x) and to is :number(y) { return @widened(x ^ y) }
  if differ(from, to) { all_bits } else { 0 }
}

inline fn Rule.widened(self, changed: u64) -> u64 {
  if @is_bitwise or changed == 0 { changed } else { all_bits }
}
