// Follows which of a log's values are timed, and adds that to its steps as they're loaded.
import ./batches { Batch }
import ./brackets { Bracket, Brackets }
import ./fields { Field, Limit, Step, TimedAt }
import ./maps { Machine }
import ./packing { Packing }
import ./signs { Signs }
import ./tapes { Tape }
import ./values { Value, differ }

// Anything but numeric flags is either timed in all of these or not at all.
const all_bits = u64.max_value()

// What the map says that a step does to a field.
type Effect = marked | declared | unsaid

// A field that can be timed, and the steps that are marked for it or declared to write it.
type Rule {
  field: Size,
  timed_at: TimedAt,
  is_bitwise: Bool,
  omitted: u64,
  marks: Signs,
  writes: Signs,
}

// The latest value that the log showed, its timed bits, and the line of the last marked step.
data Track { value: Value = :unknown, bits: u64 = 0, origin: Int = 0 }

// Where each row has a track's bits and its origin.
data Offsets { bits: Size, origin: Size, row_size: Size }

fn Offsets.of(packing: Packing, at: TimedAt) -> Offsets {
  (bits, origin) = (packing.slots[at.bits], packing.slots[at.origin])
  Offsets { bits: bits.offset, origin: origin.offset, row_size: packing.row_size }
}

// What a handler may put back, with a track for each rule. If lines show the state before, its
// first has the flags as entering left them, so those may also go back to how they were `earlier`.
data Saved { began: List<Track>, earlier: List<Track> }

pub type Tracker {
  machine: Machine,
  rules: List<Rule>,
  tracks: List<Track>,  // One for each rule.
  previous: Frozen<Step>? = none,
  brackets: Brackets,
  saved: Deque<Saved> = Deque(),  // For each handler that may still return.
  returned: Saved? = none,        // The next line will show what this handler left.
  effects: List<Effect> = [],     // This and the next are scratch space.
  spare: Tape? = none,
}

// Returns none if nothing is marked.
pub fn Tracker.of(machine: Machine, max_handler: Limit) -> Tracker? {
  rules = machine.timed_fields().map(field => Rule.of(machine, field))
  if rules.is_empty() { return none }
  Tracker { machine, tracks: rules.map(_ => Track {}), rules, brackets: Brackets.new(max_handler) }
}

fn Rule.of(machine: Machine, field: Size) -> Rule {
  Field { timed_at, role, width, omitted, .. } = machine.fields[field]
  Rule {
    field,
    timed_at: timed_at else panic("only a marked field is timed"),
    is_bitwise: role is :flags and width is not none,
    omitted,
    marks: machine.marks[field],
    writes: machine.writes[field],
  }
}

// Adds the log's next steps to the tape. The batch's rows only have the map's fields.
pub fn Tracker.add(edit self, edit tape: Tape, batch: Batch, lines_before: Int) {
  claim tape.extends(old tape)

  var tracked = @spare.take() else Tape.new(tape.packing), landmarks = 0
  tracked.clear()
  while tracked.end < batch.tape.end {
    first = tracked.end
    step = Frozen.of(step_at(batch.tape, first, lines_before))
    landmark = batch.landmarks.get(landmarks) else batch.tape.end
    if first == landmark {
      landmarks += 1
      @observe(step, @read_bracket(tape.end + first, step))
    } else {
      @observe(step, Bracket { enters: false, closes: none })
    }

    end = if first == landmark { first + 1 } else { min(batch.tape.stretch_end(first), landmark) }
    @add_run(edit tracked, batch.tape, end, lines_before)
  }

  tape.absorb(edit tracked, lines_before)
  @spare = tracked
}

fn step_at(batch: Tape, index: Int, lines_before: Int) -> Step {
  var step = batch.step(index)
  step.line += lines_before
  step
}

// Adds the batch's steps up to `end`, which are all in one stretch. The first has been observed,
// and the others neither enter a handler nor show what one left.
fn Tracker.add_run(edit self, edit tracked: Tape, batch: Tape, end: Int, lines_before: Int) {
  (first, packing) = (tracked.end, copy tracked.packing)
  edit rows = tracked.spare_rows(end - first)
  widen(batch.rows_from(first), batch.packing.row_size, edit rows, packing.row_size, end - first)

  author = first + Int(@machine.state is :after)  // Of the second line.
  line = batch.line(first)
  for at, rule in @rules {
    rule.find_effects(batch, author, end - first - 1, edit @effects)
    offsets = Offsets.of(packing.value, rule.timed_at)
    author_line = lines_before + line + author - first
    @tracks[at].follow(rule, batch, first, @effects, author_line, edit rows, offsets)
  }

  if end - 1 > first { @previous = Frozen.of(step_at(batch, end - 1, lines_before)) }
  stretch = batch.stretch_at(first)
  tracked.add_rows(line, stretch.fixed, stretch.epoch, batch.ticks_from(first)[..end - first])
}

// Copies each row to the start of a longer one, along with up to 7 bytes that follow it.
fn widen(rows: [u8], row_size: Size, edit wide_rows: [u8], wide_size: Size, count: Size) {
  for offset in 0..row_size by 8 {
    for row in 0..count {
      wide_rows.store_le64(row * wide_size + offset, rows.load_le64(row * row_size + offset))
    }
  }
}

fn Tracker.read_bracket(edit self, index: Int, step: Frozen<Step>) -> Bracket {
  var stack = Value.unknown
  if @machine.stack is some(field) and @previous is some(previous) {
    stack = previous.values[field]
  }

  @brackets.read(@machine, index, step, stack)
}

fn Tracker.observe(edit self, step: Frozen<Step>, bracket: Bracket) {
  is_before = @machine.state is :before
  if bracket.enters and not is_before { @saved.push_back(Saved { began: @tracks, earlier: [] }) }
  earlier: List<Track>? = if bracket.enters and is_before { @earlier_flags() } else { none }

  @pass_line(step)
  if @returned.take() is some(saved) { @restore(saved, step.value) }
  if take earlier is some(flags) { @saved.push_back(Saved { began: @tracks, earlier: flags }) }

  if bracket.closes is not none {
    saved = @saved.pop_back() else panic("a handler is entered before it returns")
    if is_before { @returned = saved } else { @restore(saved, step.value) }
  }

  while @saved.size > @brackets.depth() { @saved.pop_front() }
}

fn Tracker.pass_line(edit self, step: Frozen<Step>) {
  author: Frozen<Step>? = if @machine.state is :after { step } else { @previous }
  for at, rule in @rules {
    edit track = @tracks[at]
    value = step.values[rule.field]
    if author is some(by) {
      track.pass(
        rule.effect_of(by.value),
        by.line,
        value.is_known(),
        rule.changed(track.value, value),
      )
    }

    if value.is_known() { track.value = value }
  }

  @previous = step
}

// The next line enters a handler. This gives the flags before it, unless the last step wrote them.
fn Tracker.earlier_flags(self) -> List<Track> {
  if @returned is some(saved) { return saved.earlier }
  List.filled_by(@rules.size, at => {
    is_kept = @machine.fields[@rules[at].field].role is :flags
      and @previous is some(step)
      and @rules[at].effect_of(step.value) is :unsaid
    if is_kept { @tracks[at] } else { Track {} }
  })
}

// The step shows what a handler left.
fn Tracker.restore(edit self, saved: Saved, step: Step) {
  for tracks in [saved.began[..], saved.earlier[..]] {
    for at, track in tracks {
      @tracks[at].restore(@rules[at], track, step.values[@rules[at].field])
    }
  }
}

fn Track.restore(edit self, rule: Rule, saved: Track, shown: Value) {
  // A handler only gives back bits that were timed before it, and that have their old value.
  claim if shown.is_known() { @value == old @value }
  claim @bits & ~(old @bits) & ~saved.bits == 0
  claim if @bits != old @bits and @value is :number(now) and saved.value is :number(then) {
    (now ^ then) & @bits & ~(old @bits) == 0
  }

  // The next line that shows the field will tell.
  if not shown.is_known() and @bits == 0 and saved.bits != 0 { self = saved }

  changed = rule.changed(saved.value, @value)
  if saved.bits & ~changed == 0 { return }
  if changed & ~rule.omitted == 0 or @bits == 0 { @origin = saved.origin }
  @bits |= saved.bits & ~changed
}

// Takes in a line that shows what the step on the line `author` did.
inline fn Track.pass(edit self, effect: Effect, author: Int, is_known: Bool, changed: u64) {
  // Only a marked step makes anything timed, and any other ends that for what it changes.
  claim if effect is not :marked or not is_known { @bits & ~(old @bits) == 0 }
  claim if effect is not :marked { @bits & changed == 0 and @origin == old @origin }

  match effect {
    :marked => {
      if is_known { @bits = all_bits }
      @origin = author
    }
    :declared => @bits = 0
    :unsaid => @bits &= ~changed
  }
}

// The step at `first` has been observed. This takes in one more line for each effect, and writes
// what's timed into the `rows` of them all. The authors are on consecutive lines.
fn Track.follow(
  edit self,
  rule: Rule,
  batch: Tape,
  first: Int,
  effects: [Effect],
  first_author: Int,
  edit rows: [u8],
  offsets: Offsets,
) {
  slot = batch.packing.slots[rule.field]
  last = batch.value(first + effects.size, rule.field)
  is_known = last.is_known()
  var shown = batch.packed(first, slot)
  @store(edit rows, 0, offsets)
  for at, effect in effects {
    packed = batch.packed(first + at + 1, slot)
    @pass(effect, first_author + at, is_known, rule.widened(shown ^ packed))
    @store(edit rows, at + 1, offsets)
    shown = packed
  }

  if is_known { @value = last }
}

inline fn Track.store(self, edit rows: [u8], row: Size, offsets: Offsets) {
  rows.store_le64(row * offsets.row_size + offsets.bits, @bits)
  rows.store_le64(row * offsets.row_size + offsets.origin, u64(@origin))
}

fn Rule.effect_of(self, step: Step) -> Effect {
  if @marks.are_on(step) { :marked } else if @writes.are_on(step) { :declared } else { :unsaid }
}

// Lists the effects of `count` steps from `from` on.
fn Rule.find_effects(self, batch: Tape, from: Int, count: Size, edit effects: List<Effect>) {
  effects.clear()
  effects.grow_to(count, :unsaid)
  @writes.each_in(batch, from, from + count, index => { effects[index - from] = :declared })
  @marks.each_in(batch, from, from + count, index => { effects[index - from] = :marked })
}

// The bits that stop being timed if the field goes from one value to the other.
fn Rule.changed(self, from: Value, to: Value) -> u64 {
  if from is :number(x) and to is :number(y) { return @widened(x ^ y) }
  if differ(from, to) { all_bits } else { 0 }
}

inline fn Rule.widened(self, changed: u64) -> u64 {
  if @is_bitwise or changed & ~@omitted == 0 { changed } else { all_bits }
}
