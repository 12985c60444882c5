// Remembers which step of a log last wrote each field, and the value that the log last showed.
import ./fields { Step }
import ./maps { Machine }
import ./selections { Selection }
import ./tapes { Tape }
import ./values { Value }

pub data Write {
  by: Frozen<Step>,
  replaced: Value,
  // If the lines before didn't show the field, any step from this line on could be the writer.
  uncertain_since: Int? = none,
}

// A handler's last step, and the lines of the steps just before its interrupt. There are two of
// those if it came straight after another handler: that one's return, and the interrupted code's
// step.
pub data Return { by: Frozen<Step>, lines_before: List<Int> }

// Whether the return may have made a write that's put down to the step before its interrupt.
pub fn Return.may_have_made(self, machine: Machine, field: Int, write: Write) -> Bool {
  @lines_before.has(write.by.line)
    and (machine.fields[field].role is :flags | :stack or machine.is_declared(@by.value, field))
}

// The latest value that the log showed, and the line that showed it.
type Track { value: Value = :unknown, line: Int = 0, write: Write? = none }

pub type Writers {
  tracks: List<Track>,
  shown: List<Value>,  // Unlike a track's value, these outlast a write that the log doesn't show.
  pub readonly previous: Frozen<Step>? = none,
}

pub fn Writers.new(machine: Machine) -> Writers {
  Writers { tracks: machine.fields.map(_ => Track {}), shown: machine.fields.map(_ => :unknown) }
}

pub fn Writers.last_write(self, field: Int) -> Write? { @tracks[field].write }

// The step, with the last value that was shown in place of each that it lacks.
pub fn Writers.filled_in(self, take step: Frozen<Step>) -> Frozen<Step> {
  for at, value in @shown {
    if value.is_known() and not step.values[at].is_known() {
      step.edit_value(filled => { filled.values[at] = value })
    }
  }

  step
}

// Takes the log's next step into account.
pub fn Writers.observe(edit self, machine: Machine, step: Frozen<Step>) {
  // Whichever state a line shows, the step before it chose its address.
  if @previous is some(previous) {
    @tracks[machine.address].write = Write {
      by: previous,
      replaced: previous.values[machine.address],
    }
  }

  author: Frozen<Step>? = if machine.state is :after { step } else { @previous }
  for at, field in machine.fields {
    if not field.role.is_state { continue }
    value = step.values[at]
    if value.is_known() { @shown[at] = value }
    edit track = @tracks[at]
    if track.line == step.line { continue }  // `look_past_handler` has dealt with it.
    if author is some(by) {
      if machine.is_declared(by.value, at) or machine.is_marked(by.value, at) {
        track = Track { write: Write { by, replaced: track.value } }
      } else if field.tells_apart(track.value, value) {
        uncertain_since: Int? = if @previous?.line == track.line { none } else { track.line }
        track.write = Write { by, replaced: track.value, uncertain_since }
      }
    }

    if value.is_known() {
      track.value = value
      track.line = step.line
    }
  }

  @previous = step
}

// Does what observing each of the tape's steps in `from..to` would, and unpacks only a few.
pub fn Writers.observe_all(edit self, machine: Machine, tape: Tape, from: Int, to: Int) {
  var first = from
  while first < to {
    last = min(tape.stretch_end(first), to) - 1
    @observe(machine, Frozen.of(tape.step(first)))
    if last - 1 > first { @observe_within_stretch(machine, tape, first, last - 1) }
    if last > first { @observe(machine, Frozen.of(tape.step(last))) }
    first = last + 1
  }
}

// Observes the steps after `first`, up to and including `last`, for all fields but the address.
fn Writers.observe_within_stretch(edit self, machine: Machine, tape: Tape, first: Int, last: Int) {
  changes = last_changes(tape, first, last)
  previous = Frozen.of(tape.step(last))
  lag = Int(machine.state is :before)  // How many steps later a write shows.
  for at, field in machine.fields {
    if not field.role.is_state { continue }
    edit track = @tracks[at]
    changed = changes[at] else first
    declared = last_declared(machine, tape, at, changed + 1 - lag, last + 1 - lag)
    value = previous.values[at]
    if value.is_known() {
      if (declared else changes[at].map(index => index - lag)) is some(author) {
        replaced = tape.value(author + lag - 1, at)
        track.write = Write { by: Frozen.of(tape.step(author)), replaced }
      }

      track.value = value
      track.line = previous.line
    } else if declared is some(author) {
      is_first = last_declared(machine, tape, at, first + 1 - lag, author) is none
      replaced = if is_first { copy track.value } else { Value.unknown }
      track = Track { write: Write { by: Frozen.of(tape.step(author)), replaced } }
    }
  }

  @previous = previous
}

// For each field that steps write, the last step up to `last` that shows another value than the one
// before it, which is `first` or later. A change in omitted bits doesn't count.
fn last_changes(tape: Tape, first: Int, last: Int) -> List<Int?> {
  packing = tape.packing.value
  var changes = List<Int?>.filled(packing.fields.size, none), end = last
  var unchanged = Selection.of(packing, at => packing.fields[at].role.is_state)
  (earlier, later) = (tape.rows_from(first), tape.rows_from(first + 1))
  while unchanged.last_difference(earlier, later, end - first) is some(offset) {
    end = first + offset
    for at, slot in packing.slots {
      if changes[at] is not none { continue }
      if (tape.packed(end, slot) ^ tape.packed(end + 1, slot)) & ~packing.fields[at].omitted != 0 {
        changes[at] = end + 1
        unchanged.set(slot, false)
      }
    }
  }

  changes
}

// The last step in `from..to` that's marked for the field, or whose kind is declared to write it.
fn last_declared(machine: Machine, tape: Tape, field: Int, from: Int, to: Int) -> Int? {
  declared = machine.writes[field].last_in(tape, from, to)
  machine.marks[field].last_in(tape, declared else from, to) else declared
}

// Forgets a handler's writes to the fields that it put back, since saving and restoring a value
// doesn't make it wrong. `saved` is from before its `entry`, and `restored` shows the state that it
// left.
pub fn Writers.look_past_handler(
  edit self,
  machine: Machine,
  saved: Writers,
  entry: Step,
  restored: Frozen<Step>,
) {
  // A line that shows the state before its step still shows the interrupted code's last write.
  is_before = machine.state is :before
  var unbroken = saved
  if is_before { unbroken.observe(machine, restored) }

  for at, field in machine.fields {
    (earlier, value) = (saved.tracks[at].value, restored.values[at])
    if not field.role.is_state or not value.is_known() { continue }

    // The entry's line has the flags and the stack as entering left them, so the line before
    // counts.
    is_on_entry = is_before and entry.values[at].is_known()
    is_put_back = (is_on_entry and not field.tells_apart(value, entry.values[at]))
      or (earlier.is_known()
        and not field.tells_apart(value, earlier)
        and (not is_on_entry or field.role is :flags | :stack))
    if is_put_back {
      @tracks[at] = Track { ..unbroken.tracks[at], line: restored.line }
    }
  }
}
