// Remembers which step of a log last wrote each field.
import ./fields { Step }
import ./maps { Machine }
import ./values { Value, differ }

pub data Write {
  by: Frozen<Step>,
  replaced: Value,
  // If the lines before didn't show the field, any step from this line on could be the writer.
  uncertain_since: Int? = none,
}

// The latest value that the log showed, and the line that showed it.
type Track { value: Value = :unknown, line: Int = 0, write: Write? = none }

pub type Writers { tracks: List<Track>, pub readonly previous: Frozen<Step>? = none }

pub fn Writers.new(machine: Machine) -> Writers {
  Writers { tracks: machine.fields.map(_ => Track {}) }
}

pub fn Writers.last_write(self, field: Int) -> Write? { @tracks[field].write }

// Takes the log's next step into account.
pub fn Writers.observe(edit self, machine: Machine, step: Frozen<Step>) {
  // Whichever state a line shows, the step before it chose its address.
  if @previous is some(previous) {
    @tracks[machine.address].write = Write {
      by: previous,
      replaced: previous.values[machine.address],
    }
  }

  author: Frozen<Step>? = if machine.state is :after { step } else { @previous }
  declared = if author is some(by) { machine.fields_written_by(by.value) } else { [] }
  for at, field in machine.fields {
    if not field.role.is_state { continue }
    edit track = @tracks[at]
    value = step.values[at]
    if author is some(by) {
      if declared.has(at) {
        track = Track { write: Write { by, replaced: track.value } }
      } else if differ(track.value, value) {
        uncertain_since: Int? = if @previous?.line == track.line { none } else { track.line }
        track.write = Write { by, replaced: track.value, uncertain_since }
      }
    }

    if value.is_known() {
      track.value = value
      track.line = step.line
    }
  }

  @previous = step
}

// Forgets a handler's writes to the fields that it put back, since saving and restoring a value
// doesn't make it wrong. `saved` is from when it began, and `restored` shows the state that it
// left.
pub fn Writers.look_past_handler(edit self, machine: Machine, saved: Writers, restored: Step) {
  for at, field in machine.fields {
    track = saved.tracks[at]
    if field.role.is_state and track.value.is_known() and track.value == restored.values[at] {
      @tracks[at].value = track.value
      @tracks[at].write = track.write
    }
  }
}
