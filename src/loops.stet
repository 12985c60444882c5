// Decides whether some steps that only one log has are a pass of a waiting loop.
//
// `history` is the latest steps that both logs agreed on, and `pass` comes straight after them in
// the log of `side`.
import ./fields { Both, Field, Pair, Side, Step }
import ./maps { Machine }
import ./values { differ }

// Here an unknown value only equals another unknown, so a line that logs a store isn't idle.
pub fn is_same_but_for_timing(fields: [Field], a: Step, b: Step) -> Bool {
  for at, field in fields {
    if not field.role.is_timing and a.values[at] != b.values[at] { return false }
  }

  true
}

fn holds_same_state(fields: [Field], a: Step, b: Step) -> Bool {
  for at, field in fields {
    if field.role.is_state and a.values[at] != b.values[at] { return false }
  }

  true
}

// `following` is the step that each log goes on with, if the pass is folded.
pub fn is_waiting(
  machine: Machine,
  history: Deque<Pair>,
  side: Side,
  pass: [Frozen<Step>],
  following: Both<Frozen<Step>?>,
) -> Bool {
  require pass.size > 0

  // The pass ends with every value as it was when the logs last agreed.
  claim if result {
    history.size > 0 and every at, field in machine.fields {
      if field.role is :value | :flags | :stack {
        pass[pass.size - 1].values[at] == history[history.size - 1].of(side).values[at]
      }
    }
  }

  // Folding hides no value: each was also in the last step that agreed, or in that a pass earlier.
  claim if result {
    every index, step in pass {
      every at, field in machine.fields {
        if field.role is :value | :flags | :stack {
          step.values[at] == history[history.size - 1].of(side).values[at]
            or (pass.size <= history.size
              and step.values[at] == history[history.size - pass.size + index].of(side).values[at])
        }
      }
    }
  }

  if history.is_empty() { return false }
  start = history[history.size - 1].of(side).value
  if not comes_back(machine, start, pass, following.of(side)) { return false }

  // Coming back isn't enough, since a wrong path could do real work and then restore the registers.
  is_idle = pass.all(step => holds_same_state(machine.fields, start, step.value))
  if not is_idle and not repeats_history(machine.fields, history, side, pass) { return false }
  not other_log_shows_change(machine, history, side, pass, following.of(side.other()))
}

// Whether the route returns to one of a pass's addresses in fewer steps than the pass takes.
pub fn has_shortcut(pass: [u64], route: [u64]) -> Bool {
  var visits = Map.of(pass, address => (address, -pass.size))
  for at, address in route {
    edit visit = visits.get(address) else continue
    if at - visit < pass.size { return true }
    visit = at
  }

  false
}

fn comes_back(
  machine: Machine,
  start: Step,
  pass: [Frozen<Step>],
  following: Frozen<Step>?,
) -> Bool {
  last = pass[pass.size - 1].value
  if not holds_same_state(machine.fields, start, last) { return false }
  if machine.address_of(last) == machine.address_of(start) { return true }

  // If lines show the state after their steps, `start` may be the step that leads into the loop.
  machine.state is :after
    and following is some(next)
    and machine.address_of(next.value) == machine.address_of(pass[0].value)
}

fn repeats_history(
  fields: [Field],
  history: Deque<Pair>,
  side: Side,
  pass: [Frozen<Step>],
) -> Bool {
  if pass.size > history.size { return false }
  for at, step in pass {
    earlier = history[history.size - pass.size + at].of(side)
    if not is_same_but_for_timing(fields, earlier.value, step.value) { return false }
  }

  true
}

// A loop that counts in a field that this log lacks looks idle, but the other log gives it away.
// This judges by the last pass before the one in which the other log left the loop, if there is
// one, since the value that's waited for changes in that.
fn other_log_shows_change(
  machine: Machine,
  history: Deque<Pair>,
  side: Side,
  pass: [Frozen<Step>],
  other_next: Frozen<Step>?,
) -> Bool {
  size = pass.size
  end = if has_earlier_pass(machine, history, history.size - 1, size) {
    history.size - size
  } else {
    history.size
  }

  for at in max(end - size, 0)..end {
    own = history[at].of(side).value
    if not pass.any(step => machine.address_of(step.value) == machine.address_of(own)) { continue }

    // A step is set beside itself a pass earlier. In a first pass, it's judged by what it wrote.
    (from, to) = if has_earlier_pass(machine, history, at, size) {
      (at - size, at)
    } else if machine.state is :before {
      (at, at + 1)
    } else {
      (at - 1, at)
    }

    earlier = history.get(from)?.of(side.other()) else continue
    later = (history.get(to)?.of(side.other()) else other_next) else continue
    for position, field in machine.fields {
      is_hidden = field.role.is_state and not own.values[position].is_known()
      if is_hidden and differ(earlier.values[position], later.values[position]) { return true }
    }
  }

  false
}

fn has_earlier_pass(machine: Machine, history: Deque<Pair>, at: Int, size: Int) -> Bool {
  at >= size
    and machine.address_of(history[at - size].emulator.value)
      == machine.address_of(history[at].emulator.value)
}
