// Tells when a loop counts in a field that one log lacks, from what the other log shows of it.
//
// A wait may give the field a new value as it begins and another as it ends. It takes a loop that
// counts to do that in three passes running. Omitted bits may be lacking too, since a log can show
// them as clear whatever they are.
part proofs/hidden_counts

import ./fields { Field, Pair, Side, Step }
import ./maps { Machine }
import ./timed
import ./values { Value, are_identical_outside, differ }

pub const counting_passes = 3

// Those may be followed by part of another, and the first is set beside the one before it.
pub const passes_recalled = counting_passes + 2

// The other log's latest steps, and from `now` on its next ones. Those in `start..end` go round the
// loop, in passes of `size`.
data Laps { steps: List<Frozen<Step>>, size: Size, start: Size, now: Size, end: Size }

// Which three passes to go by. The `current` ones have begun, and have a new value in the latest
// pass or later.
pub type Reach = current | recent

// The other log's line at this position, counting from the start of the history.
spec fn line_at(history: Deque<Pair>, side: Side, ahead: [Frozen<Step>], at: Int) -> Frozen<Step>? {
  if at < history.size { history.get(at)?.of(side.other()) } else { ahead.get(at - history.size) }
}

// The logs have gone round together three times, and the other one shows the same step giving a new
// value each time to a field that this one lacks. `first` is where the history has the first of
// those.
pub spec fn counts_thrice(
  machine: Machine,
  history: Deque<Pair>,
  side: Side,
  pass: [Frozen<Step>],
  ahead: [Frozen<Step>],
  field: Int,
  first: Int,
) -> Bool {
  size = pass.size
  if size == 0 or first < 0 or not history.size - 3 * size <= first < history.size - 2 * size {
    return false
  }

  shown = first + if machine.state is :before { 1 } else { 0 }
  machine.fields.get(field)?.role is some(:value | :flags | :stack)
    and (any step in pass { step.values.get(field) is some(:unknown) })
    and is_one_round(machine, pass)
    and (every at in first..history.size {
      history[at].of(side.other()).values.get(machine.address)
        == pass[(at - history.size).floor_mod(size)].values.get(machine.address)
    })
    and is_new(machine.fields, history, side, ahead, field, shown, size)
    and is_new(machine.fields, history, side, ahead, field, shown + size, size)
    and is_new(machine.fields, history, side, ahead, field, shown + 2 * size, size)
}

// The field has no omitted bits, or the other log shows the same ones in all of these lines.
pub spec fn keeps_omitted_bits(
  fields: [Field],
  history: Deque<Pair>,
  side: Side,
  ahead: [Frozen<Step>],
  field: Int,
) -> Bool {
  omitted = fields.get(field)?.omitted else 0
  omitted == 0 or every at in 1..history.size + ahead.size {
    show_same(
      field,
      ~omitted,
      line_at(history, side, ahead, at - 1),
      line_at(history, side, ahead, at),
    )
  }
}

spec fn show_same(field: Int, left_out: u64, a: Frozen<Step>?, b: Frozen<Step>?) -> Bool {
  a?.values.get(field) is some(:number(x))
    and b?.values.get(field) is some(:number(y))
    and (x ^ y) & ~left_out == 0
}

spec fn is_one_round(machine: Machine, pass: [Frozen<Step>]) -> Bool {
  every size in 1..pass.size {
    pass.size % size != 0 or any at in size..pass.size {
      pass[at].values.get(machine.address) != pass[at - size].values.get(machine.address)
    }
  }
}

// The line's value differs from that on the line before, and isn't what was there a pass earlier.
// What's timed in it counts for neither.
spec fn is_new(
  fields: [Field],
  history: Deque<Pair>,
  side: Side,
  ahead: [Frozen<Step>],
  field: Int,
  at: Int,
  size: Int,
) -> Bool {
  is_new_beside(
    fields,
    field,
    line_at(history, side, ahead, at),
    line_at(history, side, ahead, at - 1),
    line_at(history, side, ahead, at - size),
  )
}

spec fn is_new_beside(
  fields: [Field],
  field: Int,
  line: Frozen<Step>?,
  before: Frozen<Step>?,
  pass_earlier: Frozen<Step>?,
) -> Bool {
  line is some(step)
    and step.values.get(field) is some(value)
    and before?.values.get(field) is some(previous)
    and differ(previous, value)
    and not timed.is_kept(fields, field, previous, step.values)
    and not (pass_earlier?.values.get(field) is some(earlier)
      and timed.is_kept(fields, field, earlier, step.values))
}

pub fn may_hide_a_count(fields: [Field], pass: [Frozen<Step>]) -> Bool {
  if fields.any(field => field.omitted != 0) { return true }
  for step in pass {
    for field in 0..fields.size {
      if is_lacking(fields, step.value, field) { return true }
    }
  }

  false
}

fn is_lacking(fields: [Field], step: Step, field: Int) -> Bool {
  fields[field].role.is_state and not step.values[field].is_known()
}

// `pass` follows the history in the log of `side`, and `ahead` follows it in the other.
pub fn other_log_shows_count(
  machine: Machine,
  history: Deque<Pair>,
  side: Side,
  pass: [Frozen<Step>],
  ahead: [Frozen<Step>],
  reach: Reach,
) -> Bool {
  claim every field in 0..machine.fields.size {
    every first in 0..history.size {
      if counts_thrice(machine, history, side, pass, ahead, field, first) { result }
    }
  }

  claim if result {
    any field in 0..machine.fields.size {
      not keeps_omitted_bits(machine.fields, history, side, ahead, field)
        or (machine.fields[field].role is :value | :flags | :stack
          and any step in pass { step.values.get(field) is some(:unknown) })
    }
  }

  for field in 0..machine.fields.size {
    is_lacked = pass.any(step => is_lacking(machine.fields, step.value, field))
    omitted = machine.fields[field].omitted
    if not is_lacked and omitted == 0 { continue }

    laps = Laps.of(machine, history, side, ahead, one_round(machine, pass))
    if laps.counts(machine, field, if is_lacked { 0 } else { ~omitted }, reach) { return true }
    prove every first in 0..history.size {
      not counts_thrice(machine, history, side, pass, ahead, field, first)
    } by {
      if counts_thrice(machine, history, side, pass, ahead, field, first) {
        thrice_shows_in_laps(laps, machine, history, side, pass, ahead, field, first)
      }
    }
  }

  false
}

// The addresses of the pass, or of the shorter loop that it goes round several times.
fn one_round(machine: Machine, pass: [Frozen<Step>]) -> List<u64> {
  claim if is_one_round(machine, pass) { result.size == pass.size }
  claim result.size <= pass.size and every at in 0..result.size {
    pass[at].values.get(machine.address) == Value.number(result[at])
  }

  route = pass.map(step => machine.address_of(step.value))
  for size in 1..route.size {
    if route.size % size == 0 and route[size..] == route[..route.size - size] {
      return copy route[..size]
    }
  }

  route
}

fn Laps.of(
  machine: Machine,
  history: Deque<Pair>,
  side: Side,
  ahead: [Frozen<Step>],
  route: [u64],
) -> Laps {
  require route.size > 0
  claim result.is_cut_from(history, side, ahead, route.size)
  claim result.start <= max(result.now - 3 * route.size, 0)
    or result.steps[result.start - 1].values.get(machine.address)
      != Value.number(route[(result.start - 1 - result.now).floor_mod(route.size)])

  size = route.size
  now = min(history.size, passes_recalled * size)
  steps = List.filled_by(now, at => copy history[history.size - now + at].of(side.other())) + ahead
  var start = now, end = now
  while start > 0
      and machine.address_of(steps[start - 1].value) == route[(start - 1 - now).floor_mod(size)] {
    start -= 1
  }

  while end < steps.size and machine.address_of(steps[end].value) == route[(end - now) % size] {
    end += 1
  }

  // If the loop was entered too long ago to see where, a pass begins at its lowest address.
  if now - start == passes_recalled * size {
    start = route.find_min_by(address => address) else panic("a pass has steps")
  }

  Laps { steps, size, start, now, end }
}

// Here and below, a change in the bits that are `left_out` doesn't count.
fn Laps.counts(self, machine: Machine, field: Int, left_out: u64, reach: Reach) -> Bool {
  claim every at in @start..@now {
    if left_out == 0 and @shows_thrice(machine, field, at) { result }
  }

  claim if @size > 0 and @is_steady(field, left_out) { not result }

  since = if reach is :current { @now - @size } else { 0 }
  var first = @start
  while first < @now or first == @start {
    (second, third) = (first + @size, first + 2 * @size)
    if @has_new_value(machine, field, left_out, first, second)
        and @has_new_value(machine, field, left_out, second, third)
        and @has_new_value(machine, field, left_out, max(third, since), third + @size) {
      return true
    }

    first = second
  }

  false
}

// Whether a step in `from..to` changes the field, and not to what it did a pass earlier or to a
// timed value.
fn Laps.has_new_value(
  self,
  machine: Machine,
  field: Int,
  left_out: u64,
  from: Size,
  to: Int,
) -> Bool {
  claim every at in from..min(to, @end) {
    if left_out == 0 and @shows_new(machine, field, at) { result }
  }

  claim if from > 0 and @is_steady(field, left_out) { not result }

  for at in from..min(to, @end) {
    line = at + Int(machine.state is :before)  // The one that shows what the step wrote.
    step = @steps.get(line)?.value else return false
    (value, bits) = (step.values[field], left_out | timed.bits_in(machine.fields, step, field))
    is_repeat = at - @size >= @start
      and are_identical_outside(bits, @steps[line - @size].values[field], value)
    if not value.is_known() or is_repeat { continue }
    if not are_identical_outside(bits, @last_known(field, line), value) { return true }
  }

  false
}

// A log may only show the field in some of its lines.
fn Laps.last_known(self, field: Int, before: Int) -> Value {
  @steps[..before].last_where(step => step.values[field].is_known())?.values[field] else :unknown
}
