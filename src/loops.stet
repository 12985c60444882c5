// Decides whether some steps that only one log has are a pass of a waiting loop.
//
// `history` is the latest steps that both logs agreed on, and `pass` comes straight after them in
// the log of `side`.
import ./fields { Field, Pair, Side, Step }
import ./hidden_counts { counts_thrice, other_log_shows_count }
import ./maps { Machine }
import ./timed
import ./values { Value, are_identical_outside, differ, is_alike }

// How many passes of the history can bear on whether one is a wait.
pub const passes_judged = hidden_counts.passes_recalled

// A loop that has had a pass folded in one log. Its address is the lowest in it.
pub data Folded { side: Side, address: u64, size: Int }

pub fn Folded.of(machine: Machine, side: Side, pass: [Frozen<Step>]) -> Folded {
  address = pass.map(step => machine.address_of(step.value)).min() else panic("a pass has steps")
  Folded { side, address, size: pass.size }
}

// All such loops so far.
pub type FoldedLoops { by_address: Map<u64, List<Folded>> = Map() }

pub fn FoldedLoops.new() -> FoldedLoops { FoldedLoops {} }

pub fn FoldedLoops.add(edit self, folded: Folded) {
  claim @has(folded)
    and every other: Folded { other == folded or @has(other) == (old self).has(other) }

  @by_address.get_or_insert(folded.address, []).push_unique(folded)
}

pub fn FoldedLoops.has(self, folded: Folded) -> Bool {
  @by_address.get(folded.address)?.has(folded) == true
}

// The size of the shortest pass at this address, in either log.
pub fn FoldedLoops.shortest_at(self, address: u64) -> Int? {
  (try @by_address.get(address)).min_by(folded => folded.size)?.size
}

spec fn is_same_in(fields: [Field], field: Int, a: [Value], b: [Value]) -> Bool {
  0 <= field < a.size and timed.is_kept(fields, field, a[field], b)
}

// The same address, kind and values, apart from what's timed in `b`.
pub spec fn is_repeat(fields: [Field], a: [Value], b: [Value]) -> Bool {
  every at in 0..fields.size {
    if fields[at].is_significant() { is_same_in(fields, at, a, b) }
  }
}

pub spec fn changes_nothing(fields: [Field], a: Step, b: Step) -> Bool {
  every at in 0..fields.size {
    if fields[at].role is :value | :flags | :stack { is_same_in(fields, at, a.values, b.values) }
  }
}

spec fn is_same_place(machine: Machine, a: Step, b: Step) -> Bool {
  a.values.get(machine.address) == b.values.get(machine.address)
}

// The pass ends where `start` is, or else what follows it begins it again.
spec fn is_loop(machine: Machine, start: Step, pass: [Frozen<Step>], next: Frozen<Step>?) -> Bool {
  pass.size > 0
    and (is_same_place(machine, pass[pass.size - 1].value, start)
      or (machine.state is :after
        and next is some(step)
        and is_same_place(machine, step.value, pass[0].value)))
}

// The pass repeats the steps that were just compared. Wherever a value differs between the two,
// each still shows what it began with.
spec fn was_just_compared(
  machine: Machine,
  history: Deque<Pair>,
  side: Side,
  pass: [Frozen<Step>],
) -> Bool {
  if not 0 < pass.size <= history.size { return false }
  first = history.size - pass.size
  start = history[history.size - 1].of(side).value

  // Then its own first line shows what the earlier pass began with.
  is_entered_here = first == 0
    or (machine.state is :before
      and not is_same_place(machine, history[first - 1].of(side).value, start))
  earlier_start = history[if is_entered_here { first } else { first - 1 }].of(side).value
  every at in 0..pass.size {
    every field in 0..machine.fields.size {
      earlier = history[first + at].of(side).value
      not machine.fields[field].is_significant()
        or is_same_in(machine.fields, field, earlier.values, pass[at].values)
        or are_as_they_began(machine.fields, field, earlier_start, earlier, start, pass[at].value)
    }
  }
}

// Apart from what's timed in the later step, and from numeric flags that are the same in both.
spec fn are_as_they_began(
  fields: [Field],
  field: Int,
  earlier_start: Step,
  earlier: Step,
  later_start: Step,
  later: Step,
) -> Bool {
  claim if result { is_from_either(fields, field, later_start, earlier, later) }

  (some(a), some(b)) = (earlier.values.get(field), later.values.get(field)) else return false
  role = fields.get(field)?.role
  same: u64 = if role == :flags and a is :number(x) and b is :number(y) { ~(x ^ y) } else { 0 }
  left_out = same | timed.bits_of(fields, later.values, field)
  proof if a is :number(x)
      and b is :number(y)
      and later_start.values.get(field) is some(:number(began)) {
    bits_are_from_either(began, x, y, timed.bits_of(fields, later.values, field))
  }

  role is some(:value | :flags | :stack)
    and earlier_start.values.get(field) is some(a_began)
    and later_start.values.get(field) is some(b_began)
    and is_alike(left_out, a_began, a)
    and is_alike(left_out, b_began, b)
}

proof fn bits_are_from_either(began: u64, earlier: u64, now: u64, timed_bits: u64) {
  spec left_out = ~(earlier ^ now) | timed_bits
  claim if left_out == u64.max_value() { earlier | timed_bits == now | timed_bits } by bits
  claim if began | left_out == now | left_out {
    (now ^ began) & (now ^ earlier) & ~timed_bits == 0
  } by bits
}

// What isn't timed in the step's value is as in `start` or in `earlier`. Numeric flags may have
// some bits from each.
spec fn is_from_either(
  fields: [Field],
  field: Int,
  start: Step,
  earlier: Step,
  step: Step,
) -> Bool {
  is_same_in(fields, field, start.values, step.values)
    or is_same_in(fields, field, earlier.values, step.values)
    or (fields.get(field)?.role == :flags
      and start.values.get(field) is some(:number(x))
      and earlier.values.get(field) is some(:number(y))
      and step.values.get(field) is some(:number(now))
      and (now ^ x) & (now ^ y) & ~timed.bits_of(fields, step.values, field) == 0)
}

// It's a loop that ends with the values that it began with, and either changes nothing on the way
// or is the work that was just compared over again.
spec fn is_spare(
  machine: Machine,
  history: Deque<Pair>,
  side: Side,
  pass: [Frozen<Step>],
  next: Frozen<Step>?,
) -> Bool {
  if history.size == 0 { return false }
  start = history[history.size - 1].of(side).value
  is_still = every step in pass { changes_nothing(machine.fields, start, step.value) }
  is_loop(machine, start, pass, next)
    and changes_nothing(machine.fields, start, pass[pass.size - 1].value)
    and (is_still or was_just_compared(machine, history, side, pass))
}

spec fn lacks_nothing(fields: [Field], history: Deque<Pair>, side: Side) -> Bool {
  every at in 0..history.size {
    every field in 0..fields.size {
      if fields[field].role is :value | :flags | :stack {
        history[at].of(side).values.get(field) is not some(:unknown)
      }
    }
  }
}

spec fn lacks_a_timed_value(fields: [Field], pass: [Frozen<Step>]) -> Bool {
  any step in pass {
    any field in 0..fields.size {
      step.values.get(field) is some(:unknown) and timed.bits_of(fields, step.values, field) != 0
    }
  }
}

// The logs have gone round together twice, and the other one's value in a field that this one lacks
// changed both times, in what isn't timed. A wait may change it once as it begins, or once as it
// ends.
spec fn counts_unseen(
  machine: Machine,
  history: Deque<Pair>,
  side: Side,
  pass: [Frozen<Step>],
  field: Int,
) -> Bool {
  if pass.size == 0 or history.size <= 2 * pass.size { return false }
  first = history[history.size - 1 - 2 * pass.size]
  second = history[history.size - 1 - pass.size]
  (middle, last) =
    (second.of(side.other()).values, history[history.size - 1].of(side.other()).values)
  left_out =
    timed.bits_of(machine.fields, middle, field) | timed.bits_of(machine.fields, last, field)
  is_same_place(machine, first.emulator.value, second.emulator.value)
    and is_same_place(machine, second.emulator.value, history[history.size - 1].emulator.value)
    and is_same_place(machine, second.of(side).value, pass[pass.size - 1].value)
    and machine.fields.get(field)?.role is some(:value | :flags | :stack)
    and second.of(side).values.get(field) is some(:unknown)
    and first.of(side.other()).values.get(field) is some(earlier)
    and middle.get(field) is some(later)
    and differ(earlier, later)
    and not timed.is_kept(machine.fields, field, earlier, middle)
    and not (last.get(field) is some(latest) and is_alike(left_out, later, latest))
}

// Here an unknown value only equals another unknown, so a line that logs a store isn't idle.
// What's timed in the later step counts as timing.
pub fn is_same_but_for_timing(fields: [Field], earlier: Step, later: Step) -> Bool {
  claim result == is_repeat(fields, earlier.values, later.values)

  for at, field in fields {
    if field.role.must_match() and not timed.keeps(fields, at, earlier.values[at], later) {
      return false
    }
  }

  true
}

fn holds_same_state(fields: [Field], a: Step, b: Step) -> Bool {
  claim result == changes_nothing(fields, a, b)

  for at, field in fields {
    if field.role.is_state and not timed.keeps(fields, at, a.values[at], b) { return false }
  }

  true
}

pub fn is_idle(fields: [Field], start: Step, pass: [Frozen<Step>]) -> Bool {
  claim result == every step in pass { changes_nothing(fields, start, step.value) }

  pass.all(step => holds_same_state(fields, start, step.value))
}

// `next` follows the pass in its log, and the other log goes on with `ahead`.
pub fn is_waiting(
  machine: Machine,
  history: Deque<Pair>,
  side: Side,
  pass: [Frozen<Step>],
  next: Frozen<Step>?,
  ahead: [Frozen<Step>],
  folded: FoldedLoops,
) -> Bool {
  require pass.size > 0

  // The pass ends with every value that isn't timed as it was when the logs last agreed.
  claim if result {
    history.size > 0 and every at, field in machine.fields {
      if field.role is :value | :flags | :stack {
        start = history[history.size - 1].of(side).values[at]
        timed.is_kept(machine.fields, at, start, pass[pass.size - 1].values)
      }
    }
  }

  // Folding hides no value or flag that isn't timed: each was also in the last step that agreed, or
  // in that a pass earlier.
  claim if result {
    every index, step in pass {
      every at, field in machine.fields {
        if field.role is :value | :flags | :stack {
          is_same_in(machine.fields, at, history[history.size - 1].of(side).values, step.values)
            or (pass.size <= history.size
              and is_from_either(
                machine.fields,
                at,
                history[history.size - 1].of(side).value,
                history[history.size - pass.size + index].of(side).value,
                step.value,
              ))
        }
      }
    }
  }

  claim if result { is_spare(machine, history, side, pass, next) }

  // Every such pass is folded, unless its log lacks a value or the other changes omitted bits.
  claim if is_spare(machine, history, side, pass, next)
      and lacks_nothing(machine.fields, history, side)
      and not lacks_a_timed_value(machine.fields, pass)
      and every field in 0..machine.fields.size {
        hidden_counts.keeps_omitted_bits(machine.fields, history, side, ahead, field)
      } {
    result
  }

  // A loop that counts unseen isn't folded. Twice is only enough if it has never been a wait.
  claim every field in 0..machine.fields.size {
    every first in 0..history.size {
      if counts_thrice(machine, history, side, pass, ahead, field, first) { not result }
    }
  }

  claim every field in 0..machine.fields.size {
    if counts_unseen(machine, history, side, pass, field) {
      not result or folded.has(Folded.of(machine, side.other(), pass))
    }
  }

  is_known_wait = folded.has(Folded.of(machine, side.other(), pass))
    and not other_log_shows_count(machine, history, side, pass, ahead, :recent)
  not other_log_shows_change(machine, history, side, pass, ahead.first(), is_known_wait)
    and adds_nothing(machine, history, side, pass, next)
    and not other_log_shows_count(machine, history, side, pass, ahead, :current)
}

// Whether the pass is a wait as far as its own log shows. That only takes one pass of the history,
// and the step before it.
pub fn adds_nothing(
  machine: Machine,
  history: Deque<Pair>,
  side: Side,
  pass: [Frozen<Step>],
  next: Frozen<Step>?,
) -> Bool {
  require pass.size > 0
  claim result == is_spare(machine, history, side, pass, next)

  if history.is_empty() { return false }
  start = history[history.size - 1].of(side).value
  if not comes_back(machine, start, pass, next) { return false }

  // Coming back isn't enough, since a wrong path could do real work and then restore the registers.
  is_idle(machine.fields, start, pass) or repeats_history(machine, history, side, pass)
}

// Whether the route returns to one of a pass's addresses in fewer steps than the pass takes.
pub fn has_shortcut(pass: [u64], route: [u64]) -> Bool {
  var visits = Map.of(pass, address => (address, -pass.size))
  for at, address in route {
    edit visit = visits.get(address) else continue
    if at - visit < pass.size { return true }
    visit = at
  }

  false
}

fn comes_back(
  machine: Machine,
  start: Step,
  pass: [Frozen<Step>],
  following: Frozen<Step>?,
) -> Bool {
  require pass.size > 0
  claim result
    == (changes_nothing(machine.fields, start, pass[pass.size - 1].value)
      and is_loop(machine, start, pass, following))

  last = pass[pass.size - 1].value
  if not holds_same_state(machine.fields, start, last) { return false }
  if machine.address_of(last) == machine.address_of(start) { return true }

  // If lines show the state after their steps, `start` may be the step that leads into the loop.
  machine.state is :after
    and following is some(next)
    and machine.address_of(next.value) == machine.address_of(pass[0].value)
}

// A wait's first pass may show values from before the loop, up to the steps that overwrite them.
fn repeats_history(
  machine: Machine,
  history: Deque<Pair>,
  side: Side,
  pass: [Frozen<Step>],
) -> Bool {
  require pass.size > 0
  claim result == was_just_compared(machine, history, side, pass)

  if pass.size > history.size { return false }
  first = history.size - pass.size
  earlier_start = history[start_of_pass(machine, history, side, first)].of(side).value
  start = history[history.size - 1].of(side).value
  for at, step in pass {
    earlier = history[first + at].of(side).value
    if not repeats_step(machine.fields, earlier_start, earlier, start, step.value) { return false }
  }

  true
}

// The line that shows what the history's last pass began with, if that's from `first` on. It's the
// line before, unless there's none or that shows the state before the step which led into the loop.
fn start_of_pass(machine: Machine, history: Deque<Pair>, side: Side, first: Size) -> Size {
  if first == 0 { return first }
  (before, last) = (history[first - 1].of(side), history[history.size - 1].of(side))
  leads_in = machine.address_of(before.value) != machine.address_of(last.value)
  if machine.state is :before and leads_in { first } else { first - 1 }
}

// The two steps are a pass apart, and each follows the line that its own pass began with.
fn repeats_step(
  fields: [Field],
  earlier_start: Step,
  earlier: Step,
  later_start: Step,
  later: Step,
) -> Bool {
  claim result == every field in 0..fields.size {
    not fields[field].is_significant()
      or is_same_in(fields, field, earlier.values, later.values)
      or are_as_they_began(fields, field, earlier_start, earlier, later_start, later)
  }

  for at, field in fields {
    (a, b) = (earlier.values[at], later.values[at])
    if not field.role.must_match() or timed.keeps(fields, at, a, later) { continue }

    var left_out = timed.bits_in(fields, later, at)
    if field.role is :flags and a is :number(x) and b is :number(y) { left_out |= ~(x ^ y) }
    is_kept = field.role.is_state
      and are_identical_outside(left_out, earlier_start.values[at], a)
      and are_identical_outside(left_out, later_start.values[at], b)
    if not is_kept { return false }
  }

  true
}

// A loop that counts in a field that this log lacks looks idle, but the other log gives it away.
// This judges by the last pass before the one in which the other log left the loop, if there is
// one, since the value that's waited for changes in that. What's timed there is no change.
//
// A wait's first pass overwrites what was there before. So a change doesn't count if the next pass
// keeps the new value. Nor does one from the first pass if the loop `is_known_wait`, from having
// been folded in the other log and not having counted since.
fn other_log_shows_change(
  machine: Machine,
  history: Deque<Pair>,
  side: Side,
  pass: [Frozen<Step>],
  other_next: Frozen<Step>?,
  is_known_wait: Bool,
) -> Bool {
  claim if lacks_nothing(machine.fields, history, side) { not result }
  claim every field in 0..machine.fields.size {
    if counts_unseen(machine, history, side, pass, field) { result or is_known_wait }
  }

  size = pass.size
  end = if has_earlier_pass(machine, history, history.size - 1, size) {
    history.size - size
  } else {
    history.size
  }

  for at in max(end - size, 0)..end {
    invariant every field in 0..machine.fields.size {
      if counts_unseen(machine, history, side, pass, field) { at < end or is_known_wait }
    }

    own = history[at].of(side).value
    if not pass.any(step => machine.address_of(step.value) == machine.address_of(own)) { continue }

    // A step is set beside itself a pass earlier. In a first pass, it's judged by what it wrote.
    (from, to) = if has_earlier_pass(machine, history, at, size) {
      (at - size, at)
    } else if machine.state is :before {
      (at, at + 1)
    } else {
      (at - 1, at)
    }

    earlier = history.get(from)?.of(side.other()) else continue
    if is_known_wait and not has_earlier_pass(machine, history, from, size) { continue }
    later = (history.get(to)?.of(side.other()) else other_next) else continue
    has_next_pass = to + size < history.size and has_earlier_pass(machine, history, to + size, size)
    for position, field in machine.fields {
      invariant every done in 0..position {
        is_known_wait or at < end - 1 or not counts_unseen(machine, history, side, pass, done)
      }

      is_hidden = field.role.is_state and not own.values[position].is_known()
      if not is_hidden
          or not timed.changes(machine.fields, position, earlier.values[position], later.value) {
        continue
      }

      if not has_next_pass { return true }

      next = history[to + size].of(side.other()).value
      left_out = timed.bits_in(machine.fields, later.value, position)
        | timed.bits_in(machine.fields, next, position)
      if not are_identical_outside(left_out, later.values[position], next.values[position]) {
        return true
      }
    }
  }

  false
}

fn has_earlier_pass(machine: Machine, history: Deque<Pair>, at: Int, size: Int) -> Bool {
  at >= size
    and machine.address_of(history[at - size].emulator.value)
      == machine.address_of(history[at].emulator.value)
}
