// What the walk does with a log that hasn't yet taken the interrupt that the other is entering.
//
// It may be waiting for that interrupt, and then its passes are folded. But the logs needn't have
// parted, so a pass may also be a round of a short main loop that both of them go on to make.
part of alignment

// `entry` is the other log's next step.
fn Walk.pass_before_interrupt(
  self,
  edit traces: Both<Trace>,
  late: Side,
  entry: Step,
  edit level: Level,
) -> Pass? {
  claim have_looked_ahead(traces, old traces)
  claim if succeeds and result is some(found) {
    found.side == late and was_judged(late, found.steps)
  }

  if @backlogs.of(late).oldest() is not none { return none }
  steps = try @waiting_pass(edit traces, late, edit level.history, @limits.max_loop)
  if @waiting_pass(edit traces, late.other(), edit level.history, steps.size - 1) is not none {
    return none
  }

  pass = Pass { side: late, steps }
  if @has_new_timed_value(pass, entry, level) { return none }

  // A wait is judged once, on its first pass.
  is_under_way = level.waits.of(late)?.last_pass.size == pass.steps.size
  if is_under_way or not @is_work(edit traces, pass, level) { pass } else { none }
}

fn Walk.is_work(self, edit traces: Both<Trace>, pass: Pass, level: Level) -> Bool {
  claim have_looked_ahead(traces, old traces)

  reach = max(@limits.max_loop, 2 * pass.steps.size)
  if not @has_loop_inside(edit traces, pass, level.history, reach) { return false }

  // If comparing these steps would make the interrupt too late, they can only be a wait for it.
  early = pass.side.other()
  if @is_piling_up(early) { return false }
  owed = @backlogs.of(early).count() + 1
  distance = traces.of(pass.side).steps_to_interrupt(owed, @limits.max_shift) else return false

  count = max(reach, distance + 2 * pass.steps.size)
  ahead = Both {
    emulator: traces.emulator.upcoming(count),
    reference: traces.reference.upcoming(count),
  }

  not @is_wait_with_pause(pass, ahead, level)
}

// A round of work has a shorter loop inside it, which is its wait. That may not go round in this
// very pass, so this goes by what has been folded here, or else looks `reach` steps back and ahead.
fn Walk.has_loop_inside(
  self,
  edit traces: Both<Trace>,
  pass: Pass,
  history: History,
  reach: Int,
) -> Bool {
  claim have_looked_ahead(traces, old traces)

  addresses = @route(pass.steps)
  folded_sizes = addresses.filter_map(address => @folded_loops.shortest_at(address))
  if folded_sizes.min() is some(shortest) and shortest <= addresses.size {
    return shortest < addresses.size
  }

  behind = history.route(@machine.address, reach)
  Side.all.any(side => {
    loops.has_shortcut(addresses, copy behind + @route(traces.of(side).upcoming(reach)))
  })
}

// The loop inside is only a pause if it's in the pass itself, and the logs don't part in it, but
// both leave the outer loop by the same new step, after different numbers of passes.
fn Walk.is_wait_with_pause(
  self,
  pass: Pass,
  ahead: Both<List<Frozen<Step>>>,
  level: Level,
) -> Bool {
  addresses = @route(pass.steps)
  if not loops.has_shortcut(addresses, addresses) { return false }

  (early, late) = (pass.side.other(), pass.side)
  early_exit = @exit_from(pass, early, ahead.of(early), level) else return false
  late_exit = @exit_from(pass, late, ahead.of(late), level) else return false
  step = ahead.of(early)[early_exit]
  early_exit != late_exit
    and @would_agree(early, step, ahead.of(late)[late_exit], level)
    and not pass.steps.any(other => @would_agree(early, step, other, level))
}

// The position of the first of these steps that isn't just the pass over again.
fn Walk.exit_from(self, pass: Pass, side: Side, steps: [Frozen<Step>], level: Level) -> Int? {
  for at, step in steps {
    if not @would_agree(side, step, pass.steps[at % pass.steps.size], level) { return at }
  }

  none
}

// `step` is from the log of `side`.
fn Walk.would_agree(
  self,
  side: Side,
  step: Frozen<Step>,
  other: Frozen<Step>,
  level: Level,
) -> Bool {
  claim result == match side {
    :emulator => agree(@machine.fields, level.inheritance, step.values, other.values)
    :reference => agree(@machine.fields, level.inheritance, other.values, step.values)
  }

  @differing(Both.led_by(side, step, other), level).is_empty()
}

fn Walk.route(self, steps: [Frozen<Step>]) -> List<u64> {
  steps.map(step => @machine.address_of(step.value))
}
