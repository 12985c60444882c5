// How the walk pairs up the interrupts of the two logs.
part of alignment

// Moves the walk on if a trace's next step enters a handler. Returns false if that step is to be
// treated like any other.
fn Walk.meet_interrupt(edit self, edit traces: Both<Trace>, edit level: Level) -> Bool {
  proved require @can_read(traces)
  claim @can_read(traces)
  claim if succeeds { @stays_complete(old self) }

  addresses = Both {
    emulator: traces.emulator.interrupt(),
    reference: traces.reference.interrupt(),
  }

  for side in Side.all {
    if addresses.of(side) is some(address) and @backlogs.of(side.other()).has(address) {
      @take_interrupt(edit traces.of(side), side, address, level)
      return true
    }
  }

  side: Side = if addresses.emulator is not none { :emulator } else { :reference }
  address = addresses.of(side) else return false
  other = side.other()
  if addresses.of(other) == address {
    // Some handlers never return. That's no obstacle if both logs enter them together.
    if Side.all.any(each => traces.of(each).handler_size() is none) { return false }

    // The interrupt may come just after a poll that succeeded in only one of the logs.
    is_apart = next_pair(edit traces) is some(pair) and not @differing(pair, level).is_empty()
    if is_apart and @wait_for_agreement(edit traces, edit level) { return true }
  } else if addresses.of(other) is none {
    if traces.of(other).peek() is none { return false }

    entry = traces.of(side).peek() else panic("a handler has a first step")
    if @pass_before_interrupt(edit traces, other, entry.value, edit level) is some(pass) {
      @fold(edit traces, pass, @repeats_before_interrupt(pass, entry.value, level), edit level)
      return true
    }
  }

  @take_interrupt(edit traces.of(side), side, address, level)
  true
}

// Compares the trace's next handler with the other log's, or sets it aside until there is one.
fn Walk.take_interrupt(edit self, edit trace: Trace, side: Side, address: u64, level: Level) {
  claim trace.tape.packing == old trace.tape.packing
  claim @packing == old @packing
  claim if succeeds { @stays_complete(old self) }

  handler = trace.take_handler()
  if @backlogs.of(side.other()).remove(address) is some(partner) {
    return @compare_handlers(partner, side.other(), handler, level)
  }

  is_piling_up = @is_piling_up(side)
  other = side.other()
  other_folded = @seen.tallies.of(other).count(:folded) - (level.waits.of(other)?.steps else 0)
  parked = Parked { handler, address, main_steps: @main_steps, progress: @progress(), other_folded }
  @backlogs.of(side).add(parked)
  if is_piling_up and @oldest_interrupt(side) is some(interrupt) {
    if level.parting is some(parting) {
      fail Stop { finding: :diverged(Divergence { ..parting, waits: level.waits }) }
    }

    if level.overrun is some(overrun) { fail Stop { finding: :ended(overrun.ending) } }
    fail Stop { finding: :missed(Missed { interrupt, wait: level.waits.of(side) }) }
  }
}

// Interrupts that pile up would use up memory and time, as when one is never acknowledged.
fn Walk.is_piling_up(self, side: Side) -> Bool {
  @backlogs.of(side).steps > @limits.max_handler or @backlogs.of(side).count() > @limits.max_shift
}

// The log of `early` ran its handler first.
fn Walk.compare_handlers(
  edit self,
  take parked: Parked,
  early: Side,
  take late: Handler,
  outer: Level,
) {
  claim if succeeds { @stays_complete(old self) }

  shift = @main_steps - parked.main_steps
  is_shifted = @progress() != parked.progress or outer.inheritance?.is_shifted == true
  handlers = Both.led_by(early, take parked.handler, late)
  around = Both { emulator: handlers.emulator.around, reference: handlers.reference.around }
  entries = Both { emulator: around.emulator.entry, reference: around.reference.entry }
  returns = Both { emulator: handlers.emulator.returns, reference: handlers.reference.returns }
  @seen.interrupts += 1
  if shift > 0 { @seen.early_interrupts.of(early) += 1 }
  if shift > (@seen.largest_shift?.steps else 0) {
    @seen.largest_shift = Shift { steps: shift, entries }
  }

  var traces = Both {
    emulator: take handlers.emulator.trace,
    reference: take handlers.reference.trace,
  }

  in_step = @fields_in_step(outer, shift + 1)
  inheritance: Inheritance? = if is_shifted {
    shifts.inheritance(@machine.fields, around, in_step)
  } else if @timed_fields.is_empty() {
    none
  } else {
    shifts.unshifted_inheritance(@machine.fields, around, in_step, outer.inheritance)
  }

  level = Level { ..@new_level(), handlers: entries, inheritance }
  finding = @run(edit traces, level) catch Stop(stop) { stop.finding }

  if finding is :agreed { return }

  for side in Side.all { @count_after_stop(side, traces.of(side).unpassed()) }

  if finding is :ended(Ending { side, .. }) and returns.of(side) {
    interrupt = Interrupt { side: side.other(), entry: entries.of(side.other()) }
    fail Stop { finding: :lost(interrupt, none) }
  }

  fail Stop { finding }
}

// The fields whose omitted bits were the same in the level's latest `steps`, or else timed or
// inherited.
fn Walk.fields_in_step(self, level: Level, steps: Int) -> List<Int> {
  var found = List<Int>()
  for at, field in @machine.fields {
    if field.omitted == 0 { continue }
    if level.inheritance?.has(at) == true or not level.history.differs_in_omitted_bits(at, steps) {
      found.push(at)
    }
  }

  found
}

fn Walk.count_excused(edit self, pair: Pair, excuse: Excuse) {
  earlier = @seen.excused(excuse)
  counted = Mismatches { steps: (earlier?.steps else 0) + 1, first: earlier?.first else pair }
  match excuse {
    :inherited => @seen.inherited = counted
    :unchecked => @seen.unchecked = counted
  }
}

fn Walk.uncount_unchecked(edit self) {
  edit unchecked = @seen.unchecked else panic("a step is counted before it's taken back")
  unchecked.steps -= 1
  if unchecked.steps == 0 { @seen.unchecked = none }
}

// This grows whenever either log moves on to another step of the code that it's in.
fn Walk.progress(self) -> Int {
  Side.all.sum(side => {
    tally = @seen.tallies.of(side)
    tally.count(:compared) + tally.count(:folded) + tally.count(:after_stop)
  })
}

fn Walk.count_main_step(edit self) {
  @main_steps += 1
  for side in Side.all {
    parked = @backlogs.of(side).oldest() else continue
    if @main_steps - parked.main_steps > @limits.max_shift {
      fail Stop {
        finding: :missed(Missed {
          interrupt: Interrupt { side, entry: parked.handler.around.entry },
        }),
      }
    }
  }
}

fn Walk.oldest_interrupt(self, side: Side) -> Interrupt? {
  Interrupt { side, entry: (try @backlogs.of(side).oldest()).handler.around.entry }
}

// If the walk stopped while one log was still owed an interrupt, that may be the real fault. This
// reads on to find out, and returns the finding that should be reported.
fn Walk.settle(edit self, edit traces: Both<Trace>, take finding: Finding) -> Finding {
  claim if succeeds and result is :agreed { old finding is :agreed }
  claim if succeeds and result is :agreed and are_exhausted(old traces) {
    are_exhausted(traces) and @stays_complete(old self)
  }

  for late in Side.all {
    owed = @oldest_interrupt(late.other()) else continue
    if not finding.may_follow_from(owed) { continue }

    edit trace = traces.of(late)
    if finding is :diverged(divergence) and divergence.handlers is none {
      if @skip_to_owed_interrupt(edit trace, late) is :overdue(interrupt) {
        return :missed(Missed { interrupt, divergence })
      }
    } else if finding is :ended(_) | :agreed {
      // A log may end in a handler because of a fault in it, so the two are still compared.
      @catch_up(edit trace, late) catch Stop(stop) {
        if stop.finding.is_serious() { return stop.finding }
      }
    }
  }

  finding
}

fn Walk.catch_up(edit self, edit trace: Trace, late: Side) {
  claim if (old trace).is_exhausted() { trace.is_exhausted() }
  claim if (old trace).is_exhausted() and (succeeds or fails Stop { .. }) {
    @stays_complete(old self)
  }

  loop {
    invariant if (old trace).is_exhausted() { trace.is_exhausted() and @stays_complete(old self) }

    match @skip_to_owed_interrupt(edit trace, late) {
      :found(address) => @take_interrupt(edit trace, late, address, @new_level())
      :overdue(interrupt) => fail Stop { finding: :missed(Missed { interrupt }) }
      :nothing_left => return
    }
  }
}

type Search = found(u64) | overdue(Interrupt) | nothing_left

// Passes over steps, without comparing them, as far as an interrupt that the other log has taken.
fn Walk.skip_to_owed_interrupt(edit self, edit trace: Trace, late: Side) -> Search {
  claim if (old trace).is_exhausted() {
    trace.is_exhausted() and @stays_complete(old self) and not (succeeds and result is :found(_))
  }

  interrupt = @oldest_interrupt(late.other()) else return :nothing_left
  parked = @backlogs.of(late.other()).oldest() else panic("there's an oldest interrupt")
  waited = @seen.tallies.of(late).count(:folded) - parked.other_folded
  for steps in @main_steps - parked.main_steps..=@limits.max_shift {
    // Waiting doesn't make an interrupt late, unless the log ends and it never came.
    if trace.peek() is none {
      is_overdue = trace.unreadable() is none and steps + waited > @limits.max_shift
      return if is_overdue { :overdue(interrupt) } else { :nothing_left }
    }

    if trace.interrupt() is some(address) {
      if @backlogs.of(late.other()).has(address) { return :found(address) }
      @count_after_stop(late, trace.take_handler().trace.unpassed())
    } else {
      trace.advance()
      @count_after_stop(late, 1)
    }
  }

  :overdue(interrupt)
}
