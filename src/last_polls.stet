// How the walk folds a wait that's one pass longer, if the logs didn't part at the poll itself.
//
// The value that ends a wait may be one that a log lacks, or that a shift excuses. Then the poll
// that succeeds in one log is paired with one that fails in the other, and the logs only part at
// the branch. That leaves the other log's last pass over, which is no wait, since its poll
// succeeds. So the last few steps are paired afresh: that pass's end is compared, and the steps
// that had been are folded in its place.
part of alignment

// The `wait` begins with steps that have been paired, one with each of the other log's `partners`.
data LastPass { wait: Pass, partners: List<Frozen<Step>> }

// It's the shortest in any of these logs, as with a pass that's folded whole.
fn Walk.shortest_last_pass(
  self,
  edit traces: Both<Trace>,
  sides: [Side],
  edit level: Level,
  max_steps: Int,
) -> LastPass? {
  claim have_looked_ahead(traces, old traces) and level.inheritance == old level.inheritance
  claim if succeeds and result is some(last) { was_judged(last.wait.side, last.wait.steps) }

  var shortest: LastPass? = none
  for side in sides {
    limit = if shortest is some(last) { last.wait.steps.size - 1 } else { max_steps }
    if @last_pass(edit traces, side, edit level, limit) is some(last) { shortest = last }
  }

  shortest
}

fn Walk.last_pass(
  self,
  edit traces: Both<Trace>,
  side: Side,
  edit level: Level,
  max_steps: Int,
) -> LastPass? {
  claim have_looked_ahead(traces, old traces) and level.inheritance == old level.inheritance
  claim if succeeds and result is some(last) { was_judged(last.wait.side, last.wait.steps) }

  // The log comes back to where they parted, and this time goes on as the other did.
  branch = try level.history.route(@machine.address, 1).first()
  size = try traces.of(side).steps_through(branch, max_steps)
  steps = traces.of(side).upcoming(size + 1)
  other_next = try traces.of(side.other()).upcoming(1).pop()
  next = try steps.get(size)
  places = @route([steps[0], next, other_next])
  leaves_loop = places[1] != places[0] and places[1] == places[2]
  if not leaves_loop and not @would_agree(side, next, other_next, level) { return none }

  var history = copy level.history.latest((loops.passes_judged + 1) * size)
  overlap = @overlap(side, steps[..size], history, level)
  if overlap == 0 { return none }

  paired = List.filled_by(overlap, at => history[history.size - overlap + at])
  for _ in paired { history.pop_back() }
  wait = paired.map(pair => copy pair.of(side)) + steps[..size - overlap]
  partners = paired.map(pair => copy pair.of(side.other()))
  ahead = @steps_beside(edit traces.of(side.other()), wait, partners)
  if not loops.is_waiting(
    @machine,
    history,
    side,
    wait,
    steps[size - overlap],
    ahead,
    @folded_loops,
  ) {
    return none
  }

  LastPass { wait: Pass { side, steps: wait }, partners }
}

// How many of the pass's last steps have to be paired afresh. They could each stand beside the
// other log's step in the history, and the first of them differs from its own log's.
fn Walk.overlap(
  self,
  side: Side,
  pass: [Frozen<Step>],
  history: Deque<Pair>,
  level: Level,
) -> Size {
  var overlap = 0
  for back in 1..=min(pass.size, history.size) {
    (step, pair) = (pass[pass.size - back], history[history.size - back])
    if not @would_agree(side, step, pair.of(side.other()), level) { break }
    if not loops.is_same_but_for_timing(@machine.fields, pair.of(side).value, step.value) {
      overlap = back
    }
  }

  overlap
}

fn Walk.fold_last_pass(edit self, edit traces: Both<Trace>, last: LastPass, edit level: Level) {
  proved require @can_read(traces)
  claim @can_read(traces)
  claim if succeeds { @stays_complete(old self) }
  claim before Walk.pass_folded(side: each, pass: folded) { last.wait.covers(each, folded) }

  Pass { side, steps } = last.wait
  @unpair(last, edit level)
  edit trace = traces.of(side)
  for at in last.partners.size..steps.size {
    invariant trace.tape.packing == @packing and @stays_complete(old self)

    @fold_step(edit trace, side, steps[at..=at], level)
  }

  for partner in last.partners {
    invariant trace.tape.packing == @packing and @stays_complete(old self)

    @take_interrupts(edit trace, side, level)
    step = trace.peek() else panic("a last pass has been read")
    if not @would_agree(side, step, partner, level) {
      panic("a last pass ends as it was judged to")
    }

    pair = Both.led_by(side, step, copy partner)
    if @excuse_for(pair, level) is some(:unchecked) { @count_excused(pair, :unchecked) }
    @count_timed(pair, level)
    @pass_in_exchange(edit trace, side, partner, level)
  }

  @note_passes(side, steps, 1, steps, edit level)
}

// The steps that had been paired are to be folded, so they no longer count as unchecked or
// timed. The history still has any that were folded like that before, and those mustn't be taken
// back twice.
fn Walk.unpair(edit self, last: LastPass, edit level: Level) {
  end = level.history.tapes.emulator.end
  for at, partner in last.partners {
    pair = Both.led_by(last.wait.side, copy last.wait.steps[at], copy partner)
    is_paired = end - last.partners.size + at >= level.unpaired_to
    if not is_paired { continue }
    if @excuse_for(pair, level) is some(:unchecked) { @uncount_unchecked() }
    @uncount_timed(pair, level)
  }

  level.unpaired_to = end
}
