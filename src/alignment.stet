// Walks through both traces together, as far as the first difference that matters.
//
// Steps are paired off while they agree, and a waiting loop is only looked for where they don't. An
// interrupt's handler is set aside until the other log takes the same interrupt, and then the two
// handlers are walked through in the same way.
part agreeing, folding, interrupts, lagging, last_polls, passing_over, tallying, timed_waits

import ./backlogs { Backlog, Parked }
import ./copies { Excuse, Inheritance }
import ./drift { Drift, Run, Unsettled }
import ./fields { Both, Field, Limit, Mismatches, Pair, Side, Step, differences }
import ./findings { Divergence, Ending, Finding, Interrupt, Lead, Missed, Suspect, Wait }
import ./hidden_counts
import ./histories { History }
import ./logs
import ./loops { FoldedLoops }
import ./maps { Machine }
import ./packing { Packing }
import ./selections { Selection }
import ./shifts
import ./tallies { Reason, Tally }
import ./tapes { Fixed, Tape, fixed_in }
import ./timed
import ./traces { Handler, Trace }
import ./values { Value, are_identical_outside, differ, differ_but_for, is_alike }

const context_steps = 2

// These bound how far the walk looks, and so how much it keeps in memory.
pub data Limits { max_loop: Limit = 256, max_shift: Limit = 1000, max_handler: Limit = 100_000 }

// The walk takes whole runs of steps at once where it can. The tests also go one step at a time,
// which is the plain version, and expect just the same outcome.
pub type Pace = in_bulk | step_by_step

// What the walk saw on its way.
pub data Observations {
  tallies: Both<Tally>,
  unknown_counts: Both<List<Int>>,             // For each field, the compared steps that lacked it.
  folded_passes: Map<u64, Both<Int>> = Map(),  // By the lowest address in the loop.
  interrupts: Int = 0,
  early_interrupts: Both<Int> = Both.same(0),
  largest_shift: Shift? = none,
  inherited: Mismatches? = none,
  unchecked: Mismatches? = none,        // A step is unchecked if any of its values is.
  timed: Map<Int, Mismatches> = Map(),  // By field.
  drift: Drift = Drift.new(),
}

fn Observations.excused(self, excuse: Excuse) -> edit Mismatches? {
  if excuse is :inherited { @inherited } else { @unchecked }
}

pub data Shift { steps: Int, entries: Pair }

pub data Outcome {
  finding: Finding,
  seen: Observations,
  outstanding: List<Interrupt>,  // For each log, the first that the other hadn't taken at the stop.
}

type Walk {
  machine: Machine,
  limits: Limits,
  pace: Pace,
  packing: Frozen<Packing>,
  exact_repeats: Selection,  // This and the next are for the two kinds of `Repeats`.
  timed_repeats: Selection,
  timed_fields: List<Size>,  // Those that steps are marked for.
  omits_bits: Bool,
  compared: Compared,
  seen: Observations,
  unsettled: Unsettled = Unsettled.new(),
  backlogs: Both<Backlog>,
  main_steps: Int = 0,  // How many have been compared outside handlers.
  folded_loops: FoldedLoops = FoldedLoops.new(),
}
  claim @packing.fields == @machine.fields
  claim covers_values(@exact_repeats, @packing.value, [], [])
  claim covers_steady_values(@timed_repeats, @packing.value)
  claim covers_timed_bits(@exact_repeats, @packing.value)
    and covers_timed_bits(@timed_repeats, @packing.value)
  claim every at, field in @machine.fields { field.timed_at is none or @timed_fields.has(at) }
  claim @compared.suits(@packing.value)
  claim @seen.tallies.emulator.count(:compared) == @seen.tallies.reference.count(:compared)
  claim every side: Side { @seen.unknown_counts.of(side).size == @machine.fields.size }

// What the walk remembers of the code that it's in: the main program, or a pair of handlers.
type Level {
  handlers: Pair? = none,            // Their first steps.
  inheritance: Inheritance? = none,  // Only if they're shifted, or begin with timed differences.
  history: History,
  waits: Both<Wait?> = Both.same(none),  // What has been folded since the last of them.
  parting: Divergence? = none,           // The first steps since then that didn't agree.
  waiting: Waiting? = none,              // The log that has been folded since those.
  overrun: Overrun? = none,
  unpaired_to: Int = 0,  // Where the history ended, when steps in it were last paired afresh.
}
  // Outside handlers, a shift excuses nothing.
  claim @inheritance is none or @handlers is not none

// `from` is the step that it went on with where the logs parted, apart from any handler.
data Waiting { side: Side, from: Frozen<Step>, longest_pass: Int }

// One log has ended, and passes of the other have been folded since.
data Overrun { ending: Ending, may_be_work: Bool = false }

// Ends the walk, from however deep in handlers it is.
type Stop { finding: Finding } where finding is not :agreed

pub fn compare(
  machine: Machine,
  limits: Limits,
  edit traces: Both<Trace>,
  pace: Pace = :in_bulk,
) -> Outcome {
  require traces.emulator.tape.packing.fields == machine.fields
  require machine.tracks_timed_fields()

  // The logs only agree if every step of both was passed, and either agreed or was folded.
  claim if succeeds and result.finding is :agreed {
    are_exhausted(traces) and result.seen.is_complete() and Walk.pass_divergence never called
  }

  // Nor do they if a step was counted as unchecked, unless one has since been paired afresh.
  claim never uses Walk.uncount_unchecked except [Walk.fold_last_pass]
  claim if succeeds and result.finding is :agreed {
    result.seen.unchecked is none
      and (Walk.count_excused(excuse: :unchecked) never called or Walk.uncount_unchecked called)
  }

  claim if succeeds {
    result.seen.tallies.emulator.count(:compared) == result.seen.tallies.reference.count(:compared)
  }

  // A timed difference is only taken off the record where a wait's last poll is paired afresh.
  claim never uses Walk.uncount_timed except [Walk.fold_last_pass]

  // No step is counted anywhere else.
  claim never uses Tally.add except [
    Walk.pass_agreeing,
    Walk.pass_divergence,
    Walk.pass_run,
    Walk.pass_folded,
    Walk.pass_in_exchange,
    Walk.count_after_stop,
    Walk.count_unmatched,
    logs.Log.load,
  ]

  // Nothing is folded unless it was judged to be a wait, in that log.
  claim before Walk.fold(pass: pass) { was_judged(pass.side, pass.steps) }
  claim before Walk.fold_last_pass(last: last) { was_judged(last.wait.side, last.wait.steps) }
  claim never uses Walk.pass_in_exchange except [Walk.fold_last_pass]
  claim before Walk.pass_folded(side: side, pass: steps) { were_judged(side, steps) }

  var walk = Walk.new(machine, limits, pace, traces.emulator.tape.packing)
  at_stop = walk.run(edit traces, walk.new_level()) catch Stop(stop) { stop.finding }
  lost =
    Side.all.filter_map(side => traces.of(side).lost_in.map(entry => Interrupt { side, entry }))
  settled = walk.settle(edit traces, at_stop)
  outstanding = Side.all
    .filter_map(side => walk.oldest_interrupt(side))
    .filter(interrupt => settled.may_follow_from(interrupt))

  walk.count_unmatched()
  walk.seen.drift.settle(machine, walk.packing.value, walk.unsettled)
  finding = settled.in_view_of(lost, outstanding, has_unchecked: walk.seen.unchecked is not none)
  Outcome { finding, seen: walk.seen, outstanding }
}

fn Walk.new(machine: Machine, limits: Limits, pace: Pace, packing: Frozen<Packing>) -> Walk {
  proved require packing.fields == machine.fields and machine.tracks_timed_fields()

  Walk {
    machine,
    limits,
    pace,
    packing,
    exact_repeats: Repeats.exact.selection(packing.value),
    timed_repeats: Repeats.with_any_timed_values.selection(packing.value),
    timed_fields: machine.timed_fields(),
    omits_bits: machine.fields.any(field => field.omitted != 0),
    compared: Compared.of(packing.value, fixed: Both { emulator: [], reference: [] }, skews: Map()),
    seen: Observations {
      tallies: Both.same(Tally.new()),
      unknown_counts: Both.same(List.filled(machine.fields.size, 0)),
    },
    backlogs: Both { emulator: Backlog.new(), reference: Backlog.new() },
  }
}

fn Walk.new_level(self) -> Level {
  claim result.handlers is none and result.inheritance is none

  // A last pass is judged from up to a pass further back.
  Level { history: History.new(@packing, @limits.max_loop.saturating_mul(loops.passes_judged + 1)) }
}

fn Walk.run(edit self, edit traces: Both<Trace>, take level: Level) -> Finding {
  require traces.emulator.tape.packing == @packing, traces.reference.tape.packing == @packing
  claim if succeeds and result is :agreed {
    traces.emulator.is_over() and traces.reference.is_over() and @stays_complete(old self)
  }

  loop {
    invariant @can_read(traces) and @stays_complete(old self)

    if @meet_interrupt(edit traces, edit level) { continue }
    if @pace is :in_bulk and @compare_run(edit traces, edit level) { continue }

    if @agreeing_pair(edit traces, level) is some(pair) {
      if @excuse_for(pair, level) is some(excuse) { @count_excused(pair, excuse) }
      @count_timed(pair, level)
      prove @stays_complete(old self)
      around = Both {
        emulator: traces.emulator.neighborhood(),
        reference: traces.reference.neighborhood(),
      }

      @seen.drift.measure(@machine, around)
      level.history.add_pair(traces, pair)
      @pass_agreeing(edit traces, pair, level)
      level.agree()
      if level.handlers is none { @count_main_step() }
    } else if not @wait_for_agreement(edit traces, edit level) {
      return @conclude(edit traces, edit level)
    }
  }
}

// The traces' next steps, unless they differ or a trace has ended.
fn Walk.agreeing_pair(self, edit traces: Both<Trace>, level: Level) -> Pair? {
  claim have_looked_ahead(traces, old traces)
  claim if succeeds and result is some(pair) {
    are_next(traces, pair) and @agree_at(traces, level.inheritance, 0)
  }

  claim if succeeds and result is none { @are_apart(traces, level) }

  pair = try next_pair(edit traces)
  if @differing(pair, level).is_empty() { pair } else { none }
}

fn next_pair(edit traces: Both<Trace>) -> Pair? {
  claim have_looked_ahead(traces, old traces)
  claim if succeeds {
    if result is some(pair) { are_next(traces, pair) } else { is_either_over(traces) }
  }

  Both { emulator: try traces.emulator.peek(), reference: try traces.reference.peek() }
}

fn Walk.differing(self, pair: Pair, level: Level) -> List<Int> {
  claim every field: Int {
    result.has(field) == really_differ(
      @machine.fields, level.inheritance, pair.emulator.values, pair.reference.values, field,
    )
  }

  claim result.is_empty()
    == agree(@machine.fields, level.inheritance, pair.emulator.values, pair.reference.values)

  found = @untimed_differences(pair, level)
  inheritance = level.inheritance else return found
  found.filter(field => excuse_of(@machine.fields, inheritance, pair, field) is none)
}

// Why two steps agree though they differ. Returns none if they don't differ.
fn Walk.excuse_for(self, pair: Pair, level: Level) -> Excuse? {
  claim (result is some(:unchecked))
    == is_unchecked(@machine.fields, level.inheritance, pair.emulator.values, pair.reference.values)

  inheritance = level.inheritance else return none
  found = @untimed_differences(pair, level)
  if found.is_empty() { return none }
  has_unchecked = found.any(field => {
    excuse_of(@machine.fields, inheritance, pair, field) is some(:unchecked)
  })

  if has_unchecked { :unchecked } else { :inherited }
}

fn excuse_of(fields: [Field], inheritance: Inheritance, pair: Pair, field: Int) -> Excuse? {
  spec emulator = pair.emulator.values
  spec reference = pair.reference.values
  claim if emulator.size == fields.size and reference.size == fields.size {
    (result is not none) == inheritance.accounts_for(fields, field, at => {
      Both { emulator: value_in(emulator, at), reference: value_in(reference, at) }
    })
  }

  claim if emulator.size == fields.size and reference.size == fields.size {
    (result is some(:inherited)) == inheritance.vouches_for(fields, field, at => {
      Both { emulator: value_in(emulator, at), reference: value_in(reference, at) }
    })
  }

  inheritance.excuse(fields, field, at => values_in(pair, at))
}

fn values_in(pair: Pair, field: Int) -> Both<Value> {
  Both { emulator: pair.emulator.values[field], reference: pair.reference.values[field] }
}

fn Level.agree(edit self) {
  @waits = Both.same(none)
  @parting = none
  @waiting = none
}

// The next steps don't agree, or a trace has ended. Folds a pass of a waiting loop if there is one.
fn Walk.wait_for_agreement(edit self, edit traces: Both<Trace>, edit level: Level) -> Bool {
  proved require @can_read(traces) and @are_apart(traces, level)
  claim @can_read(traces) and level.inheritance == old level.inheritance
  claim if succeeds {
    @stays_complete(old self) and (result or @are_apart(traces, level))
  }

  if level.parting is none { level.parting = @divergence_here(edit traces, edit level) }

  // If both logs had passes to spare they'd be in different loops, so only one of them may wait.
  sides = Side.all.filter(side => level.waiting?.side != side.other())
  spec before = traces
  found = @shortest_pass(edit traces, sides, edit level.history)
  max_steps = if found is some(pass) { pass.steps.size - 1 } else { @limits.max_loop }
  if @shortest_last_pass(edit traces, sides, edit level, max_steps) is some(last) {
    @fold_last_pass(edit traces, last, edit level)
    return true
  }

  // Searching has only looked ahead.
  proof stay_apart(self, traces, before, level)
  pass = found else return false
  var waiting = level.waiting
    else Waiting { side: pass.side, from: pass.steps[0], longest_pass: pass.steps.size }

  // A longer pass after a wait may be a round of work. If that leads nowhere, the logs parted here.
  if pass.steps.size > waiting.longest_pass and not @is_back_at(waiting, pass.steps[0]) {
    waiting.from = pass.steps[0]
    level.waits.of(pass.side) = none
    level.parting = @divergence_here(edit traces, edit level)
  }

  waiting.longest_pass = max(waiting.longest_pass, pass.steps.size)
  level.waiting = waiting
  if traces.of(pass.side.other()).peek() is none { level.overrun = @overrun_after(pass, level) }
  repeats = @repeats_when_apart(edit traces, pass, level)
  @fold(edit traces, pass, repeats, edit level)
  true
}

// The other log has ended, so no later step can show that the pass was a wait. If it changes a
// value it may be a round of work, unless it's on the way to an interrupt that that log has taken.
fn Walk.overrun_after(self, pass: Pass, level: Level) -> Overrun {
  // Only an interrupt that's still owed excuses a pass that changes a value, and a later pass never
  // makes up for an earlier one.
  claim result.may_be_work
    or (level.overrun?.may_be_work != true
      and (@backlogs.of(pass.side.other()).count() > 0 or every step in pass.steps {
        loops.changes_nothing(@machine.fields, pass.steps[0].value, step.value)
      }))

  ended = pass.side.other()
  var overrun = level.overrun else Overrun {
    ending: Ending { side: ended, next: pass.steps[0], wait: level.waits.of(ended) },
  }

  is_idle = loops.is_idle(@machine.fields, pass.steps[0].value, pass.steps)
    and not @ends_timed_value(pass, level.history)
  if not is_idle and @backlogs.of(ended).count() == 0 { overrun.may_be_work = true }
  overrun
}

fn Walk.is_back_at(self, waiting: Waiting, step: Frozen<Step>) -> Bool {
  loops.is_same_but_for_timing(@machine.fields, waiting.from.value, step.value)
}

// The traces can't be lined up any further, and this says why.
fn Walk.conclude(edit self, edit traces: Both<Trace>, edit level: Level) -> Finding {
  proved require @are_apart(traces, level)
  claim if succeeds and result is :agreed {
    traces.emulator.is_over() and traces.reference.is_over() and @stays_complete(old self)
  }

  spec before = traces
  if @fruitless_wait(edit traces, level) is some(divergence) { return :diverged(divergence) }

  // That has only looked ahead.
  proof stay_apart(self, traces, before, level)

  if @divergence_here(edit traces, edit level) is some(divergence) {
    @pass_divergence(edit traces, divergence.steps, level)
    return :diverged(divergence)
  }

  @ending(edit traces, level)
}

// A wait that leads nowhere doesn't explain the steps where the logs parted, so this returns those.
fn Walk.fruitless_wait(self, edit traces: Both<Trace>, level: Level) -> Divergence? {
  claim have_looked_ahead(traces, old traces)

  (waiting, parting) = (try level.waiting, try level.parting)
  side = waiting.side
  has_run_out = @has_run_out(edit traces.of(side), level.waits.of(side))
  is_no_nearer = traces.of(side).peek() is some(next) and @is_back_at(waiting, next)
  if not has_run_out and not is_no_nearer and not @has_overshot(edit traces, waiting, level) {
    return none
  }

  Divergence { ..parting, waits: level.waits, ran_out: if has_run_out { side } else { none } }
}

// At least one trace has ended.
fn Walk.ending(self, edit traces: Both<Trace>, level: Level) -> Finding {
  claim if succeeds and result is :agreed {
    traces.emulator.is_over() and traces.reference.is_over()
  }

  for side in [Side.emulator, :reference] {
    next = traces.of(side.other()).peek() else continue
    wait = level.waits.of(side)
    is_overdue = (wait?.steps else 0) > @limits.max_shift
    if is_overdue and traces.of(side.other()).interrupt() is not none {
      interrupt = Interrupt { side: side.other(), entry: next }
      return :missed(Missed { interrupt, wait, has_run_out: true })
    }

    return :ended(Ending { side, next, wait })
  }

  if level.overrun is some(Overrun { ending, may_be_work: true }) { return :ended(ending) }
  :agreed
}

// Describes how the traces' next steps differ, without passing them. Returns none if one has ended.
fn Walk.divergence_here(self, edit traces: Both<Trace>, edit level: Level) -> Divergence? {
  proved require @are_apart(traces, level)
  claim have_looked_ahead(traces, old traces) and level.inheritance == old level.inheritance
  claim if succeeds {
    @are_apart(traces, level) and (result is none) == is_either_over(traces)
  }

  // Timing and unknown values are never blamed, and every value that really differs is.
  claim if succeeds and result is some(found) {
    (emulator, reference) = (found.steps.emulator.values, found.steps.reference.values)
    are_next(traces, found.steps) and found.suspects.size > 0 and every field: Int {
      found.suspects.any(suspect => suspect.field == field)
        == really_differ(@machine.fields, level.inheritance, emulator, reference, field)
    }
  }

  steps = try next_pair(edit traces)
  emulator = traces.emulator.writers_after(steps.emulator)
  reference = traces.reference.writers_after(steps.reference)
  suspects = @differing(steps, level).map(field => {
    writes = Both { emulator: emulator.last_write(field), reference: reference.last_write(field) }
    returns = Both {
      emulator: traces.emulator.other_writer(field, writes.emulator),
      reference: traces.reference.other_writer(field, writes.reference),
    }

    Suspect { field, writes, returns }
  })

  latest = level.history.latest(context_steps)
  size = min(latest.size, context_steps)
  context = List.filled_by(size, at => latest[latest.size - size + at])
  leads = @timed_fields.filter_map(
    field => @lead_in(steps, field) else @lead_in(try context.last(), field)
  )
  Divergence { steps, suspects, leads, context, waits: level.waits, handlers: level.handlers }
}
