// Runs the poller twice, with generated timing. Any round of its work could pass for a wait, and
// what should be folded is known from how the logs were made.
import system { FakeDisk }
import ./alignment { Outcome }
import ./fields { Both, Side }
import ./helpers { brief, compare_logs, counts, plain_map }
import ./maps { State }
import ./poller { Poller, Style }

with Fs, Disk, FileInfo, FileControl = FakeDisk.new()

type Polls = Int where 0 <= it <= 2
type Offset = Int where 0 <= it <= 15

// The interrupt comes that many steps after the round begins, which may be in a later round.
data Round { extra_polls: Both<Polls>, interrupt_at: Both<Offset>? }
type Rounds = List<Round> where 1 <= it.size <= 8

// With `is_in_handler`, all the rounds are in an interrupt that the logs take at different steps.
data Setup { rounds: Rounds, style: Style, state: State, is_in_handler: Bool }

// A wait's first pass has to be in both logs if it changes a register, and a round that has no wait
// and changes nothing is itself a pass of an idle loop. That leaves `quiet` free to be ready at
// once.
fn Setup.failed_polls(self, round: Round, side: Side) -> Int {
  round.extra_polls.of(side) + if @style is :quiet { 0 } else { 1 }
}

// In one round, one of the logs reads a wrong status, or loads a wrong byte.
data Fault { side: Side, round: u8, is_in_status: Bool }

fn Setup.run(self, side: Side, fault: Fault?) -> Poller {
  a = if @style is :quiet { 0 } else { 1 }
  var poller = Poller(@style, @state, a)
  poller.step("7000 NOP", 2)
  is_early = @is_in_handler and side is :reference
  if not is_early { poller.step("7001 NOP", 2) }
  if @is_in_handler { poller.step("E000 NOP", 2) }

  for at, round in @rounds {
    if round.interrupt_at is some(offsets) { poller.interrupts_due.push(offsets.of(side)) }
    polls = @failed_polls(round, side)
    if fault is some(wrong) and wrong.side == side and Int(wrong.round) % @rounds.size == at {
      if wrong.is_in_status and @style is :plain | :paused {
        poller.run_round(polls, status: 0x88)
      } else {
        poller.run_round(polls, byte: 3)
      }
    } else {
      poller.run_round(polls)
    }
  }

  poller.step("9000 NOP", 2)
  for _ in replace(edit poller.interrupts_due, []) { poller.run_handler() }
  if @is_in_handler { poller.step("E001 RTI", 6, loaded: a) }
  if is_early { poller.step("7001 NOP", 2) }
  poller.step("7002 END", 2)
  poller
}

fn Setup.compare(self, logs: Both<Poller>) -> Outcome {
  fields = ["pc 16 address", "op text kind", "a 8", "cyc 32 cycles"]
  map = plain_map(fields, "state {@state.name}\ninterrupt E000 F000\nreturn op RTI")
  compare_logs(map, logs.emulator.log(), logs.reference.log())
}

fn Setup.run_both(self, fault: Fault? = none) -> Both<Poller> {
  Both { emulator: @run(:emulator, fault), reference: @run(:reference, fault) }
}

// The steps of the polls that only this log makes.
fn Setup.extra_steps(self, side: Side) -> Int {
  @style.pass_size
    * @rounds.sum(round => max(round.extra_polls.of(side) - round.extra_polls.of(side.other()), 0))
}

test "the extra polls are folded in whichever log has them, and nothing else is" (drawn: Setup) {
  setup = Setup {
    ..drawn,
    rounds: drawn.rounds.map(round => Round { ..round, interrupt_at: none }),
  }

  outcome = setup.compare(setup.run_both())
  expect brief(outcome) == "agreed"
  expect counts(outcome, :folded) == (setup.extra_steps(:emulator), setup.extra_steps(:reference))
}

// Any round is longer than a pass of its wait, so a folded one would show in these counts.
fn expect_only_polls_folded(outcome: Outcome, style: Style) {
  passes = outcome.seen.folded_passes.values()
  expect counts(outcome, :folded)
    == (
      style.pass_size * passes.sum(both => both.emulator),
      style.pass_size * passes.sum(both => both.reference),
    )
}

// If no poll ever fails, the main loop looks just like a wait for the next interrupt.
fn Setup.looks_like_one_wait(self) -> Bool {
  @rounds.any(round => round.interrupt_at is not none)
    and @rounds.all(round => Side.all.all(side => @failed_polls(round, side) == 0))
}

fn Setup.has_shifted_interrupt(self) -> Bool {
  @rounds.any(round => round.interrupt_at?.emulator != round.interrupt_at?.reference)
}

// The steps in a `quiet` round whose first poll succeeds.
const round_size = 6

// Such a loop may have rounds folded (see README.md), but only whole ones, as many in one log as in
// the other, and only if an interrupt is shifted.
fn Setup.expect_only_whole_rounds_folded(self, outcome: Outcome) {
  passes = outcome.seen.folded_passes.get(0x8000) else Both.same(0)
  expect passes.emulator == passes.reference
  expect counts(outcome, :folded) == (round_size * passes.emulator, round_size * passes.reference)
  expect @has_shifted_interrupt() or passes.emulator == 0
}

// Polls that both logs make may be folded in both, if an interrupt comes among them.
fn Setup.expect_no_work_folded(self) {
  outcome = @compare(@run_both())
  expect brief(outcome) == "agreed"
  expect outcome.seen.interrupts
    == @rounds.count(round => round.interrupt_at is not none) + Int(@is_in_handler)
  if @looks_like_one_wait() {
    @expect_only_whole_rounds_folded(outcome)
  } else {
    expect_only_polls_folded(outcome, @style)
  }
}

test "no work is folded, wherever the interrupts fall" (setup: Setup) {
  setup.expect_no_work_folded()
}

// How many rounds the log has finished before this line.
fn rounds_before(log: Poller, line: Int) -> Int {
  log.toy.lines[..line - 1].count(step => step.code.starts_with("800A"))
}

fn Setup.expect_fault_shown(self, fault: Fault) {
  logs = @run_both(fault)
  outcome = @compare(logs)
  steps = outcome.finding.differing_steps() else panic("expected a divergence: {brief(outcome)}")
  (wrong, right) = (steps.of(fault.side), steps.of(fault.side.other()))
  round = Int(fault.round) % @rounds.size
  wrong_round = rounds_before(logs.of(fault.side), wrong.line)
  right_round = rounds_before(logs.of(fault.side.other()), right.line)
  shown = (wrong.values[2], right.values[2])
  if not @looks_like_one_wait() {
    expect wrong_round == round and right_round == round
    expect shown == (:number(0x88), :number(0x80)) or shown == (:number(3), :number(1))
    return
  }

  // A round that's folded puts its log a round ahead, unless that's after the logs have parted.
  passes = outcome.seen.folded_passes.get(0x8000) else Both.same(0)
  expect -passes.of(fault.side) <= right_round - round <= passes.of(fault.side.other())
  expect @has_shifted_interrupt() or right_round == round
  if right_round < @rounds.size {
    expect wrong_round == round and shown == (:number(3), :number(1))
  } else {
    // The right log has no round left to set beside the wrong one, so they part as it leaves.
    expect wrong_round <= round
    expect (wrong.values[0], right.values[0]) == (:number(0x8000), :number(0x9000))
  }
}

test "a wrong value is shown beside the right one from its round" (setup: Setup, fault: Fault) {
  setup.expect_fault_shown(fault)
}

// A drawn setup seldom looks like one wait, so this makes it so.
fn Setup.with_no_failed_polls(self) -> Setup {
  rounds = @rounds.map(round => Round { ..round, extra_polls: Both.same(0) })
  Setup { ..self, rounds, style: :quiet }
}

test "a main loop that never waits is only folded by whole rounds" (setup: Setup) {
  setup.with_no_failed_polls().expect_no_work_folded()
}

test "a wrong value in a main loop that never waits isn't passed over" (
  setup: Setup,
  fault: Fault,
) {
  setup.with_no_failed_polls().expect_fault_shown(fault)
}

test "a wrong last round is reported where it begins, if the other log had a round folded" {
  interrupts: List<Both<Offset>?> = [none, none, Both { emulator: 1, reference: 0 }, none]
  rounds = interrupts.map(interrupt_at => Round { extra_polls: Both.same(0), interrupt_at })
  setup = Setup { rounds, style: :quiet, state: :after, is_in_handler: false }
  outcome = setup.compare(setup.run_both(Fault { side: :reference, round: 3, is_in_status: false }))
  expect brief(outcome) == "fields [0, 1] at 29/23" and counts(outcome, :folded) == (round_size, 0)
}
