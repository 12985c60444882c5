// Runs a small made-up console twice, with generated timing and a planted fault or none. The answer
// is known from how the logs were made, and owes nothing to the code that compares them.
import system { FakeDisk }
import ./alignment { Outcome }
import ./fields { Both, Side }
import ./helpers { Omitted, brief, compare_logs, counts, plain_map }
import ./maps { State }
import ./toys { Toy }

with Fs, Disk, FileInfo, FileControl = FakeDisk.new()

type Polls = Int where 1 <= it <= 5
type Offset = Int where 0 <= it <= 18

// One trip round the main program: how often the status isn't ready, and when an interrupt comes.
data Timing { polls: Polls, interrupt_at: Offset }

// If it `restarts`, both logs first enter a handler that resets the stack and never returns.
data Round { timing: Both<Timing>, has_interrupt: Bool, restarts: Bool }
type Rounds = List<Round> where 1 <= it.size <= 8

// How the handler keeps `a` for the code that it interrupts. If it doesn't push it, its very first
// step loads a new value, and its return or the step before brings back the old one.
type Saving = pushes | return_restores | swaps_banks

data Setup { rounds: Rounds, state: State, is_add_slow: Bool, lacks_x: Side?, saving: Saving }

type Fault = wrong_sum | wrong_count_in_handler | wrong_jump

data Registers { a: u8 = 0, x: u8 = 0, p: u8 = 0, sp: u8 = 0xff, cycles: u16 = 0xfff0 }

type Game {
  setup: Setup,
  side: Side,
  has_spare_flag: Bool = false,
  toy: Toy<Registers>,
  until_interrupt: Int? = none,
  interrupts: u8 = 0,
  interrupted: List<Registers> = [],  // As they were before each handler.
  fault: Fault? = none,               // It strikes once, at the next chance.
  faulty_line: Int? = none,
}

fn Game.strikes(edit self, fault: Fault) -> Bool {
  if @fault != fault { return false }
  @fault = none
  @faulty_line = @toy.lines.size + 1
  true
}

fn Game.execute(edit self, pc: Int, op: Str, cycles: u16, effect: fn(edit Registers)) {
  @toy.execute("{pc} {op}", (edit r) => {
    effect(edit r)
    r.cycles = r.cycles +% cycles
  })
}

fn Game.log(self) -> Text {
  @toy.log(r => {
    x = if @setup.lacks_x == @side { "--" } else { Int(r.x).hex(2) }
    p = Int(r.p) + if @has_spare_flag { 0x20 } else { 0 }
    "{Int(r.a).hex(2)} {x} {p.hex(1)} {Int(r.sp).hex(2)} {r.cycles}"
  })
}

fn Registers.load(edit self, value: u8) {
  @a = value
  @p = if value == 0 { 2 } else { value >> 7 }
}

fn Game.run_handler(edit self) {
  saved = @toy.now
  @until_interrupt = none
  @interrupts += 1
  @interrupted.push(saved)
  @toy.now.sp -= 3
  @toy.now.cycles = @toy.now.cycles +% 7

  if @setup.saving is :pushes {
    @execute(90, "PHA", 3, (edit r) => { r.sp -= 1 })
    @execute(91, "TXA", 2, (edit r) => r.load(r.x))
  }

  count = 100 + @interrupts + if @strikes(:wrong_count_in_handler) { 50 } else { 0 }
  @execute(if @setup.saving is :pushes { 92 } else { 90 }, "LDA", 4, (edit r) => r.load(count))
  match @setup.saving {
    :pushes => @execute(93, "PLA", 4, (edit r) => {
      r.load(saved.a)
      r.sp += 1
    })
    :swaps_banks => @execute(93, "EXX", 2, (edit r) => { r.a = saved.a })
    :return_restores => {}
  }

  @execute(94, "RTI", 6, (edit r) => {
    (r.a, r.p) = (saved.a, saved.p)
    r.sp += 3
  })
}

fn Game.restart(edit self) {
  @execute(8, "NOP", 2, (edit _) => {})
  @toy.now.sp -= 3
  if @setup.saving is :pushes {
    @execute(90, "PHA", 3, (edit r) => { r.sp -= 1 })
  } else {
    @execute(90, "LDA", 4, (edit r) => r.load(0))
  }

  @execute(95, "TXS", 2, (edit r) => { r.sp = 0xff })
  @execute(96, "JMP", 3, (edit _) => {})
}

// This comes before each step of the main program.
fn Game.poll_interrupt(edit self) {
  steps = @until_interrupt else return
  if steps == 0 { @run_handler() } else { @until_interrupt = steps - 1 }
}

fn Game.step(edit self, pc: Int, op: Str, cycles: u16, effect: fn(edit Registers)) {
  @poll_interrupt()
  @execute(pc, op, cycles, effect)
}

fn Game.run_round(edit self, round: Round) {
  if round.restarts { @restart() }
  timing = round.timing.of(@side)
  if round.has_interrupt { @until_interrupt = timing.interrupt_at }

  @poll_interrupt()
  addend: u8 = if @strikes(:wrong_sum) { 4 } else { 3 }
  add_cycles: u16 = if @setup.is_add_slow and @side is :emulator { 3 } else { 2 }
  @execute(10, "ADD", add_cycles, (edit r) => r.load(r.a +% addend))
  sum = @toy.now.a
  @step(11, "INX", 2, (edit r) => { r.x += 1 })
  @step(12, "PHA", 3, (edit r) => { r.sp -= 1 })
  for poll in 0..=timing.polls {
    is_ready = poll == timing.polls
    @step(13, "LDA", 4, (edit r) => r.load(if is_ready { 0x80 } else { 0 }))
    @step(14, "BPL", if is_ready { 2 } else { 3 }, (edit _) => {})
  }

  @step(15, "PLA", 4, (edit r) => {
    r.load(sum)
    r.sp += 1
  })

  @poll_interrupt()
  is_astray = @strikes(:wrong_jump)
  @execute(16, "JMP", 3, (edit _) => {})
  if is_astray {
    @execute(66, "INX", 2, (edit r) => { r.x += 1 })
  }

  if @until_interrupt is not none { @run_handler() }
}

// Returns the outcome, and the consoles as they ended.
fn play(
  setup: Setup,
  fault: Fault?,
  faulty_round: Int,
  omitted: Omitted? = none,
) -> (Outcome, Both<Game>) {
  toy = Toy { state: setup.state, now: Registers {} }
  var games = Both {
    emulator: Game { setup, toy, side: :emulator, has_spare_flag: omitted is not none },
    reference: Game { setup, toy, side: :reference },
  }

  // A first line can't show what its own step wrote, so the program begins with one that writes
  // nothing.
  for side in Side.all {
    games.of(side).step(9, "NOP", 2, (edit _) => {})
  }

  for at, round in setup.rounds {
    if at == faulty_round { games.emulator.fault = fault }
    for side in Side.all { games.of(side).run_round(round) }
  }

  for side in Side.all {
    games.of(side).step(17, "END", 1, (edit _) => {})
  }

  fields = [
    "pc 16 address", "op text kind", "a 8", "x 8", "p 8 flags", "sp 8 stack", "cyc 16 cycles",
  ]
  map = plain_map(
    fields,
    "state {setup.state.name}\ninterrupt 90\nreturn op RTI\n{omitted?.rules() else ""}",
  )
  outcome = compare_logs(map, games.emulator.log(), games.reference.log())
  (outcome, games)
}

// TXA can't be checked if a log lacks x, and it copies a pair of values that no other register had.
fn expect_no_divergence(outcome: Outcome, games: Both<Game>) {
  setup = games.emulator.setup
  var unchecked = 0
  for at, emulator in games.emulator.interrupted {
    reference = games.reference.interrupted[at]
    is_known = emulator.x == reference.x
      or (emulator.x, reference.x) == (emulator.a, reference.a)
      or (emulator.x, reference.x) == (emulator.p, reference.p)
    if setup.saving is :pushes and setup.lacks_x is not none and not is_known { unchecked += 1 }
  }

  expect brief(outcome) == if unchecked == 0 { "agreed" } else { "unchecked" }
  expect (outcome.seen.unchecked?.steps else 0) == unchecked
}

test "timing alone is never a divergence, and just the extra polls are folded" (setup: Setup) {
  (outcome, games) = play(setup, none, 0)
  expect_no_divergence(outcome, games)
  expect outcome.seen.interrupts == setup.rounds.count(round => round.has_interrupt)

  (emulator, reference) = counts(outcome, :folded)
  extra_polls =
    setup.rounds.sum(round => round.timing.emulator.polls - round.timing.reference.polls)
  expect emulator - reference == 2 * extra_polls
  expect counts(outcome, :after_stop) == (0, 0) and counts(outcome, :unmatched) == (0, 0)

  for kind, totals in outcome.seen.drift.kinds {
    if kind is :interrupt_entry and setup.is_add_slow { continue }  // It may overlap an ADD.
    is_slow = setup.is_add_slow and kind == :named(:word("ADD"))
    expect totals.drifted == if is_slow { totals.measured } else { 0 }
  }
}

test "a planted fault is found, and its step is blamed" (setup: Setup, fault: Fault, round: u8) {
  (outcome, games) = play(setup, fault, Int(round) % setup.rounds.size)
  line = games.emulator.faulty_line else {
    expect_no_divergence(outcome, games)  // No interrupt came, so the handler's fault never struck.
    return
  }

  :diverged(divergence) = outcome.finding else panic("expected a divergence: {brief(outcome)}")
  suspect = divergence.suspects[0]
  expect suspect.field == if fault is :wrong_jump { 0 } else { 2 }
  expect suspect.writes.emulator?.by.line == line
}

test "timing alone is never a divergence, whichever bits are omitted" (
  drawn: Setup,
  omitted: Omitted,
) {
  setup = Setup { ..drawn, lacks_x: none }
  (outcome, _) = play(setup, none, 0, omitted)
  expect brief(outcome) == "agreed"

  (emulator, reference) = counts(outcome, :folded)
  expect emulator - reference
    == 2 * setup.rounds.sum(round => round.timing.emulator.polls - round.timing.reference.polls)
}

test "a wrong jump is found, whichever bits are omitted" (
  setup: Setup,
  omitted: Omitted,
  round: u8,
) {
  (outcome, games) = play(setup, :wrong_jump, Int(round) % setup.rounds.size, omitted)
  :diverged(divergence) = outcome.finding else panic("expected a divergence: {brief(outcome)}")
  expect divergence.suspects[0].field == 0
  expect divergence.suspects[0].writes.emulator?.by.line == games.emulator.faulty_line
}
