// Runs a console whose waits read and count timed values, with generated timing and a planted fault
// or none. The answer is known from how the logs were made.
import sim
import system { FakeDisk }
import ./alignment { Outcome }
import ./fields { Both, Side }
import ./helpers { Omitted, brief, compare_logs, counts, plain_map }
import ./maps { State }
import ./toys { Toy }

with Fs, Disk, FileInfo, FileControl = FakeDisk.new()

// `scanline` reads a number and compares it. `counting` counts its polls in x, and `flicker` also
// reads a timer, whose sign the poll may or may not change. Those two poll with BIT.
table Style | pass_size: Int {
  status    | 2
  scanline  | 3
  counting  | 3
  flicker   | 4
}

type Polls = Int where 0 <= it <= 12
type Offset = Int where 0 <= it <= 16

// How many polls fail, and how many steps into the round an interrupt comes.
data Timing { failed_polls: Polls, interrupt_at: Offset }
data Round { style: Style, timing: Both<Timing>, has_interrupt: Bool }
type Rounds = List<Round> where 1 <= it.size <= 5

// A poll that isn't marked is judged as it always was, so it has to show. That takes a timer which
// isn't 0, and so never has the flags of a failed poll, and a pass that both logs have made.
data Setup { rounds: Rounds, state: State, lacks_x: Side?, is_poll_marked: Bool }

data Registers { a: Int = 0, x: Int = 0, y: Int = 0, p: Int = 0 }

data Game { setup: Setup, side: Side, toy: Toy<Registers>, until_interrupt: Int? = none }

fn Registers.set_flags(edit self, value: Int) -> Int {
  @p = (@p & 0x7d) | (value & 0x80) | if value == 0 { 2 } else { 0 }
  value
}

fn Game.log(self) -> Text {
  @toy.log(r => {
    x = if @setup.lacks_x == @side { "?" } else { r.x.hex(2) }
    "{r.a.hex(2)} {x} {r.y.hex(2)} {r.p.hex(2)}"
  })
}

// Entering it sets a flag. It reads a timer of its own.
fn Game.run_handler(edit self) {
  saved = @toy.now
  @until_interrupt = none
  @toy.now.p |= 4
  @toy.idle("F0 PHA")
  @toy.execute("F1 GET", (edit r) => { r.a = r.set_flags(Sim.below(256)) })
  @toy.execute("F2 PLA", (edit r) => { r.a = r.set_flags(saved.a) })
  @toy.execute("F3 RTI", (edit r) => { r.p = saved.p })
}

fn Game.step(edit self, code: Str, effect: fn(edit Registers)) {
  if @until_interrupt == 0 { @run_handler() }
  @until_interrupt = @until_interrupt.map(steps => steps - 1)
  @toy.execute(code, effect)
}

fn Game.poll(edit self, style: Style, left: Int) {
  status = if left == 0 { 0x80 } else { 0 }
  match style {
    :status => @step("20 GET", (edit r) => { r.a = r.set_flags(status + Sim.below(4)) })
    :scanline => {
      @step("30 GET", (edit r) => { r.a = r.set_flags(0x90 - left) })
      @step("31 CMP", (edit r) => { _ = r.set_flags((r.a - 0x90) & 0xff) })
    }
    :counting | :flicker => {
      @step("4{Int(style)}0 INX", (edit r) => { r.x = r.set_flags(r.x + 1) })
      timer = if @setup.is_poll_marked { Sim.below(256) } else { 1 + Sim.below(255) }
      if style is :flicker {
        @step("431 GET", (edit r) => { r.a = r.set_flags(timer) })
      }

      @step("4{Int(style)}2 BIT", (edit r) => { _ = r.set_flags(status) })
    }
  }

  @step("5{Int(style)}0 BRA", (edit _) => {})
}

// The work between waits counts in y, and begins by overwriting all that's timed.
fn Game.run_round(edit self, round: Round, addend: Int) -> Int {
  timing = round.timing.of(@side)
  if round.has_interrupt { @until_interrupt = timing.interrupt_at }
  @step("10 LDX", (edit r) => { r.x = r.set_flags(0) })
  for left in reverse 0..=timing.failed_polls { @poll(round.style, left) }
  @step("11 NOP", (edit _) => {})
  @step("12 LDA", (edit r) => { r.a = r.set_flags(0x55) })
  @step("13 ADD", (edit r) => { r.y = r.set_flags(r.y + addend) })
  line = @toy.lines.size
  @step("14 JMP", (edit _) => {})
  if @until_interrupt is not none { @run_handler() }
  line
}

// Returns the outcome, and the emulator's line that has the fault.
fn play(setup: Setup, faulty_round: Int?, omitted: Omitted? = none) -> (Outcome, Int?) {
  var logs: Both<Text> = Both.same(""), faulty_line: Int? = none
  for side in Side.all {
    now = Registers { p: if omitted is not none and side is :emulator { 0x20 } else { 0 } }
    var game = Game { setup, side, toy: Toy { state: setup.state, now } }
    game.step("1 NOP", (edit _) => {})
    for at, round in setup.rounds {
      is_faulty = side is :emulator and at == faulty_round
      line = game.run_round(round, if is_faulty { 2 } else { 1 })
      if is_faulty { faulty_line = line }
    }

    game.step("2 END", (edit _) => {})
    logs.of(side) = game.log()
  }

  rules = "state {setup.state.name}\ninterrupt F0\nreturn op RTI\n{omitted?.rules() else ""}"
    + "timed a when op GET\ntimed x when op INX\ntimed p when op GET CMP INX{if setup.is_poll_marked { " BIT" } else { "" }}"
  map = plain_map(["pc 16 address", "op text kind", "a 8", "x 8", "y 8", "p 8 flags"], rules)
  (compare_logs(map, logs.emulator, logs.reference), faulty_line)
}

fn Setup.with_polls_that_show(take self) -> Setup {
  for edit round in @rounds {
    if @is_poll_marked or round.style is :status | :scanline { continue }
    for side in Side.all {
      round.timing.of(side).failed_polls = max(round.timing.of(side).failed_polls, 2)
    }
  }

  self
}

test "timed values are never a divergence, and just the extra polls are folded" (drawn: Setup) {
  setup = drawn.with_polls_that_show()
  (outcome, _) = play(setup, none)
  expect brief(outcome) == "agreed"

  (emulator, reference) = counts(outcome, :folded)
  expect emulator - reference == setup.rounds.sum(round => {
    round.style.pass_size
      * (round.timing.emulator.failed_polls - round.timing.reference.failed_polls)
  })
}

test "a fault among timed values is found, and its step is blamed" (drawn: Setup, round: u8) {
  setup = drawn.with_polls_that_show()
  (outcome, line) = play(setup, Int(round) % setup.rounds.size)
  :diverged(divergence) = outcome.finding else panic("expected a divergence: {brief(outcome)}")
  expect divergence.suspects.map(suspect => suspect.field) == [4]
  expect divergence.suspects[0].writes.emulator?.by.line == line
}

test "omitting bits of timed values neither makes a divergence nor hides a fault" (
  drawn: Setup,
  omitted: Omitted,
  round: u8,
) {
  setup = drawn.with_polls_that_show()
  expect brief(play(setup, none, omitted).0) == "agreed"

  (outcome, line) = play(setup, Int(round) % setup.rounds.size, omitted)
  :diverged(divergence) = outcome.finding else panic("expected a divergence: {brief(outcome)}")
  expect divergence.suspects.map(suspect => suspect.field) == [4]
  expect divergence.suspects[0].writes.emulator?.by.line == line
}
