// Writes the log of a program with a short main loop: it polls a device until it's ready, stores a
// byte, and goes round again. Every round leaves the registers as it found them.
import ./maps { State }
import ./toys { Toy }

// `paused` has a counted pause after each poll that fails. `quiet` polls without loading `a`, and
// `still` never changes `a` at all.
pub table Style | pass_size: Int {
  plain         | 2
  paused        | 8
  quiet         | 2
  still         | 2
}

pub data Registers { a: Int, cycles: Int = 0 }

pub data Poller {
  style: Style,
  store_cycles: Int,
  toy: Toy<Registers>,
  interrupts_due: List<Int> = [],  // For each, the steps that are left before it.
}

pub fn Poller.new(
  style: Style = :plain,
  state: State = :before,
  a: Int = 1,
  store_cycles: Int = 4,
) -> Poller {
  Poller { style, store_cycles, toy: Toy { state, now: Registers { a } } }
}

// `loaded` is what the step puts in `a`.
pub fn Poller.step(edit self, code: Str, cycles: Int, loaded: Int? = none) {
  for _ in 0..@interrupts_due.count(left => left == 0) { @run_handler() }
  @interrupts_due = @interrupts_due.filter(left => left > 0).map(left => left - 1)
  @execute(code, cycles, loaded)
}

pub fn Poller.run_handler(edit self) {
  @execute("F000 NOP", 2, none)
  @execute("F001 RTI", 6, none)
}

fn Poller.execute(edit self, code: Str, cycles: Int, loaded: Int?) {
  @toy.execute(code, (edit r) => {
    r = Registers { a: loaded else r.a, cycles: r.cycles + cycles }
  })
}

fn Poller.poll(edit self, status: Int) {
  if @style is :quiet | :still { @step("8000 BIT", 4) } else { @step("8000 LDA", 4, status) }
}

fn Poller.pause(edit self) {
  @step("8010 LDA", 2, 2)
  for left in [1, 0] {
    @step("8012 DEC", 2, left)
    @step("8013 BNE", 2 + left)
  }

  @step("8015 JMP", 3)
}

pub fn Poller.fail_polls(edit self, polls: Int) {
  for _ in 0..polls {
    @poll(0)
    @step("8003 BPL", 3)
    if @style is :paused { @pause() }
  }
}

pub fn Poller.run_round(edit self, failed_polls: Int, status: Int = 0x80, byte: Int = 1) {
  @fail_polls(failed_polls)
  @poll(status)
  @step("8003 BPL", 2)
  @step("8005 LDA", 2, byte)
  @step("8007 STA", @store_cycles)
  if @style is :quiet { @step("8009 LDA", 2, 0) }
  @step("800A JMP", 3)
}

// Runs a round for each number of failed polls.
pub fn Poller.after(take self, rounds: [Int]) -> Poller {
  for failed_polls in rounds { @run_round(failed_polls) }
  self
}

pub fn Poller.log(self) -> Text { @toy.log(r => "{r.a.hex(2)} {r.cycles}") }
