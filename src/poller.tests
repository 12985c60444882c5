// Writes the log of a program with a short main loop: it polls a device until it's ready, stores a
// byte, and goes round again. Every round leaves the registers as it found them.
import ./maps { State }

// With `paused`, there's a counted pause after each poll that fails.
pub type Style = plain | paused

pub data Poller {
  style: Style = :plain,
  state: State = :before,
  store_cycles: Int = 4,
  a: Int = 1,
  cycles: Int = 0,
  lines: List<Text> = [],
}

// `loaded` is what the step puts in `a`.
fn Poller.step(edit self, code: Str, cycles: Int, loaded: Int? = none) {
  before = (@a, @cycles)
  @a = loaded else @a
  @cycles += cycles
  shown = if @state is :before { before } else { (@a, @cycles) }
  @lines.push("{code} {shown.0.hex(2)} {shown.1}")
}

fn Poller.pause(edit self) {
  @step("8010 LDA", 2, 2)
  for left in [1, 0] {
    @step("8012 DEC", 2, left)
    @step("8013 BNE", 2 + left)
  }

  @step("8015 JMP", 3)
}

pub fn Poller.fail_polls(edit self, polls: Int) {
  for _ in 0..polls {
    @step("8000 LDA", 4, 0)
    @step("8003 BPL", 3)
    if @style is :paused { @pause() }
  }
}

pub fn Poller.run_round(edit self, failed_polls: Int, byte: Int = 1) {
  @fail_polls(failed_polls)
  @step("8000 LDA", 4, 0x80)
  @step("8003 BPL", 2)
  @step("8005 LDA", 2, byte)
  @step("8007 STA", @store_cycles)
  @step("800A JMP", 3)
}

// Runs a round for each number of failed polls.
pub fn Poller.after(take self, rounds: [Int]) -> Poller {
  for failed_polls in rounds { @run_round(failed_polls) }
  self
}

pub fn Poller.log(self) -> Text { @lines.join("\n") + "\n" }
