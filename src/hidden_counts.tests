// Runs a loop that counts in x, which one log lacks. It may have run before, as a wait.
import system { FakeDisk }
import ./alignment { Outcome }
import ./fields { Both, Side }
import ./helpers { brief, compare_logs, plain_map }
import ./maps { State }
import ./toys { Toy }

with Fs, Disk, FileInfo, FileControl = FakeDisk.new()

type Steps = Int where 1 <= it <= 4

// The way back to the loop is longer than a pass, or else it would be taken for the wait
// (see README.md).
type Gap = Int where 4 <= it <= 8
type Passes = Int where 3 <= it <= 6
type Extra = Int where 0 <= it <= 8

// The earlier run changed nothing. If the log that has x went round more often, that was folded.
type Past = never_ran | ran_alike | was_folded

// The step that counts may just load the count, which the next one clears. It may also set a flag
// on the last pass, which only the log that lacks x has.
type Style = increments | loads | sets_flag

// `counter` and `exit` pick steps of the pass. The loop is left after the second of those, and
// `gap` steps come before it.
data Shape { size: Steps, counter: u8, exit: u8, style: Style, gap: Gap }

data Setup { shape: Shape, past: Past, state: State, blind: Side }

data Registers { x: Int = 0, p: Int = 0 }

fn Shape.last_step(self) -> Int { Int(@exit) % @size }

// It comes before the exit, so that every pass counts.
fn Shape.counting_step(self) -> Int { Int(@counter) % (@last_step() + 1) }

// There's a pass for each of the values that x is given.
fn Shape.run_loop(self, edit toy: Toy<Registers>, values: [Int]) {
  for at in 0..@gap {
    toy.execute("{100 + at}", (edit r) => { r = Registers {} })
  }

  for pass, value in values {
    is_last = pass == values.size - 1
    for at in 0..if is_last { @last_step() + 1 } else { @size } {
      toy.execute("{10 + at}", (edit r) => {
        if at == @counting_step() {
          r = Registers { x: value, p: Int(is_last and value > 0 and @style is :sets_flag) }
        } else if @style is :loads {
          r.x = 0
        }
      })
    }
  }

  toy.idle("20")
}

// An interrupt comes that many steps after the loop begins to count, or else once it has been left.
fn Setup.log(self, side: Side, values: [Int], interrupt_at: u8?) -> Text {
  var toy = Toy { state: @state, now: Registers {} }
  if @past is not :never_ran {
    passes = if @past is :was_folded and side != @blind { 4 } else { 3 }
    @shape.run_loop(edit toy, List.filled(passes, 0))
  }

  start = toy.lines.size + @shape.gap
  @shape.run_loop(edit toy, values)
  if interrupt_at is some(steps) {
    toy.insert_handler(min(start + Int(steps), toy.lines.size - 1), ["F0", "FF"])
  }

  toy.log(r => if side == @blind { "? {r.p}" } else { "{r.x} ?" })
}

// The log that has x shows these values, and the other goes round `extra` more times.
fn Setup.compare(self, values: [Int], extra: Int, interrupt_at: Both<u8>? = none) -> Outcome {
  sighted = @blind.other()
  logs = Both.led_by(
    @blind,
    @log(@blind, count_to(values.size + extra), interrupt_at?.of(@blind)),
    @log(sighted, values, interrupt_at?.of(sighted)),
  )

  rules = "state {@state.name}\ninterrupt F0\nreturn pc FF"
  map = plain_map(["pc 16 address", "x 8", "p 8 flags"], rules)
  compare_logs(map, logs.emulator, logs.reference)
}

fn count_to(passes: Int) -> List<Int> { List.filled_by(passes, at => at + 1) }

fn Setup.folded_unseen(self, outcome: Outcome) -> Int {
  outcome.seen.tallies.of(@blind).count(:folded)
}

test "a loop that the other log shows counting three times is never folded" (
  setup: Setup,
  passes: Passes,
  extra: Extra,
  interrupt_at: Both<u8>?,
) {
  outcome = setup.compare(count_to(passes), extra, interrupt_at)
  expect setup.folded_unseen(outcome) == 0
  expect if extra == 0 { brief(outcome) == "agreed" } else { outcome.finding.is_serious() }
}

test "a loop that was once a wait is still folded if only two passes take a new value" (
  drawn: Setup,
  extra: Extra,
) {
  setup = Setup { ..drawn, past: :was_folded }
  outcome = setup.compare(each([1, 2][..], [1, 1, 2][..], [1, 2, 2][..]), extra)
  expect brief(outcome) == "agreed" and setup.folded_unseen(outcome) == extra * setup.shape.size
}

test "a loop that has counted three times and then stopped is judged as if it was never a wait" (
  setup: Setup,
  extra: Extra,
) {
  values = each([1, 2, 3, 3][..], [0, 1, 2, 3, 3][..], [1, 2, 3, 3, 3][..])
  folded = [Past.was_folded, :ran_alike].map(past => {
    setup.folded_unseen(Setup { ..setup, past }.compare(values, extra))
  })

  expect folded[0] == folded[1]
}

test "a log may show its count only in the lines that change it" {
  (wait, gap) = ("1, 2, ", "3, 4, 5, ")
  outcome = compare_logs(
    plain_map(["pc 16 address", "x 8"], "state after"),
    "{gap}{wait.repeat(2)}{gap}{wait.repeat(4)}6",
    "{gap}{wait.repeat(3)}{gap}1 1, 2, 1 2, 2, 1 3, 2, 6",
  )
  expect brief(outcome) == "fields [0] at 17/19"
}

test "the passes of a long loop begin at its top, wherever it's left" {
  (gap, pass) = ("4 0, 5 0, 6 0, 7 0, 8 0, ", "1 0, 2 0, ")
  earlier = "{gap}{pass.repeat(2)}1 0, 3 0, {gap}"
  outcome = compare_logs(
    plain_map(["pc 16 address", "x 8"], "state after"),
    "{earlier}{pass.repeat(10)}1 0, 3 0".replace(" 0", ""),
    "{earlier}{"1 3, 2 3, ".repeat(4)}1 3, 2 4, 1 1, 2 1, 1 3, 3 3",
  )
  expect brief(outcome) == "fields [0] at 30/30"
}
