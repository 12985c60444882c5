// Draws waits whose steps write the same things in every pass, and the values that they're entered
// with. So a first pass only differs from later ones in what it hasn't yet overwritten.
import sim
import system { FakeDisk }
import ./alignment { Outcome }
import ./fields { Both, Side }
import ./helpers { brief, compare_logs, counts, plain_map }
import ./maps { State }
import ./toys { Toy }

with Fs, Disk, FileInfo, FileControl = FakeDisk.new()

// These are few, so that they often match by chance.
type Small = Int where 0 <= it <= 7

// The status is logged as two more flags.
data Registers { a: u8 = 0, x: Small = 0, p: Small = 0, status: u8 = 0, mode: Bool = false }

type Move = nothing | load_x(Small) | set_flags(which: Small, to: Small) | set_mode(Bool)
type Moves = List<Move> where it.size <= 3
type Polls = Int where 0 <= it <= 4
type Offset = Int where 0 <= it <= 20

// Whether the wait comes after other steps, or begins the logs or a handler that's shifted.
type Position = later | first | in_handler

// A pass has the `leading` moves, a poll, the `trailing` moves and a branch.
data Setup {
  entered: Registers,
  leading: Moves,
  trailing: Moves,
  failed_polls: Both<Polls>,
  interrupt_at: Both<Offset>?,
  position: Position,
  state: State,
  is_timed: Bool,
  polls_flags: Bool,
}

// The stack pointer isn't drawn, and only a line that has been tampered with `is_stray`.
data Core { registers: Registers = Registers {}, sp: Int = 9, is_stray: Bool = false }

fn Core.columns(self) -> Text {
  Registers { a, x, p, status, mode } = @registers
  flags = p + 8 * (Int(status) % 4)
  prefix = if @is_stray { "STRAY_" } else { "" }
  "{a.hex(1)} {x} {flags.hex(1)} {prefix}{if mode { "ON" } else { "OFF" }} {@sp}"
}

fn Registers.apply(edit self, move: Move) {
  match move {
    :nothing => {}
    :load_x(value) => @x = value
    :set_flags(which, to) => @p = (@p & ~which) | (to & which)
    :set_mode(mode) => @mode = mode
  }
}

fn Setup.pass_size(self) -> Int { @leading.size + @trailing.size + 2 }

// Unless the poll is timed, a wait that only one log enters is a divergence.
fn Setup.polls(self, side: Side) -> Int { @failed_polls.of(side) + Int(not @is_timed) }

// In the pass `stray`, one line shows a `mode` that no other does.
fn Setup.wait(self, side: Side, stray: Int?, edit toy: Toy<Core>) {
  var steps = 0
  for pass in 0..=@polls(side) {
    for at, move in @leading + [Move.nothing] + @trailing + [Move.nothing] {
      if @position is :later and @interrupt_at?.of(side) == steps { toy.idle("FF") }

      steps += 1
      toy.execute((0xf0 * Int(@position is :in_handler) + at).hex(1), (edit core) => {
        edit r = core.registers
        r.apply(move)
        if at != @leading.size { return }
        value = u8(if pass == @polls(side) { 2 } else if @is_timed { Sim.below(2) } else { 0 })
        if @polls_flags { r.status = value } else { r.a = value }
      })

      if stray == pass and at == 1 { toy.lines[toy.lines.size - 1].shown.is_stray = true }
    }
  }

  if @position is :later and @interrupt_at?.of(side) is some(at) and at >= steps { toy.idle("FF") }
}

fn Setup.log(self, side: Side, stray: Int?) -> Text {
  var toy = Toy { state: @state, now: Core {} }
  if @position is :first {
    toy.now.registers = @entered
  } else {
    toy.execute("20", (edit core) => { core.registers = @entered })
  }

  if @position is :in_handler {
    if side is :reference {
      toy.execute("21", (edit core) => { core.registers.a ^= 0x80 })
    }

    saved = toy.now.registers
    toy.now.sp -= 3
    @wait(side, stray, edit toy)
    toy.execute("FF", (edit core) => { core.registers = saved })
    toy.now.sp += 3
    if side is :emulator {
      toy.execute("21", (edit core) => { core.registers.a ^= 0x80 })
    }
  } else {
    @wait(side, stray, edit toy)
  }

  toy.execute("22", (edit core) => { core.registers.a = 7 })
  toy.idle("23")
  toy.log(core => core.columns())
}

fn Setup.compare(self, stray: Int? = none) -> Outcome {
  poll = 0xf0 * Int(@position is :in_handler) + @leading.size
  rules = "state {@state.name}\nreturn pc FF\n"
    + "interrupt {if @position is :in_handler { "F0" } else { "FF" }}\n"
    + if @is_timed {
      "timed {if @polls_flags { "p" } else { "a" }} when pc {poll.hex(1)}"
    } else {
      ""
    }

  map = plain_map(["pc 16 address", "a 8", "x 8", "p 8 flags", "mode text", "sp 8 stack"], rules)
  compare_logs(map, @log(:emulator, stray), @log(:reference, none))
}

test "a longer wait is folded, whatever its first pass keeps from before it" (setup: Setup) {
  outcome = setup.compare()
  expect brief(outcome) == "agreed"

  (emulator, reference) = counts(outcome, :folded)
  expect emulator - reference
    == setup.pass_size() * (setup.polls(:emulator) - setup.polls(:reference))
}

test "an extra pass that shows a value of its own isn't folded" (drawn: Setup) {
  failed_polls: Both<Polls> = Both { emulator: 4, reference: drawn.failed_polls.reference % 3 }
  expect Setup { ..drawn, failed_polls }.compare(stray: 3).finding is :diverged(_)
}

// Step 2 loads 9 and step 3 loads 0, so no pass is idle. The first pass's step 1 shows `first`.
fn after_first_pass(role: Str, entered: Int, first: Int, second: Int) -> Text {
  start = "0 {entered}, 1 {first}, 2 9, 3 0"
  map = plain_map(["pc 16 address", "v 8 {role}"], "state after")
  brief(compare_logs(map, "{start}, 1 {second}, 2 9, 3 0, 4 0", "{start}, 4 0"))
}

test "where two passes differ, each has to show what it began with" {
  role = each("value", "flags")
  expect after_first_pass(role, entered: 5, first: 5, second: 0) == "agreed"
  expect after_first_pass(role, entered: 5, first: 7, second: 0) == "fields [0] at 5/5"
  expect after_first_pass(role, entered: 5, first: 5, second: 2) == "fields [0, 1] at 5/5"
}

test "only numeric flags are kept bit by bit" {
  expect after_first_pass("flags", entered: 1, first: 3, second: 2) == "agreed"
  expect after_first_pass("value", entered: 1, first: 3, second: 2) == "fields [0, 1] at 5/5"
}
