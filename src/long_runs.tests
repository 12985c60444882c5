// Compares logs with long runs of work, long waits and long handlers. `compare_logs` checks that
// the outcome is the same in bulk and step by step, whatever it is.
import sim
import system { FakeDisk }
import ./alignment { Limits }
import ./fields { Both, Side }
import ./helpers { Omitted, brief, compare_logs, plain_map }
import ./maps { State }

with Fs, Disk, FileInfo, FileControl = FakeDisk.new()

type Steps = Int where 0 <= it <= 30

// An interrupt comes that many steps after the frame begins.
data Frame { work: Steps, polls: Both<Steps>, interrupt_at: Both<Steps>?, handler: Steps }
type Frames = List<Frame> where 1 <= it.size <= 3

// One column of one line is changed to this.
table Damage | token: Str {
  number     | "3"
  unknown    | "?"
  zero       | "0"
}

data Board { lines: List<List<Text>> = [], a: Int = 0, x: Int = 0, sp: Int = 90, due: Int? = none }

fn Board.emit(edit self, pc: Int, op: Str) {
  values = [@a % 50, @x % 50, @a % 3, @sp, 2 * @lines.size].map(value => "{value}")
  @lines.push(["{pc}", "{op}"] + values)
}

fn Board.step(edit self, pc: Int, op: Str, handler: Steps) {
  if @due == 0 { @run_handler(handler) }
  @due = @due.map(steps => steps - 1)
  @emit(pc, op)
}

// It passes on what it inherits in `a` and `x`, and pushes and pulls.
fn Board.run_handler(edit self, steps: Steps) {
  (a, sp) = (@a, @sp)
  @due = none
  @sp -= 3
  for at in 0..=steps {
    @emit(900 + at, "MOV")
    @a = if at % 5 == 3 { @x } else if at % 5 == 4 { at } else { @a }
    @sp += if at % 2 == 0 { -1 } else { 1 }
  }

  @emit(999, "RTI")
  (@a, @sp) = (a, sp)
}

fn log_of(frames: Frames, side: Side, damage: Damage?) -> Text {
  var board = Board {}
  board.emit(1, "NOP")
  for frame in frames {
    board.due = frame.interrupt_at?.of(side)
    for at in 0..frame.work {
      board.step(100 + at, if at == 20 { "A_LONG_KIND" } else { "ADD" }, frame.handler)
      board.a += 7
      board.x += Int(at % 4 == 0)
      board.sp += Int(at % 8 == 2) - Int(at % 8 == 5)
    }

    for _ in 0..=frame.polls.of(side) {
      board.step(200, "BIT", frame.handler)
      board.step(201, "BPL", frame.handler)
    }

    board.step(202, "JMP", frame.handler)
    if board.due is not none { board.run_handler(frame.handler) }
  }

  board.emit(2, "END")
  if damage is some(change) {
    board.lines[Sim.below(board.lines.size)][1 + Sim.below(6)] = change.token
  }

  board.lines.map(line => line.join(" ")).join(", ")
}

fn map_of(state: State) -> Text {
  fields = [
    "pc 16 address", "op text kind", "a 8", "x 8", "p 8 flags", "sp 8 stack", "cyc 32 cycles",
  ]
  plain_map(fields, "state {state.name}\ninterrupt 900\nreturn op RTI\nwrites a MOV")
}

test "runs are compared like single steps" (frames: Frames, state: State, damage: Both<Damage?>) {
  logs = Side.all.map(side => log_of(frames, side, damage.of(side)))
  limits = sim.one_of([Limits {}, Limits {}, Limits { max_loop: 2, max_shift: 9, max_handler: 25 }])
  map = map_of(state).replace("column 7", sim.one_of(["column 7", "column 7 per-step"]))
  _ = compare_logs(map, logs[0], logs[1], limits)

  marks = "timed a when pc 103 200 902\ntimed x when op A_LONG_KIND\ntimed p when op ADD\n"
  _ = compare_logs(map.replace("log emulator", "{marks}log emulator"), logs[0], logs[1], limits)
}

test "so they are if bits are omitted" (
  frames: Frames,
  state: State,
  damage: Both<Damage?>,
  omitted: Omitted,
) {
  logs = Side.all.map(side => log_of(frames, side, damage.of(side)))
  marks = sim.one_of(["", "timed a when pc 103 200 902\ntimed p when op ADD\n"])
  map = map_of(state).replace("log emulator", "{omitted.rules()}{marks}log emulator")
  _ = compare_logs(map, logs[0], logs[1])
}

test "every step of a long shifted handler that differs in what it inherited is counted" {
  frames: Frames = [
    Frame {
      work: 15,
      polls: Both.same(3),
      interrupt_at: Both { emulator: 2, reference: 9 },
      handler: 30,
    },
  ]
  outcome =
    compare_logs(map_of(:before), log_of(frames, :emulator, none), log_of(frames, :reference, none))
  expect brief(outcome) == "agreed" and outcome.seen.inherited?.steps == 32
}
