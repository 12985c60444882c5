// Draws programs with a shifted handler that copies and restores registers, in logs that may only
// show a register when it's written.
import system { FakeDisk }
import ./fields { Both, Side }
import ./helpers { brief, compare_logs, plain_map }
import ./maps { State }
import ./toys { Toy }

with Fs, Disk, FileInfo, FileControl = FakeDisk.new()

// These are few, so that they often match by chance.
type Small = Int where 0 <= it <= 3

// A step may load either register.
data Loads { a: Small?, x: Small? }
type Program = List<Loads> where it.size <= 6

// What a handler's step loads into `a`.
type Move = nothing | constant | from_x | saved_a
type Moves = List<Move> where it.size <= 4

data Setup {
  program: Program,
  interrupt_at: Both<u8>,
  moves: Moves,
  is_sparse: Both<Bool>,
  state: State,
  is_declared: Bool,
}

// `written` says which of them the latest step loaded.
data Registers { values: [Int; 2] = [0, 0], written: [Bool; 2] = [true, true] }

fn Registers.columns(self, is_sparse: Bool) -> Text {
  List
    .filled_by(2, at => if is_sparse and not @written[at] { "?" } else { "{@values[at]}" })
    .join(" ")
}

fn step(edit toy: Toy<Registers>, pc: Int, a: Int?, x: Int?) {
  toy.execute("{pc.hex(1)} {if a is none { "NOP" } else { "LDA" }}", (edit r) => {
    r.values = [a else r.values[0], x else r.values[1]]
    r.written = [a is not none, x is not none]
  })
}

// It loads `last` just before it restores `a`.
fn Setup.run_handler(self, edit toy: Toy<Registers>, last: Int) {
  [a, x] = copy toy.now.values
  for at, move in @moves {
    loaded: Int? = match move {
      :nothing => none
      :constant => 7
      :from_x => x
      :saved_a => a
    }

    step(edit toy, 0xf0 + at, loaded, none)
  }

  step(edit toy, 0xf0 + @moves.size, last, none)
  step(edit toy, 0xfe, a, none)
  step(edit toy, 0xff, none, none)
}

fn Setup.steps_before_interrupt(self, side: Side) -> Int {
  Int(@interrupt_at.of(side)) % (@program.size + 1)
}

fn Setup.log(self, side: Side, last: Int) -> Text {
  var toy = Toy { state: @state, now: Registers {} }
  step(edit toy, 0x20, 0, 0)
  for at, loads in @program + [Loads { a: none, x: none }] {
    if at == @steps_before_interrupt(side) { @run_handler(edit toy, last) }
    step(edit toy, at, loads.a, loads.x)
  }

  toy.log(r => r.columns(@is_sparse.of(side)))
}

fn Setup.outcome(self, emulator_loads: Int) -> Text {
  rules = "state {@state.name}\ninterrupt F0\nreturn pc FF\n{if @is_declared { "writes a LDA" } else { "" }}"
  map = plain_map(["pc 16 address", "op text kind", "a 8", "x 8"], rules)
  brief(compare_logs(map, @log(:emulator, emulator_loads), @log(:reference, 8)))
}

// Only the shifted handlers' first lines show `a`. See the limits in README.md.
fn Setup.seems_to_begin_with_load(self) -> Bool {
  entries = Side.all.map(side => @steps_before_interrupt(side))
  follows_load = entries.any(at => at == 0 or @program[at - 1].a is not none)
  @state is :after
    and @moves.is_empty()
    and @is_sparse == Both.same(true)
    and entries[0] != entries[1]
    and not follows_load
}

test "a handler may copy and restore registers, though a log only shows their writes" (
  setup: Setup,
) {
  expect setup.outcome(emulator_loads: 8) == "agreed"
}

test "a value that neither log has shown is still a divergence there" (setup: Setup) {
  outcome = setup.outcome(emulator_loads: 9)
  if setup.seems_to_begin_with_load() {
    expect outcome == "agreed"
  } else {
    expect outcome.starts_with("fields [2]")
  }
}

fn walk(emulator: Str, reference: Str, rules: Str = "") -> Text {
  fields = ["pc 16 address", "a 16", "x 8", "p 8 flags"]
  map = plain_map(fields, "state after\ninterrupt F0\nreturn pc FF\n{rules}")
  brief(compare_logs(map, emulator, reference))
}

// The handlers' second steps show these. Step 3 loads `a` with 1202, and the flags with `flags`.
fn shifted(emulator: Str, reference: Str, flags: Str = "0", rules: Str = "") -> Text {
  (start, load) = ("0 5, 1 1201 ? 0, 2", "3 1202 ? {flags}, 4")
  walk(
    "{start}, F0, F1 {emulator}, FF, {load}, 5",
    "{start}, {load}, F0, F1 {reference}, FF, 5",
    rules,
  )
}

test "only the last value that was shown is a source, whole or by bytes" {
  expect shifted("1201", "1202") == "agreed" and shifted("C001 1", "C002 2") == "agreed"
  expect shifted(each("5", "1203"), "1202") == "fields [1] at 5/7"
}

test "it's still one after a declared write that the log doesn't show" {
  map = plain_map(
    ["pc 16 address", "op text kind", "a 8"],
    "interrupt F0\nreturn pc FF\nwrites a LD",
  )
  (start, load) = ("1 NOP 1, 2 LD, 3 NOP", "4 LD, 5 NOP 2, 6 LD, 7 NOP")
  emulator = "{start}, F0 NOP, FF NOP 1, {load}, 8"
  expect brief(compare_logs(map, emulator, "{start}, {load}, F0 NOP, FF NOP 2, 8")) == "agreed"
}

test "it excuses flags only where they're a copy of it" {
  expect shifted("? ? 0", "? ? 80", flags: "80") == "agreed"
  expect shifted("1201 ? 0", "1202 ? 4", flags: "80") == "fields [3] at 5/7"
}

test "a copy is unchecked if the other log has never shown the value" {
  reference = "1 0, 2, 3, F0, F1 6, FF, 4"
  expect walk("1 0 5, 2, F0, F1 5, FF, 3, 4", reference) == "unchecked"
  expect walk("1 0 5, 2, F0, F1 7, FF, 3, 4", reference) == "fields [1] at 4/5"
}

test "handlers that are entered together only have it as a source if it's timed" {
  log = "1 0, 2 X, 3, F0, F1 7, F2 X, FF, 4"
  expect walk(log.replace("X", "1"), log.replace("X", "2"), "timed a when pc 2") == "agreed"

  (emulator, reference) = ("1 1, 2 ?, 3, F0, F1 1, FF", "1 ?, 2 2, 3, F0, F1 2, FF")
  expect walk(emulator, reference, each("", "timed x when pc 2")) == "fields [1] at 5/5"
}

test "what only the handlers' first lines show is still taken for what they began with" {
  expect walk("0 0, 1, F0 9, FF 0, 2, 3", "0 0, 1, 2, F0 8, FF 0, 3") == "agreed"
}
