// Draws shifted handlers that put a register pair together from bytes. What each step deserves is
// known from those alone.
import system { FakeDisk }
import ./fields { Both, Side }
import ./helpers { brief, compare_logs, plain_map }
import ./maps { State }

with Fs, Disk, FileInfo, FileControl = FakeDisk.new()

// These are few, so that they often match by chance.
type Small = Int where 0 <= it <= 3

type Byte = same(Small) | copy_of_h | copy_of_l | copy_of_x | any(Both<Small>)

// A step loads both halves of `de`. The logs may show anything in its omitted bits.
data Move { d: Byte, e: Byte, noise: Both<Bool> }

type Moves = List<Move> where it.size <= 4

// The handlers begin with `hl` and `x`. One log may lack the first.
data Setup {
  h: Both<Small>,
  l: Both<Small>,
  x: Both<Small>,
  blind: Side?,
  state: State,
  moves: Moves,
}

// From the best to the worst.
table Verdict | exit_code: u8 {
  fine        | 0
  unchecked   | 3
  wrong       | 1
}

fn Setup.loaded(self, byte: Byte) -> Both<Small> {
  match byte {
    :same(value) => Both.same(value)
    :copy_of_h => @h
    :copy_of_l => @l
    :copy_of_x => @x
    :any(values) => values
  }
}

fn Setup.verdict(self, byte: Byte) -> Verdict {
  now = @loaded(byte)
  if now.emulator == now.reference or now == @x { return :fine }
  side = @blind?.other() else return if now == @h or now == @l { :fine } else { :wrong }
  if now.of(side) == @h.of(side) or now.of(side) == @l.of(side) { :unchecked } else { :wrong }
}

// The emulator takes the interrupt before step 2, which gives the registers the reference's values.
fn Setup.log(self, side: Side) -> Text {
  (before, after, entered) =
    (@registers(:emulator, side), @registers(:reference, side), @registers(side, side))
  moves = List.filled_by(@moves.size, at => {
    Move { d, e, noise } = @moves[at]
    de = 0x100 * @loaded(d).of(side) + @loaded(e).of(side) + 0x8040 * Int(noise.of(side))
    "E{at} {entered} {de.hex(4)}, "
  })

  handler = "F0 {entered} 0, {moves.join("")}FF {entered} 0"
  second = "2 {if @state is :before { before } else { after }} 0"
  middle = if side is :emulator { "{handler}, {second}" } else { "{second}, {handler}" }
  "1 {before} 0, {middle}, 3 {after} 0"
}

// What the log of `side` shows of the values that the handler of `entering` begins with.
fn Setup.registers(self, entering: Side, side: Side) -> Text {
  hl = if @blind == side { "?" } else { "{@h.of(entering)}0{@l.of(entering)}" }
  "{hl} {@x.of(entering)}"
}

test "a value is excused just if each byte that differs is a copy of an inherited one" (
  setup: Setup,
) {
  map = plain_map(
    ["pc 16 address", "hl 16", "x 8", "de 16"],
    "state {setup.state.name}\ninterrupt F0\nreturn pc FF\nomit de 8040",
  )

  verdicts = setup.moves.flat_map(move => [setup.verdict(move.d), setup.verdict(move.e)])
  worst = verdicts.max_by(verdict => Int(verdict)) else :fine
  expect compare_logs(map, setup.log(:emulator), setup.log(:reference)).finding.exit_code()
    == worst.exit_code
}

// The handlers begin with the `source` values, and copy something to `a`.
fn after_copy(width: Str, rules: Str, source: (Str, Str), a: (Str, Str)) -> Text {
  (early, late) = source
  map = plain_map(["pc 16 address", "s {width}", "a 16"], "interrupt F0\nreturn pc FF\n{rules}")
  brief(
    compare_logs(
      map,
      "1 {early} 0, F0 {early} 0, FF {early} {a.0}, 2 {early} 0, 3 {late} 0",
      "1 {early} 0, 2 {early} 0, F0 {late} 0, FF {late} {a.1}, 3 {late} 0",
    )
  )
}

test "a byte has to come from the same place in both logs" {
  expect after_copy("64", "", ("0100000000000002", "0300000000000004"), ("201", "403")) == "agreed"
  expect after_copy("16", "", ("0102", "0304"), ("1", "4")) == "fields [2] at 3/4"
}

test "a source's omitted bits are as each log showed them, or in both as one did" {
  source = ("8100", "0200")
  expect after_copy("16", "omit s 8000", source, each(("81", "2"), ("81", "82"), ("1", "2")))
    == "agreed"
  expect after_copy("16", "omit s 8000", source, ("1", "82")) == "fields [2] at 3/4"
}

test "a source has no bytes above its width, and text has none" {
  expect after_copy("8", "", ("?", "5"), ("705", "5")) == "unchecked"
  expect after_copy(each("8", "text"), "", ("?", "5"), ("7", "0")) == "fields [2] at 3/4"
}
