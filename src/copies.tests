// Draws the values in two shifted handlers. What each step deserves is known from those alone.
import system { FakeDisk }
import ./helpers { brief, compare_logs, plain_map }
import ./maps { State }
import ./toys { Line, Toy }

with Fs, Disk, FileInfo, FileControl = FakeDisk.new()

// These are few, so that they often match by chance.
type Small = Int where 0 <= it <= 3

// The handlers begin with `x`, and with a `y` of n bytes that one log may lack.
data Shift<n> { x: Both<Small>, y: [Both<Small>; n], blind: Side?, early: Side, state: State }

// A byte gets one value in both logs, a byte of a register as it was on entry, or any.
type Load = same(Small) | copy_of_x | copy_of_y(byte: Small) | any(Both<Small>)

// From the best to the worst.
table Verdict | exit_code: u8 {
  same        | 0
  inherited   | 0
  unchecked   | 3
  wrong       | 1
}

fn exit_code_after(verdicts: [Verdict]) -> u8 {
  (verdicts.max_by(verdict => Int(verdict)) else Verdict.same).exit_code
}

fn Shift.loaded(self, load: Load) -> Both<Small> {
  match load {
    :same(value) => Both.same(value)
    :copy_of_x => @x
    :copy_of_y(byte) => @y[byte % @y.size]
    :any(values) => values
  }
}

fn Shift.verdict(self, load: Load) -> Verdict {
  now = @loaded(load)
  if now.emulator == now.reference { return :same }
  if now == @x { return :inherited }
  sighted = @blind?.other() else return if @y.has(now) { :inherited } else { :wrong }
  if @y.any(byte => byte.of(sighted) == now.of(sighted)) { :unchecked } else { :wrong }
}

// What the log of `side` shows of the `x` and `y` that the handler of `entering` begins with.
fn Shift.registers(self, entering: Side, side: Side) -> Text {
  y = if @blind == side { "?" } else { @y.map(byte => byte.of(entering).hex(2)).join("") }
  "{@x.of(entering)} {y}"
}

// The early log takes the interrupt before step 2, which changes the registers from what its
// handler begins with to what the other's does. Those have the `rest` of their columns, early and
// then late.
fn Shift.log(self, side: Side, rest: (Str, Str), moves: [Text]) -> Text {
  var toy = Toy<Text> { state: @state, now: "{@registers(@early, side)} {rest.0}" }
  late = "{@registers(@early.other(), side)} {rest.1}"
  toy.idle("1")
  if side != @early {
    toy.execute("2", (edit now) => { now = late })
  }

  toy.idle("F0")
  for at, shown in moves { toy.lines.push(Line { code: "E{at}", shown }) }
  toy.idle("FF")
  if side == @early {
    toy.execute("2", (edit now) => { now = late })
  }

  toy.idle("3")
  toy.log(shown => shown)
}

fn Shift.map(self, rest: [Str], rules: Str = "") -> Text {
  fields: List<Text> = ["pc 16 address", "x 8", "y {8 * @y.size}"]
  plain_map(
    fields.map(field => field[..]) + rest,
    "state {@state.name}\ninterrupt F0\nreturn pc FF\n{rules}",
  )
}

// A step loads `a`, and sets the flags to anything.
data Move { load: Load, flags: Both<Small> }
type Moves = List<Move> where it.size <= 8

test "logs only agree if every value that differs is a copy of known ones" (
  shift: Shift<1>,
  moves: Moves,
) {
  // Step 2 changes `a`, so the handlers always inherit something. They clear `x` and `y`, so that
  // only a move's own values can differ on its line.
  logs = Side.all.map(side => {
    cleared = if shift.blind == side { "0 ?" } else { "0 0" }
    lines = moves.map(move => "{cleared} {shift.loaded(move.load).of(side)} {move.flags.of(side)}")
    shift.log(side, ("8 0", "9 0"), lines)
  })

  outcome = compare_logs(shift.map(["a 8", "p 8 flags"]), logs[0], logs[1])
  verdicts = moves.map(move => {
    verdict = shift.verdict(move.load)
    if verdict is :same and move.flags.emulator != move.flags.reference {
      Verdict.inherited
    } else {
      verdict
    }
  })

  expect outcome.finding.exit_code() == exit_code_after(verdicts)

  // The handlers' first and last steps differ in what they inherited too.
  compared = verdicts[..verdicts.find(:wrong) else verdicts.size]
  (inherited, unchecked) = (outcome.seen.inherited, outcome.seen.unchecked)
  expect (unchecked?.steps else 0) == compared.count(verdict => verdict is :unchecked)
  expect unchecked?.first.of(shift.early).line == compared.find(:unchecked).map(at => at + 3)
  expect inherited?.steps
    == compared.count(verdict => verdict is :inherited) + if verdicts.has(:wrong) { 1 } else { 2 }
}

// A step loads both halves of `de`. The logs may show anything in its omitted bits.
data PairMove { d: Load, e: Load, noise: Both<Bool> }
type PairMoves = List<PairMove> where it.size <= 4

test "a value is excused just if each byte that differs is a copy of an inherited one" (
  shift: Shift<2>,
  moves: PairMoves,
) {
  logs = Side.all.map(side => {
    lines = moves.map(move => {
      de = 0x100 * shift.loaded(move.d).of(side)
        + shift.loaded(move.e).of(side)
        + 0x8040 * Int(move.noise.of(side))
      "{shift.registers(side, side)} {de.hex(4)}"
    })

    shift.log(side, ("0", "0"), lines)
  })

  outcome = compare_logs(shift.map(["de 16"], "omit de 8040"), logs[0], logs[1])
  verdicts = moves.flat_map(move => [shift.verdict(move.d), shift.verdict(move.e)])
  expect outcome.finding.exit_code() == exit_code_after(verdicts)
}

// The handlers begin with the `source` values, and copy something to `a`.
fn after_copy(width: Str, rules: Str, source: (Str, Str), a: (Str, Str)) -> Text {
  (early, late) = source
  map = plain_map(["pc 16 address", "s {width}", "a 16"], "interrupt F0\nreturn pc FF\n{rules}")
  brief(
    compare_logs(
      map,
      "1 {early} 0, F0 {early} 0, FF {early} {a.0}, 2 {early} 0, 3 {late} 0",
      "1 {early} 0, 2 {early} 0, F0 {late} 0, FF {late} {a.1}, 3 {late} 0",
    )
  )
}

test "a byte has to come from the same place in both logs" {
  expect after_copy("64", "", ("0100000000000002", "0300000000000004"), ("201", "403")) == "agreed"
  expect after_copy("16", "", ("0102", "0304"), ("1", "4")) == "fields [2] at 3/4"
}

test "a source's omitted bits are as each log showed them, or in both as one did" {
  source = ("8100", "0200")
  expect after_copy("16", "omit s 8000", source, each(("81", "2"), ("81", "82"), ("1", "2")))
    == "agreed"
  expect after_copy("16", "omit s 8000", source, ("1", "82")) == "fields [2] at 3/4"
}

test "a source has no bytes above its width, and text has none" {
  expect after_copy("8", "", ("?", "5"), ("705", "5")) == "unchecked"
  expect after_copy(each("8", "text"), "", ("?", "5"), ("7", "0")) == "fields [2] at 3/4"
}
