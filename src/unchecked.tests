// Draws the values in two shifted handlers. What each step deserves is known from those alone.
import system { FakeDisk }
import ./fields { Both, Side }
import ./helpers { compare_logs, plain_map }
import ./maps { State }

with Fs, Disk, FileInfo, FileControl = FakeDisk.new()

// These are few, so that they often match by chance.
type Small = Int where 0 <= it <= 3

// A step loads `a` with one value in both logs, with a register as it was on entry, or with any.
type Load = same(Small) | copy_of_x | copy_of_y | any(Both<Small>)

data Move { load: Load, flags: Both<Small> }

type Moves = List<Move> where it.size <= 8

// The handlers begin with `x` and `y`. One log may lack the second.
data Setup { x: Both<Small>, y: Both<Small>, blind: Side?, early: Side, state: State, moves: Moves }

type Verdict = same | inherited | unchecked | wrong

fn Setup.loaded(self, move: Move) -> Both<Small> {
  match move.load {
    :same(value) => Both.same(value)
    :copy_of_x => @x
    :copy_of_y => @y
    :any(values) => values
  }
}

fn Setup.verdict(self, move: Move) -> Verdict {
  a = @loaded(move)
  if a.emulator == a.reference {
    return if move.flags.emulator == move.flags.reference { :same } else { :inherited }
  }

  if a == @x or (@blind is none and a == @y) { return :inherited }
  if @blind is some(side) and a.of(side.other()) == @y.of(side.other()) { return :unchecked }
  :wrong
}

// Step 2 leaves the late log with another `a`, so the handlers always inherit something. They clear
// `x` and `y`, so that only a move's own values can differ on its line.
fn Setup.log(self, side: Side) -> Text {
  (before, after) = (@registers(@early, side), @registers(@early.other(), side))
  entered = @registers(side, side)
  cleared = if @blind == side { "0 ?" } else { "0 0" }
  moves = List.filled_by(@moves.size, at => {
    "E{at} {@loaded(@moves[at]).of(side)} {cleared} {@moves[at].flags.of(side)}, "
  })

  handler = "F0 {entered}, {moves.join("")}FF {entered}"
  second = "2 {if @state is :before { before } else { after }}"
  if side == @early {
    "1 {before}, {handler}, {second}, 3 {after}"
  } else {
    "1 {before}, {second}, {handler}, 3 {after}"
  }
}

// What the log of `side` shows of the values that the handler of `entering` begins with.
fn Setup.registers(self, entering: Side, side: Side) -> Text {
  y = if @blind == side { "?" } else { "{@y.of(entering)}" }
  "{if entering == @early { 8 } else { 9 }} {@x.of(entering)} {y} 0"
}

test "logs only agree if every value that differs is a copy of known ones" (setup: Setup) {
  map = plain_map(
    ["pc 16 address", "a 8", "x 8", "y 8", "p 8 flags"],
    "state {setup.state.name}\ninterrupt F0\nreturn pc FF",
  )

  outcome = compare_logs(map, setup.log(:emulator), setup.log(:reference))
  verdicts = setup.moves.map(move => setup.verdict(move))
  expected = if verdicts.has(:wrong) { 1 } else if verdicts.has(:unchecked) { 3 } else { 0 }
  expect outcome.finding.exit_code() == expected

  // The handlers' first and last steps differ in what they inherited too.
  compared = verdicts[..verdicts.find(:wrong) else verdicts.size]
  (inherited, unchecked) = (outcome.seen.inherited, outcome.seen.unchecked)
  expect (unchecked?.steps else 0) == compared.count(verdict => verdict is :unchecked)
  expect unchecked?.first.of(setup.early).line == compared.find(:unchecked).map(at => at + 3)
  expect inherited?.steps
    == compared.count(verdict => verdict is :inherited) + if expected == 1 { 1 } else { 2 }
}
