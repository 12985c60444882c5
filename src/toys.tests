// A toy machine with any registers, which logs the steps that a test has it execute.
import ./maps { State }

// `code` is the step's first columns, such as its address and its kind.
pub data Line<R> { code: Text, shown: R }

pub data Toy<R> { state: State, now: R, lines: List<Line<R>> = [] }

pub fn Toy.execute<R: Copy>(edit self, code: Str, effect: fn(edit R)) {
  before = copy @now
  effect(edit @now)
  @lines.push(Line { code, shown: if @state is :before { before } else { @now } })
}

// A step that changes nothing.
pub fn Toy.idle<R: Copy>(edit self, code: Str) {
  @execute(code, (edit _) => {})
}

// Puts in a handler that changes nothing, as if it had run before the line at this position.
pub fn Toy.insert_handler<R: Copy>(edit self, at: Int, codes: [Str]) {
  shown = copy @lines[at - Int(@state is :after)].shown
  for offset, code in codes { @lines.insert(at + offset, Line { code, shown }) }
}

// `columns` gives what follows a line's code.
pub fn Toy.log(self, columns: fn(R) -> Text) -> Text {
  @lines.map(line => "{line.code} {columns(line.shown)}\n").join("")
}

test "a line shows the registers from before its step, or after it" {
  (state, expected) = each((State.before, "1 0\nF 5\n2 5\n"), (State.after, "1 5\nF 5\n2 7\n"))
  var toy = Toy { state, now: 0 }
  toy.execute("1", (edit a) => { a = 5 })
  toy.execute("2", (edit a) => { a = 7 })
  toy.insert_handler(1, ["F"])
  expect toy.log(a => "{a}") == expected
}
