import system { FakeDisk }
import ./helpers { plain_map, trace_of }

with Fs, Disk, FileInfo, FileControl = FakeDisk.new()

// Handlers are entered at F0 and E0, and return at FF.
fn open(text: Str, max_handler: Limit = 100) -> Trace {
  map = maps.parse(plain_map(["pc 16 address"], "interrupt F0 E0\nreturn pc FF"))
  trace_of(map, :emulator, text, max_handler)
}

test "a handler reaches to its own return, past those that interrupt it" {
  var trace = open("FF, F0, F1, {each("E0", "F0")}, FF, F2, FF, E0, FF, 2")
  expect trace.interrupt() is none
  expect trace.interrupt(1) == 0xf0 and trace.handler_size(1) == 6 and trace.handler_size(3) == 2
  expect trace.skip_handlers(1) == 9

  trace.advance()
  var handler = trace.take_handler()
  expect handler.returns and handler.around.entry.line == 2 and handler.trace.unpassed() == 6
  expect handler.trace.interrupt() is none and handler.trace.handler_size(2) == 2
  expect trace.peek()?.line == 8
}

test "a handler that the log cuts off has the rest of the log" {
  var trace = open("F0, F1, F2")
  expect trace.skip_handlers(0) is none
  handler = trace.take_handler()
  expect not handler.returns and handler.trace.unpassed() == 3
  expect trace.peek() is none and trace.lost_in is none
}

test "nothing follows a handler that's over the limit, however far ahead the log was read" {
  var at_limit = open("F0, F1, F2, FF, 1", max_handler: 4)
  expect at_limit.handler_size() == 4

  var trace = open("F0, F1, F2, FF, 1", max_handler: 3)
  _ = trace.peek(each(0, 4))
  handler = trace.take_handler()
  expect not handler.returns and handler.trace.unpassed() == 3
  expect trace.peek() is none and trace.lost_in?.line == 1
}
