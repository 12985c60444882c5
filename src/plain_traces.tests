// The plain version of a trace, which keeps every step whole and reads and passes one at a time.
// traces.tests compares the real one with it.
import ./drift { Neighborhood }
import ./fields { Limit, Step }
import ./maps { Machine }
import ./shifts { Surroundings }
import ./values { Value, differ }
import ./writers { Writers }

// A step that enters a handler is `open` until its return has been read. Then it has the handler's
// size, which includes any handlers that interrupt that one.
type Entrance = plain | open | returns(Size)

// `index` is how many steps come before it in the log.
type OpenHandler { index: Int, entry: Frozen<Step>, stack_before: Value }

type ReadStep { step: Frozen<Step>, entrance: Entrance }

pub type Trace {
  machine: Frozen<Machine>,
  max_handler: Limit,
  resumed: Frozen<Step>? = none,  // What follows a handler's trace in its log.
  unread: Deque<Step>,            // A handler's trace has none, since all its steps are in `ahead`.
  ahead: Deque<ReadStep> = Deque(),
  passed: Int = 0,
  behind: List<Frozen<Step>> = [],  // All of the log's steps before the next.
  open_handlers: Deque<OpenHandler> = Deque(),  // Outermost first.
  stack_before: Value = :unknown,  // In the last step that was read, outside any that returned.
  latest: Frozen<Step>? = none,  // The last step that was passed, apart from those of handlers.
  writers: Writers,
  // The entry of a handler that was taken though its end is out of reach. Nothing follows that.
  pub readonly lost_in: Frozen<Step>? = none,
}

// An interrupt's steps, taken out of their log so that they can be compared at another time.
pub data Handler { around: Surroundings, trace: Trace, returns: Bool }

pub fn Trace.new(machine: Machine, max_handler: Limit, steps: [Step]) -> Trace {
  unread = Deque.of(copy steps)
  Trace { machine: Frozen.of(machine), max_handler, unread, writers: Writers.new(machine) }
}

// How many steps have been read and not passed. For a handler, that's all that it has left.
pub fn Trace.unpassed(self) -> Int { @ahead.size }

// Position 0 is the next step. Returns none if the trace ends first.
pub fn Trace.peek(edit self, at: Int = 0) -> Frozen<Step>? {
  if @has(at) { @ahead[at].step } else { none }
}

pub fn Trace.advance(edit self) { @latest = @pop().step }

// The next step, and the lines beside it.
pub fn Trace.neighborhood(edit self) -> Neighborhood {
  next = @line_at(1)
  Neighborhood { previous: @writers.previous, step: @ahead[0].step, next, is_per_step: false }
}

// What would have last written each field, if `next` were passed.
pub fn Trace.writers_after(self, next: Frozen<Step>) -> Writers {
  var writers = @writers
  writers.observe(@machine.value, next)
  writers
}

// The handler's address, if the step at this position enters one.
pub fn Trace.interrupt(edit self, at: Int = 0) -> u64? {
  if not @has(at) or @ahead[at].entrance is :plain { return none }
  @machine.address_of(@ahead[at].step.value)
}

// The size of the handler that's entered at this position, or none if it doesn't return in time.
pub fn Trace.handler_size(edit self, at: Int = 0) -> Int? {
  if not @has(at) { return none }
  while @ahead[at].entrance is :open and @ahead.size - at < @max_handler and @read_step() {}
  if @ahead[at].entrance is :returns(size) and at + size <= @ahead.size { size } else { none }
}

// The first position from `start` on that isn't in a handler. A storm of interrupts has none.
pub fn Trace.skip_handlers(edit self, start: Int) -> Int? {
  var at = start
  while @interrupt(at) is not none {
    if at - start > @max_handler { return none }
    at += try @handler_size(at)
  }

  at
}

// Up to `count` of the next steps that aren't in handlers.
pub fn Trace.upcoming(edit self, count: Int) -> List<Frozen<Step>> {
  var steps = List<Frozen<Step>>(), at = 0
  while steps.size < count {
    at = @skip_handlers(at) else break
    steps.push(@peek(at) else break)
    at += 1
  }

  steps
}

// How many steps outside handlers come before the nth interrupt from here, if at most `max_steps`.
pub fn Trace.steps_to_interrupt(edit self, nth: Int, max_steps: Int) -> Int? {
  var steps = 0, interrupts = 0, at = 0
  while steps <= max_steps and @has(at) {
    if @interrupt(at) is none {
      steps += 1
      at += 1
    } else {
      interrupts += 1
      if interrupts == nth { return steps }
      at += try @handler_size(at)
    }
  }

  none
}

pub fn Trace.ends_within_handler_limit(edit self, start: Int) -> Bool {
  while @ahead.size - start <= @max_handler {
    if not @read_step() { return true }
  }

  false
}

// Takes out the handler that the next step enters, or as much of it as is within reach.
pub fn Trace.take_handler(edit self) -> Handler {
  size = @handler_size()
  entry = @ahead[0].step
  var trace = Trace {
    machine: @machine,
    max_handler: @max_handler,
    unread: Deque(),
    behind: @behind,
    writers: @writers,
  }

  while trace.ahead.size < (size else @max_handler) and not @ahead.is_empty() {
    trace.ahead.push_back(@pop())
  }

  trace.ahead[0].entrance = :plain

  if size is none and @has(0) { @lost_in = entry }
  resumed = @line_at(0)
  trace.resumed = resumed
  is_before = @machine.state is :before
  if (if is_before { resumed } else { trace.ahead.last()?.step }) is some(restored) {
    @writers.look_past_handler(@machine.value, trace.writers, entry.value, restored)
  }

  start = if is_before { copy entry } else { trace.writers.previous else entry }
  var last_shown = copy start.value
  for at, field in @machine.fields {
    if not field.role.is_state or start.values[at].is_known() { continue }
    earlier = trace.behind.last_where(step => step.values[at].is_known())
    last_shown.values[at] = earlier?.values[at] else :unknown
  }

  around = Surroundings {
    before: @latest,
    start,
    last_shown: Frozen.of(last_shown),
    entry,
    resumed,
  }

  Handler { around, trace, returns: size is not none }
}

// Like `peek`, but it sees one step past the end of a handler.
fn Trace.line_at(edit self, at: Int) -> Frozen<Step>? { @peek(at) else @resumed }

fn Trace.has(edit self, at: Int) -> Bool {
  if @lost_in is not none { return false }
  while @ahead.size <= at {
    if not @read_step() { return false }
  }

  true
}

fn Trace.pop(edit self) -> ReadStep {
  next = @ahead.pop_front() else panic("a step is peeked at before it's passed")
  @passed += 1
  @behind.push(next.step)
  @writers.observe(@machine.value, next.step)
  next
}

// Reads one more step, and matches entries with returns as if they were brackets.
fn Trace.read_step(edit self) -> Bool {
  step = Frozen.of(@unread.pop_front() else return false)
  index = @passed + @ahead.size
  if @open_handlers.first() is some(oldest) and index - oldest.index >= @max_handler {
    @open_handlers.pop_front()
  }

  is_entry = @machine.is_entry(step.value) and not @loops_to_entry(step.value, @stack_before)
  if is_entry {
    @open_handlers.push_back(OpenHandler { index, entry: step, stack_before: @stack_before })
  }

  @ahead.push_back(ReadStep { step, entrance: if is_entry { :open } else { :plain } })

  if @machine.stack is some(field) { @stack_before = step.values[field] }
  if @machine.is_return(step.value) and @open_handlers.pop_back() is some(handler) {
    start = handler.index
    if start >= @passed {
      @ahead[start - @passed].entrance = :returns(index - start + 1)
    }

    @stack_before = handler.stack_before
  }

  true
}

// An interrupt pushes something, so a return to the handler's first step with the same stack is a
// jump. But the handler may have been left for good, and then the step before had another stack.
fn Trace.loops_to_entry(self, step: Step, stack_before: Value) -> Bool {
  field = @machine.stack else return false
  innermost = @open_handlers.last() else return false
  (entry, stack) = (innermost.entry.value, step.values[field])

  // If lines show the state after their steps, the first may have pushed something itself.
  has_pushed = differ(stack_before, stack)
    and (@machine.state is :before or stack_before == innermost.stack_before)
  @machine.address_of(entry) == @machine.address_of(step)
    and stack.is_known()
    and stack == entry.values[field]
    and not has_pushed
}
