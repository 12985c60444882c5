// The steps of one log that the comparison hasn't reached yet, and where its interrupt handlers
// begin and end.
//
// A step only counts as read once the comparison asks for it, however far ahead the log has been
// loaded. So the report never depends on how the log was cut into pieces.
import ./batches { Unreadable }
import ./brackets { Brackets }
import ./drift { Neighborhood, Run }
import ./fields { Limit, Step }
import ./logs { Log, Summary }
import ./maps { Machine }
import ./shifts { Surroundings }
import ./tallies { Tally }
import ./tapes { Tape }
import ./values { Value, differ }
import ./writers { Return, Write, Writers }

// A handler is taken out with a copy of all that's inside it, and compared by a recursive call. So
// any that are nested deeper than this are compared like other code.
const max_depth = 32

// A step that enters a handler is `open` until its return has been read. Then it has the handler's
// size, which includes any handlers that interrupt that one.
type Entrance = plain | open | returns(Size)

// A step that may enter a handler or return from one. It's `plain` until it has been read.
// An `index` is how many steps come before it in the log.
type Landmark { index: Int, entrance: Entrance = :plain }

pub type Trace {
  machine: Frozen<Machine>,
  max_handler: Limit,
  is_per_step: Bool,
  depth: Int = 0,  // How many handlers its steps are inside.
  resumed: Frozen<Step>? = none,  // What follows a handler's trace in its log.
  log: Log?,  // A handler's trace has none, since all its steps are on its tape.
  pub readonly tape: Tape,
  pub readonly passed: Int,                  // The index of the next step.
  reached: Int,                              // The index of the first that hasn't been read.
  unpacked: Deque<Frozen<Step>?> = Deque(),  // Those that have been peeked at, from the next on.
  landmarks: Deque<Landmark> = Deque(),      // From the next step on.
  landmarks_read: Int = 0,
  brackets: Brackets,
  latest: Frozen<Step>? = none,  // The last step that was passed, apart from those of handlers.
  writers: Writers,
  returned: (Int, Return)? = none,  // Of the last handler that was taken, with the index after it.
  observed: Int,  // `latest` and `writers` only cover the steps before this one. See `catch_up`.
  // The entry of a handler that was taken though its end is out of reach. Nothing follows that.
  pub readonly lost_in: Frozen<Step>? = none,
}
  claim @tape.start <= @passed

  // A step that has been peeked at is the one that's on the tape.
  claim every at in 0..@unpacked.size {
    if @unpacked[at] is some(step) { @has_step(at, step.value) }
  }

  // Looking ahead passes no step, and changes none.
  claim every method except [advance, skip, take_handler, cut_out_handler, finish] {
    @looks_further_than(old self)
  }

// The values of the step at this position.
pub spec fn Trace.values_at(self, at: Int) -> [Value] { @tape.values_at(@passed + at) }

pub spec fn Trace.has_step(self, at: Int, step: Step) -> Bool { @tape.has_step(@passed + at, step) }

pub spec fn Trace.steps_left(self) -> Int { @reached - @passed }

pub spec fn Trace.loaded(self) -> Int { @tape.end - @passed }

// Every step has been passed, up to the log's end or a line that can't be read.
pub spec fn Trace.is_exhausted(self) -> Bool {
  @loaded() <= 0 and (@log is none or (@log is some(log) and log.is_over()))
}

// Every step has been passed, and every line could be read.
pub spec fn Trace.is_at_end(self) -> Bool {
  @loaded() <= 0
    and (@log is none or (@log is some(log) and log.is_at_end and log.unreadable is none))
}

pub spec fn Trace.is_over(self) -> Bool { @is_exhausted() or @lost_in is not none }

pub spec fn Trace.looks_further_than(self, earlier: Trace) -> Bool {
  @is_steps_after(earlier, 0) and (@is_exhausted() or not earlier.is_exhausted())
}

// It's the earlier trace, with this many steps passed and perhaps more loaded.
pub spec fn Trace.is_steps_after(self, earlier: Trace, steps: Int) -> Bool {
  @passed == earlier.passed + steps
    and @tape.packing == earlier.tape.packing
    and @lost_in == earlier.lost_in
    and @tape.end >= earlier.tape.end
    and @tape.has_steps_of(earlier.tape, @passed, earlier.tape.end, 0, 0)
}

// An interrupt's steps, taken out of their log so that they can be compared at another time.
pub data Handler { around: Surroundings, trace: Trace, returns: Bool }

pub fn Trace.new(machine: Machine, max_handler: Limit, take log: Log) -> Trace {
  Trace {
    machine: Frozen.of(machine),
    max_handler,
    is_per_step: log.is_per_step,
    tape: Tape.new(log.packing),
    log,
    passed: 0,
    reached: 0,
    observed: 0,
    brackets: Brackets.new(max_handler),
    writers: Writers.new(machine),
  }
}

pub fn Trace.unreadable(self) -> Unreadable? { @log?.unreadable }

pub fn Trace.unfinished_line(self) -> Int? { @log?.unfinished_line }

// How many steps have been read and not passed. For a handler, that's all that it has left.
pub fn Trace.unpassed(self) -> Int { @reached - @passed }

// Position 0 is the next step. Returns none if the trace ends first.
pub fn Trace.peek(edit self, at: Int = 0) -> Frozen<Step>? {
  claim if succeeds and result is some(step) { @has_step(at, step.value) and @lost_in is none }
  claim if succeeds and at == 0 { (result is none) == @is_over() }

  if @has(at) { @unpack(at) } else { none }
}

pub fn Trace.advance(edit self) {
  claim @is_steps_after(old self, 1)

  step = @unpack(0)
  if @observed == @passed {
    @writers.observe(@machine.value, step)
    @latest = step
    @observed += 1
  }

  @skip(1)
}

// Like calling `advance` for each of these steps, but it doesn't unpack them.
pub fn Trace.skip(edit self, steps: Size) {
  claim @is_steps_after(old self, steps)

  if steps > @unpassed() { panic("a step is read before it's passed") }
  @passed += steps
  for dropped in 0..min(steps, @unpacked.size) {
    invariant @unpacked.items() == (old @unpacked).items()[dropped..]

    @unpacked.pop_front()
  }

  while @landmarks.first() is some(landmark) and landmark.index < @passed {
    @landmarks.pop_front()
    @landmarks_read -= 1
  }
}

// How many steps from this position on have been loaded, are in one stretch, and neither enter a
// handler nor return from one. That doesn't read them.
pub fn Trace.plain_steps(self, at: Int = 0) -> Int {
  claim result <= 0 or at + result <= @loaded()
  claim every later in at..at + result {
    @tape.all_fixed_at(@passed + later) == @tape.all_fixed_at(@passed + at)
  }

  index = @passed + at
  if index >= @tape.end or @lost_in is not none { return 0 }
  landmark = @landmarks.get(@landmarks_before(index))?.index else @tape.end
  min(landmark, @tape.stretch_end(index)) - index
}

pub fn Trace.run(self) -> Run {
  Run { tape: @tape, start: @passed, is_per_step: @is_per_step }
}

// The next step, and the lines beside it.
pub fn Trace.neighborhood(edit self) -> Neighborhood {
  next = @line_at(1)
  step = @unpack(0)
  previous: Frozen<Step>? = if @observed == @passed {
    @writers.previous
  } else {
    Frozen.of(@tape.step(@passed - 1))
  }

  Neighborhood { previous, step, next, is_per_step: @is_per_step }
}

// What would have last written each field, if `next` were passed.
pub fn Trace.writers_after(edit self, next: Frozen<Step>) -> Writers {
  @catch_up()
  var writers = @writers
  writers.observe(@machine.value, next)
  writers
}

// The return that the next step comes straight after, if that may have made the write instead.
pub fn Trace.other_writer(self, field: Int, write: Write?) -> Frozen<Step>? {
  (end, last) = try @returned
  if end == @passed and last.may_have_made(@machine.value, field, try write) {
    last.by
  } else {
    none
  }
}

// The handler's address, if the step at this position enters one.
pub fn Trace.interrupt(edit self, at: Int = 0) -> u64? {
  if not @has(at) or @entrance(at) is :plain { return none }
  @address(at)
}

// The size of the handler that's entered at this position, or none if it doesn't return in time.
pub fn Trace.handler_size(edit self, at: Int = 0) -> Int? {
  if not @has(at) { return none }
  while @entrance(at) is :open
    and @unpassed() - at < @max_handler
    and @read_steps(@max_handler - (@unpassed() - at)) {}
  if @entrance(at) is :returns(size) and at + size <= @unpassed() { size } else { none }
}

// The first position from `start` on that isn't in a handler. A storm of interrupts has none.
pub fn Trace.skip_handlers(edit self, start: Int) -> Int? {
  var at = start
  while @interrupt(at) is not none {
    if at - start > @max_handler { return none }
    at += try @handler_size(at)
  }

  at
}

// Up to `count` of the next steps that aren't in handlers.
pub fn Trace.upcoming(edit self, count: Int) -> List<Frozen<Step>> {
  var steps = List<Frozen<Step>>()
  _ = @add_upcoming(edit steps, 0, count)
  steps
}

// Adds such steps from the position `start` on, until there are `count`. Returns where to go on
// from.
pub fn Trace.add_upcoming(
  edit self,
  edit steps: List<Frozen<Step>>,
  start: Int,
  count: Int,
) -> Int {
  claim steps.size <= max(old steps.size, count)

  var at = start
  while steps.size < count {
    at = @skip_handlers(at) else break
    steps.push(@peek(at) else break)
    at += 1
  }

  at
}

// How many steps outside handlers there are up to and including the next at this address, if at
// most `max_steps`.
pub fn Trace.steps_through(edit self, address: u64, max_steps: Int) -> Int? {
  var at = 0
  for steps in 0..max_steps {
    at = try @skip_handlers(at)
    if not @has(at) { return none }
    if @address(at) == address { return steps + 1 }
    at += 1
  }

  none
}

// How many steps outside handlers come before the nth interrupt from here, if at most `max_steps`.
pub fn Trace.steps_to_interrupt(edit self, nth: Int, max_steps: Int) -> Int? {
  var steps = 0, interrupts = 0, at = 0
  while steps <= max_steps and @has(at) {
    if @interrupt(at) is none {
      steps += 1
      at += 1
    } else {
      interrupts += 1
      if interrupts == nth { return steps }
      at += try @handler_size(at)
    }
  }

  none
}

pub fn Trace.ends_within_handler_limit(edit self, start: Int) -> Bool {
  while @unpassed() - start <= @max_handler {
    if not @read_steps(1) { return true }
  }

  false
}

// Takes out the handler that the next step enters, or as much of it as is within reach.
pub fn Trace.take_handler(edit self) -> Handler {
  claim @tape.packing == old @tape.packing

  size = @handler_size()
  entry = @unpack(0)
  var trace = @cut_out_handler(entry, size)
  around = trace.surroundings(entry, before: @latest)
  if size is not none { @note_return(around, trace.writers) }
  @forget_restoring_writes(around, trace.writers)
  Handler { around, trace, returns: size is not none }
}

// Passes the steps of the handler that begins with `entry`, and returns a trace of them. It has no
// `size` if its return is out of reach.
fn Trace.cut_out_handler(edit self, entry: Frozen<Step>, size: Int?) -> Trace {
  claim @tape.packing == old @tape.packing

  @catch_up()
  before = copy @latest
  var trace = @excerpt(min(size else @max_handler, @unpassed()))
  @skip(trace.reached - @passed)
  @catch_up()
  @latest = before
  if size is none and @has(0) { @lost_in = entry }
  trace.resumed = @line_at(0)
  trace
}

// Of a handler that has just been cut out. `before` is the last step of the code that it
// interrupts.
fn Trace.surroundings(self, entry: Frozen<Step>, before: Frozen<Step>?) -> Surroundings {
  start = if @machine.state is :before { copy entry } else { @writers.previous else entry }
  Surroundings { before, start, last_shown: @writers.filled_in(start), entry, resumed: @resumed }
}

// Here and below, a handler has just been cut out, and `saved` is from before it.
fn Trace.note_return(edit self, around: Surroundings, saved: Writers) {
  by = @writers.previous else return
  lines_before = [around.before?.line, saved.previous?.line].filter_map(line => line)
  @returned = (@passed, Return { by, lines_before })
}

fn Trace.forget_restoring_writes(edit self, around: Surroundings, saved: Writers) {
  last = if @machine.state is :before { copy around.resumed } else { copy @writers.previous }
  restored = last else return
  @writers.look_past_handler(@machine.value, saved, around.entry.value, restored)
}

// Counts all that's left. `passed` says what became of the steps so far.
pub fn Trace.finish(edit self, take passed: Tally) -> Summary {
  passed.add(:after_stop, @tape.end - @passed)
  first_unread: Int? = if @reached < @tape.end { @tape.line(@reached) } else { none }
  edit log = @log else panic("only a whole log's trace is finished")
  log.finish(passed, first_unread)
}

// A trace of just the next `count` steps, in which the first is no interrupt. It's still a
// landmark, since the cycles for entering it may be its own.
fn Trace.excerpt(self, count: Int) -> Trace {
  end = @passed + count
  var tape = Tape.new(@tape.packing, @passed), landmarks = Deque<Landmark>()
  tape.append(@tape, @passed, end)
  for landmark in @landmarks {
    if landmark.index >= end { break }
    is_inner = landmark.index > @passed and @depth + 1 < max_depth
    landmarks.push_back(if is_inner { landmark } else { Landmark { index: landmark.index } })
  }

  Trace {
    machine: @machine,
    max_handler: @max_handler,
    is_per_step: @is_per_step,
    depth: @depth + 1,
    log: none,
    tape,
    passed: @passed,
    reached: end,
    observed: @passed,
    landmarks_read: landmarks.size,
    landmarks,
    brackets: Brackets.new(@max_handler),
    writers: @writers,
    returned: @returned,
  }
}

// Like `peek`, but it sees one step past the end of a handler.
fn Trace.line_at(edit self, at: Int) -> Frozen<Step>? { @peek(at) else @resumed }

// Reads as far as this position. Returns false if the trace ends first.
pub fn Trace.has(edit self, at: Int) -> Bool {
  claim if succeeds and at == 0 and not result { @is_over() }
  claim if succeeds and result { @lost_in is none }

  if @lost_in is not none { return false }
  while @unpassed() <= at {
    if not @read_steps(at + 1 - @unpassed()) { return false }
  }

  true
}

fn Trace.unpack(edit self, at: Int) -> Frozen<Step> {
  claim @has_step(at, result.value)

  while @unpacked.size <= at { @unpacked.push_back(none) }
  if @unpacked[at] is some(step) { return step }
  step = Frozen.of(@tape.step(@passed + at))
  @unpacked[at] = step
  step
}

pub fn Trace.address(self, at: Int) -> u64 {
  @tape.packed(@passed + at, @tape.packing.slots[@machine.address])
}

fn Trace.entrance(self, at: Int) -> Entrance {
  landmark = @landmarks.get(@landmarks_before(@passed + at)) else return :plain
  if landmark.index == @passed + at { landmark.entrance } else { :plain }
}

fn Trace.landmarks_before(self, index: Int) -> Int {
  var low = 0, high = @landmarks.size
  while low < high {
    middle = (low + high) / 2
    if @landmarks[middle].index < index { low = middle + 1 } else { high = middle }
  }

  low
}

// Observes the steps that were skipped. That's put off until it matters, since it costs about as
// much for a few steps as for thousands.
fn Trace.catch_up(edit self) {
  if @observed == @passed { return }
  @writers.observe_all(@machine.value, @tape, @observed, @passed)
  @latest = @writers.previous
  @observed = @passed
}

// Reads from 1 to `max_steps` more steps, and none past a landmark. Returns false at the log's end.
fn Trace.read_steps(edit self, max_steps: Int) -> Bool {
  claim if succeeds and not result and @unpassed() <= 0 { @is_exhausted() }

  if @reached == @tape.end and not @load() { return false }
  next = @landmarks.get(@landmarks_read)?.index else @tape.end
  @reached += min(max_steps, min(next + 1, @tape.end) - @reached)
  if @reached > next { @read_landmark(next) }
  true
}

fn Trace.load(edit self) -> Bool {
  @catch_up()
  edit log = @log else return false

  // A step's cycles may be measured from the line before it.
  @tape.release_before(@passed - 1)
  log.load(edit @tape, index => @landmarks.push_back(Landmark { index }))
}

fn Trace.read_landmark(edit self, index: Int) {
  previous_stack: Value = if index > 0 and @machine.stack is some(field) {
    @tape.value(index - 1, field)
  } else {
    :unknown
  }

  bracket = @brackets.read(@machine.value, index, Frozen.of(@tape.step(index)), previous_stack)
  if bracket.enters { @landmarks[@landmarks_read].entrance = :open }
  @landmarks_read += 1
  if bracket.closes is some(entry) and entry >= @passed {
    @landmarks[@landmarks_before(entry)].entrance = :returns(index - entry + 1)
  }
}
