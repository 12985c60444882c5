// Gives the walk each log's batches in order, while other cores read the ones after them.
//
// The walk does any reading that's needed itself, and helpers only get there first. So it works the
// same with none of them, and a helper that's waiting for one pipe never holds up the other log.
import cores
import io
import tasks
import ./batches { Batch, Scanner }
import ./fields { Both, Side }
import ./pieces { Input }

// The walk can't keep up with more than this many, counting its own.
const max_cores = 6

// A log with no more pieces than this is read before a helper could start.
const pieces_before_help = 2

const batch_done = tasks.Notify.new()
const room_made = tasks.Notify.new()

// What a core reads with.
pub type Kit { scanners: Both<Scanner?> = Both.same(none), text: List<u8> = [] }

type Job { side: Side, number: Size, input: Input, is_after_stop: Bool, spare: Batch? }

type Outcome = under_way | done(Batch) | failed(io.Error) | ended

type Supply {
  idle_inputs: List<Input> = [],
  taken: Size = 0,
  ahead: Deque<Outcome> = Deque(),  // For each piece that has been started and not taken.
  spares: List<Batch> = [],
  has_ended: Bool = false,
  is_after_stop: Bool = false,
}

type Turn = ready(Outcome) | work(Job, Kit)

pub type Dispatcher {
  supplies: Both<Supply> = Both { emulator: Supply {}, reference: Supply {} },
  max_ahead: Size = 1,
  walks_kit: Kit = Kit {},
  helpers_wanted: Int = 0,
  is_walk_waiting: Bool = false,
  is_helper_waiting: Bool = false,
  is_closed: Bool = false,
}

pub locked port Feed = Dispatcher { open, plan, close, take_turn, end_turn, take_job }
default Feed = Dispatcher {}

pub locked port Helpers = cores.Crew<Kit>
default Helpers = cores.Crew<Kit>.new()

// How many inputs it's worth opening for a file.
pub fn core_count() -> Int { min(cores.count(), max_cores) }

// Runs `walk`, with helpers if the logs turn out to be long enough.
pub inline fn with_helpers<R: Copy + Owned, E: Copy>(walk: concurrent fn() -> R fails E) -> R
    fails E {
  Feed.plan(core_count())
  cores.with_threads(
    Helpers,
    () => {
      result = walk()
      Feed.close()
      result
    },
    kit => help(kit),
  )
}

// Each of the inputs reads the same log.
pub fn open(side: Side, take inputs: List<Input>, take scanner: Scanner) {
  Feed.open(side, inputs, scanner)
}

// Returns none at the end of the log. Once `is_after_stop`, a batch's lines may only have been
// counted. `spent` is an earlier batch, whose memory can be used again.
pub fn next_batch(side: Side, is_after_stop: Bool, take spent: Batch?) -> Batch? {
  var spare = spent
  loop {
    :ok(turn) = take batch_done.wait_for_item(
      () => Feed.take_turn(side, is_after_stop, spare.take())
    ) else panic("the walk is never canceled")
    match take turn {
      :ready(:done(batch)) => return batch
      :ready(:failed(error)) => fail error
      :ready(:ended | :under_way) => return none
      :work(taken_job, taken_kit) => {
        var job = taken_job, kit = taken_kit
        outcome = kit.run(edit job)
        for copied in Feed.end_turn(job, outcome, kit) { _ = Helpers.start(copied) }
      }
    }
  }
}

fn help(take kit: Kit) {
  var finished: (Job, Outcome)? = none
  while take room_made.wait_for_item(() => Feed.take_job(finished.take())) is :ok(:ok(taken)) {
    var job = taken
    outcome = kit.run(edit job)
    finished = (job, outcome)
  }
}

fn Kit.run(edit self, edit job: Job) -> Outcome {
  found = job.input.read(job.number, edit @text) catch error { return :failed(error) }
  span = found else return :ended
  edit scanner = @scanners.of(job.side) else panic("a log is opened before it's read")
  var batch = job.spare.take() else scanner.new_batch()
  batch.clear()
  if job.is_after_stop {
    scanner.count(span.of(@text), edit batch)
  } else {
    scanner.scan(@text[span.from..], span.to - span.from, edit batch)
  }

  :done(batch)
}

fn Dispatcher.plan(edit self, core_count: Int) {
  @helpers_wanted = core_count - 1
  @max_ahead = core_count + 2
}

fn Dispatcher.open(edit self, side: Side, take inputs: List<Input>, take scanner: Scanner) {
  @supplies.of(side) = Supply { idle_inputs: inputs }
  @walks_kit.scanners.of(side) = scanner
}

fn Dispatcher.close(edit self) {
  @is_closed = true
  room_made.wake_all()
}

// Returns none if the walk has to wait.
fn Dispatcher.take_turn(edit self, side: Side, is_after_stop: Bool, take spent: Batch?) -> Turn? {
  edit supply = @supplies.of(side)
  supply.is_after_stop = is_after_stop
  if take spent is some(batch) { supply.spares.push(batch) }
  if supply.ahead.first() is some(:ended) { return :ready(:ended) }
  if supply.ahead.first() is some(:done(_) | :failed(_)) {
    supply.taken += 1
    outcome = supply.ahead.pop_front() else panic("there's a first")

    // Waking is slow, so it waits until there's room for several batches.
    if @is_helper_waiting and supply.ahead.size <= @max_ahead / 2 {
      @is_helper_waiting = false
      room_made.wake_all()
    }

    return :ready(outcome)
  }

  if take @start_job(side) is some(job) { return :work(job, replace(edit @walks_kit, Kit {})) }
  @is_walk_waiting = true
  none
}

// Returns a kit for each helper that should start now.
fn Dispatcher.end_turn(
  edit self,
  take job: Job,
  take outcome: Outcome,
  take kit: Kit,
) -> List<Kit> {
  is_long = job.number >= pieces_before_help and outcome is :done(_)
  @end_job(job, outcome)
  @walks_kit = kit
  if not is_long or @helpers_wanted == 0 { return [] }
  List.filled(replace(edit @helpers_wanted, 0), Kit { scanners: @walks_kit.scanners })
}

// Returns none if the helper has to wait.
fn Dispatcher.take_job(edit self, take finished: (Job, Outcome)?) -> tasks.Next<Job>? {
  if take finished is some((job, outcome)) { @end_job(job, outcome) }
  if @is_closed { return :done }

  first: Side = if @supplies.reference.ahead.size < @supplies.emulator.ahead.size {
    :reference
  } else {
    :emulator
  }

  if take (@start_job(first) else @start_job(first.other())) is some(job) { return :ok(job) }
  @is_helper_waiting = true
  none
}

fn Dispatcher.start_job(edit self, side: Side) -> Job? {
  edit supply = @supplies.of(side)
  if supply.has_ended or supply.ahead.size >= @max_ahead { return none }
  input = try supply.idle_inputs.pop()
  number = supply.taken + supply.ahead.size
  supply.ahead.push_back(:under_way)
  Job { side, number, input, is_after_stop: supply.is_after_stop, spare: supply.spares.pop() }
}

fn Dispatcher.end_job(edit self, take job: Job, take outcome: Outcome) {
  edit supply = @supplies.of(job.side)
  if outcome is not :done(_) { supply.has_ended = true }
  supply.ahead[job.number - supply.taken] = outcome
  supply.idle_inputs.push(take job.input)
  if replace(edit @is_walk_waiting, false) { batch_done.wake_all() }
}
