// The steps of one log that the comparison hasn't reached yet. They're only read when needed.
import ./fields { Step }
import ./logs { Log, Summary }
import ./maps { Machine }
import ./tallies { Tally }
import ./writers { Writers }

pub type Trace {
  pub readonly log: Log,
  ahead: Deque<Frozen<Step>> = Deque(),
  pub readonly writers: Writers,
}

pub fn Trace.new(machine: Machine, take log: Log) -> Trace {
  Trace { log, writers: Writers.new(machine) }
}

// Position 0 is the next step. Returns none if the trace ends first.
pub fn Trace.peek(edit self, at: Int = 0) -> Frozen<Step>? {
  while @ahead.size <= at { @ahead.push_back(Frozen.of(try @log.next_step())) }
  @ahead[at]
}

pub fn Trace.advance(edit self, machine: Machine) {
  step = @ahead.pop_front() else panic("a step is peeked at before it's passed")
  @writers.observe(machine, step)
}

// Counts all that's left. `passed` says what became of the steps so far.
pub fn Trace.finish(edit self, take passed: Tally) -> Summary {
  passed.add(:after_stop, @ahead.size)
  @ahead.clear()
  @log.finish(passed)
}
