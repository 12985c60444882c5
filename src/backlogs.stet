// The handlers that one log has run and the other hasn't yet, oldest first.
import ./traces { Handler }

// A handler, and how far the walk had come when it was set aside.
pub data Parked {
  handler: Handler,
  address: u64,
  main_steps: Int,    // The steps that had been compared outside handlers.
  progress: Int,      // The steps that had been passed anywhere.
  other_folded: Int,  // The other log's folded steps, before any wait that it was in.
}

pub type Backlog { parked: Deque<Parked> = Deque(), pub readonly steps: Int = 0 }
  claim @steps == @parked.items().sum(parked => parked.handler.trace.steps_left())

pub fn Backlog.new() -> Backlog { Backlog {} }

pub fn Backlog.count(self) -> Int { @parked.size }

pub fn Backlog.oldest(self) -> read Parked? { @parked.first() }

pub fn Backlog.has(self, address: u64) -> Bool { @parked.any(parked => parked.address == address) }

pub fn Backlog.add(edit self, take parked: Parked) {
  @steps += parked.handler.trace.unpassed()
  @parked.push_back(parked)
}

// Takes out the oldest handler that was entered at this address.
pub fn Backlog.remove(edit self, address: u64) -> Parked? {
  for at in 0..@parked.size {
    if @parked[at].address == address {
      @steps -= @parked[at].handler.trace.unpassed()
      return @parked.remove(at)
    }
  }

  none
}
