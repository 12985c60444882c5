// The handlers that one log has run and the other hasn't yet, oldest first.
import ./traces { Handler }

// `main_steps` is how many steps had been compared outside handlers when this one was set aside,
// and `progress` is how many had been compared or folded anywhere.
pub data Parked { handler: Handler, address: u64, main_steps: Int, progress: Int }

pub type Backlog { parked: Deque<Parked> = Deque(), pub readonly steps: Int = 0 }

pub fn Backlog.new() -> Backlog { Backlog {} }

pub fn Backlog.oldest(self) -> read Parked? { @parked.first() }

pub fn Backlog.has(self, address: u64) -> Bool { @parked.any(parked => parked.address == address) }

pub fn Backlog.add(edit self, take parked: Parked) {
  @steps += parked.handler.trace.unpassed()
  @parked.push_back(parked)
}

// Takes out the oldest handler that was entered at this address.
pub fn Backlog.remove(edit self, address: u64) -> Parked? {
  for at in 0..@parked.size {
    if @parked[at].address == address {
      @steps -= @parked[at].handler.trace.unpassed()
      return @parked.remove(at)
    }
  }

  none
}
