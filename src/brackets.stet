// Matches the entries of a log's handlers with their returns, as if they were brackets.
import ./fields { Limit, Step }
import ./maps { Machine }
import ./values { Value, differ }

// An `index` is how many steps come before it in the log.
type OpenHandler { index: Int, entry: Frozen<Step>, stack_before: Value }

pub type Brackets {
  max_handler: Limit,
  open: Deque<OpenHandler> = Deque(),  // Outermost first.
  closed: (Int, OpenHandler)? = none,  // The last that returned, and the index after its end.
}

// Whether a step enters a handler, and the index of the entry of any that it returns from.
pub data Bracket { enters: Bool, closes: Int? }

pub fn Brackets.new(max_handler: Limit) -> Brackets { Brackets { max_handler } }

// How many handlers may still return.
pub fn Brackets.depth(self) -> Int { @open.size }

// It has to be given each step that may enter a handler or return from one, in order.
// `previous_stack` is the stack pointer on the line before.
pub fn Brackets.read(
  edit self,
  machine: Machine,
  index: Int,
  step: Frozen<Step>,
  previous_stack: Value,
) -> Bracket {
  while @open.first() is some(oldest) and index - oldest.index >= @max_handler { @open.pop_front() }

  // This looks past any handler that has just returned.
  stack_before = if @closed is some((end, handler)) and end == index {
    copy handler.stack_before
  } else {
    copy previous_stack
  }

  enters = machine.is_entry(step.value) and not @loops_to_entry(machine, step.value, stack_before)
  if enters {
    @open.push_back(OpenHandler { index, entry: step, stack_before })
  }

  if not machine.is_return(step.value) { return Bracket { enters, closes: none } }
  handler = @open.pop_back() else return Bracket { enters, closes: none }
  closes = handler.index
  @closed = (index + 1, handler)
  Bracket { enters, closes }
}

// An interrupt pushes something, so a return to the handler's first step with the same stack is a
// jump. But the handler may have been left for good, and then the step before had another stack.
fn Brackets.loops_to_entry(self, machine: Machine, step: Step, stack_before: Value) -> Bool {
  field = machine.stack else return false
  innermost = @open.last() else return false
  (entry, stack) = (innermost.entry.value, step.values[field])

  // If lines show the state after their steps, the first may have pushed something itself.
  has_pushed = differ(stack_before, stack)
    and (machine.state is :before or stack_before == innermost.stack_before)
  machine.address_of(entry) == machine.address_of(step)
    and stack.is_known()
    and stack == entry.values[field]
    and not has_pushed
}
