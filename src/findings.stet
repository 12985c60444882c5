// What a comparison can conclude.
import ./fields { Both, Pair, Side, Step }
import ./writers { Write }

pub type Finding =
  | agreed
  | unchecked  // They would agree, but for values that may be copies of ones that a log lacks.
  | diverged(Divergence)
  | missed(Missed)
  | ended(Ending)
  | unanswered(Interrupt)   // Both logs ended before the other one took it.
  | lost(Interrupt, Wait?)  // Its handler's return couldn't be found, and it may be stuck.

pub data Divergence {
  steps: Pair,
  suspects: List<Suspect>,
  leads: List<Lead>,
  context: List<Pair>,  // The last few steps that agreed.
  waits: Both<Wait?>,
  handlers: Pair?,        // The first steps of the handlers that it's in.
  ran_out: Side? = none,  // The log that went into a wait at these steps, and ended in it.
}

// A field that differs, what last wrote it in each log, and any return that may have instead.
pub data Suspect { field: Int, writes: Both<Write?>, returns: Both<Frozen<Step>?> }

// A field that differs as timed at a divergence, and the lines of the marked steps that wrote it.
pub data Lead { field: Int, origins: Both<Int> }

pub data Interrupt { side: Side, entry: Frozen<Step> }

// An interrupt that the other log didn't take in time, and any divergence that it led to.
pub data Missed {
  interrupt: Interrupt,
  wait: Wait? = none,
  divergence: Divergence? = none,
  has_run_out: Bool = false,  // Whether it's only missed because the other log ends in its wait.
}

// The log of `side` has no more steps, and the other goes on with `next`.
pub data Ending { side: Side, next: Frozen<Step>, wait: Wait? }

// The passes of a waiting loop that were folded in one log since the logs last agreed.
pub data Wait {
  side: Side,
  first: Frozen<Step>,
  passes: Int,
  steps: Int,
  last_pass: List<Frozen<Step>>,
}

pub fn Finding.is_serious(self) -> Bool { self is :diverged(_) | :missed(_) }

pub fn Finding.differing_steps(self) -> Pair? {
  match self {
    :diverged(divergence) => divergence.steps
    :missed(missed) => missed.divergence?.steps
    :agreed | :unchecked | :ended(_) | :unanswered(_) | :lost(_, _) => none
  }
}

pub fn Finding.leads(self) -> [Lead] {
  match self {
    :diverged(divergence) => divergence.leads
    :missed(Missed { divergence: some(divergence), .. }) => divergence.leads
    :missed(_) | :agreed | :unchecked | :ended(_) | :unanswered(_) | :lost(_, _) => []
  }
}

// An interrupt that's taken after the logs part can't be why they did.
pub fn Finding.may_follow_from(self, interrupt: Interrupt) -> Bool {
  if self is :ended(ending) and ending.side != interrupt.side {
    return interrupt.entry.line < ending.next.line
  }

  steps = @differing_steps() else return true
  interrupt.entry.line < steps.of(interrupt.side).line
}

// Whether it might be different if a log had gone on.
pub fn Finding.rests_on_an_end(self) -> Bool { not @is_serious() or @endless_wait() is not none }

// The wait that a log ended in, if that's what makes this a divergence.
pub fn Finding.endless_wait(self) -> Wait? {
  match self {
    :diverged(divergence) => divergence.waits.of(try divergence.ran_out)
    :missed(missed) => if missed.has_run_out { missed.wait } else { none }
    :agreed | :unchecked | :ended(_) | :unanswered(_) | :lost(_, _) => none
  }
}

// What to report, given what the comparison left open. The `lost` interrupts have returns that
// couldn't be found, and only one log has taken the `outstanding` ones.
pub fn Finding.in_view_of(
  take self,
  lost: [Interrupt],
  outstanding: [Interrupt],
  has_unchecked: Bool,
) -> Finding {
  claim (result is :agreed)
    == (old self is :agreed and lost.is_empty() and outstanding.is_empty() and not has_unchecked)

  // A trace that's lost in a handler only seems to have ended.
  wait = @endless_wait()
  if lost.first_where(each => not @is_serious() or each.side == wait?.side) is some(first) {
    return :lost(first, wait)
  }

  if self is not :agreed { return self }
  if outstanding.first() is some(first) { return :unanswered(first) }
  if has_unchecked { :unchecked } else { :agreed }
}

pub fn Finding.exit_code(self) -> u8 {
  match self {
    :agreed => 0
    :diverged(_) | :missed(_) => 1
    :unchecked | :ended(_) | :unanswered(_) | :lost(_, _) => 3
  }
}
