// What a comparison can conclude.
import ./fields { Both, Pair, Side, Step }
import ./writers { Write }

pub type Finding = agreed | diverged(Divergence) | ended(Ending)

pub data Divergence {
  steps: Pair,
  suspects: List<Suspect>,
  context: List<Pair>,  // The last few steps that agreed.
  waits: Both<Wait?>,
}

// A field that differs, and what last wrote it in each log.
pub data Suspect { field: Int, writes: Both<Write?> }

// The log of `side` has no more steps, and the other goes on with `next`.
pub data Ending { side: Side, next: Frozen<Step>, wait: Wait? }

// The passes of a waiting loop that were folded in one log since the logs last agreed.
pub data Wait { first: Frozen<Step>, passes: Int, last_pass: List<Frozen<Step>> }

pub fn Finding.exit_code(self) -> u8 {
  match self {
    :agreed => 0
    :diverged(_) => 1
    :ended(_) => 3
  }
}
