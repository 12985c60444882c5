// What a comparison can conclude.
import ./fields { Pair, Side, Step }

pub type Finding = agreed | diverged(Divergence) | ended(Ending)

pub data Divergence {
  steps: Pair,
  differing: List<Int>,  // The positions of the fields that differ.
  context: List<Pair>,   // The last few steps that agreed.
}

// The log of `side` has no more steps, and the other goes on with `next`.
pub data Ending { side: Side, next: Frozen<Step> }

pub fn Finding.exit_code(self) -> u8 {
  match self {
    :agreed => 0
    :diverged(_) => 1
    :ended(_) => 3
  }
}
