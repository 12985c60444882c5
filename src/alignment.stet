// Walks through both traces together, as far as the first difference that matters.
import ./fields { Both, Pair, Side, differences }
import ./findings { Divergence, Ending, Finding, Suspect }
import ./maps { Machine }
import ./tallies { Tally }
import ./traces { Trace }

const context_steps = 2

// What the walk saw on its way.
pub data Observations {
  tallies: Both<Tally>,
  unknown_counts: Both<List<Int>>,  // For each field, the compared steps that lacked it.
}

pub data Outcome { finding: Finding, seen: Observations }

type Walk { machine: Machine, seen: Observations }

pub fn compare(machine: Machine, edit traces: Both<Trace>) -> Outcome {
  seen = Observations {
    tallies: Both.same(Tally.new()),
    unknown_counts: Both.same(List.filled(machine.fields.size, 0)),
  }

  var walk = Walk { machine, seen }
  finding = walk.run(edit traces)
  Outcome { finding, seen: walk.seen }
}

fn Walk.run(edit self, edit traces: Both<Trace>) -> Finding {
  var history = Deque<Pair>()
  loop {
    pair = next_pair(edit traces) else return ending(edit traces)
    differing = differences(@machine.fields, pair.emulator.value, pair.reference.value)
    @pass(edit traces, pair)
    if not differing.is_empty() {
      suspects = differing.map(field => suspect(traces, field))
      return :diverged(Divergence { steps: pair, suspects, context: history.into_list() })
    }

    history.push_back(pair)
    if history.size > context_steps { history.pop_front() }
  }
}

fn next_pair(edit traces: Both<Trace>) -> Pair? {
  Both { emulator: try traces.emulator.peek(), reference: try traces.reference.peek() }
}

fn suspect(traces: Both<Trace>, field: Int) -> Suspect {
  writes = Both {
    emulator: traces.emulator.writers.last_write(field),
    reference: traces.reference.writers.last_write(field),
  }

  Suspect { field, writes }
}

// At least one of the traces has ended.
fn ending(edit traces: Both<Trace>) -> Finding {
  for side in Side.all {
    if traces.of(side.other()).peek() is some(next) { return :ended(Ending { side, next }) }
  }

  :agreed
}

// Moves past two steps that have been compared.
fn Walk.pass(edit self, edit traces: Both<Trace>, pair: Pair) {
  for side in Side.all {
    traces.of(side).advance(@machine)
    @seen.tallies.of(side).add(:compared)
    for at, value in pair.of(side).values {
      if not value.is_known() { @seen.unknown_counts.of(side)[at] += 1 }
    }
  }
}
