// Runs the real main on generated logs in which each line's reason is known from how it was made,
// and expects just those counts in the report.
import server/scenarios
import ./fields { Both, Side }
import ./helpers { run_on_files }
import ./tallies { Reason }

const map = """
  field pc 16 address
  field a 8
  interrupt F000
  return pc F001
  log emulator
    skip 2
    ignore #
    pc = column 1
    a = column 2
  log reference
    ignore #
    pc = heading pc
    a = heading a
  """

type Few = Int where 1 <= it <= 6

type Event =
  | work(steps: Few)
  | wait(Side, extra_passes: Few)
  | interrupt(early: Side)
  | blank(Side)
  | note(Side)

type Events = List<Event> where it.size <= 12

type Ending =
  | together
  | difference
  | difference_then_garbage(Side)
  | cut_short(Side)
  | lone_interrupt(Side)

data Line { text: Text, reason: Reason }

// Once it `has_stopped`, steps are no longer compared or folded.
data Script { logs: Both<List<Line>>, pc: Int = 0, has_stopped: Bool = false }

fn Script.add(edit self, side: Side, text: Str, reason: Reason) {
  is_late = @has_stopped and reason is :compared | :folded
  @logs.of(side).push(Line { text, reason: if is_late { :after_stop } else { reason } })
}

fn Script.add_handler(edit self, side: Side, reason: Reason) {
  for text in ["F000 0", "F001 0"] { @add(side, text, reason) }
}

fn Script.work(edit self, steps: Int) {
  for _ in 0..steps {
    @pc += 1
    for side in Side.all { @add(side, "{@pc} 0", :compared) }
  }
}

fn Script.play(edit self, events: Events) {
  for event in events {
    match event {
      :work(steps) => @work(steps)
      :wait(side, extra_passes) => {
        @work(2)
        for _ in 0..extra_passes {
          for pc in [@pc - 1, @pc] { @add(side, "{pc} 0", :folded) }
        }
      }
      :interrupt(early) => {
        @add_handler(early, :compared)
        @work(1)
        @add_handler(early.other(), :compared)
        @work(1)
      }
      :blank(side) => @add(side, " ", :blank)
      :note(side) => @add(side, "# note", :ignored)
    }
  }
}

// Returns the exit code that it should lead to.
fn Script.end(edit self, ending: Ending, later: Events) -> u8 {
  match ending {
    :together => return 0
    :lone_interrupt(side) => {
      @add_handler(side, :unmatched)
      @work(1)
      return 3
    }
    :cut_short(side) => {
      kept = @logs.of(side).size
      @has_stopped = true
      @work(1)
      @play(later)
      @logs.of(side).truncate(kept)
      return 3
    }
    :difference | :difference_then_garbage(_) => {
      @add(:emulator, "E000 1", :compared)
      @add(:reference, "E000 2", :compared)
      @has_stopped = true
      if ending is :difference_then_garbage(side) { @add(side, "oops", :unreadable) }
      @play(later)
      return 1
    }
  }
}

// The rows of the report's last table, with single spaces between their words.
fn Script.expected_rows(self) -> List<Text> {
  var rows = Reason.all.filter_map(reason => {
    counts = Side.all.map(side => @logs.of(side).count(line => line.reason == reason))
    if counts.sum() == 0 { none } else { "{counts[0]} {counts[1]} {reason.text}" }
  })

  rows.push("{@logs.emulator.size} {@logs.reference.size} in all")
  rows
}

fn Script.log(self, side: Side) -> Text { @logs.of(side).map(line => "{line.text}\n").join("") }

test "each line is counted under its own reason" (events: Events, ending: Ending, later: Events)
    with scenarios {
  var script = Script { logs: Both.same([]) }
  for text in ["banner", "1 0"] { script.add(:emulator, text, :skipped) }
  script.add(:reference, "# note", :ignored)
  script.add(:reference, "pc a", :header)
  script.work(1)
  script.play(events)
  script.work(1)
  exit_code = script.end(ending, later)

  result = run_on_files(map, script.log(:emulator), script.log(:reference))
  table = result.stdout.cut_text("\nLines\n").1 else panic("no table in {result.stdout}")
  expect table.lines()[1..].map(row => row.words().list().join(" ")) == script.expected_rows()
  expect result.exit_code == exit_code
}
