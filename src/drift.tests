import sim
import system { FakeDisk }
import ./helpers { brief, compare_logs, plain_map }
import ./maps { State }

with Fs, Disk, FileInfo, FileControl = FakeDisk.new()

fn map_with(rules: Str) -> Text {
  plain_map(["pc 16 address", "op text kind", "cyc 8 cycles", "dot 9 timing"], rules)
}

// Lists the kinds that drifted, as "KIND drifted/measured excess".
fn drifts(map: Str, emulator: Str, reference: Str) -> List<Text> {
  outcome = compare_logs(map, emulator, reference)
  expect brief(outcome) == "agreed"
  outcome.seen.drift.kinds.filter_map((kind, totals) => {
    if totals.drifted == 0 { return none }
    name = if kind is :named(:word(word)) { word } else { "{kind}" }
    "{name} {totals.drifted}/{totals.measured} {totals.excess}"
  })
}

test "drift is put down to the kind of step that took the cycles" {
  emulator = "1 LDA 0, 2 ADC 2, 3 STA 5, 4 ADC 9, 5 NOP 11"
  reference = "1 LDA 100, 2 ADC 102, 3 STA 104, 4 ADC 109, 5 NOP 111"
  expect drifts(map_with(""), emulator, reference) == ["ADC 1/2 1", "STA 1/1 -1"]
  expect drifts(map_with("state after"), emulator, reference) == ["ADC 1/2 -1", "STA 1/1 1"]
}

test "a counter that wraps or is reset doesn't drift" {
  expect drifts(map_with(""), "1 A 254, 2 B 1, 3 C 50, 4 D 0", "1 A 0, 2 B 3, 3 C 52, 4 D 55") == []
}

test "one log may count each step's cycles while the other keeps a running count" {
  map = map_with("").replace_first("cyc = column 3", "cyc = column 3 per-step")
  expect drifts(map, "1 A 2, 2 B 4, 3 C 2", "1 A 10, 2 B 12, 3 C 15") == ["B 1/1 1"]
}

test "a longer wait isn't drift" {
  emulator = "1 LDA 0, 2 BPL 4, 1 LDA 7, 2 BPL 11, 3 NOP 13"
  expect drifts(map_with(""), emulator, "1 LDA 0, 2 BPL 4, 3 NOP 6") == []
}

test "a shifted interrupt isn't drift, but a slow return or entry is" {
  map = map_with("interrupt F0\nreturn op RTI")
  reference = "1 A 0, 2 B 2, F0 RTI 11, 3 C 17"
  expect drifts(map, "1 A 0, F0 RTI 9, 2 B 15, 3 C 17", reference) == []
  expect drifts(map, "1 A 0, F0 RTI 9, 2 B 16, 3 C 18", reference) == ["RTI 1/1 1"]
  expect drifts(map, "1 A 0, 2 B 2, F0 RTI 4, 3 C 10", reference) == ["interrupt_entry 1/1 -7"]
}

test "a slow entry is told from the handler's first step when both logs give each step's cycles" {
  map = map_with("state after\ninterrupt F0\nreturn op RTI")
    .replace("column 3", "column 3 per-step")
  reference = "1 A 2, F0 PHA 9, F1 B 2, F2 C 2, F3 RTI 6, 2 D 2"
  expect drifts(map, reference.replace("PHA 9", "PHA 10"), reference) == ["interrupt_entry 1/1 1"]
}

test "a step's kind comes from either log, or else its address stands in" {
  expect drifts(map_with(""), "1 ? 0, 2 ? 3, 3 ? 6", "1 LDA 0, 2 ? 2, 3 ? 4")
    == ["LDA 1/1 1", "at_address(2) 1/1 1"]
}

test "other timing fields are counted where they differ" {
  skews = compare_logs(
    map_with(""),
    "1 A 0 5, 2 A 0 6, 3 A 0 7",
    "1 A 0 5, 2 A 0 7, 3 A 0 8",
  ).seen.drift.skews
  expect skews.keys() == [3] and skews.get(3)?.steps == 2 and skews.get(3)?.first.emulator.line == 2
}

type Counter = running | per_step | missing

// `compare_logs` checks that measuring in bulk gives what measuring each step does.
test "long runs are measured like single steps" (counters: Both<Counter>, state: State, count: u8) {
  width = sim.one_of([4, 16, 17, 32])
  var map = plain_map(
    ["pc 16 address", "op text kind", "cyc {width} cycles", "dot 9 timing"],
    "state {state.name}",
  )
  var logs = Both.same<Text>("")
  for side in Side.all {
    if counters.of(side) is :per_step {
      map = map.replace_first(
        "log {side.name}\npc = column 1\nop = column 2\ncyc = column 3",
        "log {side.name}\npc = column 1\nop = column 2\ncyc = column 3 per-step",
      )
    }

    var clock = sim.one_of([0, 65_400]), is_named = true
    for at in 0..=Int(count) {
      cycles = if Sim.below(10) > 0 { 2 } else { sim.one_of([0, 3, 3, 3, 9, 40_000, 70_000, -5]) }
      clock = max(clock + cycles, 0)
      if Sim.below(30) == 0 { is_named = not is_named }
      shown = match counters.of(side) {
        :running => "{clock}"
        :per_step => "{cycles.abs()}"
        :missing => "?"
      }

      logs.of(side).add(
        "{at % 50} {if is_named { "K{at % 7}" } else { "?" }} {shown} {Int(Sim.below(40) == 0)}\n"
      )
    }
  }

  expect brief(compare_logs(map, logs.emulator, logs.reference)) == "agreed"
}

test "a run may end just before, at or after the end of a block" {
  steps = each(64, 65, 66, 129)
  log = List.filled_by(steps, at => "{at.hex(1)} A {at}").join(", ")
  slow = List.filled_by(steps, at => "{at.hex(1)} A {2 * at % 256}").join(", ")
  expect drifts(map_with(""), slow, log) == ["A {steps - 1}/{steps - 1} {steps - 1}"]
}
