// What the walk concludes when it can't see all of a log.
import system { FakeDisk }
import ./alignment { Limits, Outcome }
import ./fields { Both, Side }
import ./helpers { brief, compare_logs, plain_map }
import ./maps { State }
import ./poller { Poller, Style }

with Fs, Disk, FileInfo, FileControl = FakeDisk.new()

fn walk(emulator: Str, reference: Str, rules: Str = "", limits: Limits = Limits {}) -> Outcome {
  map = plain_map(
    ["pc 16 address", "op text kind", "a 8"],
    "interrupt F000\nreturn op RTI\n{rules}",
  )
  compare_logs(map, emulator, reference, limits)
}

test "a log that stops after two rounds of a main loop doesn't agree with one that does more" {
  (short, long) = (Poller().after([1, 1]), Poller().after([1, 1, 1, 1, 1]))
  expect brief(walk(short.log(), long.log())) == "emulator ended before 15"
}

type Few = Int where 0 <= it <= 3
type Rounds = List<Few> where 1 <= it.size <= 4

test "a log that's cut short only agrees if the other changes no value after that" (
  rounds: Rounds,
  style: Style,
  state: State,
  side: Side,
) {
  log = Poller(style, state).after(rounds).log()
  lines = log.lines()
  values = lines.map(line => "{line.words().get(2) else ""}")
  for kept in 1..lines.size {
    logs = Both.led_by(side, lines[..kept].join(", "), lines.join(", "))
    finding = walk(logs.emulator, logs.reference, "state {state.name}").finding
    if finding is :agreed {
      expect values[kept..].all(value => value == values[kept - 1])
    } else {
      expect finding is :ended(ending) and ending.side == side
    }
  }
}

// Both logs take the interrupts together, so neither is left waiting for one.
test "so does one that's cut short after any interrupts" (
  rounds: Rounds,
  interrupts_due: List<Tight>,
  style: Style,
  state: State,
  side: Side,
) {
  due = interrupts_due.first_items(3).map(steps => Int(steps))
  log = Poller { ..Poller(style, state), interrupts_due: due }.after(rounds).log()
  lines = log.lines()
  values = lines.map(line => "{line.words().get(2) else ""}")
  for kept in 1..lines.size {
    logs = Both.led_by(side, lines[..kept].join(", "), lines.join(", "))
    finding = walk(logs.emulator, logs.reference, "state {state.name}").finding
    is_still = values[kept..].all(value => value == values[kept - 1])
    expect finding.exit_code() == 3 or (finding is :agreed and is_still)
  }
}

// A frame of a program that idles in its main loop, and does all its work in a handler.
const frame = "1 JMP 0, 1 JMP 0, F000 INC 0, F001 RTI 0, "

test "a log that stops in an idle loop hasn't missed the interrupts that the other goes on to" {
  outcome = walk(frame.repeat(2) + "1 JMP 0", frame.repeat(1100))
  expect brief(outcome) == "emulator ended before 10" and outcome.outstanding.is_empty()
}

type Tight = Int where 1 <= it <= 12

// Each frame goes round the idle loop that many more times before its interrupt.
fn idle_log(frames: Rounds) -> List<Text> {
  log = frames.map(passes => "1 JMP 0, ".repeat(passes) + frame).join("")
  "{log}1 JMP 0".split_text(", ").map(line => "{line}")
}

test "a log never diverges from the start of itself, whatever the limits" (
  frames: Rounds,
  max_shift: Tight,
  max_handler: Tight,
  side: Side,
) {
  lines = idle_log(frames)
  for kept in 1..=lines.size {
    logs = Both.led_by(side, lines[..kept].join(", "), lines.join(", "))
    outcome = walk(logs.emulator, logs.reference, limits: Limits { max_shift, max_handler })
    expect not outcome.finding.is_serious()
  }
}

// The handler waits at F001 for that many passes. It comes before the step at 2 if it `is_early`.
fn waiting_handler_log(passes: Int, is_early: Bool) -> Text {
  handler = "F000 NOP 0, {"F001 BPL 0, ".repeat(passes)}F002 RTI 0"
  if is_early {
    "1 NOP 0, {handler}, 2 NOP 0, 3 NOP 0"
  } else {
    "1 NOP 0, 2 NOP 0, {handler}, 3 NOP 0"
  }
}

test "a wait that takes a shifted handler over its limit isn't a divergence" {
  (slow, quick) = (waiting_handler_log(20, true), waiting_handler_log(1, false))
  outcome = walk(slow, quick, limits: Limits { max_handler: 10 })
  expect brief(outcome) == "no return from the emulator's 2"
  expect outcome.finding is :lost(_, some(wait)) and wait.first.line == 4
}

// If it `is_nested`, the handler's wait ends with another interrupt.
test "a low limit on handlers leaves the comparison incomplete, and never makes a divergence" (
  passes: Both<Tight>,
  is_early: Both<Bool>,
  is_nested: Bool,
  max_handler: Tight,
) {
  logs = Side.all.map(side => {
    log = waiting_handler_log(passes.of(side), is_early.of(side))
    if is_nested {
      log.replace("F002 RTI 0", "F000 NOP 0, F002 RTI 0, F002 RTI 0")
    } else {
      log
    }
  })

  outcome = walk(logs[0], logs[1], limits: Limits { max_handler, max_shift: 2 })
  expect outcome.finding is :agreed | :lost(_, _)
}
