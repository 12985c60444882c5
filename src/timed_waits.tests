// Waits that read or count timed values.
import sim
import system { FakeDisk }
import ./alignment { Outcome }
import ./maps { State }
import ./toys { Toy }
import ./helpers { brief, compare_logs, counts, plain_map, timed_counts }

with Fs, Disk, FileInfo, FileControl = FakeDisk.new()

fn walk(marks: Str, emulator: Str, reference: Str) -> Outcome {
  compare_logs(plain_map(["pc 16 address", "a 8", "x 8", "p 8 flags"], marks), emulator, reference)
}

// The finding, and how many steps of each log were folded.
fn folding(marks: Str, emulator: Str, reference: Str) -> Text {
  outcome = walk(marks, emulator, reference)
  (own, other) = counts(outcome, :folded)
  "{brief(outcome)}, folding {own}/{other}"
}

const reads = "timed a when pc 2"

test "a wait is folded though each pass reads a new value" {
  short = "1 0, 2 0, 3 8E, 2 8E, 3 90, 4 90"
  long = "1 0, 2 0, 3 8B, 2 8B, 3 8C, 2 8C, 3 8D, 2 8D, 3 8E, 2 8E, 3 90, 4 90"
  expect folding(reads, short, long) == "agreed, folding 0/6"
  expect folding(reads, long, short) == "agreed, folding 6/0"
  expect folding("", long, short) == "fields [1] at 3/3, folding 0/0"
}

test "a wait is folded though the other log's first poll succeeded" {
  expect folding(reads, "1 7, 2 7, 3 80, 4 80", "1 7, 2 7, 3 0, 2 0, 3 1, 2 1, 3 80, 4 80")
    == "agreed, folding 0/4"

  // Each pass begins by loading 1, to write to the device.
  marks = "timed a when pc 3"
  expect folding(marks, "1 7, 2 7, 3 1, 4 80, 5 80", "1 7, 2 7, 3 1, 4 0, 2 0, 3 1, 4 80, 5 80")
    == "agreed, folding 0/3"
}

test "a wait that only one log enters is folded, and what it leaves is only timed there" {
  marks = "state after\ntimed x when pc 3"
  (short, long) = ("1 0 0, 2 0 0, 4 0", "1 0 0, 2 0 0, 3 0 1, 2 0 1, 3 0 2, 2 0 2, 4 0")
  expect folding(marks, "{short} 9", "{long} 9") == "agreed, folding 0/4"
  expect folding(marks, "{short} 0", "{long} 2") == "fields [2] at 3/7, folding 0/4"
}

test "a loop isn't folded if it changes anything else" {
  expect folding(reads, "2 0 0, 3 80 0, 4 80 0", "2 0 0, 3 0 0, 2 0 1, 3 80 1, 4 80 1")
    == "fields [0, 2] at 3/3, folding 0/0"
}

test "a loop isn't folded if it counts in the same field between its timed values" {
  marks = "state after\n{reads}"
  expect folding(marks, "1 1, 2 80, 3 80, 4 80", "1 1, 2 0, 3 0, 1 2, 2 80, 3 80, 4 80")
    == "fields [0, 1] at 4/4, folding 0/0"
}

test "a loop isn't folded if another step changes a flag for good" {
  marks = "state after\ntimed p when pc 1"
  expect folding(marks, "1 0 0 0, 2 0 0 0, 4 0 0 0", "1 0 0 0, 2 0 0 0, 3 0 0 1, 2 0 0 1, 4 0 0 1")
    == "fields [0, 3] at 3/3, folding 0/0"
}

data Registers { a: Int = 0, x: Int = 0, p: Int = 0 }

fn Registers.columns(self) -> Text { "{@a} {@x} {@p}" }

// Each pass counts in x, at the address 2, and in the flags.
fn counting(passes: Int, state: State, shows: Bool, flag_step: Int = 2) -> Text {
  var toy = Toy { state, now: Registers {} }
  for pc in [1] + List.filled(passes, [2, 3, 4]).flat_map(pass => pass[..]) + [5] {
    toy.execute("{pc}", (edit r) => {
      r.x += Int(pc == 2)
      r.p += Int(pc == flag_step)
    })
  }

  toy.log(r => if shows { r.columns() } else { "0 ? ?" })
}

test "a timed count is no work, though only the other log has its field" {
  (state, passes) = (each(State.all), each(1..6))
  (blind, sighted) =
    (counting(passes + 2, state, shows: false), counting(passes, state, shows: true))
  marks = "state {state.name}\ntimed x when pc 2\ntimed p when pc 2"
  expect folding(marks, blind, sighted) == "agreed, folding 6/0"
  expect folding(marks, sighted, blind) == "agreed, folding 0/6"
  expect folding(marks, counting(1, state, shows: false), counting(passes + 1, state, shows: true))
    == "agreed, folding 0/{3 * passes}"
}

test "a count that isn't timed still gives such a loop away" {
  (state, passes) = (each(State.all), each(3..6))
  (marks, flag_step) = each(("timed p when pc 2", 2), ("timed x when pc 2\ntimed p when pc 2", 3))
  sighted = counting(passes, state, shows: true, flag_step: flag_step)
  expect folding("state {state.name}\n{marks}", counting(passes + 2, state, shows: false), sighted)
    == "fields [0] at {3 * passes + 2}/{3 * passes + 2}, folding 0/0"
}

test "a value that's only shown where it's read may be timed" {
  marks = "state after\n{reads}"
  expect folding(marks, "1 ?, 2 80, 3 ?, 4 ?", "1 ?, 2 0, 3 ?, 2 1, 3 ?, 2 80, 3 ?, 4 ?")
    == "agreed, folding 0/4"
}

test "a log may end in a wait that changes only timed values, but not in a loop that changes others" {
  expect brief(walk(reads, "2 0, 3 5", "2 0, 3 1, 2 1, 3 2, 2 2, 3 3")) == "agreed"

  // This round loads 0 after the timed value, wherever the shorter log ends in it.
  rounds = [
    "1 0", "2 0", "3 5", "4 0", "2 0", "3 6", "4 0", "2 0", "3 7", "4 0", "2 0", "3 8", "4 0",
  ]
  size = each(4..7)
  expect brief(walk(reads, rounds[..size].join(", "), rounds[..size + 6].join(", ")))
    == "emulator ended before {size + 1}"
}

test "a last poll that's paired afresh is counted in place of the one that's folded" {
  // The poll loads a, which the emulator's log lacks. Before it, x is read from a timer.
  marks = "state after\ntimed x when pc 3"
  emulator = "1 ? 0, 2 ? 0, 3 ? 4, 4 ? 4, 2 ? 4, 3 ? 5, 4 ? 5, 5 ? 0"
  start = "1 0 0, 2 0 0, 3 0 4, 4 0 4, 2 0 4"
  outcome = walk(marks, emulator, "{start}, 3 0 6, 4 0 6, 2 80 6, 3 80 5, 4 80 5, 5 80 0")
  expect brief(outcome) == "agreed" and counts(outcome, :folded) == (0, 3)
  expect timed_counts(outcome) == "field 2 in 1 from 5/8"
}

test "a timed value is paired as soon as it agrees, even with one that isn't timed" {
  // The emulator's step at 3 changes what it read. The reference's leaves it as it is.
  marks = "state after\n{reads}"
  passes = List.filled_by(9, at => "3 {at}, 4 {at}, 2 {at + 1}").join(", ")
  emulator = "2 F, 3 5, 4 5, 2 6, 3 6"
  expect folding(marks, emulator, "2 0, {passes}, 3 9").ends_with("folding 0/24")
}

// Goes round a loop whose steps each read a value, load a constant or do nothing. The values are so
// few that they often happen to be the same.
fn any_rounds(route: [Int], state: State) -> Text {
  var toy = Toy { state, now: Registers {} }
  toy.idle("9")
  for _ in 0..Sim.below(14) {
    for pc in route {
      if Sim.below(40) == 0 {
        for code in ["F0", "FF"] { toy.idle(code) }
      }

      toy.execute("{pc}", (edit r) => {
        match pc {
          1 => r.a = Sim.below(3)
          2 => r.p = Sim.below(4)
          3 => r.a = Int(Sim.below(12) == 0)
          4 => r.p = (r.p & 2) | Int(Sim.below(12) == 0)
          else => {}
        }
      })
    }
  }

  toy.log(r => r.columns()) + sim.one_of(["", "A 0 0 0, B 0 0 0"])
}

// `compare_logs` checks that.
test "timed passes are folded in bulk just as they are one at a time" (state: State) {
  route = List.filled_by(1 + Sim.below(5), _ => 1 + Sim.below(6))
  rules = "state {state.name}\ninterrupt F0\nreturn pc FF\ntimed a when pc 1\ntimed p when pc 2"
  for _ in 0..20 {
    _ = walk(rules, any_rounds(route, state), any_rounds(route, state))
  }
}

// Its first `polls - 1` polls fail. From the step `fault` on, x is 1.
fn scanline_wait(polls: Int, state: State, fault: Int = Int.max_value()) -> Text {
  var toy = Toy { state, now: Registers {} }
  for at, pc in [1] + List.filled(polls, [2, 3, 4]).flat_map(pass => pass[..]) + [5, 6] {
    toy.execute("{pc}", (edit r) => {
      if pc == 2 { r.a = polls + at }
      if at == fault { r.x = 1 }
    })
  }

  toy.log(r => r.columns())
}

test "a fault inside a timed wait is shown where it is, and not where the other log leaves" {
  (state, fault, polls) = (each(State.all), each(1..9), each(3, 4, 9))
  (faulty, sound) = (scanline_wait(4, state, fault), scanline_wait(polls, state))
  line = fault + 1 + Int(state is :before)
  marks = "state {state.name}\n{reads}"
  expect brief(walk(marks, faulty, sound)) == "fields [2] at {line}/{line}"
  expect brief(walk(marks, sound, faulty)) == "fields [2] at {line}/{line}"
}
