// Loops in logs whose map omits some bits. A change in those is still a change.
import system { FakeDisk }
import ./fields { Both, Side }
import ./helpers { brief, compare_logs, counts, plain_map }
import ./maps { State }
import ./toys { Toy }

with Fs, Disk, FileInfo, FileControl = FakeDisk.new()

// The loop's first step gives x each of the values in turn, and the step after the loop clears it.
fn log_of(state: State, values: [Str]) -> Text {
  var toy = Toy<Text> { state, now: values[0] }
  toy.idle("1")
  for value in values {
    toy.execute("2", (edit x) => { x = value })
    toy.idle("3")
  }

  toy.execute("4", (edit x) => { x = "0" })
  toy.idle("5")
  toy.log(x => x)
}

// The low four bits of x are omitted. Either log may be the one with the `longer` loop.
fn walk(longer: Str, shorter: Str) -> Text {
  (state, side) = (each(State.all), each(Side.all))
  logs =
    Both.led_by(side, log_of(state, longer.words().list()), log_of(state, shorter.words().list()))
  map = plain_map(["pc 16 address", "x 8"], "state {state.name}\nomit x F")
  outcome = compare_logs(map, logs.emulator, logs.reference)
  (emulator, reference) = counts(outcome, :folded)
  "{brief(outcome).cut_text(" at ").0}, {emulator + reference} folded"
}

test "a wait is folded though the logs differ in omitted bits" {
  expect walk("2 2 2 2 2 2", "0 0 0 0") == "agreed, 4 folded"
}

test "so it is if it's an omitted bit that ends the wait" {
  expect walk("0 0 0 0 0 1", "0 0 0 1") == "agreed, 4 folded"
  expect walk("2 2 2 2 2 3", "0 0 0 0") == "agreed, 4 folded"
  expect walk("0 0 0 0 0 0", "2 2 2 3") == "agreed, 4 folded"
}

test "a loop that counts in omitted bits isn't folded" {
  expect walk("0 1 2 3 4 5", each("0 1 2 3", "0 0 0 0")) == "fields [0], 0 folded"
}

test "nor is it if only the other log shows the count" {
  expect walk(each("0 0 0 0 0 0", "? ? ? ? ? ?"), "0 1 2 3") == "fields [0], 0 folded"
}

test "a log has stopped short if the other goes on to count in omitted bits" {
  map = plain_map(["pc 16 address", "x 8"], "omit x F")
  log = "1 0, 2 0, 3 0"
  expect brief(compare_logs(map, log, "{log}, 2 0, 3 0")) == "agreed"
  expect brief(compare_logs(map, log, "{log}, 2 0, 3 1")) == "emulator ended before 4"
}

test "a step that isn't marked can't hide a count in the omitted bits of a timed value" {
  map = plain_map(["pc 16 address", "x 8"], "state after\ntimed x when pc 1\nomit x F")
  log = "1 0, 2 1, 3 1, 2 2, 3 2"
  expect brief(compare_logs(map, "{log}, 2 3, 3 3, 4 0", "{log}, 4 0")) == "fields [0] at 6/6"
}
