// Plants faults in handlers' returns, and runs the real main to see which steps it names.
import server/scenarios
import ./fields { Side }
import ./helpers { plain_map, run_on_logs }

// The lines of the report on the last write of `v`.
fn last_write(role: Str, rules: Str, emulator: Str, reference: Str) -> List<Text> {
  fields: List<Text> = ["pc 16 address", "op text kind", "v 8 {role}"]
  map = plain_map(fields.map(field => field[..]), "interrupt F0 E0\nreturn op RTI\n{rules}")
  report = run_on_logs(map, emulator, reference).stdout
  section = report.cut_text("Last write of v\n").1 else panic("v should differ: {report}")
  section.cut_text("\n\n").0.lines().map(line => "{line.trim()}")
}

type Kept = flags | stack
type Count = Int where 0 <= it <= 2

// Entering a handler adds 4 to `v`. The faulty return leaves that, or else a new value. Other
// handlers may come just before its own, and the other log may take them all some steps later.
data Setup {
  role: Kept,
  faulty: Side,
  earlier_handlers: Count,
  shift: Count,
  leaves_new_value: Bool,
  is_declared: Bool,
  is_nested: Bool,
}

fn Setup.log(self, side: Side) -> Text {
  handlers = "F0 NOP 24, F1 RTI 24, ".repeat(@earlier_handlers + 1)
  left = if side != @faulty { "20" } else if @leaves_new_value { "31" } else { "24" }
  var steps = List.filled_by(4, at => "{at + 2} NOP {left}, ")
  steps.insert(if side == @faulty { 0 } else { @shift }, handlers)
  if @is_nested {
    "0 NOP 1C, E0 NOP 20, 1 STA 20, {steps.join("")}6 RTI {left}, 7 NOP 1C"
  } else {
    "1 STA 20, {steps.join("")}6 NOP {left}"
  }
}

test "a return that fails to restore the flags or the stack is named" (setup: Setup)
    with scenarios {
  rules = if setup.is_declared { "writes v RTI" } else { "" }
  lines = last_write(setup.role.name, rules, setup.log(:emulator), setup.log(:reference))
  line = 2 * Int(setup.is_nested) + 2 * setup.earlier_handlers + 3
  expect lines.any(
    each => each.contains(setup.faulty.name) and each.contains("line {line} (00F1 RTI)")
  )
}

fn doubt(side: Str, line: Int) -> Text {
  "The {side}'s return at line {line} (00F1 RTI) may have written it instead."
}

test "another field only gets the line if the return is declared to write it" with scenarios {
  (emulator, reference) = (
    "1 LDA 0, F0 NOP 5, F1 RTI 5, 2 NOP 5, 3 NOP 5",
    "1 LDA 0, 2 NOP 6, F0 NOP 6, F1 RTI 6, 3 NOP 6",
  )
  expect last_write("value", "writes v RTI", emulator, reference)[2..] == [doubt("emulator", 3)]
  expect last_write("value", each("", "writes v LDA"), emulator, reference).size == 2
}

test "if both logs get the line, the emulator's is first" with scenarios {
  log = "1 LDA 0, F0 NOP 4, F1 RTI 4, 2 NOP"
  expect last_write("flags", "writes v LDA", "{log} 4", "{log} 0")[2..]
    == [doubt("emulator", 3), doubt("reference", 3)]
}

test "there's none if a step comes after the return, or an earlier one is the writer"
    with scenarios {
  log = "1 LDA 0, F0 NOP 4, F1 RTI 4, 2 NOP 4, 3 NOP"
  expect last_write("flags", "", "{log} 4", "{log} 0").size == 2

  earlier = "1 LDA 0, 2 NOP 4, F0 NOP 4, F1 RTI 4, 3 NOP"
  expect last_write("flags", "", "{earlier} 4", "{earlier} 0").size == 2
}

test "the line is also given if lines show the state after" with scenarios {
  log = "0 NOP 0, 1 LDA 1, F0 NOP 5, F1 RTI 1, 2 SEC"
  expect last_write("flags", "state after", "{log} 1", "{log} 3")[2..] == [doubt("emulator", 4)]
}

test "the diverging step may enter another handler" with scenarios {
  log = "1 LDA 0, F0 NOP 4, F1 RTI 4, E0 NOP X, E1 RTI X, 2 NOP 0"
  expect last_write("flags", "", log.replace("X", "4"), log.replace("X", "6"))[2..]
    == [doubt("emulator", 3)]
}
