// Puts the outcome of a comparison into words.
import unicode
import ./alignment { Observations, Outcome }
import ./drift { Drift, Kind }
import ./fields { Both, Field, Mismatches, Pair, Side, Step }
import ./findings { Divergence, Ending, Finding, Interrupt, Missed, Suspect, Wait }
import ./logs { Summary }
import ./maps { Machine }
import ./tallies { Reason }
import ./traces { Trace }
import ./values { Value }
import ./writers { Write }

const max_rows = 10

pub fn finding(machine: Machine, outcome: Outcome) -> Text {
  var text = match outcome.finding {
    :agreed => "No divergence: the logs agree to their ends.\n"
    :unchecked => "Incomplete: some values in shifted handlers couldn't be checked.\n"
    :missed(details) => missed(machine, details)
    :unanswered(interrupt) => unanswered(machine, interrupt)
    :lost(interrupt, wait) => lost(machine, interrupt) + stuck(machine, wait)
    :diverged(divergence) => "Divergence: {diverged(machine, divergence)}"
    :ended(ending) => ended(machine, ending)
  }

  if outcome.finding is :diverged(_) | :ended(_) {
    for interrupt in outcome.outstanding {
      text.add("\nThis may be the cause: {taken(machine, interrupt)},\n")
      text.add("and the {interrupt.side.other().name} hasn't taken it yet.\n")
    }
  }

  for lead in outcome.finding.leads() {
    text.add("\nThis may be the cause: {machine.fields[lead.field].name} is timed and differs,\n")
    text.add("as written at {both_lines(lead.origins)}.\n")
  }

  text
}

fn missed(machine: Machine, details: Missed) -> Text {
  var text = "Divergence: {taken(machine, details.interrupt)},\n"
  text.add(
    "and the {details.interrupt.side.other().name} doesn't take it in time (see --max-shift).\n"
  )
  text.add(stuck(machine, details.wait))
  if details.divergence is some(later) { text.add("\nAfter that, {diverged(machine, later)}") }
  text
}

fn stuck(machine: Machine, wait: Wait?) -> Text {
  if wait is some(found) { "\nIt may be stuck: {waited(machine, found)}.\n" } else { "" }
}

fn unanswered(machine: Machine, interrupt: Interrupt) -> Text {
  "Incomplete: no value differs, but {taken(machine, interrupt)},\n"
    + "and the {interrupt.side.other().name}'s log ends without it.\n"
}

fn lost(machine: Machine, interrupt: Interrupt) -> Text {
  "Incomplete: no value differs, but {taken(machine, interrupt)},\n"
    + "and its return can't be found (see --max-handler, and `return` in the map).\n"
}

fn taken(machine: Machine, interrupt: Interrupt) -> Text {
  "the {interrupt.side.name} takes an interrupt at {describe(machine, interrupt.entry.value)}"
}

fn diverged(machine: Machine, divergence: Divergence) -> Text {
  names = divergence.suspects.map(suspect => machine.fields[suspect.field].name)
  verb = if names.size == 1 { "differs" } else { "differ" }
  var text = "{names.join(", ")} {verb} at {lines_of(divergence.steps)}.\n"
  if divergence.handlers is some(entries) {
    text.add("That's in the interrupt that begins at {lines_of(entries)}.\n")
  }

  text.add("\n{step_table(machine.declared(), divergence)}")
  for suspect in divergence.suspects { text.add(last_writes(machine, divergence.steps, suspect)) }
  for side in Side.all {
    wait = divergence.waits.of(side) else continue
    when = if wait.first.line < divergence.steps.of(side).line {
      "Just before this"
    } else {
      "After this"
    }

    text.add("\n{when}, {waited(machine, wait)}.\n")
    if divergence.ran_out == side {
      text.add("Its log ends there, so it's stuck, unless the log was cut short.\n")
    }
  }

  text
}

fn waited(machine: Machine, wait: Wait) -> Text {
  times = wait.passes.with_noun("more time")
  "the {wait.side.name} went round a waiting loop {times}, from {describe(machine, wait.first.value)}"
}

fn last_writes(machine: Machine, steps: Pair, suspect: Suspect) -> Text {
  field = machine.fields[suspect.field]
  if field.role is :kind { return "" }  // A trace doesn't show what wrote the code.

  rows = Side.all.map(side => {
    value = show(field, steps.of(side).values[suspect.field])
    match suspect.writes.of(side) {
      some(write) =>
        cells([side.name, writer(machine, write)], ["{show(field, write.replaced)} -> {value}"])
      none => cells([side.name, "none seen"], ["{value} since it was first logged"])
    }
  })

  var text = unicode.format_table(rows, [])
  for side in Side.all {
    step = suspect.returns.of(side) else continue
    text.add(
      "The {side.name}'s return at {describe(machine, step.value)} may have written it instead.\n"
    )
  }

  section("Last write of {field.name}", text)
}

fn writer(machine: Machine, write: Write) -> Text {
  step = describe(machine, write.by.value)
  if write.uncertain_since is some(line) { "between line {line} and {step}" } else { step }
}

// The last steps that agreed, and then the two that don't, with the differences underlined.
fn step_table(fields: [Field], divergence: Divergence) -> Text {
  var rows: List<List<Text>> = [cells(["", "line"], fields.map(field => field.name))]
  for pair in divergence.context { rows.append(pair_rows(fields, pair, " ")) }
  rows.append(pair_rows(fields, divergence.steps, ">"))

  underlines = List.filled_by(fields.size, at => {
    width = show(fields[at], divergence.steps.emulator.values[at]).size
    if divergence.suspects.any(suspect => suspect.field == at) { "^".repeat(width) } else { "" }
  })

  rows.push(cells(["", ""], underlines))
  unicode.format_table(rows, [:left, :right])
}

fn pair_rows(fields: [Field], pair: Pair, pointer: Str) -> List<List<Text>> {
  Side.all.map(side => {
    step = pair.of(side)
    shown = List.filled_by(fields.size, at => show(fields[at], step.values[at]))
    cells(["{pointer} {side.name}", "{step.line}"], shown)
  })
}

fn cells(take first: List<Text>, take rest: List<Text>) -> List<Text> { first + rest }

fn ended(machine: Machine, ending: Ending) -> Text {
  var text = "Incomplete: no value differs, but the {ending.side.name}'s log ends first.\n"
  if ending.wait is some(wait) {
    text.add("It may be stuck: {waited(machine, wait)}, and never left it.\n")
  }

  text.add("The {ending.side.other().name} goes on at {describe(machine, ending.next.value)}.\n")
  text
}

// Warns of a divergence that may come from a damaged log, and not from the emulator.
pub fn damage(found: Finding, side: Side, trace: Trace) -> Text {
  var text = ""
  if trace.unfinished_line() is some(line) and found.differing_steps()?.of(side).line == line {
    text.add("\nThe {side.name}'s line {line} has no line ending, so it may be cut off.\n")
  }

  if trace.unreadable() is some(bad) {
    text.add("\nThe {side.name}'s log couldn't be read from line {bad.line} on: {bad.message}.\n")
  }

  text
}

// Says how the logs differ in timing alone.
pub fn timing(machine: Machine, seen: Observations) -> Text {
  section("Cycle drift", drift_table(machine, seen.drift))
    + section("Other timing", skew_list(machine.fields, seen.drift))
    + section("Timed values", timed_list(machine.fields, seen.timed))
    + section("Extra passes of waiting loops", loop_table(machine, seen.folded_passes))
    + section("Interrupts", interrupt_summary(seen))
}

// Every kind that drifted is listed, worst first, unless there are only addresses to go by.
fn drift_table(machine: Machine, drift: Drift) -> Text {
  if machine.cycles is none { return "" }
  entries = drift.kinds.entry_list()
  rows = entries.sorted_by(entry => -entry.value.drifted).filter_map(entry => {
    totals = entry.value
    first = try totals.first
    cells(
      [kind_name(machine, entry.key)],
      [
        "{totals.drifted.with_commas()} of {totals.measured.with_commas()}",
        if totals.excess > 0 { "+{totals.excess}" } else { "{totals.excess}" },
        "{first.cycles.emulator} at line {first.steps.emulator.line}",
        "{first.cycles.reference} at line {first.steps.reference.line}",
      ],
    )
  })

  if rows.is_empty() {
    return "none in the {entries.sum(entry => entry.value.measured).with_noun("step")} that could be measured"
  }

  titles: List<Text> = ["kind", "steps", "net cycles", "first in emulator", "in reference"]
  limit = if entries.any(entry => entry.key is :named(_)) { rows.size } else { max_rows }
  shortened_table(titles, rows, [:left, :right, :right], limit)
}

fn kind_name(machine: Machine, kind: Kind) -> Text {
  match kind {
    :named(value) =>
      show(machine.fields[machine.kind else panic("a named kind has a field")], value)
    :at_address(address) => "at {show(machine.fields[machine.address], :number(address))}"
    :interrupt_entry => "interrupt entry"
  }
}

fn skew_list(fields: [Field], drift: Drift) -> Text {
  drift.skews.map((at, skew) => differs_in(fields[at], skew)).join("\n")
}

fn timed_list(fields: [Field], timed: Map<Int, Mismatches>) -> Text {
  timed.keys().sorted().map(at => differs_in(fields[at], timed[at])).join("\n")
}

fn differs_in(field: Field, found: Mismatches) -> Text {
  "{field.name} differs in {found.steps.with_noun("step")}, first at {lines_of(found.first)}"
}

fn interrupt_summary(seen: Observations) -> Text {
  if seen.interrupts == 0 { return "" }
  early = seen.early_interrupts
  var text = "{seen.interrupts.with_commas()} matched: the emulator took {early.emulator.with_commas()} early"
  text.add(" and {early.reference.with_commas()} late\n")
  if seen.largest_shift is some(shift) {
    text.add("the largest shift is {shift.steps.with_noun("step")}, at {lines_of(shift.entries)}\n")
  }

  if seen.inherited is some(excused) {
    text.add(
      "{excused.steps.with_noun("step")} in shifted handlers differed only in inherited values,\n"
    )
    text.add("  first at {lines_of(excused.first)}\n")
  }

  text
}

fn loop_table(machine: Machine, passes: Map<u64, Both<Int>>) -> Text {
  busiest = passes.entry_list().sorted_by(entry => -(entry.value.emulator + entry.value.reference))
  rows = busiest.map(entry => {
    address = show(machine.fields[machine.address], :number(entry.key))
    cells([address], Side.all.map(side => entry.value.of(side).with_commas()))
  })

  shortened_table(["loop at", "emulator", "reference"], rows, [:left, :right, :right])
}

// Shows the first few rows, or nothing if there are none.
fn shortened_table(
  take titles: List<Text>,
  rows: [List<Text>],
  alignments: [unicode.Align],
  limit: Size = max_rows,
) -> Text {
  if rows.is_empty() { return "" }
  var shown = [titles] + rows.first_items(limit)
  var text = unicode.format_table(shown, alignments)
  if rows.size > limit { text.add("and {(rows.size - limit).with_commas()} more\n") }

  text
}

// Says what wasn't compared: fields, bits, values and lines.
pub fn coverage(fields: [Field], seen: Observations, summaries: Both<Summary>) -> Text {
  var gaps = List<Text>()
  for at, field in fields {
    if field.omitted != 0 {
      gaps.push("{field.name} has the bits in {in_hex(field, field.omitted)} omitted by the map")
    }

    for side in Side.all {
      summary = summaries.of(side)
      unknown = seen.unknown_counts.of(side)[at]
      if unknown > 0 {
        share = if unknown == summary.tally.count(:compared) {
          "every step"
        } else {
          unknown.with_noun("step")
        }

        gaps.push("{field.name} is unknown in {share} of the {side.name}'s log")
      }

      if summary.first_cut_lines.get(:to_width(at)) is some(line) and field.width is some(width) {
        gaps.push(
          "{field.name} has more than {width} bits in the {side.name}'s log, first at line {line}"
        )
      }

      if summary.first_cut_lines.get(:at_punctuation(at)) is some(line) {
        gaps.push(
          "{field.name} is cut short by a mark in the {side.name}'s log, first at line {line}"
        )
      }
    }
  }

  if seen.unchecked is some(Mismatches { steps, first }) {
    gaps.push(
      "{steps.with_noun("step")} in shifted handlers differed in what may be copies of unknown values,"
    )
    gaps.push("  first at {lines_of(first)}")
  }

  section("Not compared", gaps.join("\n")) + section("Lines", tally_table(summaries))
}

fn tally_table(summaries: Both<Summary>) -> Text {
  (emulator, reference) = (summaries.emulator.tally, summaries.reference.tally)
  var rows: List<List<Text>> = [["emulator", "reference"]]
  for reason in Reason.all {
    if emulator.count(reason) > 0 or reference.count(reason) > 0 {
      rows.push([
        emulator.count(reason).with_commas(),
        reference.count(reason).with_commas(),
        reason.text,
      ])
    }
  }

  rows.push([emulator.total.with_commas(), reference.total.with_commas(), "in all"])
  unicode.format_table(rows, [:right, :right])
}

// A section with no body is left out.
fn section(title: Str, body: Str) -> Text {
  if body.is_empty() { return "" }
  "\n{title}\n" + body.lines().map(line => "  {line}\n").join("")
}

fn lines_of(pair: Pair) -> Text {
  both_lines(Both { emulator: pair.emulator.line, reference: pair.reference.line })
}

fn both_lines(lines: Both<Int>) -> Text {
  "emulator line {lines.emulator} and reference line {lines.reference}"
}

// As in "line 12 (C004 LDA)".
fn describe(machine: Machine, step: Step) -> Text {
  var text = show(machine.fields[machine.address], step.values[machine.address])
  if machine.kind is some(at) and step.values[at].is_known() {
    text.add(" {show(machine.fields[at], step.values[at])}")
  }

  "line {step.line} ({text})"
}

// Timing is shown in decimal, and other numbers in hex, with their omitted bits clear.
fn show(field: Field, value: Value) -> Text {
  match value {
    :unknown => "?"
    :word(word) => word
    :number(number) if field.role.family is :timing => "{number}"
    :number(number) => in_hex(field, number & ~field.omitted)
  }
}

fn in_hex(field: Field, number: u64) -> Text {
  width = field.width else panic("only a field with a width holds a number")
  number.hex(width.ceil_div(4)).upper_ascii()
}
