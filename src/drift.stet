// Measures how the timing of steps that agree differs between the logs.
part bulk_drift

import masks
import cpu/simd512
import ./census { Census }
import ./fields { Both, Mismatches, Pair, Side, Step }
import ./maps { Machine }
import ./packing { Packing, Slot }
import ./tapes { Stretch, Tape }
import ./values { Value, Width, differ, distance }

// A step with the lines on either side of it in its log.
pub data Neighborhood {
  previous: Frozen<Step>?,
  step: Frozen<Step>,
  next: Frozen<Step>?,
  is_per_step: Bool,  // Whether the log gives each step's own cycles, and not a running count.
}

pub type Kind =
  | named(Value)
  | at_address(u64)  // Neither log says what kind of step it is.
  | interrupt_entry

pub data Sample { steps: Pair, cycles: Both<u64> }

// `excess` is how many more cycles the emulator took in all.
pub data Totals { measured: Int = 0, drifted: Int = 0, excess: i128 = 0, first: Sample? = none }

pub type Drift {
  pub readonly kinds: Map<Kind, Totals> = Map(),
  pub readonly skews: Map<Int, Mismatches> = Map(),  // By timing field, other than the cycles.
}

pub fn Drift.new() -> Drift { Drift {} }

pub fn Drift.measure(edit self, machine: Machine, around: Both<Neighborhood>) {
  (emulator, reference) = (around.emulator.step, around.reference.step)
  for at, field in machine.fields {
    if field.role is :timing and differ(emulator.values[at], reference.values[at]) {
      @skews.get_or_insert(at, Mismatches {
        steps: 0,
        first: Both { emulator, reference },
      }).steps += 1
    }
  }

  cycles = cycles_of_both(machine, around) else return
  edit totals = @kinds.get_or_insert(kind_of(machine, around), Totals {})
  totals.measured += 1
  if cycles.emulator == cycles.reference { return }

  totals.drifted += 1
  totals.excess += i128(cycles.emulator) - i128(cycles.reference)
  if totals.first is none {
    totals.first = Sample { steps: Both { emulator, reference }, cycles }
  }
}

fn cycles_of_both(machine: Machine, around: Both<Neighborhood>) -> Both<u64>? {
  field = try machine.cycles
  if not did_the_same(machine, around) { return none }
  Both {
    emulator: try cycles_of(machine, field, around.emulator),
    reference: try cycles_of(machine, field, around.reference),
  }
}

// A branch that only one log takes, or an interrupt that only one enters, rightly costs more.
fn did_the_same(machine: Machine, around: Both<Neighborhood>) -> Bool {
  some(emulator) = around.emulator.next else return around.reference.next is none
  some(reference) = around.reference.next else return false
  if machine.address_of(emulator.value) == machine.address_of(reference.value) { return true }

  // Shifted handlers return to different places, at no extra cost.
  machine.is_return(around.emulator.step.value)
    and not machine.is_entry(emulator.value)
    and not machine.is_entry(reference.value)
}

fn cycles_of(machine: Machine, field: Int, around: Neighborhood) -> u64? {
  count = try number_in(around.step.value, field)
  if around.is_per_step { return count }

  width = machine.fields[field].width else panic("a cycle count is a number")
  match machine.state {
    :before => elapsed(count, try number_in((try around.next).value, field), width)
    :after => elapsed(try number_in((try around.previous).value, field), count, width)
  }
}

fn number_in(step: Step, field: Int) -> u64? {
  if step.values[field] is :number(number) { number } else { none }
}

// A counter may wrap at its width. If it goes backward, it has been reset, as at a new frame.
fn elapsed(from: u64, to: u64, width: Width) -> u64? {
  cycles = distance(from, to, width)
  if cycles >> (width - 1) == 0 { cycles } else { none }
}

fn kind_of(machine: Machine, around: Both<Neighborhood>) -> Kind {
  // The cycles for entering a handler fall between its first line and the one before.
  step = around.emulator.step
  later: Frozen<Step>? = if machine.state is :before { around.emulator.next } else { step }
  if later is some(line) and machine.is_entry(line.value) { return :interrupt_entry }

  if machine.kind is some(at) {
    if step.values[at].is_known() { return :named(step.values[at]) }
    if around.reference.step.values[at].is_known() {
      return :named(around.reference.step.values[at])
    }
  }

  :at_address(machine.address_of(step.value))
}
