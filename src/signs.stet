// Tells the steps that have one of some values in a field.
import ./fields { Step }
import ./values { Value }

pub type Signs { pub readonly field: Size, values: Set<Value> = Set() }

pub fn Signs.new(field: Size) -> Signs { Signs { field } }

pub fn Signs.add(edit self, take value: Value) { @values.add(value) }

pub fn Signs.are_on(self, step: Step) -> Bool { @values.has(step.values[@field]) }
