// The analyst's work: her sample, and the plan that she's making of it.
import ./example { example_plan, example_sample }

pub var sample = Frozen.of(example_sample())
pub var plan = example_plan()

// The record type that's being painted.
pub live active = 0
pub live layout = @plan.types[@active].layout
pub live lines = @plan.lines_of(@active, @sample.lines)
