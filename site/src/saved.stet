// Keeps the work in the browser between visits. The sample and the layouts are saved apart, so that
// a brush stroke doesn't write out every line, and a sample that's too large can't cost the
// layouts.
import json { Json }
import storage
import ./example { example_plan, example_sample }
import ./rules/layout_file { LayoutFile }
import ./rules/plan { Plan }
import ./rules/sample { Sample }
import ./work

data SavedSample { name: Text, text: Text }
SavedSample is Json

live sample_slot = storage.slot(
  "sample",
  SavedSample { name: "", text: "" },
  shows_notice: false,
  on.outside_change: work.take_over(load_sample(), load_plan()),
)

live plan_slot = storage.slot(
  "layouts",
  LayoutFile { layouts: [] },
  shows_notice: false,
  on.outside_change: work.take_over(load_sample(), load_plan()),
)

// If the latest sample couldn't be saved, an earlier one is loaded in its place. Its name is kept,
// so that the page can say so.
live unkept_slot = storage.slot("unkept", Text(""), shows_notice: false)

pub live unkept_name = @unkept_slot.value
pub live has_sample_failed = @sample_slot.has_failed
pub live has_plan_failed = @plan_slot.has_failed

// With nothing usable saved, these two give the example.

pub fn load_sample() -> Sample {
  Sample.read(@sample_slot.value.name, @sample_slot.value.text) catch _ { example_sample() }
}

pub fn load_plan() -> Plan {
  @plan_slot.value.plan() catch _ { example_plan() }
}

pub fn save_sample(sample: Sample) {
  @sample_slot.set(SavedSample { name: sample.name, text: sample.text })
  @unkept_slot.set(if @sample_slot.has_failed { sample.name } else { "" })
}

pub fn save_plan(plan: Plan) { @plan_slot.set(LayoutFile.of(plan)) }
