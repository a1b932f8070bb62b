// Whether the file's lines of nines are skipped, and how many that is.
import ../work

pub view PaddingChoice() {
  <div class="padding-choice">
    <label>
      <input
        type="checkbox"
        checked={work.plan.skips_nines}
        on.change={work.set_skipping(checked)}
      />
      "Skip lines of nines"
    </label>
    <span class="muted skipped" role="status">
      if work.plan.skips_nines {
        "{work.padding.size.with_noun("line is", "lines are")} skipped"
      }
    </span>
  </div>
}
