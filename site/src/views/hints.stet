// A card for each of the page's suggestions.
import icons { Icon }
import ../advice
import ../rules/alterations { Alteration }
import ../rules/gaps
import ../rules/markers { Candidate, most_types }
import ../rules/plan { shown_mark }
import ../rules/shifts { Shift }
import ../rules/splitting
import ../work

pub view Hints() {
  // A card that goes while it has the focus never hears it leave, and the focus comes here.
  <section class="hints" aria-label="Suggestions" tabindex="-1" on.focus={advice.preview(none)}>
    <h2>"Suggestions"</h2>
    for shift in advice.suggested_shifts key shift.id() { <ShiftHint shift={shift}/> }
    for candidate in advice.suggested_markers key candidate.span {
      <MarkerHint candidate={candidate}/>
    }
    if not advice.unpainted.is_empty() { <DraftHint/> }
    if advice.suggested_shifts.is_empty() { <p class="muted no-shift">{why_no_shift()}</p> }
    if work.plan.marker is none and advice.suggested_markers.is_empty() {
      <p class="muted no-marker">
        "No column looks like a marker. If you can see one, drag the Marker brush over it."
      </p>
    }
  </section>
}

fn why_no_shift() -> Str {
  if work.layout.fields.is_empty() { return "Paint a field, and every line is tested against it." }
  if work.lines.is_empty() { return "This sample has no lines for this layout." }
  if work.failing_lines.is_empty() { return "Every painted cell fits." }
  "Moving a boundary doesn't explain the cells that still fail. They may be bad data, or another kind of record."
}

view ShiftHint(shift: Shift) {
  live is_moved = shift.now.span != shift.was.span

  // When a field has two cards, their buttons need different names.
  live has_rival = advice.suggested_shifts.count(other => other.was == shift.was) > 1
  live which = if @has_rival {
    ": {shift.now.span.in_words()}, as {shift.now.format.label}"
  } else {
    ""
  }

  <article
    class="hint shift {shift.was.format.kind.name}"
    on.pointerenter={if not event.touch { advice.preview(shift.id()) }}
    on.pointerleave={advice.preview(none)}
  >
    <p class="what">
      if @is_moved {
        "Move " <strong>{shift.was.title()}</strong> " from {shift.was.span.label()} to "
        <strong>{shift.now.span.label()}</strong>
        if shift.now.format != shift.was.format { ", as {shift.now.format.label}" }
      } else {
        "Read "
        <strong>{shift.was.title()}</strong>
        " as "
        <strong>{shift.now.format.label}</strong>
      }
    </p>
    if shift.now.format.kind is :amount | :date { <Example shift={shift}/> }
    for alteration in shift.alterations { <Cost alteration={alteration}/> }
    <footer class="row">
      <span class="gain">
        "Failing cells: " <b class="danger">{shift.failures_before.with_commas()}</b> " → "
        <b>{shift.failures_after.with_commas()}</b>
      </span>
      <button
        class="small end"
        aria-label="Apply to {shift.was.title()}{@which}"
        on.focus={advice.preview(shift.id())}
        on.blur={advice.preview(none)}
        on.click={advice.accept(shift)}
      >
        <Icon name={icons.move_horizontal}/>"Apply"
      </button>
    </footer>
  </article>
}

// Two cards may mend the same cells, and only their values tell which is right.
view Example(shift: Shift) {
  value = shift.now.value_in(shift.example) else panic("a shift mends its example")

  <p class="example">
    "Line {shift.example.number}: " <code>{shift.example.cell(shift.now.span)}</code>
    if value.is_empty() { " would be blank" } else { " would read as " <code>{value}</code> }
  </p>
}

// A boundary that's shared may be wrong for both of its fields or for neither, so it's for the
// analyst to say which value is the true one.
view Cost(alteration: Alteration) {
  (was, line) = (alteration.was, alteration.example)
  before = was.value_in(line) else panic("an altered cell fits now")

  <p class="alteration">
    <strong class="warning">
      "It changes {alteration.count.with_noun("value", "values")} of {was.title()}."
    </strong>
    " Line {line.number}: "
    if before.is_empty() { "a blank" } else { <code>{before}</code> }
    match alteration.now.value_in(line) {
      none => " would no longer fit"
      some("") => " would be blank"
      some(after) => {
        " would read as "
        <code>{after}</code>
      }
    }
  </p>
}

view MarkerHint(candidate: Candidate) {
  live groups = splitting.groups(candidate.span, work.unpadded_lines)

  <article class="hint marker neutral">
    <p class="what">
      "There may be {@groups.size} kinds of record, marked in "
      <strong>{candidate.span.in_words()}</strong>
    </p>
    <footer class="row">
      <ul class="marks">
        for group in @groups.first_items(most_types) {
          <li><code>{shown_mark(group.mark)}</code>" ×{group.lines.size.with_commas()}"</li>
        }
      </ul>
      <button
        class="small end"
        aria-label="Split by {candidate.span.in_words()}"
        on.click={work.split(candidate.span)}
      >
        <Icon name={icons.split}/>"Split"
      </button>
    </footer>
  </article>
}

view DraftHint() {
  <article class="hint draft neutral">
    <footer class="row">
      <p class="what">
        "Data in " <strong>{gaps.listed(advice.unpainted)}</strong> " isn't painted yet"
      </p>
      <button
        class="small end"
        data-tip="Guess fields for these columns, for you to correct"
        on.click={advice.draft_fields()}
      >
        <Icon name={icons.wand_sparkles}/>"Draft"
      </button>
    </footer>
  </article>
}
