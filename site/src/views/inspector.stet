// The selected field's settings, and how its cells fare.
import icons { Icon }
import ../commands { run }
import ../rules/dates { first_short_year }
import ../rules/field { Field, Places }
import ../rules/formats { Format, Kind }
import ../rules/guess
import ../rules/pieces { visible }
import ../rules/readings { other_readings }
import ../rules/span { Span }
import ../rules/totals { can_be_total }
import ../work
import ./total { TotalPanel }

pub view Inspector() {
  <section class="inspector" aria-label="Field">
    if work.selected is some(field) {
      <Settings field={field}/>
      <Verdict field={field.named("")}/>
      if can_be_total(field) and work.selected_place is some(place) {
        // Its offers and its dialog name fields by position, so they can't outlast a change.
        <TotalPanel place={place} key={(place, work.unnamed_plan)}/>
      }
    } else {
      <Welcome/>
    }
  </section>
}

view Welcome() {
  <h2>"Work out a fixed-width file"</h2>
  <p>
    "Pick a brush, and drag across some columns to paint a field. Every line is tested against it, and the cells that don't fit turn red."
  </p>
  <dl class="signs">
    <dt><i class="sign solid"></i></dt>
    <dd>"A whole column suggests a wrong boundary."</dd>
    <dt><i class="sign striped"></i></dt>
    <dd>"Stripes suggest another kind of record."</dd>
    <dt><i class="sign lone"></i></dt>
    <dd>"A lone cell suggests bad data."</dd>
  </dl>
  <p class="muted">"Click a field to name it, or drag the edge of its tag to resize it."</p>
}

// Changes the field that's selected now, which may be newer than the one that was last drawn.
fn change(make_change: fn(edit Field)) {
  var field = copy (work.selected else return)
  make_change(edit field)
  var layout = copy work.layout
  layout.paint(field)
  work.adjust_layout(layout)
}

fn set_kind(kind: Kind) {
  change(field => field = guess.reformatted(field, kind, work.lines))
}

fn set_format(format: Format) {
  change(field => field = Field { ..field, format, is_guessed: false })
}

view Settings(field: Field) {
  <header class="row">
    <i class="swatch {field.format.kind.name}"></i>
    <h2>{field.title()}</h2>
    <button
      class="ghost icon small end"
      aria-label="Remove field"
      data-tip="Remove field"
      on.click={run(:delete_field)}
    >
      <Icon name={icons.trash_2}/>
    </button>
  </header>
  <div class="settings">
    <label class="half">
      "Name"
      <input
        value={field.name}
        placeholder={field.title()}
        autocomplete="off"
        spellcheck="false"
        on.input={work.rename_field(value)}
      />
    </label>
    <Bounds span={field.span}/>
    <label class="third">
      "Kind"
      <select value={field.format.kind} on.change={set_kind(value)}>
        for kind in Kind.all { <option value={kind.name}>{kind.label}</option> }
      </select>
    </label>
    <label class="two-thirds">
      "Format"
      <select value={field.format} key={field.format.kind} on.change={set_format(value)}>
        for format in field.format.kind.formats() {
          <option value={format.name}>{format.label}</option>
        }
      </select>
    </label>
    if field.format.has_implied_point() {
      <label class="third">
        "Decimals"
        <select value={field.places} on.change={change(it => it.places = value)}>
          for places in 0..=18 { <option value="{places}">"{places}"</option> }
        </select>
      </label>
    }
    if field.format.kind is :date | :amount | :code {
      <label class="two-thirds check">
        <input
          type="checkbox"
          checked={field.may_be_blank}
          on.change={change(it => it.may_be_blank = checked)}
        />
        "May be blank"
      </label>
    }
  </div>
  if field.format.kind == :date and not field.format.label.contains("YYYY") {
    <p class="muted">
      <small>"Two-digit years are read as {first_short_year} to {first_short_year + 99}."</small>
    </p>
  }
}

view Bounds(span: Span) {
  // It's kept with the span that it's about, so that it goes when the field moves or another is
  // picked.
  var problem: (Span, Text)? = none

  fn resize(first: Int?, last: Int?) {
    (start, end) = (first else 0, last else 0)
    @problem = if not (1 <= start <= end <= work.width) {
      (span, "Give columns from 1 to {work.width}, with the first no later than the last.")
    } else if not work.resize_field(Span { start: start - 1, end }) {
      (span, "That would cover a whole neighbor. Remove it first.")
    } else {
      none
    }
  }

  <label class="quarter">
    "From"
    <input
      type="number"
      min="1"
      max={span.end}
      value={some(span.start + 1)}
      on.change={resize(value, span.end)}
    />
  </label>
  <label class="quarter">
    "To"
    <input
      type="number"
      min={span.start + 1}
      max={work.width}
      value={some(span.end)}
      on.change={resize(span.start + 1, value)}
    />
  </label>
  if @problem is some((about, message)) and about == span {
    <p class="danger whole" role="alert">{message}</p>
  }
}

// This reads every line, so it's given the field without its name.
view Verdict(field: Field) {
  live failing = work.lines.filter(line => not field.fits(line))
  live verb = if @failing.size == 1 { "doesn't" } else { "don't" }
  live example = work.lines.first_where(line => field.fits(line))
  live others = other_readings(field, work.lines)

  <div class="verdict">
    if @failing.first() is some(line) {
      cell = line.cell(field.span)
      <p class="danger">
        <strong>
          "{@failing.size.with_commas()} of {work.lines.size.with_commas()} {@verb} fit."
        </strong>
      </p>
      <p>"Line {line.number}: " <code>{visible(cell)}</code> " {field.complaint(cell)}."</p>
    } else if not work.lines.is_empty() {
      <p class="success"><strong>"Every cell fits."</strong></p>
    }
    if field.format.kind != :filler and @example is some(line) {
      cell = line.cell(field.span)
      <p>
        "Line {line.number}: "
        <code>{cell}</code>
        " reads as "
        <code>{field.value_of(cell) else ""}</code>
      </p>
    }
    for other in @others {
      <p class="other-reading">
        <strong>{other.format.label}</strong>
        " fits too, and would read line {other.line.number} as "
        <code>{other.value}</code>
      </p>
    }
  </div>
}
