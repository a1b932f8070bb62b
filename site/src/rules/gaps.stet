// The columns that no field has.
import ./layout { Layout }
import ./sample { Line }
import ./span { Span }

pub fn gaps(layout: Layout, width: Int) -> List<Span> {
  var found = List<Span>(), start = 0
  for field in layout.fields {
    if Span.checked(start, min(field.span.start, width)) is some(span) { found.push(span) }
    start = field.span.end
  }

  if Span.checked(start, width) is some(span) { found.push(span) }
  found
}

// The gaps that hold something, which an exported table would leave out.
pub fn gaps_with_data(layout: Layout, lines: [Line], width: Int) -> List<Span> {
  gaps(layout, width).filter(span => lines.any(line => not line.cell(span).is_blank()))
}

// As in "7, 26–39 and 64–76".
pub fn listed(spans: [Span]) -> Text {
  labels = spans.map(span => span.label())
  if labels.size < 2 { return labels.join("") }
  "{labels[..labels.size - 1].join(", ")} and {labels[labels.size - 1]}"
}
