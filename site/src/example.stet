// The made-up bank file that the page opens with. Its painting has been begun, with the date one
// column out, so that the first screen has something to show.
import ./rules/field { Field }
import ./rules/layout { Layout }
import ./rules/plan { Plan }
import ./rules/sample { Sample }
import ./rules/span { Span }

const file: [u8] = embed "example.txt"

pub fn example_sample() -> Sample {
  Sample.read("LEDGER.DAT", file.utf8_lossy()) catch _ { panic("the example is a small file") }
}

pub fn example_plan() -> Plan {
  var layout = Layout.empty()
  layout.paint(Field { name: "sequence", span: Span { start: 0, end: 6 }, format: :digits })
  layout.paint(Field { name: "account", span: Span { start: 7, end: 17 }, format: :digits })
  layout.paint(Field { name: "posted", span: Span { start: 18, end: 26 }, format: :yyyymmdd })
  layout.paint(Field { name: "narrative", span: Span { start: 39, end: 63 }, format: :printable })
  Plan.single(layout)
}
