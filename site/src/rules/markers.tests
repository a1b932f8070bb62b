import random
import ../example { example_sample }
import ./helpers { lines_of }

fn found(rows: [Text]) -> List<Text> {
  width = rows.map(row => row.char_count()).max() else 0
  find(lines_of(rows), width).map(candidate => candidate.span.label())
}

const payees: List<Text> = ["ACME LTD", "J SMITH", "CITY WATER BOARD", "FLAT 12 RENT", "BOOKS"]

// A payment, with a two-letter code that looks like a marker and isn't.
fn payment(edit rng: random.Rng) -> Text {
  code = ["DD", "SO", "CR"][rng.below(3)]
  amount = "{rng.below(10_000_000) / (1 + rng.below(500))}".pad_start(9)
  "{rng.below(100_000_000).zero_pad(8)}{code}{amount}{payees[rng.below(5)].pad_end(18)}"
}

fn customer(edit rng: random.Rng) -> Text {
  "{payees[rng.below(3)].pad_end(24)}{rng.below(1_000_000_000).zero_pad(13)}"
}

test "the example's marker is found in the middle of the line" {
  sample = example_sample()
  expect find(sample.lines, sample.width).map(candidate => candidate.span.label()) == ["7"]
}

test "a marker is found whole among two kinds of record" {
  var rng = random.new(each(0..5))
  (one, other, span) = each(("P", "C", "1"), ("01", "02", "1–2"), ("PAY", "CUS", "1–3"))
  rows = List.filled_by(each(12, 40, 900), index => {
    if index % 3 == 0 { other + customer(edit rng) } else { one + payment(edit rng) }
  })

  expect found(rows).first() == span
}

test "a lone header and trailer are enough" {
  var rng = random.new(1)
  payments = List.filled_by(each(20, 2000), _ => "D" + payment(edit rng))
  expect found(
    ["HWESTMARCH SAVINGS BANK      20260314"] + payments + ["TTOTAL 000000000000000000012345"]
  ).first() == "1"
}

test "a file with one kind of record has no marker" {
  var rng = random.new(each(0..10))
  expect found(List.filled_by(each(8, 40, 900), _ => payment(edit rng))) == []
}

test "too few lines have no marker" {
  expect found([]) == []
  expect found(["A123"]) == []
  expect found(["A", "B", "A", "B"]) == []
}
