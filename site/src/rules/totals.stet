// What a control total is, and how it follows its fields when the plan changes.
import ./field { Field }
import ./plan { RecordType }

// The position of a layout in the plan, and of a field in that layout.
pub data Place { layout: Int, field: Int }

// Takes just the lines where the code has one of the values.
pub data Filter { code: Place, values: List<Text> }

pub data Term { amount: Place, is_subtracted: Bool = false, only: Filter? = none }

pub type Rule = count(layouts: List<Int>) | sum(terms: List<Term>)

// The field at `place` states the total, so the lines of its layout are the trailers.
pub data Total { place: Place, rule: Rule }

pub fn Place.field_in(self, types: [RecordType]) -> Field? {
  (try types.get(@layout)).layout.fields.get(@field)
}

// A Digits code can be a count, and an amount a sum.
pub fn can_be_total(field: Field) -> Bool {
  field.format == :digits or field.format.kind == :amount
}

pub fn Rule.uses(self, layout: Int) -> Bool {
  match self {
    :count(layouts) => layouts.has(layout)
    :sum(terms) => terms.any(term => term.amount.layout == layout)
  }
}

pub spec fn Total.is_possible(self, types: [RecordType]) -> Bool {
  own = @place.field_in(types) else return false
  match @rule {
    :count(layouts) => own.format == :digits
      and layouts.size > 0
      and every layout in layouts { 0 <= layout < types.size }
    :sum(terms) => own.format.kind == :amount
      and terms.size > 0
      and every term in terms { term.amount != @place and term.is_possible(types) }
  }
}

spec fn Term.is_possible(self, types: [RecordType]) -> Bool {
  @amount.field_in(types)?.format.kind == :amount
    and if @only is some(only) {
      only.code.layout == @amount.layout
        and only.code.field_in(types)?.format.kind == :code
        and only.values.size > 0
    }
}

pub table Flaw | complaint: Str {
  not_digits   | "is a count, but its field isn't a Digits code"
  not_amount   | "is a sum, but its field isn't an amount"
  no_layouts   | "counts no layouts"
  lost_layout  | "needs a layout that isn't there"
  lost_field   | "needs a field that isn't there"
  shared_id    | "needs a layout whose id another has too"
  no_terms     | "has no terms"
  own_term     | "has its own field as a term"
  bad_term     | "has a term that isn't an amount"
  bad_code     | "limits a term by something that isn't a code of its layout"
  no_values    | "limits a term, but lists no values"
}

// Why the total is impossible, if it is.
pub fn Total.flaw(self, types: [RecordType]) -> Flaw? {
  claim (result is none) == @is_possible(types)

  format = @place.field_in(types)?.format
  match @rule {
    :count(layouts) => {
      if format != :digits { return :not_digits }
      if layouts.is_empty() { return :no_layouts }
      if layouts.any(layout => types.get(layout) is none) { return :lost_layout }
    }
    :sum(terms) => {
      if format?.kind != :amount { return :not_amount }
      if terms.is_empty() { return :no_terms }
      for term in terms {
        if term.amount == @place { return :own_term }
        if term.amount.field_in(types)?.format.kind != :amount { return :bad_term }
        only = term.only else continue
        is_code = only.code.field_in(types)?.format.kind == :code
        if only.code.layout != term.amount.layout or not is_code { return :bad_code }
        if only.values.is_empty() { return :no_values }
      }
    }
  }

  none
}

// Where a change has put each layout of the plan, or each field of one layout. One that has gone
// has no position.
pub type Heirs = layouts(List<Int?>) | fields(layout: Int, List<Int?>)

// The positions of `count` things that have all stayed where they were.
pub fn unmoved(count: Size) -> List<Int?> { List.filled_by(count, at => some(at)) }

fn Heirs.of_layout(self, layout: Int) -> Int? {
  match self {
    :layouts(positions) => try positions.get(layout)
    :fields(_, _) => layout
  }
}

fn Heirs.of_field(self, place: Place) -> Place? {
  match self {
    :fields(layout, positions) if layout == place.layout => Place {
      layout,
      field: try (try positions.get(place.field)),
    }
    else => Place { ..place, layout: try @of_layout(place.layout) }
  }
}

// It's the same total in every part, and each of its fields and layouts is the heir of the old one.
pub spec fn Total.follows(self, was: Total, heirs: Heirs) -> Bool {
  heirs.of_field(was.place) == @place and match (was.rule, @rule) {
    (:count(before), :count(after)) => after.size == before.size
      and every at, layout in before { heirs.of_layout(layout) == after[at] }
    (:sum(before), :sum(after)) => after.size == before.size
      and every at, term in before { after[at].follows(term, heirs) }
    else => false
  }
}

spec fn Term.follows(self, was: Term, heirs: Heirs) -> Bool {
  heirs.of_field(was.amount) == @amount
    and @is_subtracted == was.is_subtracted
    and match (was.only, @only) {
      (some(before), some(after)) =>
        heirs.of_field(before.code) == after.code and after.values == before.values
      (none, none) => true
      else => false
    }
}

// This is none if anything that the total needs has gone.
pub fn Total.followed(self, heirs: Heirs) -> Total? {
  claim if result is some(total) { total.follows(self, heirs) }

  place = try heirs.of_field(@place)
  match @rule {
    :count(layouts) => {
      var moved = List<Int>()
      for layout in layouts { moved.push(try heirs.of_layout(layout)) }
      Total { place, rule: :count(moved) }
    }
    :sum(terms) => {
      var moved = List<Term>()
      for term in terms { moved.push(try term.followed(heirs)) }
      Total { place, rule: :sum(moved) }
    }
  }
}

fn Term.followed(self, heirs: Heirs) -> Term? {
  amount = try heirs.of_field(@amount)
  only = @only else return Term { ..self, amount }
  Term { ..self, amount, only: Filter { ..only, code: try heirs.of_field(only.code) } }
}
