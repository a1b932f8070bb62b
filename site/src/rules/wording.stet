// Puts a total into words.
import ./plan { Plan }
import ./totals { Place, Rule, Term }

// As in "the count of Type D lines", or "the sum of opening (Type H), minus fee (Type F)".
pub fn described(plan: Plan, rule: Rule) -> Text {
  match rule {
    :count(layouts) if plan.types.size > 1 and Set.of(layouts).size == plan.types.size =>
      "the count of all layouts' lines"
    :count(layouts) =>
      "the count of {layouts.map(at => plan.types[at].title()).join(" and ")} lines"
    :sum(terms) => {
      var text = "the sum of"
      for at, term in terms {
        sign = if term.is_subtracted { "minus " } else if at > 0 { "plus " } else { "" }
        text.add("{if at > 0 { "," } else { "" }} {sign}{described_term(plan, term)}")
      }

      text
    }
  }
}

fn described_term(plan: Plan, term: Term) -> Text {
  amount = full_title(plan, term.amount)
  only = term.only else return amount
  "{amount} where {plan.field(only.code).title()} is {only.values.map(shown_value).join(" or ")}"
}

// Fields of different layouts often have the same title.
pub fn full_title(plan: Plan, place: Place) -> Text {
  title = plan.field(place).title()
  if plan.types.size == 1 { title } else { "{title} ({plan.types[place.layout].title()})" }
}

pub fn shown_value(value: Str) -> Text {
  if value.is_empty() { "(blank)" } else { value }
}
