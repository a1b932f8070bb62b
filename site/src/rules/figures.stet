// Exact arithmetic on values as they're exported, however many digits they have.
import big { Integer, Nat, power }
import ./amounts { Amount, digits_in, digits_of }

// The last `places` digits of `units` come after the decimal point.
pub data Figure { units: Integer, places: Size }

// The figure in units of its `places`th decimal. That's exact if it has no more decimals itself.
pub spec fn Figure.worth(self, places: Int) -> Int { @units.value() * power(10, places - @places) }

// The same for a value such as -12.50 or 007. A blank has no digits, so it's worth zero.
pub spec fn worth_of(value: Str, places: Int) -> Int {
  size = value_of_digits(digits_in(value), 10)
  (if value.starts_with("-") { -size } else { size }) * power(10, places - decimals_in(value))
}

pub spec fn decimals_in(value: Str) -> Int {
  point = value.bytes.find('.') else return 0
  value.size - point - 1
}

pub fn Figure.read(value: Str) -> Figure {
  claim result.places == decimals_in(value)
  claim every places: Int { result.worth(places) == worth_of(value, places) }

  digits = digits_of(value.bytes)
  size = Nat.parse_decimal(digits.as_str(), digits.size) else Nat.zero()
  Figure {
    units: Integer.from_sign_and_magnitude(value.starts_with("-"), size),
    places: if value.bytes.find('.') is some(point) { value.size - point - 1 } else { 0 },
  }
}

pub fn Figure.whole(number: Int) -> Figure { Figure { units: Integer.from_int(number), places: 0 } }

pub fn Figure.negated(self) -> Figure { Figure { ..self, units: @units.neg() } }

pub fn Figure.is_zero(self) -> Bool { @units.is_zero() }

// It's written as an amount is, except that a zero never has a sign.
pub fn Figure.text(self) -> Text {
  digits = digits_of(@units.magnitude.decimal().bytes)
  Amount { is_negative: @units.negative, digits, places: @places }.text()
}

fn Figure.units_at(self, places: Size) -> Integer {
  proved require places >= @places
  claim result.value() == @worth(places)

  if places == @places { return @units }
  @units.mul(Integer.from_int(10).pow(places - @places))
}

// `stated` is the value that a trailer has in its table.
pub data Comparison { stated: Text, found: Figure, difference: Figure }

pub fn Comparison.of(stated: Str, addends: [Figure]) -> Comparison {
  spec decimals = result.found.places

  // The sum and the difference have as many decimals as the most precise value.
  claim result.difference.places == decimals
  claim decimals >= decimals_in(stated) and every addend in addends { decimals >= addend.places }
  claim decimals == decimals_in(stated) or any addend in addends { decimals == addend.places }

  // So both are exact.
  claim result.found.units.value() == addends.sum(addend => addend.worth(decimals))
  claim result.difference.units.value() == worth_of(stated, decimals) - result.found.units.value()
  claim result.stated == stated

  target = Figure.read(stated)
  places = max(target.places, addends.map(addend => addend.places).max() else 0)
  var sum = Integer.from_int(0)
  for addend in addends { sum = sum.add(addend.units_at(places)) }

  Comparison {
    stated,
    difference: Figure { units: target.units_at(places).sub(sum), places },
    found: Figure { units: sum, places },
  }
}

pub fn Comparison.agrees(self) -> Bool { @difference.is_zero() }
