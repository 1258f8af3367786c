// A bylaw's threshold, such as "at least 2/3", and the exact margin by which a vote meets it.

// An amount of voting power: a sum of ownership shares, or a number of units.
pub type Weight = Decimal(9)

pub table Comparison | words: Str {
  at_least           | "at least"
  more_than          | "more than"
}

// A threshold that no vote could miss, or that no vote could meet, is a mistake in the bylaws.
pub data Threshold { comparison: Comparison, numerator: Int, denominator: Int }
  where 0 < numerator <= denominator and (numerator < denominator or comparison is :at_least)

// How far a vote is above its threshold: `excess / denominator` of the smallest Weight.
pub data Margin { excess: i128, denominator: Int } where denominator > 0

pub fn Threshold.margin(self, part: Weight, whole: Weight) -> Margin {
  claim result.denominator == @denominator
  claim result.excess == part.units * @denominator - whole.units * @numerator

  excess = i128(part.units) * @denominator - i128(whole.units) * @numerator
  Margin { excess, denominator: @denominator }
}

pub fn Threshold.is_met(self, part: Weight, whole: Weight) -> Bool {
  // Otherwise 0 of 0 would be "at least 2/3", and a motion would pass when everyone abstains.
  if part <= 0 { return false }

  excess = @margin(part, whole).excess
  match @comparison {
    :at_least => excess >= 0
    :more_than => excess > 0
  }
}

// It may be written as "more than 2/4".
pub fn Threshold.is_simple_majority(self) -> Bool {
  @comparison is :more_than and @numerator == @denominator - @numerator
}

pub proof fn exactly_two_thirds(threshold: Threshold, part: Weight, whole: Weight) {
  require threshold.numerator == 2, threshold.denominator == 3
  require whole > 0, 3 * part.units == 2 * whole.units

  claim threshold.is_met(part, whole) == (threshold.comparison is :at_least)
}

pub proof fn more_support_never_hurts(
  threshold: Threshold,
  less: Weight,
  more: Weight,
  whole: Weight,
) {
  require less <= more

  claim if threshold.is_met(less, whole) { threshold.is_met(more, whole) }
}

pub Threshold is Shown {
  fn text(self) -> Text { "{@comparison.words} {@numerator}/{@denominator}" }
}

pub Threshold is FromText {
  misfit = `must be a threshold that a vote can meet, as in "at least 2/3" or "more than 50%"`

  fn read(text: Str) -> Threshold? {
    comparison = try Comparison.all.first_where(each => text.starts_with(each.words))
    (numerator, denominator) = try read_fraction(try text.strip_prefix("{comparison.words} "))
    if not (0 < numerator <= denominator) { return none }
    if numerator == denominator and comparison is :more_than { return none }
    Threshold { comparison, numerator, denominator }
  }
}

// Reads "2/3", or a percentage such as "62.5%", which is taken to mean exactly 5/8.
fn read_fraction(text: Str) -> (Int, Int)? {
  if text.strip_suffix("%") is some(digits) {
    percent = try Weight.read(digits)
    if percent <= 0 { return none }
    common = percent.units.gcd(Weight(100).units)
    return (percent.units / common, Weight(100).units / common)
  }

  (above, below) = text.cut('/')
  (try above.to_int(), try (try below).to_int())
}

pub fn weight_text(weight: Weight) -> Text { weight.text().without_trailing_zeros() }

// The margin without its sign. It's a decimal if a Weight can hold it, and otherwise a fraction in
// its lowest terms, such as "1/150" or "3 1/3".
pub fn Margin.distance_text(self) -> Text {
  distance = @excess.abs()
  if distance % @denominator == 0 {
    return weight_text(Weight.units(Int(distance / @denominator)))
  }

  one = i128(@denominator) * Weight(1).units
  (wholes, rest) = (distance / one, distance % one)
  common = wide_gcd(rest, one)
  fraction = "{rest / common}/{one / common}"
  if wholes == 0 { fraction } else { "{wholes} {fraction}" }
}

fn wide_gcd(a: i128, b: i128) -> i128 {
  if b == 0 { a } else { wide_gcd(b, a % b) }
}
