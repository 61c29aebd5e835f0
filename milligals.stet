// Values in milligals, and the one place where they are rounded.

// A nine-place reading times a nine-place factor has this many decimal places. An "exact unit" is
// one in the last of them.
pub const exact_places = 18

// The numbers that come in have nine places, so their `units` are billionths.
pub const exact_units_per_billionth = 1_000_000_000

pub type Places = Int where 0 <= it <= exact_places

// A reported value, which is `units / 10^places` mGal. Nothing rounds one of these, so a value
// can't be rounded twice by mistake.
pub data Milligals { units: i128, places: Places }

// Prints every place, as in "-0.050".
pub Milligals is Shown {
  fn text(self) -> Text {
    claim result == fixed_point_text(@units, @places)

    sign = if @units < 0 { "-" } else { "" }
    digits = @units.text().trim_prefix("-").pad_start(@places + 1, '0')
    spec magnitude = max(@units, -@units)
    proof digits_split(magnitude, @places)
    proof padding_is_zeros(magnitude, @places + 1)
    if @places == 0 { return "{sign}{digits}" }
    "{sign}{digits.first_bytes(digits.size - @places)}.{digits.last_bytes(@places)}"
  }
}

// A value of `whole + part / parts` exact units. Drift is a share of a length of time, which no
// number of decimal places can always hold, so what's left over is kept as a fraction.
pub data Unrounded { whole: i128, part: Int = 0, parts: Int = 1 }
  where 0 <= part < parts, whole < i128.max_value()

// These bounds keep every step from a reading to a result within 128 bits. Each follows from the
// one above it, and the first from the ranges of Counter, Base and Factor.

// A converted reading, in exact units.
pub type ExactReading = i128 where -(1 << 120) <= it <= 1 << 120

// An ExactReading plus a Correction, which may have a known Gravity taken off to make an offset.
pub type ExactAdjusted = i128 where -(1 << 121) <= it <= 1 << 121

// One ExactAdjusted less another. No drift is larger than this either.
pub const max_exact_difference = 1 << 122
pub type ExactDifference = i128 where -max_exact_difference <= it <= max_exact_difference

// An ExactDifference less a drift. It leaves room to add two.
pub const max_unrounded = 1 << 124
pub type UnroundedValue = Unrounded where -max_unrounded <= it.whole <= max_unrounded

// An UnroundedValue after it's rounded. It leaves room to subtract one from another.
pub type RoundedValue = Milligals where -(1 << 125) <= it.units <= 1 << 125

pub fn in_exact_units(billionths: Int) -> i128 { i128(billionths) * exact_units_per_billionth }

pub fn Unrounded.is_below(self, other: Unrounded) -> Bool {
  claim result == @fraction().is_below(other.fraction())

  if @whole != other.whole { return @whole < other.whole }
  i128(@part) * other.parts < i128(other.part) * @parts
}

// Rounds half to even.
pub fn Unrounded.round(self, places: Places) -> Milligals {
  claim result.places == places
  claim is_rounded(result, @whole * @parts + @part, @parts)

  step = last_place(places)
  below = @whole.floor_div(step)

  // The distances to the reportable values on each side, both multiplied by `parts`.
  to_below = @whole.floor_mod(step) * @parts + @part
  to_above = i128(step) * @parts - to_below
  rounds_up = to_above < to_below or (to_above == to_below and below % 2 != 0)
  Milligals { units: if rounds_up { below + 1 } else { below }, places }
}

// The same as `round`, for a value whose bound has to be kept.
pub fn rounded(exact: UnroundedValue, places: Places) -> RoundedValue {
  claim result.places == places and exact.fraction().rounds_to(result)

  exact.round(places)
}

pub fn change(from: RoundedValue, to: RoundedValue) -> Milligals {
  Milligals { units: to.units - from.units, places: to.places }
}

// Rounds the value that's exactly halfway between two others, half to even.
pub fn round_halfway(one: UnroundedValue, other: UnroundedValue, places: Places) -> Milligals {
  claim result.places == places and is_halfway(result, one.fraction(), other.fraction())

  parts = i128(one.parts) * other.parts
  part = i128(one.part) * other.parts + i128(other.part) * one.parts
  sum = one.whole + other.whole + part / parts

  // Halfway is `sum` halves of an exact unit, and a fraction of one that's too fine for an
  // Unrounded. Every tie is a whole number of halves, so all that matters of that fraction is
  // whether it's zero, and a quarter can stand in for it.
  quarters = 2 * Int(sum.floor_mod(2)) + if part % parts == 0 { 0 } else { 1 }
  halfway = Unrounded { whole: sum.floor_div(2), part: quarters, parts: 4 }.round(places)
  proof quarter_stands_in(halfway, sum, part % parts, parts)
  halfway
}

// The size of the last reported place, in exact units.
fn last_place(places: Places) -> Int {
  claim result == Int(10).power(exact_places - places)
  claim 1 <= result <= 1_000_000_000_000_000_000

  Int(10).pow(exact_places - places)
}

// Whether `value` is the nearest one with its places to `numerator / denominator` exact units, and
// is the even one if two are as near.
pub spec fn is_rounded(value: Milligals, numerator: Int, denominator: Int) -> Bool {
  opaque

  step = Int(10).power(exact_places - value.places) * denominator
  error = value.units * step - numerator
  if value.units % 2 == 0 { -step <= 2 * error <= step } else { -step < 2 * error < step }
}

// This many exact units, rounded half to even, in units of the last place. `is_rounded` can only
// judge a value that's given, and a survey never reports the rounded offsets that its misclosures
// subtract, so their claims need this to name them. Its own claim keeps the two in step.
pub spec fn rounded_units(exact: Int, places: Places) -> Int {
  opaque

  claim every value: Milligals {
    if value.places == places { is_rounded(value, exact, 1) == (value.units == result) }
  }

  step = Int(10).power(18 - places)
  below = exact.floor_div(step)
  twice_over = 2 * (exact - below * step)
  if twice_over > step or (twice_over == step and below % 2 != 0) { below + 1 } else { below }
}

// A value of `numerator / denominator` exact units, with no limit on either.
pub spec data Fraction { numerator: Int, denominator: Int }

pub spec fn Unrounded.fraction(self) -> Fraction {
  Fraction { numerator: @whole * @parts + @part, denominator: @parts }
}

pub spec fn Fraction.rounds_to(self, value: Milligals) -> Bool {
  is_rounded(value, @numerator, @denominator)
}

// Both denominators have to be positive.
pub spec fn Fraction.is_below(self, other: Fraction) -> Bool {
  opaque

  @numerator * other.denominator < other.numerator * @denominator
}

// Whether `value` is the exact mean of the two, rounded once.
pub spec fn is_halfway(value: Milligals, one: Fraction, other: Fraction) -> Bool {
  opaque

  is_rounded(
    value,
    one.numerator * other.denominator + other.numerator * one.denominator,
    2 * (one.denominator * other.denominator),
  )
}

pub proof fn fractions_round_in_order(
  low: Fraction,
  low_value: Milligals,
  high: Fraction,
  high_value: Milligals,
) {
  require low.denominator > 0, high.denominator > 0, not high.is_below(low)
  require low.rounds_to(low_value),
    high.rounds_to(high_value),
    low_value.places == high_value.places

  claim low_value.units <= high_value.units

  // Multiply each above and below by the other's denominator.
  scaling_keeps_rounding(low_value, low.numerator, low.denominator, high.denominator)

  // After this one, both have the same denominator.
  scaling_keeps_rounding(high_value, high.numerator, high.denominator, low.denominator)
  numerators_round_in_order(
    low.numerator * high.denominator,
    low_value,
    high.numerator * low.denominator,
    high_value,
    low.denominator * high.denominator,
  )
}

pub proof fn scaling_keeps_rounding(
  value: Milligals,
  numerator: Int,
  denominator: Int,
  scale: Int,
) {
  require is_rounded(value, numerator, denominator), scale > 0

  claim is_rounded(value, numerator * scale, denominator * scale)
}

pub proof fn numerators_round_in_order(
  low: Int,
  low_value: Milligals,
  high: Int,
  high_value: Milligals,
  denominator: Int,
) {
  require is_rounded(low_value, low, denominator), is_rounded(high_value, high, denominator)
  require low <= high, denominator > 0, low_value.places == high_value.places

  claim low_value.units <= high_value.units
}

pub proof fn rounding_has_one_answer(
  one: Milligals,
  other: Milligals,
  numerator: Int,
  denominator: Int,
) {
  require is_rounded(one, numerator, denominator), is_rounded(other, numerator, denominator)
  require one.places == other.places, denominator > 0

  claim one == other
}

pub proof fn halfway_rounds_between(
  value: Milligals,
  low: Fraction,
  low_value: Milligals,
  high: Fraction,
  high_value: Milligals,
) {
  require low.denominator > 0, high.denominator > 0, not high.is_below(low)
  require low.rounds_to(low_value), high.rounds_to(high_value), is_halfway(value, low, high)
  require low_value.places == value.places, high_value.places == value.places

  claim low_value.units <= value.units <= high_value.units

  halfway = Fraction {
    numerator: low.numerator * high.denominator + high.numerator * low.denominator,
    denominator: 2 * (low.denominator * high.denominator),
  }

  fractions_round_in_order(low, low_value, halfway, value)
  fractions_round_in_order(halfway, value, high, high_value)
}

// `halves + part / parts` halves of an exact unit round the same way for any `part` but zero.
proof fn quarter_stands_in(value: Milligals, halves: Int, part: Int, parts: Int) {
  require 0 <= part < parts
  require is_rounded(value, 2 * halves + if part == 0 { 0 } else { 1 }, 4)

  claim is_rounded(value, halves * parts + part, 2 * parts)
}

// A number's padded digits are those of its whole part, followed by those of its fraction.
proof fn digits_split(n: Int, places: Int) {
  require n >= 0, places >= 0
  claim if places > 0 {
    zero_padded(n, places + 1)
        == decimal(n / pow10(places)) + zero_padded(n % pow10(places), places)
      and zero_padded(n % pow10(places), places).size == places
  }

  decreases places

  if places > 0 { last_digit(n, places) }
  if places > 1 { digits_split(n / 10, places - 1) }
}

proof fn last_digit(n: Int, width: Int) {
  require n >= 0, width >= 1
  claim zero_padded(n, width + 1) == zero_padded(n / 10, width) + decimal(n % 10)
}

proof fn padding_is_zeros(n: Int, width: Int) {
  require n >= 0
  claim decimal(n).pad_start(width, '0') == zero_padded(n, width)
}
