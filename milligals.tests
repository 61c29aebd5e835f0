import big { Integer }

const hundredth: i128 = 10_000_000_000_000_000

fn to_tenths(hundredths: Int) -> Text { "{Unrounded { whole: hundredth * hundredths }.round(1)}" }

test "a tie goes to the even digit, on both sides of zero" {
  expect [5, 15, 25, 35].map(to_tenths) == ["0.0", "0.2", "0.2", "0.4"]
  expect [-5, -15, -25, -35].map(to_tenths) == ["0.0", "-0.2", "-0.2", "-0.4"]
}

test "the smallest fraction breaks a tie" {
  parts = Int.max_value()
  expect "{Unrounded { whole: 25 * hundredth, part: 1, parts }.round(1)}" == "0.3"
  expect "{Unrounded { whole: 35 * hundredth - 1, part: parts - 1, parts }.round(1)}" == "0.3"
}

test "half of an exact unit is a tie too" {
  expect Unrounded { whole: 2, part: 1, parts: 2 }.round(18).units == 2
  expect Unrounded { whole: 3, part: 1, parts: 2 }.round(18).units == 4
  expect Unrounded { whole: -1, part: 1, parts: 2 }.round(18).units == 0
}

test "rounding agrees with big integers" (value: Unrounded, places: Places) {
  numerator = Integer.from_i128(value.whole).mul_int(value.parts).add_int(value.part)
  denominator = Integer.from_int(10).pow(18 - places).mul_int(value.parts)
  expected = numerator.div_rounded(denominator, :half_even)
  expect expected == Integer.from_i128(value.round(places).units)
}

test "two fractions can add up to a tie, and the smallest change breaks it" {
  parts = 3 * (1 << 61)
  whole = each(4, 6)
  third = Unrounded { whole, part: 1, parts: 3 }
  other = Unrounded { whole: 0, part: 2 * (1 << 61), parts }
  expect round_halfway(third, other, 18).units == if whole == 4 { 2 } else { 4 }
  expect round_halfway(third, Unrounded { ..other, part: other.part - 1 }, 18).units == whole / 2
  expect round_halfway(third, Unrounded { ..other, part: other.part + 1 }, 18).units
    == whole / 2 + 1
}

fn halfway_agrees(one: UnroundedValue, other: UnroundedValue, places: Places) -> Bool {
  numerator = Integer.from_i128(one.whole)
    .mul_int(one.parts)
    .add_int(one.part)
    .mul_int(other.parts)
    .add(Integer.from_i128(other.whole).mul_int(other.parts).add_int(other.part).mul_int(one.parts))
  step = Integer.from_int(10).pow(18 - places).mul_int(one.parts).mul_int(other.parts).mul_int(2)
  numerator.div_rounded(step, :half_even)
    == Integer.from_i128(round_halfway(one, other, places).units)
}

test "halfway agrees with big integers" (
  one: UnroundedValue,
  other: UnroundedValue,
  places: Places,
) {
  expect halfway_agrees(one, other, places)
}

test "halfway agrees with big integers around the ties on both sides of zero" {
  for whole in -31..=31 {
    for thirds in 0..3 {
      for sixths in 0..6 {
        one = Unrounded { whole, part: thirds, parts: 3 }
        other = Unrounded { whole: -1, part: sixths, parts: 6 }
        expect halfway_agrees(one, other, 18) and halfway_agrees(one, other, 17)
      }
    }
  }
}

test "a value prints with all of its places" {
  expect "{Milligals { units: 2_052_310, places: 3 }}" == "2052.310"
  expect "{Milligals { units: -50, places: 3 }}" == "-0.050"
  expect "{Milligals { units: -7, places: 0 }}" == "-7"
  expect "{Milligals { units: 0, places: 2 }}" == "0.00"
  expect "{Milligals { units: i128.min_value(), places: 18 }}"
    == "-170141183460469231731.687303715884105728"
}

type FourPlaces = Decimal(4)

test "a value prints as a Decimal does" (value: FourPlaces) {
  expect "{Milligals { units: value.units, places: 4 }}" == value.text()
}
