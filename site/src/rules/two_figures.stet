// Rounding to two significant figures. Below 10 that's to a whole number.
import ./concentration { Concentration }
import ./figures { power_of_ten, powers }

pub spec fn has_two_figures(number: Int) -> Bool {
  if number < 100 { number >= 0 } else { number % 10 == 0 and has_two_figures(number / 10) }
}

pub fn down(number: Int) -> Int {
  require number >= 0
  claim has_two_figures(result) and min(number, 100) <= result <= number

  if number < 100 { number } else { 10 * down(number / 10) }
}

pub fn up(number: Int) -> Int {
  require number >= 0
  claim has_two_figures(result) and result >= number

  if number < 100 { number } else { 10 * up(number.ceil_div(10)) }
}

// Neither goes any further than it has to.
pub proof fn none_is_passed(number: Int, other: Int) {
  require number >= 0 and has_two_figures(other)
  claim if other <= number { other <= down(number) }
  claim if other >= number { other >= up(number) }

  if number >= 100 and other >= 100 {
    none_is_passed(number / 10, other / 10)
    none_is_passed(number.ceil_div(10), other / 10)
  }
}

// Whether no round number is nearer a concentration than this one is, and none above it as near.
pub spec fn is_nearest(number: Int, colonies: Int, femtoliters: Int) -> Bool {
  every other: Int {
    not has_two_figures(other) or beats(number, other, colonies * 1_000_000_000_000, femtoliters)
  }
}

spec fn beats(number: Int, other: Int, top: Int, bottom: Int) -> Bool {
  (gap, other_gap) = ((number * bottom - top).abs(), (other * bottom - top).abs())
  gap < other_gap or (gap == other_gap and number >= other)
}

// A half goes up.
pub fn nearest(concentration: Concentration) -> Int {
  claim has_two_figures(result)
    and is_nearest(result, concentration.colonies, concentration.femtoliters)

  // So it's between any two round numbers that the concentration is between.
  claim every other: Int {
    if has_two_figures(other) {
      (other <= result
          or other * concentration.femtoliters > concentration.colonies * 1_000_000_000_000)
        and (other >= result
          or other * concentration.femtoliters < concentration.colonies * 1_000_000_000_000)
    }
  }

  (below, above) = (down(concentration.rounded_down()), up(concentration.rounded_up()))
  doubled = Concentration { ..concentration, colonies: 2 * concentration.colonies }
  chosen = if Concentration.per_milliliter(below + above).is_at_most(doubled) {
    above
  } else {
    below
  }

  spec top = concentration.colonies * 1_000_000_000_000
  prove every other: Int {
    not has_two_figures(other) or beats(chosen, other, top, concentration.femtoliters)
  } by {
    if has_two_figures(other) {
      none_is_passed(concentration.rounded_down(), other)
      none_is_passed(concentration.rounded_up(), other)
    }
  }

  chosen
}

// A number's two figures, and how many zeros follow them.
fn split(number: Int) -> (Int, Int) {
  proved require has_two_figures(number)
  claim result.1 >= 0 and result.0 * 10.power(result.1) == number
  claim min(number, 10) <= result.0 < 100

  if number < 100 { return (number, 0) }
  (figures, zeros) = split(number / 10)
  (figures, zeros + 1)
}

// As in "320", or from 1,000 up "2.4 × 10⁷".
pub fn text(number: Int) -> Text {
  proved require has_two_figures(number)
  claim if number < 1000 { result == "{number}" }
  claim if number >= 1000 {
    any exponent in 3..powers.size {
      any tenths in 10..100 {
        result == "{tenths / 10}.{tenths % 10} × {powers[exponent]}"
          and tenths * 10.power(exponent - 1) == number
      }
    }
  }

  if number < 1000 { return "{number}" }
  (figures, zeros) = split(number)
  prove 2 <= zeros <= 17
  "{figures / 10}.{figures % 10} × {power_of_ten(zeros + 1)}"
}
