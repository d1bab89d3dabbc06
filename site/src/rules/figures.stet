// How numbers are written on the page.
import ./plate { Dilution, Microliters, Span }

const raised_digits: List<Text> = ["⁰", "¹", "²", "³", "⁴", "⁵", "⁶", "⁷", "⁸", "⁹"]

fn power_of_ten(exponent: Int) -> Text {
  sign = if exponent < 0 { "⁻" } else { "" }
  "10{sign}" + "{exponent.abs()}".bytes.map(digit => raised_digits[digit - '0']).join("")
}

pub fn dilution_text(dilution: Dilution) -> Text { power_of_ten(-dilution) }

pub fn volume_text(volume: Microliters) -> Text { "{F64(volume) / 1000.0} mL" }

pub fn count_text(count: Span) -> Text {
  if count.is_exact() { "{count.low}" } else { "{count.low}–{count.high}" }
}

pub fn colonies_text(colonies: Int) -> Text {
  match colonies {
    0 => "a bubble"
    1 => "one colony"
    else => "{colonies} colonies"
  }
}

// A range in whole units, which are chosen to give its low end three figures. It's rounded outward,
// so that what's shown never looks surer than it is.
fn in_units(range: Span, unit: Int) -> (Int, Int) {
  require unit >= 1
  claim result.0 * unit <= range.low and range.high <= result.1 * unit
  claim range.low - result.0 * unit < unit and result.1 * unit - range.high < unit

  (range.low / unit, range.high.ceil_div(unit))
}

fn exponent_for(range: Span) -> Int { max(2, "{range.low}".size - 1) }

// The figures for each end of a range, and the power of ten that they share.
pub fn scientific(range: Span) -> (Text, Text, Text) {
  exponent = exponent_for(range)
  unit = 10.pow(exponent - 2)
  exact = nearest(range.low, unit)
  (low, high) = if range.is_exact() { (exact, exact) } else { in_units(range, unit) }
  (hundredths(low), hundredths(high), power_of_ten(exponent))
}

// As in "8.42–10.13 × 10⁶", or "8.43 × 10⁶" if it's exact.
pub fn concentration_text(range: Span) -> Text {
  (low, high, power) = scientific(range)
  if range.is_exact() { "{low} × {power}" } else { "{low}–{high} × {power}" }
}

// A concentration in the same power of ten as a range, so that the two are easy to compare.
pub fn text_beside(concentration: Size, range: Span) -> Text {
  exponent = exponent_for(range)
  "{hundredths(nearest(concentration, 10.pow(exponent - 2)))} × {power_of_ten(exponent)}"
}

fn nearest(number: Int, unit: Int) -> Int { (number + unit / 2) / unit }

fn hundredths(number: Int) -> Text { "{number / 100}.{(number % 100).zero_pad(2)}" }

// As in "plate A" or "plates A, B and C".
pub fn plates_text(names: [Text]) -> Text {
  match names {
    [] => "no plates"
    [only] => "plate {only}"
    else => "plates {names[..names.size - 1].join(", ")} and {names[names.size - 1]}"
  }
}
