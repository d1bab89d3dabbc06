// How numbers are written on the page.
import ./concentration { Estimate }
import ./plate { Dilution, Microliters, Span }

const raised_digits: List<Text> = ["⁰", "¹", "²", "³", "⁴", "⁵", "⁶", "⁷", "⁸", "⁹"]

// What a reader takes each power to mean, as far as an Int goes.
pub const powers: List<Text> = [
  "10⁰", "10¹", "10²", "10³", "10⁴", "10⁵", "10⁶", "10⁷", "10⁸", "10⁹", "10¹⁰", "10¹¹", "10¹²",
  "10¹³", "10¹⁴", "10¹⁵", "10¹⁶", "10¹⁷", "10¹⁸",
]

pub fn power_of_ten(exponent: Int) -> Text {
  claim if 0 <= exponent < powers.size { result == powers[exponent] }

  sign = if exponent < 0 { "⁻" } else { "" }
  "10{sign}" + "{exponent.abs()}".bytes.map(digit => raised_digits[digit - '0']).join("")
}

pub fn dilution_text(dilution: Dilution) -> Text {
  claim result == ["10⁰", "10⁻¹", "10⁻²", "10⁻³", "10⁻⁴", "10⁻⁵", "10⁻⁶", "10⁻⁷", "10⁻⁸"][dilution]

  power_of_ten(-dilution)
}

pub fn volume_text(volume: Microliters) -> Text { "{F64(volume) / 1000.0} mL" }

// What was spread on a plate, as in "0.1 mL of 10⁻⁴".
pub fn spread_text(volume: Microliters, dilution: Dilution) -> Text {
  "{volume_text(volume)} "
    + if dilution == 0 { "undiluted" } else { "of {dilution_text(dilution)}" }
}

// As in "7" or "7–9".
pub fn span_text(count: Span) -> Text {
  claim result == if count.low == count.high { "{count.high}" } else { "{count.low}–{count.high}" }

  if count.is_exact() { "{count.low}" } else { "{count.low}–{count.high}" }
}

// As in "1 colony", "0 colonies" or "0–1 colonies".
pub fn span_in_colonies(count: Span) -> Text {
  noun = if count.is_exact() and count.low == 1 { "colony" } else { "colonies" }
  "{span_text(count)} {noun}"
}

// What a blob is said to be, as in "a bubble" or "one colony".
pub fn answer_text(colonies: Int) -> Text {
  match colonies {
    0 => "a bubble"
    1 => "one colony"
    else => "{colonies} colonies"
  }
}

// A range in whole units, which are chosen to give its low end three figures. It's rounded outward,
// so that what's shown never looks surer than it is.
fn in_units(range: Span, unit: Int) -> (Int, Int) {
  require unit >= 1
  claim result.0 * unit <= range.low and range.high <= result.1 * unit
  claim range.low - result.0 * unit < unit and result.1 * unit - range.high < unit

  (range.low / unit, range.high.ceil_div(unit))
}

fn exponent_for(range: Span) -> Int {
  claim 2 <= result <= 18
  claim result == 2 or 10.power(result) <= range.low

  max(2, "{range.low}".size - 1)
}

// The number that a reader sees in a figure such as "8.42", in hundredths.
spec fn read_figure(figure: [u8]) -> Int? {
  (whole, some(part)) = figure.cut('.') else return none
  if part.size != 2 { return none }
  100 * (try parsed_int(whole)) + (try parsed_int(part))
}

// Whether these figures, times this power of ten, are true to a range. Its ends are rounded outward
// and an exact one to the nearest, by less than the last figure, and from 100 up there are at least
// three figures.
spec fn are_true_to(range: Span, low: [u8], high: [u8], exponent: Int) -> Bool {
  unit = 10.power(exponent - 2)
  (some(least), some(most)) = (read_figure(low), read_figure(high)) else return false
  (range.low < 100 or least >= 100)
    and if range.is_exact() {
      least == most and 2 * (least * unit - range.low).abs() <= unit
    } else {
      range.low - unit < least * unit <= range.low and range.high <= most * unit < range.high + unit
    }
}

// The figures for each end of a range, and the power of ten that they share.
pub fn scientific(range: Span) -> (Text, Text, Text) {
  claim any exponent in 2..powers.size {
    result.2 == powers[exponent] and are_true_to(range, result.0, result.1, exponent)
  }

  exponent = exponent_for(range)
  (low, high) = rounded(range, 10.pow(exponent - 2))
  (hundredths(low), hundredths(high), power_of_ten(exponent))
}

fn rounded(range: Span, unit: Int) -> (Int, Int) {
  exact = nearest(range.low, unit)
  if range.is_exact() { (exact, exact) } else { in_units(range, unit) }
}

// As in "8.42–10.13 × 10⁶", or "8.43 × 10⁶" if it's exact.
pub fn standard_text(range: Span) -> Text {
  spec shown = scientific(range)
  claim if range.is_exact() { result == "{shown.0} × {shown.2}" }
  claim if not range.is_exact() { result == "{shown.0}–{shown.1} × {shown.2}" }

  (low, high, power) = scientific(range)
  if range.is_exact() { "{low} × {power}" } else { "{low}–{high} × {power}" }
}

// A result is in standard form, unless it starts under 1,000. Then it's in plain whole numbers.
pub fn concentration_text(range: Estimate) -> Text {
  spec is_small = range.low.colonies * 1_000_000_000 < range.low.femtoliters
  claim if not is_small { result == standard_text(range.whole()) }
  claim if is_small and range.is_exact() { result == "{range.low.nearest()}" }
  claim if is_small and not range.is_exact() {
    result == "{range.low.rounded_down()}–{range.high.rounded_up()}"
  }

  whole = range.whole()
  if whole.low >= 1000 { return standard_text(whole) }
  if range.is_exact() { "{range.low.nearest()}" } else { span_text(whole) }
}

// A concentration's figure in the same power of ten as a range's, rounded to the nearest.
fn figure_beside(concentration: Size, range: Span) -> Text {
  spec unit = 10.power(exponent_for(range) - 2)
  claim read_figure(result) is some(figure) and 2 * (figure * unit - concentration).abs() <= unit

  hundredths(nearest(concentration, 10.pow(exponent_for(range) - 2)))
}

// A concentration that's written so that it's easy to compare with a range.
pub fn text_beside(concentration: Size, range: Span) -> Text {
  claim result == "{figure_beside(concentration, range)} × {scientific(range).2}"

  "{figure_beside(concentration, range)} × {power_of_ten(exponent_for(range))}"
}

// Whether a reader who sees the two side by side would say that the range holds the concentration.
pub fn reads_inside(concentration: Size, range: Span) -> Bool {
  spec shown = scientific(range)
  claim read_figure(shown.0) is some(least)
    and read_figure(shown.1) is some(most)
    and read_figure(figure_beside(concentration, range)) is some(figure)
    and result == (least <= figure <= most)

  // Rounding never turns a hit into a miss.
  claim if range.has(concentration) { result }

  unit = 10.pow(exponent_for(range) - 2)
  (low, high) = rounded(range, unit)
  low <= nearest(concentration, unit) <= high
}

fn nearest(number: Int, unit: Int) -> Int { (number + unit / 2) / unit }

fn hundredths(number: Int) -> Text {
  claim if number >= 0 { read_figure(result) == number }

  "{number / 100}.{(number % 100).zero_pad(2)}"
}

// As in "plate A" or "plates A, B and C".
pub fn plates_text(names: [Text]) -> Text {
  claim every name in names { result.contains(name) }

  match names {
    [] => "no plates"
    [only] => "plate {only}"
    else => "plates {names[..names.size - 1].join(", ")} and {names[names.size - 1]}"
  }
}
