// How numbers are written on the page.
import ./plate { Dilution, Microliters, Span }

const raised_digits: List<Text> = ["⁰", "¹", "²", "³", "⁴", "⁵", "⁶", "⁷", "⁸", "⁹"]

fn power_of_ten(exponent: Int) -> Text {
  sign = if exponent < 0 { "⁻" } else { "" }
  "10{sign}" + "{exponent.abs()}".bytes.map(digit => raised_digits[digit - '0']).join("")
}

pub fn dilution_text(dilution: Dilution) -> Text { power_of_ten(-dilution) }

pub fn volume_text(volume: Microliters) -> Text { "{F64(volume) / 1000.0} mL" }

pub fn count_text(count: Span) -> Text {
  if count.is_exact() { "{count.low}" } else { "{count.low}–{count.high}" }
}

pub fn colonies_text(colonies: Int) -> Text {
  match colonies {
    0 => "a bubble"
    1 => "one colony"
    else => "{colonies} colonies"
  }
}

test "labels are written as they would be on a plate" {
  expect dilution_text(4) == "10⁻⁴" and power_of_ten(10) == "10¹⁰"
  expect [50, 100, 1000].map(volume => volume_text(volume)) == ["0.05 mL", "0.1 mL", "1 mL"]
  expect count_text(Span { low: 7, high: 7 }) == "7"
    and count_text(Span { low: 7, high: 9 }) == "7–9"
}
