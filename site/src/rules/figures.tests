import ./concentration { Concentration }

test "labels are written as they would be on a plate" {
  expect dilution_text(4) == "10⁻⁴" and power_of_ten(10) == "10¹⁰"
  expect [50, 100, 1000].map(volume => volume_text(volume)) == ["0.05 mL", "0.1 mL", "1 mL"]
  expect span_text(Span { low: 7, high: 7 }) == "7"
  expect span_text(Span { low: 7, high: 9 }) == "7–9"
}

fn exact_text(number: Size) -> Text { standard_text(Span { low: number, high: number }) }

test "a range is rounded outward, and an exact figure to the nearest" {
  expect standard_text(Span { low: 8_429_999, high: 10_120_001 }) == "8.42–10.13 × 10⁶"
  expect standard_text(Span { low: 100_000, high: 105_000 }) == "1.00–1.05 × 10⁵"
  expect exact_text(8_425_000) == "8.43 × 10⁶" and exact_text(8_424_999) == "8.42 × 10⁶"
  expect exact_text(50) == "0.50 × 10²"
}

test "figures stay true where they carry, or where the ends are close" {
  expect exact_text(9_995_000) == "10.00 × 10⁶" and exact_text(0) == "0.00 × 10²"
  expect standard_text(Span { low: 999_999, high: 1_000_001 }) == "9.99–10.01 × 10⁵"
  expect standard_text(Span { low: 8_050_001, high: 8_050_002 }) == "8.05–8.06 × 10⁶"
}

test "every volume is written exactly" {
  volume = each(1..1000)
  expect volume_text(volume) == "0.{volume.zero_pad(3)}".trim_end_chars("0") + " mL"
}

test "a figure beside a range has its power of ten" {
  expect text_beside(10_455_000, Span { low: 8_000_000, high: 11_000_000 }) == "10.46 × 10⁶"
}

test "plates are listed as in a sentence" {
  expect plates_text(["A"]) == "plate A" and plates_text(["A", "B"]) == "plates A and B"
  expect plates_text(["A", "E", "F"]) == "plates A, E and F"
}

// The result for a count that came from so many mL of undiluted sample.
fn result_text(low: Size, high: Size, milliliters: Size) -> Text {
  femtoliters = milliliters * 1_000_000_000_000
  concentration_text(Estimate {
    low: Concentration { colonies: low, femtoliters },
    high: Concentration { colonies: high, femtoliters },
  })
}

test "a result that starts under 1,000 is in plain whole numbers" {
  expect [94, 95].map(count => result_text(count, count, 3)) == ["31", "32"]
  expect result_text(61, 61, 2) == "31" and result_text(1999, 1999, 2) == "1000"
  expect result_text(90, 91, 3) == "30–31" and result_text(91, 92, 3) == "30–31"
  expect result_text(999, 25_000, 1) == "999–25000"
  expect result_text(1000, 1000, 1) == "1.00 × 10³"
    and result_text(3000, 3001, 3) == "1.00–1.01 × 10³"
}
