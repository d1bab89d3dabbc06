import ./examples { tally_of, usual }

fn line_for(plates: [Tally], target: Target = 10) -> Text? {
  to_report(plates, usual, target)?.line()
}

test "the figure is the middle of the range, and the brackets add luck to each end" {
  plates = [tally_of(40, [20], dilution: 7), tally_of(90, [15], dilution: 7, volume: 200)]
  expect line_for(plates, 15) == "To report: 4.9 × 10⁹ CFU/mL (3.5 × 10⁹ to 6.4 × 10⁹)"
  expect line_for(plates, 10) is none and line_for([]) is none
}

test "the line is right at both ends of the scale, and where a figure carries" {
  expect line_for([30, 32, 33].map(count => tally_of(count, dilution: 0, volume: 1000)))
    == "To report: 32 CFU/mL (25 to 39)"
  expect line_for([tally_of(300, dilution: 8, volume: 1)])
    == "To report: 3.0 × 10¹³ CFU/mL (2.6 × 10¹³ to 3.4 × 10¹³)"
  expect line_for([tally_of(199, volume: 200)])
    == "To report: 1.0 × 10⁷ CFU/mL (8.5 × 10⁶ to 1.2 × 10⁷)"
  expect line_for([tally_of(199, dilution: 0, volume: 200)])
    == "To report: 1.0 × 10³ CFU/mL (850 to 1.2 × 10³)"
}

fn line_from(low: Size, high: Size, microliters: Size) -> Text {
  Reported.of(Span { low, high }, microliters * 1_000_000_000).line()
}

test "below 10 it's in whole numbers, and never below nothing" {
  expect line_from(11, 11, 2000) == "To report: 6 CFU/mL (2 to 9)"
  expect line_from(1, 1, 1000) == "To report: 1 CFU/mL (0 to 3)"
}

test "a bracket that falls just on a round number stays there" {
  // 625 ± 49
  expect line_from(625, 625, 3600) == "To report: 170 CFU/mL (160 to 190)"
  expect line_from(625, 625, 3370) == "To report: 190 CFU/mL (170 to 200)"
}

// The gap between one number with two significant figures and the next.
fn step_at(number: F64) -> F64 { max(1.0, 10.0.pow(number.log10().floor() - 1.0)) }

data Counted { low: Int, more: Int, volume: Int, dilution: Int }
  where 5 <= low <= 4200 and 0 <= more <= 1500 and 1 <= volume <= 12_000 and 0 <= dilution <= 8

// Floats are good enough to say that each number is within one step.
test "the line agrees with the sums as a calculator does them" (it: Counted) {
  (low, high) = (F64(it.low), F64(it.low + it.more))
  milliliters = F64(it.volume) / 1000.0 / 10.0.powi(it.dilution)
  reported =
    Reported.of(Span { low: it.low, high: it.low + it.more }, it.volume * 10.pow(9 - it.dilution))
  (least, most) =
    ((low - 1.96 * low.sqrt()) / milliliters, (high + 1.96 * high.sqrt()) / milliliters)
  middle = (low + high) / 2.0 / milliliters
  expect -1e-9 <= (least - F64(reported.low)) / step_at(least) < 1.0
  expect -1e-9 <= (F64(reported.high) - most) / step_at(most) < 1.0
  expect (F64(reported.figure) - middle).abs() / step_at(middle) <= 0.5 + 1e-9
}
