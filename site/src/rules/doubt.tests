import ./concentration { Concentration }
import ./examples { tally_of, usual }
import ./plate { Span }

fn doubt_between(low: Size, high: Size) -> Int {
  doubt_percent(Estimate {
    low: Concentration.per_milliliter(low),
    high: Concentration.per_milliliter(high),
  })
}

test "doubt is half the range as a share of its middle, rounded up" {
  expect doubt_between(90, 110) == 10
  expect doubt_between(90, 111) == 11
  expect doubt_between(0, 0) == 0
}

test "doubt that comes to less than one CFU per mL is still doubt" {
  plate = tally_of(30, dilution: 0, volume: 1000)
  plates = [plate, plate, Tally { ..plate, count: Span { low: 30, high: 31 } }]
  expect stated_doubt(plates, usual) == 1 and not is_firm(plates, usual, 0)
}

test "a range of just 10% meets that target, even if its ends aren't whole numbers" {
  plates = [tally_of(45, [10], volume: 130)]
  expect stated_doubt(plates, usual) == 10 and is_firm(plates, usual, 10)
}
