import ./examples { tally_of, usual }

test "one plate's count is divided by its volume and its dilution" {
  // 85 ÷ (0.1 mL × 10⁻⁴)
  expect estimate([tally_of(85)], usual)?.whole() == Span { low: 8_500_000, high: 8_500_000 }
}

test "plates are pooled by how much sample each of them got" {
  // (200 + 43) ÷ (0.05 mL × 10⁻³ + 0.1 mL × 10⁻⁴)
  plates = [tally_of(200, dilution: 3, volume: 50), tally_of(43)]
  expect estimate(plates, usual)?.whole() == Span { low: 4_050_000, high: 4_050_000 }
}

test "plates outside the range make no difference" {
  plates = [tally_of(301, [5], dilution: 3), tally_of(85, [2, 3]), tally_of(27, [2], dilution: 5)]
  expect estimate(plates, usual)?.whole() == Span { low: 8_500_000, high: 9_000_000 }
  expect usable_pool(plates, usual)
    == Pool { colonies: Span { low: 85, high: 90 }, femtoliters: 10_000_000 }
}

test "the range covers a borderline plate both ways" {
  // It's 100 ÷ 10⁻⁵ mL without the second plate, and up to (100 + 32) ÷ (1.1 × 10⁻⁵ mL) with it.
  plates = [tally_of(100), tally_of(28, [4], dilution: 5)]
  expect estimate(plates, usual)?.whole() == Span { low: 10_000_000, high: 12_000_000 }
}

test "there's no estimate without a countable plate" {
  expect estimate([], usual) is none
  expect estimate([tally_of(0), tally_of(301)], usual) is none
}

data SmallPlate { obvious: Int, most: Int, dilution: Int, volume: Int }
  where 0 <= obvious <= 12 and 2 <= most <= 4 and 0 <= dilution <= 8 and 1 <= volume <= 1000

fn is_same(first: Concentration?, second: Concentration?) -> Bool {
  (some(a), some(b)) = (first, second) else return first == second
  i128(a.colonies) * b.femtoliters == i128(b.colonies) * a.femtoliters
}

test "the range is no wider than the outcomes" (a: SmallPlate, b: SmallPlate, c: SmallPlate) {
  countable = Countable { least: 4, most: 9 }
  small = [a, b, c]
  var outcomes = List<Concentration>()
  for x in 0..=a.most {
    for y in 0..=b.most {
      for z in 0..=c.most {
        var colonies = 0, femtoliters = 0
        for i, extra in [x, y, z] {
          if not 4 <= small[i].obvious + extra <= 9 { continue }
          colonies += small[i].obvious + extra
          femtoliters += small[i].volume * 10.pow(9 - small[i].dilution)
        }

        if femtoliters > 0 { outcomes.push(Concentration { colonies, femtoliters }) }
      }
    }
  }

  range =
    estimate(small.map(it => tally_of(it.obvious, [it.most], it.dilution, it.volume)), countable)
  outcomes.sort_with((left, right) => not right.is_at_most(left))
  expect is_same(range?.low, outcomes.first()) and is_same(range?.high, outcomes.last())
}
