import ./examples { plate_of, tally_of }

test "an empty plate has no colonies" { expect plate_of(0).count() == Span { low: 0, high: 0 } }

test "an unjudged blob may be anything from a bubble to its most" {
  expect plate_of(10, [2, 4]).count() == Span { low: 10, high: 16 }
}

test "a second answer replaces the first" {
  var plate = plate_of(10, [2, 4])
  expect plate.judge(1, 3) and plate.count() == Span { low: 13, high: 15 }
  expect plate.judge(1, 3) and plate.count() == Span { low: 13, high: 15 }
  expect plate.judge(1, 0) and plate.count() == Span { low: 10, high: 12 }
}

test "an answer overrules the page's own count of a blob" {
  var plate = plate_of(10)
  expect plate.judge(4, 2) and plate.count() == Span { low: 11, high: 11 }
}

test "an answer that isn't on offer is refused" {
  var plate = plate_of(0, [2])
  expect not plate.judge(0, 3) and not plate.judge(1, 1)
  expect plate == plate_of(0, [2])
}

test "the sample on a plate follows its dilution and its volume" {
  expect tally_of(0, dilution: 4, volume: 100).femtoliters() == 10_000_000
  expect tally_of(0, dilution: 6, volume: 50).femtoliters() == 50_000
  expect tally_of(0, dilution: 0, volume: 1000).femtoliters() == 1_000_000_000_000
  expect tally_of(0, dilution: 8, volume: 1).femtoliters() == 10
}
