test "doubt is half the range as a share of its middle, rounded up" {
  expect doubt_percent(Span { low: 90, high: 110 }) == 10
  expect doubt_percent(Span { low: 90, high: 111 }) == 11
  expect doubt_percent(Span { low: 0, high: 0 }) == 0
}
