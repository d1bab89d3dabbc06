import ./examples { tally_of, usual }

test "a borderline plate is looked at again before a wider one that's used" {
  plates = [
    tally_of(100, [60]),
    tally_of(28, [3]),
    tally_of(295, [9]),
    tally_of(25, [9]),
    tally_of(400, [99]),
  ]
  expect look_again(plates, usual, 100) == 2
}

test "otherwise it's the widest used plate, and the earlier of two" {
  plates = [tally_of(2, [25]), tally_of(50, [5]), tally_of(90, [20]), tally_of(40, [20])]
  expect look_again(plates, usual, 5) == 2
  expect look_again(plates, usual, 15) is none and look_again(plates[..1], usual, 5) is none
}
