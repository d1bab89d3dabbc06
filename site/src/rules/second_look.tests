import ./examples { tally_of }

const usual = Countable { least: 30, most: 300 }

test "a borderline plate is looked at again before a wider one that's used" {
  plates = [
    tally_of(100, [60]),
    tally_of(28, [3]),
    tally_of(295, [9]),
    tally_of(25, [9]),
    tally_of(400, [99]),
  ]
  expect look_again(plates, usual, 100) == 2
}

test "otherwise it's the widest used plate, and the earlier of two" {
  plates = [tally_of(2, [25]), tally_of(50, [5]), tally_of(90, [20]), tally_of(40, [20])]
  expect look_again(plates, usual, 5) == 2
  expect look_again(plates, usual, 15) is none and look_again(plates[..1], usual, 5) is none
}

test "plates disagree once one is more than twice another" {
  expect disagreement([tally_of(100, dilution: 2), tally_of(200, dilution: 2)], usual) is none
  expect disagreement([tally_of(100, dilution: 2), tally_of(201, dilution: 2)], usual)
    == Disagreement { higher: 1, lower: 0 }
}

test "they're compared by their nearest ends, at their own dilutions and volumes" {
  expect disagreement([tally_of(90, [10]), tally_of(200, [50])], usual) is none
  expect disagreement([tally_of(40, volume: 20), tally_of(300), tally_of(30, dilution: 5)], usual)
    is none

  // These are 33⅓ and 67 per mL, and then 33⅔ and 67.
  thin = tally_of(67, dilution: 0, volume: 1000)
  expect disagreement([tally_of(30, dilution: 0, volume: 900), thin], usual) is not none
  expect disagreement([tally_of(30, dilution: 0, volume: 891), thin], usual) is none
}

test "only used plates are compared" {
  expect disagreement([tally_of(100), tally_of(10), tally_of(290, [20]), tally_of(900)], usual)
    is none
  expect disagreement([], usual) is none
}

test "the furthest apart are named, and the earlier of two" {
  plates = [
    tally_of(60),
    tally_of(250),
    tally_of(50),
    tally_of(300),
    tally_of(100, volume: 200),
    tally_of(30, dilution: 5),
  ]
  expect disagreement(plates, usual) == Disagreement { higher: 3, lower: 2 }
}
