import ./examples { entry_of, tally_of, usual }

test "a borderline plate is looked at again before a wider one that's used" {
  plates = [
    tally_of(100, [60]),
    tally_of(28, [3]),
    tally_of(295, [9]),
    tally_of(25, [9]),
    tally_of(400, [99]),
  ]
  expect look_again(plates, usual, 100) == 2
}

test "otherwise it's the widest used plate, and the earlier of two" {
  plates = [tally_of(2, [25]), tally_of(50, [5]), tally_of(90, [20]), tally_of(40, [20])]
  expect look_again(plates, usual, 5) == 2
  expect look_again(plates, usual, 15) is none and look_again(plates[..1], usual, 5) is none
}

test "plates disagree once one is more than twice another" {
  expect disagreement([entry_of(0, 2, "100"), entry_of(1, 2, "200")], usual) is none
  expect disagreement([entry_of(0, 2, "100"), entry_of(1, 2, "201")], usual)
    == Disagreement { higher: 1, lower: 0 }
}

test "they're compared by their nearest ends, at their own dilutions and volumes" {
  expect disagreement([entry_of(0, 4, "90-100"), entry_of(1, 4, "200-250")], usual) is none
  plates = [entry_of(0, 4, "40", volume: "0.02"), entry_of(1, 4, "300"), entry_of(2, 5, "30")]
  expect disagreement(plates, usual) is none

  // These are 33⅓ and 67 per mL, and then 33⅔ and 67.
  thin = entry_of(1, 0, "67", volume: "1")
  expect disagreement([entry_of(0, 0, "30", volume: "0.9"), thin], usual) is not none
  expect disagreement([entry_of(0, 0, "30", volume: "0.891"), thin], usual) is none
}

test "plates that are out of range are compared, but not borderline, spoiled or unfinished ones" {
  plates = [
    entry_of(0, 4, "100"),
    entry_of(1, 4, "290-310"),
    Entry { ..entry_of(2, 6, "TNTC"), is_spoiled: true },
    entry_of(3, 6, "TNTC", volume: ""),
    entry_of(4, 4, "10"),
    entry_of(5, 4, "900"),
  ]
  expect disagreement(plates[..4], usual) is none and disagreement([], usual) is none
  expect disagreement(plates, usual) == Disagreement { higher: 5, lower: 4 }
}

test "the furthest apart are named, and the earlier of two" {
  plates = [
    entry_of(0, 4, "60"),
    entry_of(1, 4, "250"),
    entry_of(2, 4, "50"),
    entry_of(3, 4, "300"),
    entry_of(4, 4, "100", volume: "0.2"),
    entry_of(5, 5, "30"),
  ]
  expect disagreement(plates, usual) == Disagreement { higher: 3, lower: 2 }
}
