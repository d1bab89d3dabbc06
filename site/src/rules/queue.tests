import ./examples { plate_of, usual }

test "the largest blob is asked about first, unless its plate is left out" {
  plates = [plate_of(400, [9]), plate_of(50, [2, 3]), plate_of(50, [2, 4, 4])]
  expect next_question(plates, usual, 0, []) == Spot { plate: 2, blob: 1 }
}

test "the questions stop at the target, with blobs still unjudged" {
  var plates: List<Plate> = [plate_of(45, [4, 3, 3])]
  expect next_question(plates, usual, 10, []) is none
  expect next_question(plates, usual, 9, []) == Spot { plate: 0, blob: 0 }
  expect plates[0].judge(0, 2)
  expect next_question(plates, usual, 9, []) is none
}

test "a borderline plate comes first, and is settled however loose the target" {
  plates = [plate_of(200, [5]), plate_of(29, [2], volume: 15)]
  expect next_question(plates, usual, 0, []) == Spot { plate: 1, blob: 0 }
  expect next_question(plates, usual, 100, [Spot { plate: 1, blob: 0 }])
    == Spot { plate: 1, blob: 0 }
}

test "skipped blobs come back last, in the order that they were skipped" {
  plates = [plate_of(50, [4, 3, 2])]
  spots = [0, 1, 2].map(blob => Spot { plate: 0, blob })
  expect next_question(plates, usual, 0, [spots[0]]) == spots[1]
  expect next_question(plates, usual, 0, [spots[2], spots[0], spots[1]]) == spots[2]
}

test "there's nothing to ask when no plate is countable" {
  plates = [plate_of(5, [3]), plate_of(400, [3])]
  expect next_question(plates, usual, 10, []) is none and not is_firm(tallies(plates), usual, 10)
}
