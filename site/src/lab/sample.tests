import ../rules/countable { Countable }
import ../rules/estimate { estimate }
import ../rules/examples { usual }
import ../rules/plate { tallies }
import ../rules/queue { next_question }

test "a sample's number decides its plates" {
  expect Sample(7) == Sample(7) and Sample(7).dishes != Sample(12).dishes
}

test "every colony is in one blob, and the right answer is always on offer" {
  set_time_limit(120s)

  // The last three once had a clump that fooled the finder.
  sample = Sample(each(1, 2, 3, 4, 5, 6, 7, 8, 9, 10, 11, 12, 1073, 1131, 1388))
  for place, dish in sample.dishes {
    truths = List.filled_by(dish.findings.size, blob => dish.true_colonies(blob).size)
    expect truths.sum() == dish.specks.count(speck => speck.is_colony())
    for index, blob in sample.plates[place].blobs {
      expect blob.low() <= truths[index] <= blob.high()
    }
  }
}

test "plate A is fair too, in each sample where a countable range can reach it" {
  set_time_limit(120s)

  // In 2615 an obvious blob was two colonies, and in 3493 a right answer wasn't on offer either.
  sample = Sample(each(1102, 1699, 2615, 3087, 3493, 4078, 4600, 8026, 8844))
  expect Countable { least: 30, most: 350 }.standing(sample.plates[0].count()) == :borderline
  for index, blob in sample.plates[0].blobs {
    expect blob.low() <= sample.dishes[0].true_colonies(index).size <= blob.high()
  }
}

test "what grows on each plate goes with the dilution and volume on its label" {
  set_time_limit(120s)
  samples = List.filled_by(20, i => Sample(i + 1))
  for place in 0..6 {
    grown = samples.sum(sample => sample.dishes[place].specks.count(speck => speck.is_colony()))
    expected = samples.sum(
      sample => F64(sample.concentration) * F64(sample.plates[place].tally().femtoliters()) / 1e12
    )

    // Chance moves a count by about its square root.
    expect F64(grown).is_near(expected, 3.0 * expected.sqrt())
  }
}

test "a student who is always right gets near the truth, in a bearable number of questions" {
  set_time_limit(120s)
  sample = Sample(each(1..=12))
  var plates = copy sample.plates, asked = 0
  while next_question(plates, usual, 10, []) is some(spot) {
    expect plates[spot.plate].judge(
      spot.blob,
      sample.dishes[spot.plate].true_colonies(spot.blob).size,
    )
    asked += 1
  }

  range = estimate(tallies(plates), usual)?.whole() else panic("some plate is countable")
  expect 5 <= asked <= 60
  expect range.low < sample.concentration * 11 / 10 and range.high > sample.concentration * 9 / 10
}

test "pointing at any colony or bubble finds the blob that it's in, however far the plate is zoomed" {
  set_time_limit(120s)
  for dish in Sample(each(1, 10, 19, 172, 353)).dishes {
    for speck in dish.specks {
      blob = dish.findings.find_where(finding => is_part_of(speck, finding))
      expect blob is not none
      for slack in [1.0, 30.0] { expect dish.blob_near(speck.center, slack) == blob }
    }
  }
}
