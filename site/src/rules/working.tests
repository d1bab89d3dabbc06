import ./examples { plate_of }

const usual = Countable { least: 30, most: 300 }

test "a borderline plate gets a step of its own, which ends in the estimate" {
  plates = [plate_of(100), Plate { ..plate_of(28, [4], dilution: 5), name: "B" }]
  expect steps(plates, usual).map(step => step.outcome)
    == ["100", "0.00001 mL", "1.00 × 10⁷ CFU/mL", "1.00–1.20 × 10⁷ CFU/mL"]
  expect steps(plates, usual)[3].title.starts_with("Allow for plate B,")
  expect steps(plates, usual)[3].sum == "with or without (30–32) in 0.1 mL × 10⁻⁵"
}

test "a borderline plate by itself has only that step" {
  expect steps([plate_of(28, [4])], usual).map(step => step.outcome) == ["3.00–3.20 × 10⁶ CFU/mL"]
}

test "with no countable plate there's no sum, but the plates are still named" {
  expect steps([plate_of(29)], usual).is_empty()
  expect caveats([plate_of(29)], usual) == ["Left out for having under 30 colonies: plate A."]
}
