test "colonies vary round the expected number as chance would have them" {
  var rng = random.new(1)
  counts = List.filled_by(400, _ => F64(grow(25.0, edit rng).count(speck => speck.is_colony())))
  mean = counts.sum() / 400.0
  variance = counts.sum(count => (count - mean) * (count - mean)) / 400.0
  expect mean.is_near(25.0, 1.0) and variance.is_near(25.0, 5.0)
}

test "everything grows inside the dish" (seed: u16, expected: u8) {
  var rng = random.new(seed)
  for speck in grow(F64(expected), edit rng) {
    expect speck.center.distance(dish_center) + speck.long_radius() < 430.0
  }
}
