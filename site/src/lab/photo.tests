const center = Point { x: 100.0, y: 100.0 }

fn brightness_at(speck: Speck, x: Int, y: Int) -> u8 {
  Photo.of([speck]).brightness(Pixel { x, y })
}

test "a stretched colony reaches further along its angle" {
  oval = Speck { kind: :colony, center, radius: 10.0, stretch: 1.5, angle: 0.785, brightness: 210 }
  expect brightness_at(oval, 109, 109) == 210 and brightness_at(oval, 109, 90) == 0
}

test "a clear bubble is a ring, and a misted one is a disc" {
  bubble = Speck { kind: :bubble, center, radius: 10.0, brightness: 120 }
  expect brightness_at(bubble, 100, 100) == 0 and brightness_at(bubble, 108, 100) == 120
  expect brightness_at(Speck { ..bubble, kind: :misted_bubble }, 100, 100) == 120
}
