// Grows a practice plate. This is the truth, which the blob finder only ever sees through a photo.
import math { tau }
import random { Rng }
import ./point { Point }

pub const dish_width = 900
pub const dish_center = Point { x: 450.0, y: 450.0 }

// The spreader doesn't reach the rim.
const spread_radius = 405.0

// Yeast cells bud and stick together, so some colonies start right beside another.
const clumping_chance = 0.035

// A young colony and a misted bubble are about equally dim, so they're easily confused.
pub type Kind = colony | young_colony | bubble | misted_bubble

// A speck is an ellipse. Its short radius is `radius`, and its long one is `stretch` times that and
// lies along `angle`. `brightness` is out of 255.
pub data Speck {
  kind: Kind,
  center: Point,
  radius: F64,
  stretch: F64 = 1.0,
  angle: F64 = 0.0,
  brightness: u8,
}

pub fn Speck.is_colony(self) -> Bool { @kind is :colony | :young_colony }
pub fn Speck.long_radius(self) -> F64 { @radius * @stretch }

// Cells land independently, so the number of colonies varies by chance round `expected`.
pub fn grow(expected: F64, edit rng: Rng) -> List<Speck> {
  count = poisson(expected, edit rng)

  // Crowded colonies compete for food, and stay smaller.
  usual_radius = 9.5 * min(1.0, (50.0 / max(expected, 1.0)).pow(0.27))
  var specks = List<Speck>()
  while specks.size < count {
    colony = new_colony(usual_radius, specks, edit rng)
    is_on_agar = colony.center.distance(dish_center) <= spread_radius
    if is_on_agar and specks.all(other => can_be_told_apart(colony, other)) { specks.push(colony) }
  }

  // A bubble is only kept where it's clear of everything else.
  for _ in 0..rng.between(3, 6) {
    bubble = new_bubble(usual_radius, edit rng)
    if specks.all(other => are_clear(bubble, other)) { specks.push(bubble) }
  }

  specks
}

// Counts the arrivals in a stretch of time, when each gap averages one unit.
fn poisson(expected: F64, edit rng: Rng) -> Size {
  var count = 0, time = 0.0
  loop {
    time -= (1.0 - rng.float()).ln()
    if time > expected { return count }
    count += 1
  }
}

fn new_colony(usual_radius: F64, earlier: [Speck], edit rng: Rng) -> Speck {
  radius = usual_radius * between(0.85, 1.15, edit rng)
  angle = tau * rng.float()
  var center = anywhere(edit rng)
  if rng.chance(clumping_chance) and rng.choice(earlier) is some(neighbor) {
    center = neighbor.center.moved(angle, (neighbor.radius + radius) * between(0.35, 0.9, edit rng))
  }

  if rng.chance(0.012) {
    return Speck {
      kind: :young_colony,
      center,
      radius: 0.85 * radius,
      brightness: u8(rng.between(115, 150)),
    }
  }

  stretch = if rng.chance(0.025) {
    between(1.3, 1.6, edit rng)
  } else {
    between(1.0, 1.06, edit rng)
  }

  Speck { kind: :colony, center, radius, stretch, angle, brightness: u8(rng.between(200, 235)) }
}

fn new_bubble(usual_radius: F64, edit rng: Rng) -> Speck {
  Speck {
    kind: if rng.chance(0.5) { :misted_bubble } else { :bubble },
    center: anywhere(edit rng),
    radius: max(6.0, usual_radius * between(0.85, 1.3, edit rng)),
    brightness: u8(rng.between(100, 135)),
  }
}

// No colony hides under another, so a careful student can always be right.
fn can_be_told_apart(colony: Speck, other: Speck) -> Bool {
  gap = 0.4 * (colony.long_radius() + other.long_radius())
  colony.center.squared_distance(other.center) >= gap * gap
}

fn are_clear(bubble: Speck, other: Speck) -> Bool {
  bubble.center.distance(other.center) > bubble.radius + other.long_radius() + 4.0
}

fn anywhere(edit rng: Rng) -> Point {
  dish_center.moved(tau * rng.float(), spread_radius * rng.float().sqrt())
}

fn between(low: F64, high: F64, edit rng: Rng) -> F64 { low + (high - low) * rng.float() }
