// Grows a practice plate. This is the truth, which the blob finder only ever sees through a photo.
import math { tau }
import random { Rng }
import ./point { Point }

pub const dish_width = 900
pub const dish_center = Point { x: 450.0, y: 450.0 }

// The spreader doesn't reach the rim.
const spread_radius = 405.0

// Yeast cells bud and stick together, so some colonies start right beside another.
const clumping_chance = 0.02
const oval_chance = 0.035
const young_chance = 0.012

// A young colony and a misted bubble are about equally dim, so they're easily confused.
pub type Kind = colony | young_colony | bubble | misted_bubble

// A speck is an ellipse. Its short radius is `radius`, and its long one is `stretch` times that and
// lies along `angle`. `brightness` is out of 255.
pub data Speck {
  kind: Kind,
  center: Point,
  radius: F64,
  stretch: F64 = 1.0,
  angle: F64 = 0.0,
  brightness: u8,
}

pub fn Speck.is_colony(self) -> Bool { @kind is :colony | :young_colony }
pub fn Speck.long_radius(self) -> F64 { @radius * @stretch }

// Cells land independently, so the number of colonies varies by chance round `expected`.
pub fn grow(expected: F64, edit rng: Rng) -> List<Speck> {
  count = poisson(expected, edit rng)

  // Crowded colonies compete for food, and stay smaller.
  usual_radius = 9.5 * min(1.0, (50.0 / max(expected, 1.0)).pow(0.27))
  var specks = List<Speck>()
  while specks.size < count {
    colony = new_colony(usual_radius, specks, edit rng)
    if has_room(colony, specks) { specks.push(colony) }
  }

  for _ in 0..rng.between(2, 4) + count / 50 {
    bubble = new_bubble(usual_radius, specks, edit rng)
    if has_room(bubble, specks) { specks.push(bubble) }
  }

  specks
}

// Counts the arrivals in a stretch of time, when each gap averages one unit.
fn poisson(expected: F64, edit rng: Rng) -> Size {
  var count = 0, time = 0.0
  loop {
    time -= (1.0 - rng.float()).ln()
    if time > expected { return count }
    count += 1
  }
}

fn new_colony(usual_radius: F64, earlier: [Speck], edit rng: Rng) -> Speck {
  radius = usual_radius * between(0.85, 1.15, edit rng)
  center = if rng.chance(clumping_chance) {
    beside(earlier, radius, edit rng)
  } else {
    anywhere(edit rng)
  }

  if rng.chance(young_chance) {
    return Speck {
      kind: :young_colony,
      center,
      radius: 0.85 * radius,
      brightness: u8(rng.between(115, 150)),
    }
  }

  (least, most) = if rng.chance(oval_chance) { (1.4, 1.75) } else { (1.0, 1.06) }
  stretch = between(least, most, edit rng)
  Speck {
    kind: :colony,
    center,
    radius,
    stretch,
    angle: tau * rng.float(),
    brightness: u8(rng.between(200, 235)),
  }
}

// A misted bubble often clings to something, where it can pass for a second colony.
fn new_bubble(usual_radius: F64, earlier: [Speck], edit rng: Rng) -> Speck {
  radius = max(6.0, usual_radius * between(0.85, 1.3, edit rng))
  is_misted = rng.chance(0.65)
  Speck {
    kind: if is_misted { :misted_bubble } else { :bubble },
    center: if is_misted and rng.chance(0.6) {
      beside(earlier, radius, edit rng)
    } else {
      anywhere(edit rng)
    },
    radius,
    brightness: u8(rng.between(100, 135)),
  }
}

fn has_room(speck: Speck, others: [Speck]) -> Bool {
  speck.center.distance(dish_center) <= spread_radius
    and others.all(other => are_apart(speck, other))
}

// Specks may overlap, so long as their centers aren't too close. A colony can still be hidden under
// others, as on a real plate. A clear bubble touches nothing at all.
fn are_apart(a: Speck, b: Speck) -> Bool {
  touching = a.long_radius() + b.long_radius()
  gap = if a.kind == :bubble or b.kind == :bubble { touching + 4.0 } else { 0.4 * touching }
  a.center.squared_distance(b.center) >= gap * gap
}

fn anywhere(edit rng: Rng) -> Point {
  dish_center.moved(tau * rng.float(), spread_radius * rng.float().sqrt())
}

// A place where a speck of this radius would overlap one of the others.
fn beside(others: [Speck], radius: F64, edit rng: Rng) -> Point {
  neighbor = rng.choice(others) else return anywhere(edit rng)
  neighbor.center.moved(tau * rng.float(), (neighbor.radius + radius) * between(0.5, 0.9, edit rng))
}

fn between(low: F64, high: F64, edit rng: Rng) -> F64 { low + (high - low) * rng.float() }
