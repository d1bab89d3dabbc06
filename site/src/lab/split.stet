// Suggests how to split a patch into colonies, by fitting the largest discs that it can hold.
import math { pi }
import ./photo { Pixel }
import ./point { Point }

// A disc counts as another colony if it's at least this large beside the largest one, and sticks
// out past each of the others by this share of its own radius.
const smallest_share = 0.55
const least_overhang = 0.68

pub data Lobe { center: Point, radius: F64 }

pub fn split(pixels: [Pixel]) -> List<Lobe> {
  rim = pixels_round(pixels).map(pixel => pixel.center())
  discs = pixels.map(pixel => largest_disc(pixel.center(), rim)).sorted_by(disc => -disc.radius)
  var lobes = List<Lobe>()
  for disc in discs {
    if disc.radius < smallest_share * discs[0].radius { break }
    if lobes.all(lobe => overhang(disc, lobe) >= least_overhang * lobe.radius) { lobes.push(disc) }
  }

  lobes.sorted_by(lobe => lobe.center.x)
}

// The dark pixels that touch a patch.
fn pixels_round(pixels: [Pixel]) -> List<Pixel> {
  inside = Set.of(pixels)
  pixels.flat_map(pixel => pixel.neighbors().filter(next => not inside.has(next)))
}

fn largest_disc(center: Point, rim: [Point]) -> Lobe {
  var nearest = F64.infinity()
  for point in rim { nearest = min(nearest, center.squared_distance(point)) }
  Lobe { center, radius: nearest.sqrt() }
}

fn overhang(disc: Lobe, lobe: Lobe) -> F64 {
  disc.center.distance(lobe.center) + disc.radius - lobe.radius
}

// The two ends of a line across the neck between each pair of lobes that touch.
pub fn cuts(lobes: [Lobe]) -> List<(Point, Point)> {
  var lines = List<(Point, Point)>()
  for index, a in lobes {
    for b in lobes[index + 1..] {
      gap = a.center.distance(b.center)
      if gap > a.radius + b.radius + 2.0 { continue }
      angle = a.center.angle_to(b.center)
      neck = a.center.moved(angle, gap * a.radius / (a.radius + b.radius))
      half = max(a.radius, b.radius) * (if lobes.size == 2 { 1.25 } else { 0.75 })
      lines.push((neck.moved(angle + pi / 2.0, half), neck.moved(angle - pi / 2.0, half)))
    }
  }

  lines
}
