// SVG path data. A plate can have over a thousand colonies, so each layer of it is a single path.
import ../lab/culture { Speck }
import ../lab/point { Point }

pub fn coordinates(point: Point) -> Text { "{point.x.to_fixed(2)} {point.y.to_fixed(2)}" }

fn ellipse(center: Point, long: F64, short: F64, angle: F64) -> Text {
  start = coordinates(center.moved(angle, long))
  opposite = coordinates(center.moved(angle, -long))

  // SVG enlarges radii that are too short, so these give exact halves however the ends are rounded.
  arc = "A{(0.1 * long / short).to_fixed(3)} 0.1 {angle.to_degrees().to_fixed(0)} 0 1"
  "M{start}{arc} {opposite}{arc} {start}"
}

pub fn circle(center: Point, radius: F64) -> Text { ellipse(center, radius, radius, 0.0) }

// The specks' shapes at a share of their size. Smaller ones move toward the light, so that a few
// layers look like a dome.
pub fn layer(specks: [Speck], share: F64) -> Text {
  specks
    .map(speck => {
      center = speck.center.moved(-2.2, 0.4 * (1.0 - share) * speck.radius)
      ellipse(center, share * speck.long_radius(), share * speck.radius, speck.angle)
    })
    .join("")
}
