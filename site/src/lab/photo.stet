// A gray photo of a plate, lit from the side so that the agar is dark.
import ./culture { Speck, dish_width }
import ./point { Point }

const bubble_rim_width = 2.0

pub data Pixel { x: Int, y: Int }

pub fn Pixel.center(self) -> Point { Point { x: F64(@x) + 0.5, y: F64(@y) + 0.5 } }

pub fn Pixel.neighbors(self) -> [Pixel; 4] {
  [
    Pixel { x: @x + 1, y: @y },
    Pixel { x: @x - 1, y: @y },
    Pixel { x: @x, y: @y + 1 },
    Pixel { x: @x, y: @y - 1 },
  ]
}

pub fn pixel_at(point: Point) -> Pixel {
  Pixel { x: point.x.floor().to_int_clamped(), y: point.y.floor().to_int_clamped() }
}

pub type Photo { pub readonly width: Size, levels: List<u8> }

// A square photo that's all dark.
pub fn Photo.new(width: Size) -> Photo {
  Photo { width, levels: List.filled(width * width, u8(0)) }
}

pub fn Photo.of(specks: [Speck]) -> Photo {
  var photo = Photo(dish_width)
  for speck in specks { photo.expose(speck) }
  photo
}

fn Photo.has(self, pixel: Pixel) -> Bool { 0 <= pixel.x < @width and 0 <= pixel.y < @width }

// Whatever is beyond the photo's edge is dark.
pub fn Photo.brightness(self, pixel: Pixel) -> u8 {
  if @has(pixel) { @levels[pixel.y * @width + pixel.x] } else { 0 }
}

pub fn Photo.set(edit self, pixel: Pixel, brightness: u8) {
  if @has(pixel) { @levels[pixel.y * @width + pixel.x] = brightness }
}

fn Photo.expose(edit self, speck: Speck) {
  middle = pixel_at(speck.center)
  reach = speck.long_radius().to_int_clamped() + 1
  (cos, sin) = (speck.angle.cos(), speck.angle.sin())

  // Only the rim of a clear bubble catches the light.
  hole = if speck.kind == :bubble { speck.radius - bubble_rim_width } else { 0.0 }
  for y in middle.y - reach..=middle.y + reach {
    for x in middle.x - reach..=middle.x + reach {
      pixel = Pixel { x, y }
      (dx, dy) = (pixel.center().x - speck.center.x, pixel.center().y - speck.center.y)
      (along, across) = ((dx * cos + dy * sin) / speck.stretch, dy * cos - dx * sin)
      if hole <= (along * along + across * across).sqrt() <= speck.radius {
        @set(pixel, max(@brightness(pixel), speck.brightness))
      }
    }
  }
}
