// A gray photo of a plate, lit from the side so that the agar is dark.
import ./culture { Speck, dish_width }
import ./point { Point }
import ./regions { find_regions }

const bubble_rim_width = 2.0

// Anything dimmer than this is agar.
const threshold = 60

pub data Pixel { x: Int, y: Int }

pub fn Pixel.center(self) -> Point { Point { x: F64(@x) + 0.5, y: F64(@y) + 0.5 } }

pub fn Pixel.neighbors(self) -> [Pixel; 4] {
  [
    Pixel { x: @x + 1, y: @y },
    Pixel { x: @x - 1, y: @y },
    Pixel { x: @x, y: @y + 1 },
    Pixel { x: @x, y: @y - 1 },
  ]
}

pub fn pixel_at(point: Point) -> Pixel {
  Pixel { x: point.x.floor().to_int_clamped(), y: point.y.floor().to_int_clamped() }
}

pub type Photo { levels: List<u8> }

pub fn Photo.of(specks: [Speck]) -> Photo {
  var photo = Photo { levels: List.filled(dish_width * dish_width, u8(0)) }
  for speck in specks { photo.expose(speck) }
  photo
}

fn index_of(pixel: Pixel) -> Int { pixel.y * dish_width + pixel.x }

pub fn Photo.brightness(self, pixel: Pixel) -> u8 { @levels[index_of(pixel)] }

// The pixels of each patch that's brighter than the agar.
pub fn Photo.patches(self) -> List<List<Pixel>> {
  find_regions(@levels.map(level => level >= threshold), dish_width)
    .map(region => region.map(index => Pixel { x: index % dish_width, y: index / dish_width }))
}

fn Photo.expose(edit self, speck: Speck) {
  middle = pixel_at(speck.center)
  reach = speck.long_radius().to_int_clamped() + 1
  (cos, sin) = (speck.angle.cos(), speck.angle.sin())

  // Only the rim of a clear bubble catches the light.
  hole = if speck.kind == :bubble { speck.radius - bubble_rim_width } else { 0.0 }
  for y in middle.y - reach..=middle.y + reach {
    for x in middle.x - reach..=middle.x + reach {
      pixel = Pixel { x, y }
      (dx, dy) = (pixel.center().x - speck.center.x, pixel.center().y - speck.center.y)
      (along, across) = ((dx * cos + dy * sin) / speck.stretch, dy * cos - dx * sin)
      if hole <= (along * along + across * across).sqrt() <= speck.radius {
        @levels[index_of(pixel)] = max(@brightness(pixel), speck.brightness)
      }
    }
  }
}
