// Finds the blobs in a photo, and sorts the obvious colonies from the doubtful blobs.
import math { pi }
import ./photo { Photo, Pixel, pixel_at }
import ./point { Point }
import ./split { Lobe, split }

// An obvious colony fills this much of the circle round it, and is no larger than this many usual
// blobs.
const least_roundness = 0.82
const largest_obvious = 1.6

// A blob that's dimmer than the first is doubtful, and one that's dimmer than the second is more
// likely a bubble.
const least_brightness = 180
const bubble_brightness = 125

// A colony in a clump covers at least this much of a usual blob's area.
const least_footprint = 0.65

// How a blob looks, which is why it is or isn't in doubt.
pub type Look = round | lobed | lopsided | faint | hollow

// `reach` is the radius of a circle round the whole blob. `lobes` is the suggested split, and has
// none for a suggested bubble. `most` is the most colonies that the blob could be, so the
// suggestion is always among the answers on offer.
pub data Finding {
  pixels: List<Pixel>,
  center: Point,
  reach: F64,
  look: Look,
  lobes: List<Lobe>,
  most: Size,
} where lobes.size <= most

// How far a point is from the blob's nearest pixel.
pub fn Finding.distance(self, point: Point) -> F64 {
  @pixels.map(pixel => pixel.center().distance(point)).min() else panic("a patch has pixels")
}

pub fn find_blobs(photo: Photo) -> List<Finding> {
  // Each patch becomes one finding.
  claim result.map(finding => finding.pixels) == photo.patches()

  patches = photo.patches()
  areas = patches.map(pixels => pixels.size).sorted()
  usual_area = areas.get(areas.size / 2) else return []
  patches.map(pixels => examine(pixels, photo, F64(usual_area)))
}

fn examine(pixels: [Pixel], photo: Photo, usual_area: F64) -> Finding {
  area = F64(pixels.size)
  center = Point {
    x: pixels.sum(pixel => pixel.center().x) / area,
    y: pixels.sum(pixel => pixel.center().y) / area,
  }

  reach =
    pixels.map(pixel => pixel.center().distance(center)).max() else panic("a patch has pixels")
  brightness = pixels.sum(pixel => Int(photo.brightness(pixel))) / pixels.size
  is_plain = area >= least_roundness * pi * reach * reach and area <= largest_obvious * usual_area
  is_faint = brightness < least_brightness
  is_hollow = is_faint and not pixels.has(pixel_at(center))
  parts = if is_hollow or (is_plain and not is_faint) { List<Lobe>() } else { split(pixels) }
  look = look_of(is_hollow, parts.size > 1, is_faint, is_plain)
  lobes: List<Lobe> = match look {
    :lobed => parts
    :hollow => []
    :faint if brightness < bubble_brightness => []
    else => [Lobe { center, radius: reach }]
  }

  // The split may have missed a colony, so there's room for one more, or for all that would fit.
  would_fit = (area / (least_footprint * usual_area)).round().to_int_clamped()
  Finding { pixels, center, reach, look, lobes, most: max(2, max(lobes.size + 1, would_fit)) }
}

table look_of(is_hollow: Bool, has_lobes: Bool, is_faint: Bool, is_plain: Bool) -> Look {
  true | _    | _    | _    => :hollow
  _    | true | _    | _    => :lobed
  _    | _    | true | _    => :faint
  _    | _    | _    | true => :round
  _    | _    | _    | _    => :lopsided
}
