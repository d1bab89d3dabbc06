// Groups the lit pixels of a picture into regions that touch. A pixel is known here by its index,
// row by row.

pub type Width = Size where it >= 1

spec fn one_if(is_true: Bool) -> Int {
  if is_true { 1 } else { 0 }
}

pub fn find_regions(lit: [Bool], width: Width) -> List<List<Size>> {
  // Every lit pixel is in exactly one region, just once, so nothing is missed or found twice.
  claim every pixel in 0..lit.size {
    result.sum(region => region.count(it => it == pixel)) == one_if(lit[pixel])
  }

  claim every region in result { not region.is_empty() }

  var unclaimed: List<Bool> = lit
  var regions = List<List<Size>>()
  for start in 0..lit.size {
    invariant every pixel in 0..lit.size {
      regions.sum(region => region.count(it => it == pixel)) + one_if(unclaimed[pixel])
        == one_if(lit[pixel])
    }

    if unclaimed[start] { regions.push(flood(edit unclaimed, start, width)) }
  }

  regions
}

// Takes `start` out of `unclaimed`, along with all that can be reached from it.
fn flood(edit unclaimed: [Bool], start: Size, width: Width) -> List<Size> {
  require start < unclaimed.size and unclaimed[start]
  claim not unclaimed[start] and not result.is_empty()
  claim every pixel in 0..unclaimed.size {
    result.count(it => it == pixel) + one_if(unclaimed[pixel]) == one_if(old unclaimed[pixel])
  }

  var region: List<Size> = [start]
  unclaimed[start] = false
  var visited = 0
  while visited < region.size {
    for next in neighbors(region[visited], width) {
      if 0 <= next < unclaimed.size and unclaimed[next] {
        unclaimed[next] = false
        region.push(next)
      }
    }

    visited += 1
  }

  region
}

// A row doesn't wrap round, so past either end of one there's -1.
fn neighbors(pixel: Size, width: Width) -> [Int; 4] {
  left = if pixel % width == 0 { -1 } else { pixel - 1 }
  right = if pixel % width == width - 1 { -1 } else { pixel + 1 }
  [left, right, pixel - width, pixel + width]
}
