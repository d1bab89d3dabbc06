fn regions_of(rows: [Str]) -> List<List<Size>> {
  lit = rows.join("").bytes.map(byte => byte == '#')
  find_regions(lit, rows[0].size).map(region => region.sorted())
}

test "regions join along sides, but not at corners or round the end of a row" {
  expect regions_of(["#.#", "#.#", ".#."]) == [[0, 3], [2, 5], [7]]
  expect regions_of(["#.#", "###"]) == [[0, 2, 3, 4, 5]]
  expect regions_of(["..."]).is_empty()
}

// Gives each lit pixel the lowest index that it's joined to, by passing labels on until all agree.
fn slow_labels(lit: [Bool], width: Int) -> List<Int> {
  var labels = List.filled_by(lit.size, i => Int(i))
  for _ in 0..lit.size {
    for a in 0..lit.size {
      for b in 0..lit.size {
        steps = (a % width - b % width).abs() + (a / width - b / width).abs()
        if steps == 1 and lit[a] and lit[b] { labels[a] = min(labels[a], labels[b]) }
      }
    }
  }

  labels
}

test "regions match a slow labeling" (lit: [Bool; 20]) {
  labels = slow_labels(lit, 5)
  regions = find_regions(lit, 5)
  firsts = List.filled_by(20, i => i).filter(i => lit[i] and labels[i] == i)
  expect regions.map(region => region[0]) == firsts
  for region in regions { expect region.all(pixel => labels[pixel] == region[0]) }
}
