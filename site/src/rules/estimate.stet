// From the plates' counts to a concentration, in colony-forming units (CFU) per milliliter.
import ./countable { Countable }
import ./plate { Plate, Span }

const picoliters_in_milliliter = 1_000_000_000

// The colonies on some plates, and how much undiluted sample those plates got between them.
pub data Pool { colonies: Span, picoliters: Int } where picoliters >= 0

const empty_pool = Pool { colonies: Span { low: 0, high: 0 }, picoliters: 0 }

fn Pool.plus(self, count: Span, picoliters: Size) -> Pool {
  Pool {
    colonies: Span { low: @colonies.low + count.low, high: @colonies.high + count.high },
    picoliters: @picoliters + picoliters,
  }
}

// It's none for a pool of no plates.
pub fn Pool.concentration(self) -> Span? {
  if @picoliters == 0 { return none }
  Span {
    low: per_milliliter(@colonies.low, @picoliters),
    high: per_milliliter(@colonies.high, @picoliters),
  }
}

fn per_milliliter(colonies: Int, picoliters: Int) -> Int {
  colonies * picoliters_in_milliliter / picoliters
}

spec fn is_usable(plate: Plate, countable: Countable) -> Bool {
  countable.least <= plate.fewest() <= countable.most
    and countable.least <= plate.most() <= countable.most
}

// The plates that are sure to be countable, taken together. This is what the working shows.
pub fn usable_pool(plates: [Plate], countable: Countable) -> Pool {
  spec usable = plates.filter(plate => is_usable(plate, countable))
  claim result.colonies.low == usable.sum(plate => plate.fewest())
  claim result.colonies.high == usable.sum(plate => plate.most())
  claim result.picoliters == usable.sum(plate => plate.picoliters())

  var pool = empty_pool
  for plate in plates {
    count = plate.count()
    if countable.standing(count) == :usable { pool = pool.plus(count, plate.picoliters()) }
  }

  pool
}

// The range that the concentration will end up in, however the unjudged blobs are judged. It's none
// if every plate is left out.
pub fn estimate(plates: [Plate], countable: Countable) -> Span? {
  claim (result is none)
    == every plate in plates { countable.standing(plate.count()).is_left_out() }
  claim if result is some(range) and are_settled(plates, countable) { range.is_exact() }
  claim if has_no_borderline(plates, countable) {
    result == usable_pool(plates, countable).concentration()
  }

  estimate_with(empty_pool, plates, countable)
}

spec fn has_no_borderline(plates: [Plate], countable: Countable) -> Bool {
  every plate in plates { countable.standing(plate.count()) != :borderline }
}

// Whether `range` is the plain sum for a pool with the usable plates added to it.
spec fn is_plain_sum(range: Span?, pool: Pool, plates: [Plate], countable: Countable) -> Bool {
  usable = plates.filter(plate => is_usable(plate, countable))
  picoliters = pool.picoliters + usable.sum(plate => plate.picoliters())
  fewest = pool.colonies.low + usable.sum(plate => plate.fewest())
  most = pool.colonies.high + usable.sum(plate => plate.most())
  if picoliters <= 0 { return range is none }
  range?.low == fewest * 1_000_000_000 / picoliters
    and range?.high == most * 1_000_000_000 / picoliters
}

// Whether every plate that could be used is down to a single count.
spec fn are_settled(plates: [Plate], countable: Countable) -> Bool {
  every plate in plates {
    plate.count().is_exact() or countable.standing(plate.count()).is_left_out()
  }
}

// Adds `plates` to a pool. A borderline plate is tried both ways, so each doubles the work, which
// is nothing for the six plates of a sample.
fn estimate_with(pool: Pool, plates: [Plate], countable: Countable) -> Span? {
  claim (result is none)
    == (pool.picoliters == 0
      and every plate in plates { countable.standing(plate.count()).is_left_out() })
  claim if result is some(range) and pool.colonies.is_exact() and are_settled(plates, countable) {
    range.is_exact()
  }

  claim if has_no_borderline(plates, countable) { is_plain_sum(result, pool, plates, countable) }

  plate = plates.first() else return pool.concentration()
  (count, rest) = (plate.count(), plates[1..])
  standing = countable.standing(count)
  if standing.is_left_out() { return estimate_with(pool, rest, countable) }

  in_range = countable.part_in_range(count)
  if_used = estimate_with(pool.plus(in_range, plate.picoliters()), rest, countable)
  if standing == :usable {
    if_used
  } else {
    covering(if_used, estimate_with(pool, rest, countable))
  }
}

fn covering(first: Span?, second: Span?) -> Span? {
  a = first else return second
  b = second else return first
  Span { low: min(a.low, b.low), high: max(a.high, b.high) }
}

// The textbook's sum, given each plate's final count: the colonies on the countable plates, and the
// undiluted sample that those plates got.
pub spec fn total_colonies(counts: [Int], countable: Countable) -> Int {
  counts.filter(count => countable.least <= count <= countable.most).sum()
}

pub spec fn total_picoliters(plates: [Plate], counts: [Int], countable: Countable) -> Int {
  claim result >= 0

  if plates.is_empty() or counts.is_empty() { return 0 }
  first = if countable.least <= counts[0] <= countable.most { plates[0].picoliters() } else { 0 }
  first + total_picoliters(plates[1..], counts[1..], countable)
}

pub spec fn could_end_as(plates: [Plate], counts: [Int]) -> Bool {
  counts.size == plates.size and every i in 0..plates.size { plates[i].count().has(counts[i]) }
}

// Whatever the plates' counts turn out to be, the textbook's answer is inside today's range.
pub proof fn covers_every_outcome(plates: [Plate], countable: Countable, counts: [Int]) {
  require could_end_as(plates, counts)

  colonies = total_colonies(counts, countable)
  picoliters = total_picoliters(plates, counts, countable)
  claim if picoliters > 0 {
    estimate(plates, countable) is some(range)
      and range.low <= colonies * 1_000_000_000 / picoliters <= range.high
  }

  covers_with(empty_pool, 0, plates, countable, counts)
}

proof fn covers_with(
  pool: Pool,
  pooled: Int,
  plates: [Plate],
  countable: Countable,
  counts: [Int],
) {
  require could_end_as(plates, counts) and pool.colonies.low <= pooled <= pool.colonies.high

  colonies = total_colonies(counts, countable)
  picoliters = total_picoliters(plates, counts, countable)
  claim if pool.picoliters + picoliters > 0 {
    estimate_with(pool, plates, countable) is some(range)
      and range.low
        <= (pooled + colonies) * 1_000_000_000 / (pool.picoliters + picoliters)
        <= range.high
  }

  if plates.is_empty() { return }
  count = plates[0].count()
  if countable.has(counts[0]) {
    in_range = countable.part_in_range(count)
    covers_with(
      pool.plus(in_range, plates[0].picoliters()),
      pooled + counts[0],
      plates[1..],
      countable,
      counts[1..],
    )
  } else {
    covers_with(pool, pooled, plates[1..], countable, counts[1..])
  }
}
