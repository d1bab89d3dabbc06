// From the plates' counts to a concentration, in colony-forming units (CFU) per milliliter.
import ./concentration { Concentration, Estimate, fractions_chain }
import ./countable { Countable }
import ./plate { Tally, Span }

// The colonies on some plates, and how much undiluted sample those plates got between them.
pub data Pool { colonies: Span, femtoliters: Int } where femtoliters >= 0

const empty_pool = Pool { colonies: Span { low: 0, high: 0 }, femtoliters: 0 }

fn Pool.plus(self, count: Span, femtoliters: Size) -> Pool {
  Pool {
    colonies: Span { low: @colonies.low + count.low, high: @colonies.high + count.high },
    femtoliters: @femtoliters + femtoliters,
  }
}

// It's none for a pool of no plates.
pub fn Pool.concentration(self) -> Estimate? {
  if @femtoliters == 0 { return none }
  Estimate {
    low: Concentration { colonies: @colonies.low, femtoliters: @femtoliters },
    high: Concentration { colonies: @colonies.high, femtoliters: @femtoliters },
  }
}

pub spec fn is_usable(plate: Tally, countable: Countable) -> Bool {
  countable.least <= plate.count.low <= countable.most
    and countable.least <= plate.count.high <= countable.most
}

// The plates that are sure to be countable, taken together. This is what the working shows.
pub fn usable_pool(plates: [Tally], countable: Countable) -> Pool {
  spec usable = plates.filter(plate => is_usable(plate, countable))
  claim result.colonies.low == usable.sum(plate => plate.count.low)
  claim result.colonies.high == usable.sum(plate => plate.count.high)
  claim result.femtoliters == usable.sum(plate => plate.femtoliters())

  var pool = empty_pool
  for plate in plates {
    count = plate.count
    if countable.standing(count) == :usable { pool = pool.plus(count, plate.femtoliters()) }
  }

  pool
}

// The range that the concentration will end up in, however the unjudged blobs are judged. It's none
// if every plate is left out.
pub fn estimate(plates: [Tally], countable: Countable) -> Estimate? {
  claim (result is none) == every plate in plates { countable.standing(plate.count).is_left_out() }
  claim if result is some(range) and are_settled(plates, countable) { range.is_exact() }
  claim if has_no_borderline(plates, countable) {
    result == usable_pool(plates, countable).concentration()
  }

  estimate_with(empty_pool, plates, countable)
}

spec fn has_no_borderline(plates: [Tally], countable: Countable) -> Bool {
  every plate in plates { countable.standing(plate.count) != :borderline }
}

// Whether `range` is the plain sum for a pool with the usable plates added to it.
spec fn is_plain_sum(range: Estimate?, pool: Pool, plates: [Tally], countable: Countable) -> Bool {
  usable = plates.filter(plate => is_usable(plate, countable))
  femtoliters = pool.femtoliters + usable.sum(plate => plate.femtoliters())
  fewest = pool.colonies.low + usable.sum(plate => plate.count.low)
  most = pool.colonies.high + usable.sum(plate => plate.count.high)
  if femtoliters <= 0 { return range is none }
  range is some(sum)
    and (sum.low.colonies == fewest and sum.low.femtoliters == femtoliters)
    and (sum.high.colonies == most and sum.high.femtoliters == femtoliters)
}

// Whether every plate that could be used is down to a single count.
spec fn are_settled(plates: [Tally], countable: Countable) -> Bool {
  every plate in plates {
    plate.count.is_exact() or countable.standing(plate.count).is_left_out()
  }
}

// Adds `plates` to a pool. A borderline plate is tried both ways, so each doubles the work, which
// is little for a dozen plates.
fn estimate_with(pool: Pool, plates: [Tally], countable: Countable) -> Estimate? {
  claim (result is none)
    == (pool.femtoliters == 0
      and every plate in plates { countable.standing(plate.count).is_left_out() })
  claim if result is some(range) and pool.colonies.is_exact() and are_settled(plates, countable) {
    range.is_exact()
  }

  claim if has_no_borderline(plates, countable) { is_plain_sum(result, pool, plates, countable) }

  plate = plates.first() else return pool.concentration()
  (count, rest) = (plate.count, plates[1..])
  standing = countable.standing(count)
  if standing.is_left_out() { return estimate_with(pool, rest, countable) }

  in_range = countable.part_in_range(count)
  if_used = estimate_with(pool.plus(in_range, plate.femtoliters()), rest, countable)
  if standing == :usable {
    if_used
  } else {
    covering(if_used, estimate_with(pool, rest, countable))
  }
}

fn covering(first: Estimate?, second: Estimate?) -> Estimate? {
  a = first else return second
  b = second else return first
  Estimate {
    low: if a.low.is_at_most(b.low) { a.low } else { b.low },
    high: if b.high.is_at_most(a.high) { a.high } else { b.high },
  }
}

proof fn covering_holds_both(first: Estimate?, second: Estimate?, colonies: Int, femtoliters: Int) {
  require femtoliters >= 1
  claim if (first is some(a) and a.holds(colonies, femtoliters))
      or (second is some(b) and b.holds(colonies, femtoliters)) {
    covering(first, second) is some(range) and range.holds(colonies, femtoliters)
  }

  (some(a), some(b)) = (first, second) else return
  wider_ends_hold(a, b, colonies, femtoliters)
  wider_ends_hold(b, a, colonies, femtoliters)
}

proof fn wider_ends_hold(inner: Estimate, outer: Estimate, colonies: Int, femtoliters: Int) {
  require femtoliters >= 1
  claim if inner.holds(colonies, femtoliters) and outer.low.is_at_most(inner.low) {
    outer.low.colonies * femtoliters <= colonies * outer.low.femtoliters
  }

  claim if inner.holds(colonies, femtoliters) and inner.high.is_at_most(outer.high) {
    colonies * outer.high.femtoliters <= outer.high.colonies * femtoliters
  }

  fractions_chain(
    outer.low.colonies, outer.low.femtoliters, inner.low.colonies, inner.low.femtoliters, colonies,
    femtoliters,
  )
  fractions_chain(
    colonies, femtoliters, inner.high.colonies, inner.high.femtoliters, outer.high.colonies,
    outer.high.femtoliters,
  )
}

// The textbook's sum, given each plate's final count: the colonies on the countable plates, and the
// undiluted sample that those plates got.
pub spec fn total_colonies(counts: [Int], countable: Countable) -> Int {
  counts.filter(count => countable.least <= count <= countable.most).sum()
}

pub spec fn total_femtoliters(plates: [Tally], counts: [Int], countable: Countable) -> Int {
  claim result >= 0

  if plates.is_empty() or counts.is_empty() { return 0 }
  first = if countable.least <= counts[0] <= countable.most { plates[0].femtoliters() } else { 0 }
  first + total_femtoliters(plates[1..], counts[1..], countable)
}

pub spec fn could_end_as(plates: [Tally], counts: [Int]) -> Bool {
  counts.size == plates.size and every i in 0..plates.size { plates[i].count.has(counts[i]) }
}

// Whatever the plates' counts turn out to be, the textbook's answer is inside today's range.
pub proof fn covers_every_outcome(plates: [Tally], countable: Countable, counts: [Int]) {
  require could_end_as(plates, counts)

  colonies = total_colonies(counts, countable)
  femtoliters = total_femtoliters(plates, counts, countable)
  claim if femtoliters > 0 {
    estimate(plates, countable) is some(range) and range.holds(colonies, femtoliters)
  }

  covers_with(empty_pool, 0, plates, countable, counts)
}

proof fn covers_with(
  pool: Pool,
  pooled: Int,
  plates: [Tally],
  countable: Countable,
  counts: [Int],
) {
  require could_end_as(plates, counts) and pool.colonies.low <= pooled <= pool.colonies.high

  colonies = total_colonies(counts, countable)
  femtoliters = total_femtoliters(plates, counts, countable)
  claim if pool.femtoliters + femtoliters > 0 {
    estimate_with(pool, plates, countable) is some(range)
      and range.holds(pooled + colonies, pool.femtoliters + femtoliters)
  }

  if plates.is_empty() { return }
  count = plates[0].count
  if countable.standing(count) == :borderline and pool.femtoliters + femtoliters > 0 {
    covering_holds_both(
      estimate_with(
        pool.plus(countable.part_in_range(count), plates[0].femtoliters()),
        plates[1..],
        countable,
      ),
      estimate_with(pool, plates[1..], countable),
      pooled + colonies,
      pool.femtoliters + femtoliters,
    )
  }

  if countable.has(counts[0]) {
    in_range = countable.part_in_range(count)
    covers_with(
      pool.plus(in_range, plates[0].femtoliters()),
      pooled + counts[0],
      plates[1..],
      countable,
      counts[1..],
    )
  } else {
    covers_with(pool, pooled, plates[1..], countable, counts[1..])
  }
}
