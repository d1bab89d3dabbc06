// How much doubt is left in an estimate, and whether that's little enough.
import ./concentration { Estimate }
import ./countable { Countable }
import ./estimate {
  could_end_as, covers_every_outcome, estimate, total_colonies, total_femtoliters,
}
import ./plate { Tally }

// The most doubt that the student will accept, as a percentage either side of the range's middle.
pub type Target = Int where 0 <= it <= 100

// Whether half the range is within this percentage of its middle.
spec fn is_within(range: Estimate, percent: Int) -> Bool {
  low = range.low.colonies * range.high.femtoliters
  high = range.high.colonies * range.low.femtoliters
  100 * (high - low) <= percent * (high + low)
}

// It's rounded up, so the page never shows less doubt than there is.
pub fn doubt_percent(range: Estimate) -> Int {
  claim is_within(range, result) and (range.is_exact() or not is_within(range, result - 1))
  claim (result == 0) == range.is_exact()

  if range.is_exact() { return 0 }

  // The two ends are put over one denominator, which then cancels.
  low = i128(range.low.colonies) * range.high.femtoliters
  high = i128(range.high.colonies) * range.low.femtoliters
  Int((100 * (high - low) + high + low - 1) / (high + low))
}

// Whether the concentration of these colonies in this much undiluted sample is within a percentage
// of the range's middle.
spec fn is_near(colonies: Int, femtoliters: Int, range: Estimate, percent: Int) -> Bool {
  outcome = colonies * range.low.femtoliters * range.high.femtoliters
  low = range.low.colonies * range.high.femtoliters * femtoliters
  high = range.high.colonies * range.low.femtoliters * femtoliters
  100 * (2 * outcome - low - high).abs() <= percent * (low + high)
}

proof fn held_is_near(colonies: Int, femtoliters: Int, range: Estimate, percent: Int) {
  require femtoliters >= 1 and range.holds(colonies, femtoliters) and is_within(range, percent)
  claim is_near(colonies, femtoliters, range, percent)
}

// The doubt that the page states, as a percentage either side of the range's middle. It's none
// until a plate is sure to be used, since the answers to come could leave no estimate at all.
pub fn stated_doubt(plates: [Tally], countable: Countable) -> Int? {
  claim (result is none) == every plate in plates { countable.standing(plate.count) != :usable }
  claim if result is some(percent) {
    estimate(plates, countable) is some(range) and percent == doubt_percent(range)
  }

  if not plates.any(plate => countable.standing(plate.count) == :usable) { return none }
  doubt_percent(try estimate(plates, countable))
}

// A student can rely on the doubt that's stated. However the blobs are judged, there will be a
// concentration, and it will be within that doubt of the middle of today's range.
pub proof fn stated_doubt_covers_every_outcome(
  plates: [Tally],
  countable: Countable,
  counts: [Int],
) {
  require could_end_as(plates, counts) and stated_doubt(plates, countable) is not none

  femtoliters = total_femtoliters(plates, counts, countable)
  claim femtoliters > 0
  claim estimate(plates, countable) is some(range)
    and stated_doubt(plates, countable) is some(percent)
    and is_near(total_colonies(counts, countable), femtoliters, range, percent)

  covers_every_outcome(plates, countable, counts)
  (some(held), some(stated)) =
    (estimate(plates, countable), stated_doubt(plates, countable)) else return
  held_is_near(total_colonies(counts, countable), femtoliters, held, stated)
}

// The estimate is firm once its range is narrow enough, and every plate is known to be in or out.
pub fn is_firm(plates: [Tally], countable: Countable, target: Target) -> Bool {
  claim result
    == (estimate(plates, countable) is some(range)
      and is_within(range, target)
      and every plate in plates { is_in_or_out(plate, countable) })

  // Borderline plates are looked for first, since they're what makes an estimate slow.
  if plates.any(plate => countable.standing(plate.count) == :borderline) { return false }
  range = estimate(plates, countable) else return false
  percent = doubt_percent(range)
  proof within_from_least(range, percent, target)
  percent <= target
}

proof fn within_from_least(range: Estimate, least: Int, percent: Int) {
  require is_within(range, least) and (least == 0 or not is_within(range, least - 1))
  require percent >= 0
  claim is_within(range, percent) == (least <= percent)
}

spec fn is_in_or_out(plate: Tally, countable: Countable) -> Bool {
  plate.count.high < countable.least
    or plate.count.low > countable.most
    or (countable.least <= plate.count.low and plate.count.high <= countable.most)
}

// A student who stops at "firm" loses nothing by it. Judging every blob would give a concentration,
// and it would be within the target of the middle of today's range.
pub proof fn firm_is_near_every_outcome(
  plates: [Tally],
  countable: Countable,
  target: Target,
  counts: [Int],
) {
  require could_end_as(plates, counts) and is_firm(plates, countable, target)

  femtoliters = total_femtoliters(plates, counts, countable)
  claim femtoliters > 0
  claim estimate(plates, countable) is some(range)
    and is_near(total_colonies(counts, countable), femtoliters, range, target)

  covers_every_outcome(plates, countable, counts)
  held = estimate(plates, countable) else return
  held_is_near(total_colonies(counts, countable), femtoliters, held, target)
}
