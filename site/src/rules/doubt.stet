// How much doubt is left in an estimate, and whether that's little enough.
import ./countable { Countable }
import ./estimate {
  could_end_as, covers_every_outcome, estimate, total_colonies, total_femtoliters,
}
import ./plate { Tally, Span }

// The most doubt that the student will accept, as a percentage either side of the range's middle.
pub type Target = Int where 0 <= it <= 100

// It's rounded up, so the page never shows less doubt than there is.
pub fn doubt_percent(range: Span) -> Int {
  claim result * (range.high + range.low) >= 100 * (range.high - range.low)
  claim range.is_exact() or (result - 1) * (range.high + range.low) < 100 * (range.high - range.low)
  claim (result == 0) == range.is_exact()

  if range.is_exact() { return 0 }
  (100 * (range.high - range.low)).ceil_div(range.high + range.low)
}

// The doubt that the page states, as a percentage either side of the range's middle. It's none
// until a plate is sure to be used, since the answers to come could leave no estimate at all.
pub fn stated_doubt(plates: [Tally], countable: Countable) -> Int? {
  claim (result is none) == every plate in plates { countable.standing(plate.count) != :usable }
  claim if result is some(percent) {
    estimate(plates, countable) is some(range) and percent == doubt_percent(range)
  }

  if not plates.any(plate => countable.standing(plate.count) == :usable) { return none }
  doubt_percent(try estimate(plates, countable))
}

// A student can rely on the doubt that's stated. However the blobs are judged, there will be a
// concentration, and it will be within that doubt of the middle of today's range.
pub proof fn stated_doubt_covers_every_outcome(
  plates: [Tally],
  countable: Countable,
  counts: [Int],
) {
  require could_end_as(plates, counts) and stated_doubt(plates, countable) is not none

  femtoliters = total_femtoliters(plates, counts, countable)
  claim femtoliters > 0
  outcome = total_colonies(counts, countable) * 1_000_000_000_000 / femtoliters
  claim estimate(plates, countable) is some(range)
    and stated_doubt(plates, countable) is some(percent)
    and 100 * (2 * outcome - range.low - range.high).abs() <= percent * (range.low + range.high)

  covers_every_outcome(plates, countable, counts)
}

// The estimate is firm once its range is narrow enough, and every plate is known to be in or out.
pub fn is_firm(plates: [Tally], countable: Countable, target: Target) -> Bool {
  claim result
    == (estimate(plates, countable) is some(range)
      and 100 * (range.high - range.low) <= target * (range.high + range.low)
      and every plate in plates { is_in_or_out(plate, countable) })

  estimate(plates, countable) is some(range)
    and doubt_percent(range) <= target
    and plates.all(plate => countable.standing(plate.count) != :borderline)
}

spec fn is_in_or_out(plate: Tally, countable: Countable) -> Bool {
  plate.count.high < countable.least
    or plate.count.low > countable.most
    or (countable.least <= plate.count.low and plate.count.high <= countable.most)
}

// A student who stops at "firm" loses nothing by it. Judging every blob would give a concentration,
// and it would be within the target of the middle of today's range.
pub proof fn firm_is_near_every_outcome(
  plates: [Tally],
  countable: Countable,
  target: Target,
  counts: [Int],
) {
  require could_end_as(plates, counts) and is_firm(plates, countable, target)

  femtoliters = total_femtoliters(plates, counts, countable)
  claim femtoliters > 0
  outcome = total_colonies(counts, countable) * 1_000_000_000_000 / femtoliters
  claim estimate(plates, countable) is some(range)
    and 100 * (2 * outcome - range.low - range.high).abs() <= target * (range.low + range.high)

  covers_every_outcome(plates, countable, counts)
}
