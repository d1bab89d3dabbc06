// Which blobs to ask about, and when to stop asking.
import ./countable { Countable, Standing }
import ./estimate { could_end_as, covers_every_outcome, estimate, total_colonies, total_picoliters }
import ./plate { Plate, Span }

// A blob's place in a sample.
pub data Spot { plate: Size, blob: Size }

pub fn Spot.is_in(self, plates: [Plate]) -> Bool {
  @plate < plates.size and @blob < plates[@plate].blobs.size
}

// The most doubt that the student will accept, as a percentage either side of the range's middle.
pub type Target = Int where 0 <= it <= 100

// It's rounded up, so the page never shows less doubt than there is.
fn doubt_percent(range: Span) -> Int {
  claim result * (range.high + range.low) >= 100 * (range.high - range.low)
  claim range.is_exact() or (result - 1) * (range.high + range.low) < 100 * (range.high - range.low)
  claim (result == 0) == range.is_exact()

  if range.is_exact() { return 0 }
  (100 * (range.high - range.low)).ceil_div(range.high + range.low)
}

// The doubt that the page states, as a percentage either side of the range's middle. It's none
// until a plate is sure to be used, since the answers to come could leave no estimate at all.
pub fn stated_doubt(plates: [Plate], countable: Countable) -> Int? {
  claim (result is none) == every plate in plates { countable.standing(plate.count()) != :usable }
  claim if result is some(percent) {
    estimate(plates, countable) is some(range) and percent == doubt_percent(range)
  }

  if not plates.any(plate => countable.standing(plate.count()) == :usable) { return none }
  doubt_percent(try estimate(plates, countable))
}

// A student can rely on the doubt that's stated. However the blobs are judged, there will be a
// concentration, and it will be within that doubt of the middle of today's range.
pub proof fn stated_doubt_covers_every_outcome(
  plates: [Plate],
  countable: Countable,
  counts: [Int],
) {
  require could_end_as(plates, counts) and stated_doubt(plates, countable) is not none

  picoliters = total_picoliters(plates, counts, countable)
  claim picoliters > 0
  outcome = total_colonies(counts, countable) * 1_000_000_000 / picoliters
  claim estimate(plates, countable) is some(range)
    and stated_doubt(plates, countable) is some(percent)
    and 100 * (2 * outcome - range.low - range.high).abs() <= percent * (range.low + range.high)

  covers_every_outcome(plates, countable, counts)
}

// The estimate is firm once its range is narrow enough, and every plate is known to be in or out.
pub fn is_firm(plates: [Plate], countable: Countable, target: Target) -> Bool {
  claim result
    == (estimate(plates, countable) is some(range)
      and 100 * (range.high - range.low) <= target * (range.high + range.low)
      and every plate in plates { is_in_or_out(plate, countable) })

  estimate(plates, countable) is some(range)
    and doubt_percent(range) <= target
    and plates.all(plate => countable.standing(plate.count()) != :borderline)
}

spec fn is_in_or_out(plate: Plate, countable: Countable) -> Bool {
  plate.most() < countable.least
    or plate.fewest() > countable.most
    or (countable.least <= plate.fewest() and plate.most() <= countable.most)
}

// A student who stops at "firm" loses nothing by it. Judging every blob would give a concentration,
// and it would be within the target of the middle of today's range.
pub proof fn firm_is_near_every_outcome(
  plates: [Plate],
  countable: Countable,
  target: Target,
  counts: [Int],
) {
  require could_end_as(plates, counts) and is_firm(plates, countable, target)

  picoliters = total_picoliters(plates, counts, countable)
  claim picoliters > 0
  outcome = total_colonies(counts, countable) * 1_000_000_000 / picoliters
  claim estimate(plates, countable) is some(range)
    and 100 * (2 * outcome - range.low - range.high).abs() <= target * (range.low + range.high)

  covers_every_outcome(plates, countable, counts)
}

// How many blobs the range comes from. Those on plates that are left out make no difference to it.
pub fn blobs_in_doubt(plates: [Plate], countable: Countable) -> Int {
  plates
    .filter(plate => not countable.standing(plate.count()).is_left_out())
    .sum(plate => plate.blobs.count(blob => blob.status == :unjudged))
}

spec fn is_unjudged(spot: Spot, plates: [Plate]) -> Bool {
  spot.is_in(plates) and plates[spot.plate].blobs[spot.blob].status == :unjudged
}

spec fn is_borderline(spot: Spot, plates: [Plate], countable: Countable) -> Bool {
  spot.is_in(plates) and countable.standing(plates[spot.plate].count()) == :borderline
}

// The blob to ask about next. `skipped` has those that the student has put off, latest last.
pub fn next_question(
  plates: [Plate],
  countable: Countable,
  target: Target,
  skipped: [Spot],
) -> Spot? {
  claim if result is some(spot) {
    is_unjudged(spot, plates) and not countable.standing(plates[spot.plate].count()).is_left_out()
  }

  // The student is neither kept working after the estimate is firm, nor let go before it is.
  claim (result is none)
    == (is_firm(plates, countable, target) or estimate(plates, countable) is none)

  // A borderline plate comes first, unless the student has put its blobs off.
  claim every spot: Spot {
    if is_unjudged(spot, plates)
        and is_borderline(spot, plates, countable)
        and not skipped.has(spot) {
      result is some(asked) and is_borderline(asked, plates, countable) and not skipped.has(asked)
    }
  }

  range = try estimate(plates, countable)
  standings = plates.map(plate => countable.standing(plate.count()))

  // Borderline plates come first, and then the blobs that could be the most colonies.
  waiting(plates, standings, doubt_percent(range) > target).min_by(
    spot => (
      skipped.find(spot) else -1,
      standings[spot.plate] != :borderline,
      -plates[spot.plate].blobs[spot.blob].most,
    )
  )
}

// Once the range is narrow enough, only the blobs on borderline plates are still waiting.
fn is_asked_about(standing: Standing, is_too_wide: Bool) -> Bool {
  standing == :borderline or (standing == :usable and is_too_wide)
}

fn waiting(plates: [Plate], standings: [Standing], is_too_wide: Bool) -> List<Spot> {
  require standings.size == plates.size
  claim every spot in result {
    is_unjudged(spot, plates) and is_asked_about(standings[spot.plate], is_too_wide)
  }

  claim every spot: Spot {
    if is_unjudged(spot, plates) and is_asked_about(standings[spot.plate], is_too_wide) {
      result.has(spot)
    }
  }

  claim result.is_empty() == every place in 0..plates.size {
    plates[place].is_all_judged() or not is_asked_about(standings[place], is_too_wide)
  }

  var spots = List<Spot>()
  for place, plate in plates {
    if is_asked_about(standings[place], is_too_wide) { spots.append(unjudged_spots(plate, place)) }
  }

  spots
}

// `place` is the plate's place in its sample.
fn unjudged_spots(plate: Plate, place: Size) -> List<Spot> {
  claim result.is_empty() == plate.is_all_judged()
  claim every index, blob in plate.blobs {
    if blob.status == :unjudged { result.has(Spot { plate: place, blob: index }) }
  }

  claim every spot in result {
    spot.plate == place
      and spot.blob < plate.blobs.size
      and plate.blobs[spot.blob].status == :unjudged
  }

  var spots = List<Spot>()
  for index, blob in plate.blobs {
    if blob.status == :unjudged { spots.push(Spot { plate: place, blob: index }) }
  }

  spots
}
