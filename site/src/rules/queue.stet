// Which blobs to ask about, and when to stop asking.
import ./countable { Countable, Standing }
import ./doubt { Target, doubt_percent, is_firm }
import ./estimate { estimate }
import ./plate { Plate, tallies }

// A blob's place in a sample.
pub data Spot { plate: Size, blob: Size }

pub fn Spot.is_in(self, plates: [Plate]) -> Bool {
  @plate < plates.size and @blob < plates[@plate].blobs.size
}

// How many blobs the range comes from. Those on plates that are left out make no difference to it.
pub fn blobs_in_doubt(plates: [Plate], countable: Countable) -> Int {
  plates
    .filter(plate => not countable.standing(plate.count()).is_left_out())
    .sum(plate => plate.blobs.count(blob => blob.status == :unjudged))
}

spec fn is_unjudged(spot: Spot, plates: [Plate]) -> Bool {
  spot.is_in(plates) and plates[spot.plate].blobs[spot.blob].status == :unjudged
}

spec fn is_borderline(spot: Spot, plates: [Plate], countable: Countable) -> Bool {
  spot.is_in(plates) and countable.standing(plates[spot.plate].count()) == :borderline
}

// The blob to ask about next. `skipped` has those that the student has put off, latest last.
pub fn next_question(
  plates: [Plate],
  countable: Countable,
  target: Target,
  skipped: [Spot],
) -> Spot? {
  claim if result is some(spot) {
    is_unjudged(spot, plates) and not countable.standing(plates[spot.plate].count()).is_left_out()
  }

  // The student is neither kept working after the estimate is firm, nor let go before it is.
  claim (result is none)
    == (is_firm(tallies(plates), countable, target) or estimate(tallies(plates), countable) is none)

  // A borderline plate comes first, unless the student has put its blobs off.
  claim every spot: Spot {
    if is_unjudged(spot, plates)
        and is_borderline(spot, plates, countable)
        and not skipped.has(spot) {
      result is some(asked) and is_borderline(asked, plates, countable) and not skipped.has(asked)
    }
  }

  range = try estimate(tallies(plates), countable)
  standings = plates.map(plate => countable.standing(plate.count()))

  // Borderline plates come first, and then the blobs that could be the most colonies.
  waiting(plates, standings, doubt_percent(range) > target).min_by(
    spot => (
      skipped.find(spot) else -1,
      standings[spot.plate] != :borderline,
      -plates[spot.plate].blobs[spot.blob].most,
    )
  )
}

// Once the range is narrow enough, only the blobs on borderline plates are still waiting.
fn is_asked_about(standing: Standing, is_too_wide: Bool) -> Bool {
  standing == :borderline or (standing == :usable and is_too_wide)
}

fn waiting(plates: [Plate], standings: [Standing], is_too_wide: Bool) -> List<Spot> {
  require standings.size == plates.size
  claim every spot in result {
    is_unjudged(spot, plates) and is_asked_about(standings[spot.plate], is_too_wide)
  }

  claim every spot: Spot {
    if is_unjudged(spot, plates) and is_asked_about(standings[spot.plate], is_too_wide) {
      result.has(spot)
    }
  }

  claim result.is_empty() == every place in 0..plates.size {
    plates[place].is_all_judged() or not is_asked_about(standings[place], is_too_wide)
  }

  var spots = List<Spot>()
  for place, plate in plates {
    if is_asked_about(standings[place], is_too_wide) { spots.append(unjudged_spots(plate, place)) }
  }

  spots
}

// `place` is the plate's place in its sample.
fn unjudged_spots(plate: Plate, place: Size) -> List<Spot> {
  claim result.is_empty() == plate.is_all_judged()
  claim every index, blob in plate.blobs {
    if blob.status == :unjudged { result.has(Spot { plate: place, blob: index }) }
  }

  claim every spot in result {
    spot.plate == place
      and spot.blob < plate.blobs.size
      and plate.blobs[spot.blob].status == :unjudged
  }

  var spots = List<Spot>()
  for index, blob in plate.blobs {
    if blob.status == :unjudged { spots.push(Spot { plate: place, blob: index }) }
  }

  spots
}
