// Which of a student's own plates deserve a second look. They're given in the order of their
// letters, so a tie goes to the earlier place.
import ./concentration { Concentration, order_chains }
import ./countable { Countable, Standing }
import ./doubt { Target, is_firm }
import ./plate { Tally }

fn width(plate: Tally) -> Int { plate.count.high - plate.count.low }

// The place of the plate whose count is most worth narrowing.
pub fn look_again(plates: [Tally], countable: Countable, target: Target) -> Size? {
  // There's no estimate just when every plate is left out.
  spec has_no_estimate = every plate in plates { countable.standing(plate.count).is_left_out() }
  claim (result is none) == (has_no_estimate or is_firm(plates, countable, target))

  // It's the borderline plate with the widest count, or else the used one with the widest.
  spec has_borderline = any plate in plates { countable.standing(plate.count) == :borderline }
  claim if result is some(place) {
    is_widest(
      place,
      plates,
      plates.size,
      countable,
      if has_borderline { :borderline } else { :usable },
    )
  }

  // Nobody is sent back to a plate that has no doubt in it.
  claim if result is some(place) { place < plates.size and not plates[place].count.is_exact() }

  if is_firm(plates, countable, target) { return none }
  widest(plates, countable, :borderline) else widest(plates, countable, :usable)
}

// Of the first so many plates, whether this is the first of the widest that have a standing.
spec fn is_widest(
  place: Int,
  plates: [Tally],
  among: Int,
  countable: Countable,
  standing: Standing,
) -> Bool {
  0 <= place < among <= plates.size
    and countable.standing(plates[place].count) == standing
    and every other in 0..among {
      countable.standing(plates[other].count) != standing
        or width(plates[other]) < width(plates[place])
        or (width(plates[other]) == width(plates[place]) and place <= other)
    }
}

fn widest(plates: [Tally], countable: Countable, standing: Standing) -> Size? {
  claim match result {
    some(place) => is_widest(place, plates, plates.size, countable, standing)
    none => every plate in plates { countable.standing(plate.count) != standing }
  }

  var found: Size? = none
  for place, plate in plates {
    if countable.standing(plate.count) != standing { continue }
    if found is some(best) and width(plate) <= width(plates[best]) { continue }
    found = place
  }

  found
}

// The ends of a plate's own concentration.
fn low_end(plate: Tally) -> Concentration {
  Concentration { colonies: plate.count.low, femtoliters: plate.femtoliters() }
}

fn high_end(plate: Tally) -> Concentration {
  Concentration { colonies: plate.count.high, femtoliters: plate.femtoliters() }
}

// The places of the used plate with the highest low end, and the one with the lowest high end.
pub data Disagreement { higher: Size, lower: Size }

spec fn is_over_twice(higher: Tally, lower: Tally) -> Bool {
  higher.count.low * lower.femtoliters() > 2 * lower.count.high * higher.femtoliters()
}

spec fn is_used(place: Int, plates: [Tally], countable: Countable) -> Bool {
  0 <= place < plates.size and countable.standing(plates[place].count) == :usable
}

// Whether a pair of used plates reach as far as another does, and further if that one is earlier.
spec fn outreach(
  higher: Int,
  lower: Int,
  other: Int,
  plates: [Tally],
  countable: Countable,
) -> Bool {
  if not is_used(higher, plates, countable) or not is_used(lower, plates, countable) {
    return false
  }

  if not is_used(other, plates, countable) { return true }
  (top, bottom, plate) = (plates[higher], plates[lower], plates[other])
  over = top.count.low * plate.femtoliters() - plate.count.low * top.femtoliters()
  under = plate.count.high * bottom.femtoliters() - bottom.count.high * plate.femtoliters()
  (over > 0 or (over == 0 and higher <= other)) and (under > 0 or (under == 0 and lower <= other))
}

pub fn disagreement(plates: [Tally], countable: Countable) -> Disagreement? {
  claim if result is some(pair) {
    is_used(pair.higher, plates, countable)
      and is_used(pair.lower, plates, countable)
      and is_over_twice(plates[pair.higher], plates[pair.lower])
      and every other in 0..plates.size {
        outreach(pair.higher, pair.lower, other, plates, countable)
      }
  }

  // No used plate can be sure to give over twice what another does without a warning.
  claim if result is none {
    every a in 0..plates.size {
      every b in 0..plates.size {
        not (is_used(a, plates, countable)
          and is_used(b, plates, countable)
          and is_over_twice(plates[a], plates[b]))
      }
    }
  }

  pair = try furthest_apart(plates, countable)
  lowest = high_end(plates[pair.lower])
  doubled = Concentration { ..lowest, colonies: 2 * lowest.colonies }
  if low_end(plates[pair.higher]).is_at_most(doubled) { none } else { pair }
}

fn furthest_apart(plates: [Tally], countable: Countable) -> Disagreement? {
  claim match result {
    some(pair) => is_used(pair.higher, plates, countable)
      and is_used(pair.lower, plates, countable)
      and every other in 0..plates.size {
        outreach(pair.higher, pair.lower, other, plates, countable)
      }
    none => every place in 0..plates.size { not is_used(place, plates, countable) }
  }

  first = try plates.find_where(plate => countable.standing(plate.count) == :usable)
  var higher = first, lower = first
  for place, plate in plates {
    invariant is_used(higher, plates, countable) and is_used(lower, plates, countable)
    invariant higher <= max(first, place) and lower <= max(first, place)
    invariant every other in 0..place { outreach(higher, lower, other, plates, countable) }

    if countable.standing(plate.count) != :usable { continue }
    spec was_higher = higher
    spec was_lower = lower
    if not low_end(plate).is_at_most(low_end(plates[higher])) { higher = place }
    if not high_end(plates[lower]).is_at_most(high_end(plate)) { lower = place }
    prove every other in 0..place { outreach(higher, lower, other, plates, countable) } by {
      prove outreach(was_higher, was_lower, other, plates, countable)
      order_chains(low_end(plate), low_end(plates[other]), low_end(plates[was_higher]))
      order_chains(high_end(plates[was_lower]), high_end(plates[other]), high_end(plate))
    }
  }

  Disagreement { higher, lower }
}

pub fn warning(plates: [Tally], countable: Countable) -> Text? {
  pair = try disagreement(plates, countable)
  (higher, lower) = (plates[pair.higher].name, plates[pair.lower].name)
  "Plates {min(higher, lower)} and {max(higher, lower)} disagree: {higher} gives more than twice the concentration that {lower} does. Check for a mislabeled tube. Both are still in the sum."
}
