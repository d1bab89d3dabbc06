// Which of a student's own plates deserve a second look. They're given in the order of their
// letters, so a tie goes to the earlier place.
import ./concentration { Concentration }
import ./countable { Countable, Standing }
import ./doubt { Target, is_firm }
import ./estimate { estimate }
import ./plate { Tally }

fn width(plate: Tally) -> Int { plate.count.high - plate.count.low }

// The place of the plate whose count is most worth narrowing.
pub fn look_again(plates: [Tally], countable: Countable, target: Target) -> Size? {
  claim (result is none)
    == (estimate(plates, countable) is none or is_firm(plates, countable, target, :exact))

  // It's the borderline plate with the widest count, or else the used one with the widest.
  spec has_borderline = any plate in plates { countable.standing(plate.count) == :borderline }
  claim if result is some(place) {
    place < plates.size
      and countable.standing(plates[place].count)
        == (if has_borderline { :borderline } else { :usable })
      and every other, plate in plates {
        countable.standing(plate.count) != countable.standing(plates[place].count)
          or width(plate) < width(plates[place])
          or (width(plate) == width(plates[place]) and place <= other)
      }
  }

  // Nobody is sent back to a plate that has no doubt in it.
  claim if result is some(place) { place < plates.size and not plates[place].count.is_exact() }

  if is_firm(plates, countable, target, :exact) { return none }
  widest(plates, countable, :borderline) else widest(plates, countable, :usable)
}

fn widest(plates: [Tally], countable: Countable, standing: Standing) -> Size? {
  var found: Size? = none
  for place, plate in plates {
    if countable.standing(plate.count) != standing { continue }
    if found is some(best) and width(plate) <= width(plates[best]) { continue }
    found = place
  }

  found
}

// The ends of a plate's own concentration.
fn low_end(plate: Tally) -> Concentration {
  Concentration { colonies: plate.count.low, femtoliters: plate.femtoliters() }
}

fn high_end(plate: Tally) -> Concentration {
  Concentration { colonies: plate.count.high, femtoliters: plate.femtoliters() }
}

// The places of the used plate with the highest low end, and the one with the lowest high end.
pub data Disagreement { higher: Size, lower: Size }

spec fn is_over_twice(higher: Tally, lower: Tally) -> Bool {
  higher.count.low * lower.femtoliters() > 2 * lower.count.high * higher.femtoliters()
}

pub fn disagreement(plates: [Tally], countable: Countable) -> Disagreement? {
  // There's a warning just when some used plate is sure to give over twice what another does.
  claim if result is some(pair) {
    pair.higher < plates.size
      and pair.lower < plates.size
      and countable.standing(plates[pair.higher].count) == :usable
      and countable.standing(plates[pair.lower].count) == :usable
      and is_over_twice(plates[pair.higher], plates[pair.lower])
  }

  claim if result is none {
    every a in plates {
      every b in plates {
        countable.standing(a.count) != :usable
          or countable.standing(b.count) != :usable
          or not is_over_twice(a, b)
      }
    }
  }

  pair = try furthest_apart(plates, countable)
  lowest = high_end(plates[pair.lower])
  doubled = Concentration { ..lowest, colonies: 2 * lowest.colonies }
  if low_end(plates[pair.higher]).is_at_most(doubled) { none } else { pair }
}

fn furthest_apart(plates: [Tally], countable: Countable) -> Disagreement? {
  first = try plates.find_where(plate => countable.standing(plate.count) == :usable)
  var higher = first, lower = first
  for place, plate in plates {
    if countable.standing(plate.count) != :usable { continue }
    if not low_end(plate).is_at_most(low_end(plates[higher])) { higher = place }
    if not high_end(plates[lower]).is_at_most(high_end(plate)) { lower = place }
  }

  Disagreement { higher, lower }
}

pub fn warning(plates: [Tally], countable: Countable) -> Text? {
  pair = try disagreement(plates, countable)
  (higher, lower) = (plates[pair.higher].name, plates[pair.lower].name)
  "Plates {min(higher, lower)} and {max(higher, lower)} disagree: {higher} gives more than twice the concentration that {lower} does. Check for a mislabeled tube. Both are still in the sum."
}
