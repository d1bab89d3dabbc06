// Which plate to look at again, while the estimate isn't firm. The plates are given in the order of
// their letters, so a tie goes to the earlier place.
import ./countable { Countable, Standing }
import ./doubt { Target, is_firm }
import ./plate { Tally }

fn width(plate: Tally) -> Int { plate.count.high - plate.count.low }

// The place of the plate whose count is most worth narrowing.
pub fn look_again(plates: [Tally], countable: Countable, target: Target) -> Size? {
  // There's no estimate just when every plate is left out.
  spec has_no_estimate = every plate in plates { countable.standing(plate.count).is_left_out() }
  claim (result is none) == (has_no_estimate or is_firm(plates, countable, target))

  // It's the borderline plate with the widest count, or else the used one with the widest.
  spec has_borderline = any plate in plates { countable.standing(plate.count) == :borderline }
  claim if result is some(place) {
    is_widest(
      place,
      plates,
      plates.size,
      countable,
      if has_borderline { :borderline } else { :usable },
    )
  }

  // Nobody is sent back to a plate that has no doubt in it.
  claim if result is some(place) { place < plates.size and not plates[place].count.is_exact() }

  if is_firm(plates, countable, target) { return none }
  widest(plates, countable, :borderline) else widest(plates, countable, :usable)
}

// Of the first so many plates, whether this is the first of the widest that have a standing.
spec fn is_widest(
  place: Int,
  plates: [Tally],
  among: Int,
  countable: Countable,
  standing: Standing,
) -> Bool {
  0 <= place < among <= plates.size
    and countable.standing(plates[place].count) == standing
    and every other in 0..among {
      countable.standing(plates[other].count) != standing
        or width(plates[other]) < width(plates[place])
        or (width(plates[other]) == width(plates[place]) and place <= other)
    }
}

fn widest(plates: [Tally], countable: Countable, standing: Standing) -> Size? {
  claim match result {
    some(place) => is_widest(place, plates, plates.size, countable, standing)
    none => every plate in plates { countable.standing(plate.count) != standing }
  }

  var found: Size? = none
  for place, plate in plates {
    if countable.standing(plate.count) != standing { continue }
    if found is some(best) and width(plate) <= width(plates[best]) { continue }
    found = place
  }

  found
}
