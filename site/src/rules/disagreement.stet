// Finds two of a student's own plates that disagree, as they would after a mislabeled tube. The
// plates are given in the order of their letters, so a tie goes to the earlier place.
import ./concentration { Concentration }
import ./countable { Countable }
import ./entry { Entry, read_volume }
import ./plate { sample_femtoliters }

// The ends of a plate's own concentration, as far as it has them.
data Ends { low: Concentration? = none, high: Concentration? = none }

// A plate that's out of range has only the end that's nearer to it, as though it were just inside.
fn ends_of(plate: Entry, countable: Countable) -> Ends {
  spec standing = plate.standing(countable)
  claim (result.low is not none) == (standing == :usable or standing == :too_many)
  claim (result.high is not none) == (standing == :usable or standing == :too_few)
  claim if standing == :too_many { result.low?.colonies == countable.most }
  claim if standing == :too_few { result.high?.colonies == countable.least }
  claim if standing == :usable {
    plate.tally() is some(tally)
      and result.low?.colonies == tally.count.low
      and result.high?.colonies == tally.count.high
  }

  // Each end is at the plate's own dilution and volume.
  claim every end in [result.low, result.high] {
    if end is some(it) {
      plate.dilution is some(dilution)
        and read_volume(plate.volume) is some(volume)
        and it.femtoliters == sample_femtoliters(volume, dilution)
    }
  }

  (some(dilution), some(volume)) = (plate.dilution, read_volume(plate.volume)) else return Ends {}
  femtoliters = sample_femtoliters(volume, dilution)
  match (plate.standing(countable), plate.tally()) {
    (:usable, some(tally)) => Ends {
      low: Concentration { colonies: tally.count.low, femtoliters },
      high: Concentration { colonies: tally.count.high, femtoliters },
    }
    (:too_few, _) => Ends { high: Concentration { colonies: countable.least, femtoliters } }
    (:too_many, _) => Ends { low: Concentration { colonies: countable.most, femtoliters } }
    else => Ends {}
  }
}

// The places of the plate with the highest low end, and the one with the lowest high end.
pub data Disagreement { higher: Size, lower: Size }

spec fn is_over_twice(higher: Ends, lower: Ends) -> Bool {
  (some(top), some(bottom)) = (higher.low, lower.high) else return false
  top.colonies * bottom.femtoliters > 2 * bottom.colonies * top.femtoliters
}

// Whether a plate's low end is as high as another plate's, and higher if that one is earlier.
spec fn reaches_above(place: Int, plate: Ends, other_place: Int, other: Ends) -> Bool {
  end = plate.low else return false
  rival = other.low else return true
  over = end.colonies * rival.femtoliters - rival.colonies * end.femtoliters
  over > 0 or (over == 0 and place <= other_place)
}

spec fn reaches_below(place: Int, plate: Ends, other_place: Int, other: Ends) -> Bool {
  end = plate.high else return false
  rival = other.high else return true
  under = rival.colonies * end.femtoliters - end.colonies * rival.femtoliters
  under > 0 or (under == 0 and place <= other_place)
}

// The used plates are compared first, and if they agree, those that are out of range join them.
pub fn disagreement(plates: [Entry], countable: Countable) -> Disagreement? {
  spec ends = plates.map(plate => ends_of(plate, countable))
  spec is_used = plates.map(plate => plate.standing(countable) == :usable)
  spec used_disagree = any a in 0..plates.size {
    any b in 0..plates.size {
      is_used[a] and is_used[b] and is_over_twice(ends[a], ends[b])
    }
  }

  claim if result is some(pair) {
    pair.higher < plates.size
      and pair.lower < plates.size
      and is_over_twice(ends[pair.higher], ends[pair.lower])
      and used_disagree == (is_used[pair.higher] and is_used[pair.lower])
      and every other in 0..plates.size {
        (used_disagree and not is_used[other])
          or (reaches_above(pair.higher, ends[pair.higher], other, ends[other])
            and reaches_below(pair.lower, ends[pair.lower], other, ends[other]))
      }
  }

  // No plate can be sure to give over twice what another does without a warning.
  claim if result is none {
    every a in 0..plates.size {
      every b in 0..plates.size { not is_over_twice(ends[a], ends[b]) }
    }
  }

  // There's no false alarm, since the counts as they were typed are over twice apart too.
  claim if result is some(pair)
      and plates[pair.higher].tally() is some(higher)
      and plates[pair.lower].tally() is some(lower) {
    higher.count.low * lower.femtoliters() > 2 * lower.count.high * higher.femtoliters()
  }

  used = plates.map(plate => if plate.standing(countable) == :usable {
    ends_of(plate, countable)
  } else {
    Ends {}
  })

  furthest_apart(used) else furthest_apart(plates.map(plate => ends_of(plate, countable)))
}

// It's none unless one gives over twice what the other does.
fn furthest_apart(plates: [Ends]) -> Disagreement? {
  claim match result {
    some(pair) => pair.higher < plates.size
      and pair.lower < plates.size
      and is_over_twice(plates[pair.higher], plates[pair.lower])
      and every other in 0..plates.size {
        reaches_above(pair.higher, plates[pair.higher], other, plates[other])
          and reaches_below(pair.lower, plates[pair.lower], other, plates[other])
      }
    none => every a in 0..plates.size {
      every b in 0..plates.size { not is_over_twice(plates[a], plates[b]) }
    }
  }

  (higher, lower) = (try furthest(plates, :up), try furthest(plates, :down))
  (top, bottom) = (try plates[higher].low, try plates[lower].high)
  doubled = Concentration { ..bottom, colonies: 2 * bottom.colonies }
  if top.is_at_most(doubled) { none } else { Disagreement { higher, lower } }
}

// A plate is sure to reach up as far as its low end, and down as far as its high end.
type Way = up | down

fn Ends.reach(self, way: Way) -> Concentration? {
  if way == :up { @low } else { @high }
}

fn is_further(way: Way, end: Concentration, other: Concentration) -> Bool {
  if way == :up { not end.is_at_most(other) } else { not other.is_at_most(end) }
}

spec fn reaches_past(way: Way, plates: [Ends], place: Int, other: Int) -> Bool {
  0 <= place < plates.size and 0 <= other < plates.size and match way {
    :up => reaches_above(place, plates[place], other, plates[other])
    :down => reaches_below(place, plates[place], other, plates[other])
  }
}

// The place of the plate that reaches furthest one way.
fn furthest(plates: [Ends], way: Way) -> Size? {
  claim match result {
    some(best) => best < plates.size
      and every other in 0..plates.size { reaches_past(way, plates, best, other) }
    none => every plate in plates {
      if way == :up { plate.low is none } else { plate.high is none }
    }
  }

  first = try plates.find_where(plate => plate.reach(way) is not none)
  var best = first
  for place, plate in plates {
    invariant best <= max(first, place)
      and best < plates.size
      and plates[best].reach(way) is not none

    // No plate so far reaches further.
    invariant every other in 0..place { reaches_past(way, plates, best, other) }

    (some(end), some(best_end)) = (plate.reach(way), plates[best].reach(way)) else continue
    if is_further(way, end, best_end) { best = place }
  }

  best
}

pub fn warning(plates: [Entry], countable: Countable) -> Text? {
  pair = try disagreement(plates, countable)
  (higher, lower) = (plates[pair.higher].name(), plates[pair.lower].name())
  fate = match (plates[pair.higher].standing(countable), plates[pair.lower].standing(countable)) {
    (:usable, :usable) => "Both are still in the sum."
    (:usable, _) => "Plate {lower} is left out, and plate {higher} is still in the sum."
    (_, :usable) => "Plate {higher} is left out, and plate {lower} is still in the sum."
    else => "Both are left out."
  }

  "Plates {min(higher, lower)} and {max(higher, lower)} disagree: {higher} gives more than twice the concentration that {lower} does. Check for a mislabeled tube. {fate}"
}
