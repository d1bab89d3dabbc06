import random
import ./examples { Drawn, Kind, entry_of, narrow, usual }
import ./own_plates { own_working }

test "plates disagree once one is more than twice another" {
  expect disagreement([entry_of(0, 2, "100"), entry_of(1, 2, "200")], usual) is none
  expect disagreement([entry_of(0, 2, "100"), entry_of(1, 2, "201")], usual)
    == Disagreement { higher: 1, lower: 0 }
}

test "they're compared by their nearest ends, at their own dilutions and volumes" {
  expect disagreement([entry_of(0, 4, "90-100"), entry_of(1, 4, "200-250")], usual) is none
  plates = [entry_of(0, 4, "40", volume: "0.02"), entry_of(1, 4, "300"), entry_of(2, 5, "30")]
  expect disagreement(plates, usual) is none

  // These are 33⅓ and 67 per mL, and then 33⅔ and 67.
  thin = entry_of(1, 0, "67", volume: "1")
  expect disagreement([entry_of(0, 0, "30", volume: "0.9"), thin], usual) is not none
  expect disagreement([entry_of(0, 0, "30", volume: "0.891"), thin], usual) is none
}

test "plates that are out of range are compared, but not borderline, spoiled or unfinished ones" {
  plates = [
    entry_of(0, 4, "100"),
    entry_of(1, 4, "290-310"),
    Entry { ..entry_of(2, 6, "TNTC"), is_spoiled: true },
    entry_of(3, 6, "TNTC", volume: ""),
    entry_of(4, 4, "10"),
    entry_of(5, 4, "900"),
  ]
  expect disagreement(plates[..4], usual) is none and disagreement([], usual) is none
  expect disagreement(plates, usual) == Disagreement { higher: 5, lower: 4 }
}

test "the furthest apart are named, and the earlier of two" {
  plates = [
    entry_of(0, 4, "60"),
    entry_of(1, 4, "250"),
    entry_of(2, 4, "50"),
    entry_of(3, 4, "300"),
    entry_of(4, 4, "100", volume: "0.2"),
    entry_of(5, 5, "30"),
  ]
  expect disagreement(plates, usual) == Disagreement { higher: 3, lower: 2 }
}

fn warning_for(entries: [Entry]) -> Text { own_working(entries, usual, 10).warning else "" }

test "a plate that's out of range is compared as though it were at the range's end" {
  (empty, crowded) = (entry_of(1, 4, "0"), entry_of(1, 4, "TNTC"))
  expect warning_for([entry_of(0, 4, "60"), empty]) == ""
  expect warning_for([entry_of(0, 4, "61"), empty])
    == "Plates A and B disagree: A gives more than twice the concentration that B does. Check for a mislabeled tube. Plate B is left out, and plate A is still in the sum."
  expect warning_for([entry_of(0, 4, "150"), crowded]) == ""
  expect warning_for([entry_of(0, 4, "149"), crowded])
    == "Plates A and B disagree: B gives more than twice the concentration that A does. Check for a mislabeled tube. Plate B is left out, and plate A is still in the sum."
}

test "used plates that disagree are named, though one that's left out is further off" {
  entries = [
    entry_of(0, 3, "TNTC"), entry_of(1, 4, "232"), entry_of(2, 4, "244"), entry_of(3, 6, "33"),
    entry_of(4, 5, "28"), entry_of(5, 4, "2"),
  ]
  expect warning_for(entries)
    == "Plates B and D disagree: D gives more than twice the concentration that B does. Check for a mislabeled tube. Both are still in the sum."
}

// The rest is a plain model of the warning, which tries every pair.

// The ends of a plate's concentration in colonies per 0.2 mL of sample, in the narrow range.
fn plain_ends(plate: Drawn) -> (Int?, Int?) {
  scale = 10.pow(plate.dilution) * 200 / plate.volume
  match plate.standing() {
    :usable => (plate.low * scale, (plate.low + plate.more) * scale)
    :too_few => (none, 4 * scale)
    :too_many => (11 * scale, none)
    else => (none, none)
  }
}

// Of all the pairs that disagree, the first of those that are furthest apart.
fn worst_pair(plates: [Drawn], places: [Int]) -> (Int, Int)? {
  var pairs = List<(Int, Int, Int, Int)>()
  for higher in places {
    for lower in places {
      (some(low), some(high)) =
        (plain_ends(plates[higher]).0, plain_ends(plates[lower]).1) else continue
      if low > 2 * high { pairs.push((-low, high, higher, lower)) }
    }
  }

  (_, _, higher, lower) = try pairs.min()
  (higher, lower)
}

// There are few dilutions and volumes, so that plates often tie, or are just twice each other.
fn random_plate(edit rng: random.Rng) -> Drawn {
  Drawn {
    kind: [Kind.crowded, :blank, :spoiled].get(rng.below(12)) else :counted,
    low: rng.below(15),
    more: rng.below(3),
    dilution: rng.below(8) / 7,
    volume: 100 + 100 * rng.below(2),
  }
}

test "the warning names the two plates that are furthest apart, and those of them that are left out" {
  var rng = random.new(each(0..2000))
  plates = List.filled_by(2 + rng.below(5), _ => random_plate(edit rng))
  entries = List.filled_by(plates.size, i => plates[i].entry(i))
  said = own_working(entries, narrow, 10).warning
  all = List.filled_by(plates.size, i => Int(i))
  used = all.filter(i => plates[i].standing() == :usable)
  (higher, lower) = worst_pair(plates, used) else worst_pair(plates, all) else {
    expect said is none
    return
  }

  words = said else ""
  expect words.contains(
    "{entries[higher].name()} gives more than twice the concentration that {entries[lower].name()} does"
  )
  expect words.contains(match [higher, lower].filter(i => not used.has(i)) {
    [] => "Both are still in the sum."
    [only] => "Plate {entries[only].name()} is left out,"
    else => "Both are left out."
  })
}
