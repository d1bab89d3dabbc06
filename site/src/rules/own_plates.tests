import random
import ./examples { entry_of, plate_of, usual }
import ./working { practice_working }

fn lines_for(entries: [Entry]) -> List<Text> {
  own_working(entries, usual, 10).text().lines().map(line => "{line}")
}

test "the working has every plate, whatever became of it" {
  entries = [
    entry_of(0, 3, "TNTC"),
    entry_of(1, 4, "230-234"),
    Entry { ..entry_of(2, 4, "244"), is_spoiled: true },
    entry_of(3, 5, "33.5"),
    entry_of(5, 5, "28"),
    entry_of(6, 0, "301", volume: "1"),
  ]
  expect lines_for(entries) == [
    "My plates",
    "Countable range: 30–300 colonies",
    "",
    "Plate A: 0.1 mL of 10⁻³, TNTC",
    "Plate B: 0.1 mL of 10⁻⁴, 230–234 colonies",
    "Plate C: spoiled",
    "Plate D: unfinished",
    "Plate F: 0.1 mL of 10⁻⁵, 28 colonies",
    "Plate G: 1 mL undiluted, 301 colonies",
    "",
    "Add up the colonies on plate B: (230–234) = 230–234",
    "Add up the undiluted sample that was plated: 0.1 mL × 10⁻⁴ = 0.00001 mL",
    "Divide: (230–234) ÷ 0.00001 mL = 2.30–2.34 × 10⁷ CFU/mL",
    "",
    "Left out for having over 300 colonies: plates A and G.",
    "Left out for having under 30 colonies: plate F.",
    "Left out as unfinished: plate D.",
    "Left out as spoiled: plate C.",
    "The range of ±1% covers every count that you allowed for plate B.",
    "Which cells land on a plate is luck. That adds about ±13% (19 times in 20), which no judging removes.",
    "",
    "To report: 2.3 × 10⁷ CFU/mL (2.0 × 10⁷ to 2.7 × 10⁷)",
    "The brackets allow for both doubt and luck.",
  ]
}

test "the least sample that a plate can have is written in full" {
  expect lines_for([entry_of(0, 8, "300", volume: "0.001")])
    .has("Divide: 300 ÷ 0.00000000001 mL = 3.00 × 10¹³ CFU/mL")
}

test "the notes say when the result rests on borderline plates alone" {
  expect own_working([entry_of(0, 4, "25-35")], usual, 10).notes == [
    "This result holds only if plate A turns out countable. Otherwise there will be no estimate.",
  ]
}

test "each count in either working has the right word for its colonies" {
  (low, more) = (each(0, 1, 2, 11, 1001), each(0, 2))
  countable = Countable { least: each(1, 2, 30), most: each(30, 101) }
  text = own_working([entry_of(0, 4, "{low}-{low + more}")], countable, 10).text()
    + " "
    + practice_working("Sample", [plate_of(low, List<Size>.filled(more / 2, 2))], countable, 10)
      .text()
  words = text.words().list()
  for place, word in words {
    if word.starts_with("colon") {
      expect word.starts_with("colony") == (words[place - 1] == "1")
    }
  }
}

fn warning_for(entries: [Entry]) -> Text { own_working(entries, usual, 10).warning else "" }

test "a plate that's out of range is compared as though it were at the range's end" {
  (empty, crowded) = (entry_of(1, 4, "0"), entry_of(1, 4, "TNTC"))
  expect warning_for([entry_of(0, 4, "60"), empty]) == ""
  expect warning_for([entry_of(0, 4, "61"), empty])
    == "Plates A and B disagree: A gives more than twice the concentration that B does. Check for a mislabeled tube. Plate B is left out, and plate A is still in the sum."
  expect warning_for([entry_of(0, 4, "150"), crowded]) == ""
  expect warning_for([entry_of(0, 4, "149"), crowded])
    == "Plates A and B disagree: B gives more than twice the concentration that A does. Check for a mislabeled tube. Plate B is left out, and plate A is still in the sum."
}

test "used plates that disagree are named, though one that's left out is further off" {
  entries = [
    entry_of(0, 3, "TNTC"), entry_of(1, 4, "232"), entry_of(2, 4, "244"), entry_of(3, 6, "33"),
    entry_of(4, 5, "28"), entry_of(5, 4, "2"),
  ]
  expect warning_for(entries)
    == "Plates B and D disagree: D gives more than twice the concentration that B does. Check for a mislabeled tube. Both are still in the sum."
}

type Kind = counted | crowded | blank | spoiled

data Drawn { kind: Kind, low: Int, more: Int, dilution: Int, volume: Int }
  where 0 <= low <= 14 and 0 <= more <= 3 and 0 <= dilution <= 8 and 1 <= volume <= 999

fn Drawn.entry(self, letter: Int) -> Entry {
  colonies = match @kind {
    :crowded => "TNTC"
    :blank => ""
    else => "{@low}-{@low + @more}"
  }

  Entry {
    ..entry_of(letter, @dilution, colonies, volume: "0.{@volume.zero_pad(3)}"),
    is_spoiled: @kind == :spoiled,
  }
}

// How the line that names the plate has to begin, when 4 to 11 are countable.
fn Drawn.opening(self) -> Str {
  if @kind == :spoiled { return "Left out as spoiled" }
  if @kind == :blank { return "Left out as unfinished" }
  if @kind == :crowded or @low > 11 { return "Left out for having over 11" }
  if @low + @more < 4 { return "Left out for having under 4" }
  if @low >= 4 and @low + @more <= 11 { "Add up the colonies" } else { "Allow for" }
}

test "each plate is named once, and only the used ones are summed" (drawn: [Drawn; 5]) {
  // No other capital from G to K is in the working.
  entries = List.filled_by(5, i => drawn[i].entry(6 + i))
  shown = own_working(entries, Countable { least: 4, most: 11 }, 10)
  lines =
    shown.steps.map(step => step.title) + shown.notes.filter(note => note.starts_with("Left out"))
  for i, plate in drawn {
    found = lines.filter(line => line.contains(entries[i].name()))
    expect found.size == 1 and found[0].starts_with(plate.opening())
  }

  used = drawn.filter(plate => plate.opening() == "Add up the colonies")
  pool = usable_pool(tallies(entries), Countable { least: 4, most: 11 })
  expect pool.colonies.low == used.sum(plate => plate.low)
  expect pool.colonies.high == used.sum(plate => plate.low + plate.more)
  expect pool.femtoliters == used.sum(plate => plate.volume * 10.pow(9 - plate.dilution))
}

// The ends of a plate's concentration in colonies per 0.2 mL of sample, when 4 to 11 are countable.
fn Drawn.ends(self) -> (Int?, Int?) {
  scale = 10.pow(@dilution) * 200 / @volume
  match @opening() {
    "Add up the colonies" => (@low * scale, (@low + @more) * scale)
    "Left out for having under 4" => (none, 4 * scale)
    "Left out for having over 11" => (11 * scale, none)
    else => (none, none)
  }
}

// Of all the pairs that disagree, the first of those that are furthest apart.
fn worst_pair(plates: [Drawn], places: [Int]) -> (Int, Int)? {
  var pairs = List<(Int, Int, Int, Int)>()
  for higher in places {
    for lower in places {
      (some(low), some(high)) = (plates[higher].ends().0, plates[lower].ends().1) else continue
      if low > 2 * high { pairs.push((-low, high, higher, lower)) }
    }
  }

  (_, _, higher, lower) = try pairs.min()
  (higher, lower)
}

// There are few dilutions and volumes, so that plates often tie, or are just twice each other.
fn random_plate(edit rng: random.Rng) -> Drawn {
  Drawn {
    kind: [Kind.crowded, :blank, :spoiled].get(rng.below(12)) else :counted,
    low: rng.below(15),
    more: rng.below(3),
    dilution: rng.below(8) / 7,
    volume: 100 + 100 * rng.below(2),
  }
}

test "the warning names the two plates that are furthest apart, and those of them that are left out" {
  var rng = random.new(each(0..2000))
  plates = List.filled_by(2 + rng.below(5), _ => random_plate(edit rng))
  entries = List.filled_by(plates.size, i => plates[i].entry(i))
  said = own_working(entries, Countable { least: 4, most: 11 }, 10).warning
  all = List.filled_by(plates.size, i => Int(i))
  used = all.filter(i => plates[i].opening() == "Add up the colonies")
  (higher, lower) = worst_pair(plates, used) else worst_pair(plates, all) else {
    expect said is none
    return
  }

  words = said else ""
  expect words.contains(
    "{entries[higher].name()} gives more than twice the concentration that {entries[lower].name()} does"
  )
  expect words.contains(match [higher, lower].filter(i => not used.has(i)) {
    [] => "Both are still in the sum."
    [only] => "Plate {entries[only].name()} is left out,"
    else => "Both are left out."
  })
}
