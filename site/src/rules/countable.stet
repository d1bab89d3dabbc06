// Which plates can be used. A sparse plate is too much a matter of chance, and on a crowded one the
// colonies run together.
import ./plate { Tally, Span }

// The chosen countable range, with both ends included.
pub data Countable { least: Size, most: Size } where 1 <= least <= most

pub fn Countable.has(self, colonies: Int) -> Bool {
  claim result == not (colonies < @least or colonies > @most)

  @least <= colonies <= @most
}

// A borderline plate could end up inside the range or outside it, depending on its unjudged blobs.
// Only a student's own plate can be unfinished or spoiled.
pub table Standing | label: Str {
  usable           | "Used"
  borderline       | "Borderline"
  too_few          | "Left out, too few"
  too_many         | "Left out, too many"
  unfinished       | "Left out, unfinished"
  spoiled          | "Left out, spoiled"
}

pub fn Standing.is_left_out(self) -> Bool {
  claim result == (self != :usable and self != :borderline)

  self is :too_few | :too_many | :unfinished | :spoiled
}

pub fn Countable.standing(self, count: Span) -> Standing {
  claim (result == :usable) == (@has(count.low) and @has(count.high))
  claim (result == :too_few) == (count.high < @least)
  claim (result == :too_many) == (count.low > @most)
  claim result != :unfinished and result != :spoiled

  // A plate is never used while it might be out of range, or left out while it might be in.
  claim every colonies in count.low..=count.high {
    if @has(colonies) { not result.is_left_out() } else { result != :usable }
  }

  claim if count.is_exact() { result != :borderline }

  if count.high < @least {
    :too_few
  } else if count.low > @most {
    :too_many
  } else if @least <= count.low and count.high <= @most {
    :usable
  } else {
    :borderline
  }
}

// What a plate's count has to come to, if the plate is to be used.
pub fn Countable.part_in_range(self, count: Span) -> Span {
  require count.high >= @least and count.low <= @most
  claim every colonies: Int {
    result.has(colonies) == (count.has(colonies) and @has(colonies))
  }

  Span { low: max(count.low, @least), high: min(count.high, @most) }
}

// A plate's name and what became of it, whether it's a practice plate or the student's own.
pub data PlateStanding { name: Text, standing: Standing }

pub fn Countable.standings(self, plates: [Tally]) -> List<PlateStanding> {
  claim result.size == plates.size and every place, plate in plates {
    result[place].name == plate.name and result[place].standing == @standing(plate.count)
  }

  plates.map(plate => PlateStanding { name: plate.name, standing: @standing(plate.count) })
}

pub fn names_with(standing: Standing, plates: [PlateStanding]) -> List<Text> {
  claim every name: Text {
    result.has(name) == any plate in plates { plate.name == name and plate.standing == standing }
  }

  plates.filter(plate => plate.standing == standing).map(plate => plate.name)
}

test "both ends of the range are countable" {
  countable = Countable { least: 30, most: 300 }
  standings = [(29, 29), (29, 30), (30, 300), (300, 301), (301, 301), (0, 400)].map(
    ((low, high)) => countable.standing(Span { low, high })
  )
  expect standings == [:too_few, :borderline, :usable, :borderline, :too_many, :borderline]
}
