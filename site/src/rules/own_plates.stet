// The result of a student's own plates, which goes by the same sums as practice.
import ./countable { Countable, PlateStanding }
import ./disagreement { warning }
import ./doubt { Target }
import ./entry { Entry, read_volume }
import ./estimate { is_usable, usable_pool }
import ./figures { spread_text }
import ./notes { DoubtSource, is_accounted_for, notes }
import ./plate { Tally }
import ./reported { to_report }
import ./working { Working, count_line, steps }

// The plates that have a count, which are all that the sums see.
pub fn tallies(entries: [Entry]) -> List<Tally> { entries.filter_map(entry => entry.tally()) }

// The plates that are shown as used are each in the sum once, and no other is in it at all.
pub proof fn used_plates_are_summed_once(entries: [Entry], countable: Countable) {
  pool = usable_pool(tallies(entries), countable)
  used = entries.filter(entry => entry.standing(countable) == :usable)
  claim every entry in used { entry.tally() is not none }
  claim pool.colonies.low == used.sum(entry => entry.tally()?.count.low else 0)
  claim pool.colonies.high == used.sum(entry => entry.tally()?.count.high else 0)
  claim pool.femtoliters == used.sum(entry => entry.tally()?.femtoliters() else 0)

  usable_tallies_are_the_used(entries, countable)
}

proof fn usable_tallies_are_the_used(entries: [Entry], countable: Countable) {
  usable = entries.filter_map(entry => entry.tally()).filter(plate => is_usable(plate, countable))
  used = entries.filter(entry => entry.standing(countable) == :usable)
  claim usable.sum(plate => plate.count.low) == used.sum(entry => entry.tally()?.count.low else 0)
  claim usable.sum(plate => plate.count.high) == used.sum(entry => entry.tally()?.count.high else 0)
  claim usable.sum(plate => plate.femtoliters())
    == used.sum(entry => entry.tally()?.femtoliters() else 0)

  if entries.is_empty() { return }
  usable_tallies_are_the_used(entries[1..], countable)
  all = entries.filter_map(entry => entry.tally())
  rest = entries[1..].filter_map(entry => entry.tally())
  usable_rest = rest.filter(plate => is_usable(plate, countable))
  used_rest = entries[1..].filter(entry => entry.standing(countable) == :usable)
  if entries[0].tally() is some(first) {
    prove all == [first] + rest
    prove is_usable(first, countable) == (entries[0].standing(countable) == :usable)
    if is_usable(first, countable) {
      prove usable == [first] + usable_rest
      prove used == [entries[0]] + used_rest
    } else {
      prove usable == usable_rest and used == used_rest
    }
  } else {
    prove all == rest
    prove usable == usable_rest and used == used_rest
  }
}

pub fn standings(entries: [Entry], countable: Countable) -> List<PlateStanding> {
  claim result.size == entries.size and every place, entry in entries {
    result[place].name == entry.name() and result[place].standing == entry.standing(countable)
  }

  entries.map(entry => PlateStanding { name: entry.name(), standing: entry.standing(countable) })
}

// The plates that the range comes from.
pub fn doubtful_plate_names(plates: [Tally], countable: Countable) -> List<Text> {
  plates
    .filter(
      plate => not plate.count.is_exact() and not countable.standing(plate.count).is_left_out()
    )
    .map(plate => plate.name)
}

fn entry_line(entry: Entry, countable: Countable) -> Text {
  if entry.tally() is some(tally) { return count_line(tally) }
  match (entry.standing(countable), entry.dilution, read_volume(entry.volume)) {
    (:too_many, some(dilution), some(volume)) =>
      "Plate {entry.name()}: {spread_text(volume, dilution)}, TNTC"
    (:spoiled, _, _) => "Plate {entry.name()}: spoiled"
    else => "Plate {entry.name()}: unfinished"
  }
}

pub fn own_working(entries: [Entry], countable: Countable, target: Target) -> Working {
  // Every plate that's left out is named, with the right reason.
  claim every entry in entries {
    is_accounted_for(entry.name(), entry.standing(countable), countable, result.notes)
  }

  plates = tallies(entries)
  source = DoubtSource.doubtful_counts(doubtful_plate_names(plates, countable))
  Working {
    title: "My plates",
    countable,
    counts: entries.map(entry => entry_line(entry, countable)),
    steps: steps(plates, countable),
    notes: notes(plates, standings(entries, countable), source, countable),
    warning: warning(entries, countable),
    reported: to_report(plates, countable, target),
  }
}
