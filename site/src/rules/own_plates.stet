// The result of a student's own plates, which goes by the same sums as practice.
import ./countable { Countable, Standing }
import ./doubt { Target, stated_doubt }
import ./entry { Entry, read_volume }
import ./estimate { is_usable, usable_pool }
import ./figures { plates_text, spread_text }
import ./plate { Tally }
import ./reported { to_report }
import ./second_look { warning }
import ./working { Working, count_line, is_named, luck_notes, naming, proviso, steps }

// The plates that have a count, which are all that the sums see.
pub fn tallies(entries: [Entry]) -> List<Tally> { entries.filter_map(entry => entry.tally()) }

// The plates that are shown as used are each in the sum once, and no other is in it at all.
pub proof fn used_plates_are_summed_once(entries: [Entry], countable: Countable) {
  pool = usable_pool(tallies(entries), countable)
  used = entries.filter(entry => entry.standing(countable) == :usable)
  claim every entry in used { entry.tally() is not none }
  claim pool.colonies.low == used.sum(entry => entry.tally()?.count.low else 0)
  claim pool.colonies.high == used.sum(entry => entry.tally()?.count.high else 0)
  claim pool.femtoliters == used.sum(entry => entry.tally()?.femtoliters() else 0)

  usable_tallies_are_the_used(entries, countable)
}

proof fn usable_tallies_are_the_used(entries: [Entry], countable: Countable) {
  usable = entries.filter_map(entry => entry.tally()).filter(plate => is_usable(plate, countable))
  used = entries.filter(entry => entry.standing(countable) == :usable)
  claim usable.sum(plate => plate.count.low) == used.sum(entry => entry.tally()?.count.low else 0)
  claim usable.sum(plate => plate.count.high) == used.sum(entry => entry.tally()?.count.high else 0)
  claim usable.sum(plate => plate.femtoliters())
    == used.sum(entry => entry.tally()?.femtoliters() else 0)

  if entries.is_empty() { return }
  usable_tallies_are_the_used(entries[1..], countable)
  all = entries.filter_map(entry => entry.tally())
  rest = entries[1..].filter_map(entry => entry.tally())
  usable_rest = rest.filter(plate => is_usable(plate, countable))
  used_rest = entries[1..].filter(entry => entry.standing(countable) == :usable)
  if entries[0].tally() is some(first) {
    prove all == [first] + rest
    prove is_usable(first, countable) == (entries[0].standing(countable) == :usable)
    if is_usable(first, countable) {
      prove usable == [first] + usable_rest
      prove used == [entries[0]] + used_rest
    } else {
      prove usable == usable_rest and used == used_rest
    }
  } else {
    prove all == rest
    prove usable == usable_rest and used == used_rest
  }
}

// The names of the plates that have this standing.
pub fn names(entries: [Entry], countable: Countable, standing: Standing) -> List<Text> {
  claim every name: Text {
    result.has(name) == any entry in entries {
      entry.name() == name and entry.standing(countable) == standing
    }
  }

  entries.filter(entry => entry.standing(countable) == standing).map(entry => entry.name())
}

// The plates that the range comes from.
pub fn doubtful_plate_names(plates: [Tally], countable: Countable) -> List<Text> {
  plates
    .filter(
      plate => not plate.count.is_exact() and not countable.standing(plate.count).is_left_out()
    )
    .map(plate => plate.name)
}

fn left_out(entries: [Entry], countable: Countable) -> List<Text> {
  // Every plate that's left out is named, with the right reason.
  claim every entry in entries {
    match entry.standing(countable) {
      :too_many => is_named(
        entry.name(),
        "Left out for having over {countable.most.with_noun("colony", "colonies")}: ",
        result,
      )
      :too_few => is_named(
        entry.name(),
        "Left out for having under {countable.least.with_noun("colony", "colonies")}: ",
        result,
      )
      :unfinished => is_named(entry.name(), "Left out as unfinished: ", result)
      :spoiled => is_named(entry.name(), "Left out as spoiled: ", result)
      :usable | :borderline => true
    }
  }

  naming(
    "Left out for having over {countable.most.with_noun("colony", "colonies")}: ",
    names(entries, countable, :too_many),
  )
    + naming(
      "Left out for having under {countable.least.with_noun("colony", "colonies")}: ",
      names(entries, countable, :too_few),
    )
    + naming("Left out as unfinished: ", names(entries, countable, :unfinished))
    + naming("Left out as spoiled: ", names(entries, countable, :spoiled))
}

fn doubts(plates: [Tally], countable: Countable) -> List<Text> {
  doubtful = doubtful_plate_names(plates, countable)
  if doubtful.is_empty() { return [] }
  [
    match stated_doubt(plates, countable) {
      some(percent) =>
        "The range of ±{percent}% covers every count that you allowed for {plates_text(doubtful)}."
      none => "This result holds only if {proviso(plates, countable)}. Otherwise there will be no estimate."
    },
  ]
}

fn entry_line(entry: Entry, countable: Countable) -> Text {
  if entry.tally() is some(tally) { return count_line(tally) }
  match (entry.standing(countable), entry.dilution, read_volume(entry.volume)) {
    (:too_many, some(dilution), some(volume)) =>
      "Plate {entry.name()}: {spread_text(volume, dilution)}, TNTC"
    (:spoiled, _, _) => "Plate {entry.name()}: spoiled"
    else => "Plate {entry.name()}: unfinished"
  }
}

pub fn own_working(entries: [Entry], countable: Countable, target: Target) -> Working {
  plates = tallies(entries)
  Working {
    title: "My plates",
    countable,
    counts: entries.map(entry => entry_line(entry, countable)),
    steps: steps(plates, countable),
    notes: left_out(entries, countable) + doubts(plates, countable) + luck_notes(plates, countable),
    warning: warning(entries, countable),
    reported: to_report(plates, countable, target),
  }
}
