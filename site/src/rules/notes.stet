// What has to be said beside a result: which plates were left out, and what doubt and luck remain.
import ./countable { Countable, PlateStanding, Standing, names_with }
import ./doubt { stated_doubt }
import ./estimate { usable_pool }
import ./figures { plates_text }
import ./plate { Span, Tally }

// What a range comes from. That's blobs in practice, and in My plates it's the counts that were
// typed as ranges.
pub type DoubtSource = unjudged_blobs(count: Int) | doubtful_counts(plate_names: List<Text>)

// As in "42 unjudged blobs" or "1 doubtful count".
pub fn DoubtSource.text(self) -> Text {
  match self {
    :unjudged_blobs(count) => count.with_noun("unjudged blob", "unjudged blobs")
    :doubtful_counts(names) => names.size.with_noun("doubtful count", "doubtful counts")
  }
}

// `plates` are those that have a count, and `standings` has the rest too.
pub fn notes(
  plates: [Tally],
  standings: [PlateStanding],
  source: DoubtSource,
  countable: Countable,
) -> List<Text> {
  claim every plate in standings {
    is_accounted_for(plate.name, plate.standing, countable, result)
  }

  left_out_notes(standings, countable)
    + doubt_notes(plates, source, countable)
    + luck_notes(plates, countable)
}

// Whether a plate is named with the right reason, if it's left out.
pub spec fn is_accounted_for(
  name: [u8],
  standing: Standing,
  countable: Countable,
  notes: [Text],
) -> Bool {
  match standing {
    :too_many => is_named(
      name,
      "Left out for having over {countable.most.with_noun("colony", "colonies")}: ",
      notes,
    )
    :too_few => is_named(
      name,
      "Left out for having under {countable.least.with_noun("colony", "colonies")}: ",
      notes,
    )
    :unfinished => is_named(name, "Left out as unfinished: ", notes)
    :spoiled => is_named(name, "Left out as spoiled: ", notes)
    :usable | :borderline => true
  }
}

spec fn is_named(name: [u8], reason: [u8], notes: [Text]) -> Bool {
  any note in notes {
    note.bytes.starts_with(reason) and note.bytes[reason.size..].contains(name)
  }
}

fn left_out_notes(plates: [PlateStanding], countable: Countable) -> List<Text> {
  most = countable.most.with_noun("colony", "colonies")
  least = countable.least.with_noun("colony", "colonies")
  naming("Left out for having over {most}: ", names_with(:too_many, plates))
    + naming("Left out for having under {least}: ", names_with(:too_few, plates))
    + naming("Left out as unfinished: ", names_with(:unfinished, plates))
    + naming("Left out as spoiled: ", names_with(:spoiled, plates))
}

// A note that names some plates, unless there are none.
fn naming(reason: Str, names: [Text]) -> List<Text> {
  claim every name in names { is_named(name, reason, result) }

  if names.is_empty() { [] } else { ["{reason}{plates_text(names)}."] }
}

fn doubt_notes(plates: [Tally], source: DoubtSource, countable: Countable) -> List<Text> {
  (covered, depends) = match source {
    :unjudged_blobs(0) | :doubtful_counts([]) => return []
    :unjudged_blobs(_) =>
      ("every answer on offer for {source.text()}", ", which depends on {source.text()}")
    :doubtful_counts(names) => ("every count that you allowed for {plates_text(names)}", "")
  }

  [
    match stated_doubt(plates, countable) {
      some(percent) => "The range of ±{percent}% covers {covered}."
      none => "This result holds only if {proviso(countable.standings(plates))}{depends}. Otherwise there will be no estimate."
    },
  ]
}

// What has to happen for there to be a result, while no plate is sure to be used.
pub fn proviso(plates: [PlateStanding]) -> Text {
  names = names_with(:borderline, plates)
  which = if names.size > 1 { "one of " } else { "" }
  "{which}{plates_text(names)} turns out countable"
}

fn luck_notes(plates: [Tally], countable: Countable) -> List<Text> {
  colonies = usable_pool(plates, countable).colonies
  if colonies.low == 0 { return [] }
  [
    "Which cells land on a plate is luck. That adds about ±{chance_percent(colonies)}% (19 times in 20), which no judging removes.",
  ]
}

// A count of n varies by about √n, and 95% of counts are within 1.96 times that.
fn chance_percent(colonies: Span) -> Int {
  middle = F64(colonies.low + colonies.high) / 2.0
  (196.0 / middle.sqrt()).round().to_int_clamped()
}
