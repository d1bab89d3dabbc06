// The working, as a student would write it out.
import ./concentration { Concentration, Estimate }
import ./countable { Countable }
import ./doubt { Target, stated_doubt }
import ./estimate { Pool, estimate, usable_pool }
import ./figures {
  concentration_text, dilution_text, plates_text, span_in_colonies, span_text, spread_text,
  volume_text,
}
import ./plate { Plate, Span, Tally, tallies }
import ./queue { blobs_in_doubt }
import ./reported { Reported, brackets_note, to_report }

pub data Step { title: Text, sum: Text, outcome: Text }

pub fn steps(plates: [Tally], countable: Countable) -> List<Step> {
  // The working ends in the headline's figure, and there's none if every plate is left out.
  claim match estimate(plates, countable) {
    some(range) => result.last()?.outcome == "{concentration_text(range)} CFU/mL"
    none => result.is_empty()
  }

  range = estimate(plates, countable) else return []
  usable = plates.filter(plate => countable.standing(plate.count) == :usable)
  var found = pooling_steps(usable, usable_pool(plates, countable))
  borderline = plates.filter(plate => countable.standing(plate.count) == :borderline)
  if not borderline.is_empty() { found.push(borderline_step(borderline, countable, range)) }
  found
}

// The sums for the lowest and the highest that the plates could come to, in or out.
fn borderline_step(borderline: [Tally], countable: Countable, range: Estimate) -> Step {
  names = plates_text(borderline.map(plate => plate.name))
  shares = borderline.map(
    plate => "{plate.name} would add {span_in_colonies(countable.part_in_range(plate.count))} in {plated(plate)}"
  )
  (lowest, highest) = (division(range.low), division(range.high))
  Step {
    title: "Allow for {names}, which may be used or left out ({shares.join("; ")})",
    sum: if range.is_exact() { lowest } else { "({lowest}) to ({highest})" },
    outcome: "{concentration_text(range)} CFU/mL",
  }
}

fn division(concentration: Concentration) -> Text {
  "{concentration.colonies} ÷ {sample_text(concentration.femtoliters)}"
}

fn sample_text(femtoliters: Int) -> Text { "{(F64(femtoliters) / 1e12).without_exponent()} mL" }

fn pooling_steps(usable: [Tally], pool: Pool) -> List<Step> {
  concentration = pool.concentration() else return []
  milliliters = sample_text(pool.femtoliters)
  [
    Step {
      title: "Add up the colonies on {plates_text(usable.map(plate => plate.name))}",
      sum: usable.map(plate => term(plate.count)).join(" + "),
      outcome: span_text(pool.colonies),
    },
    Step {
      title: "Add up the undiluted sample that was plated",
      sum: usable.map(plated).join(" + "),
      outcome: milliliters,
    },
    Step {
      title: "Divide",
      sum: "{term(pool.colonies)} ÷ {milliliters}",
      outcome: "{concentration_text(concentration)} CFU/mL",
    },
  ]
}

fn plated(plate: Tally) -> Text {
  "{volume_text(plate.volume)} × {dilution_text(plate.dilution)}"
}

// A range is bracketed so that its dash isn't read as a minus.
fn term(count: Span) -> Text {
  if count.is_exact() { span_text(count) } else { "({span_text(count)})" }
}

// What has to be said beside the result: which plates were left out, and what doubt remains.
pub fn caveats(plates: [Tally], countable: Countable, unjudged: Int) -> List<Text> {
  // Every plate that's left out is named, with the right reason.
  spec crowded = "Left out for having over {countable.most.with_noun("colony", "colonies")}: "
  spec sparse = "Left out for having under {countable.least.with_noun("colony", "colonies")}: "
  claim every plate in plates {
    plate.count.low <= countable.most or is_named(plate.name, crowded, result)
  }

  claim every plate in plates {
    plate.count.high >= countable.least or is_named(plate.name, sparse, result)
  }

  naming(
    "Left out for having over {countable.most.with_noun("colony", "colonies")}: ",
    countable.names(plates, :too_many),
  )
    + naming(
      "Left out for having under {countable.least.with_noun("colony", "colonies")}: ",
      countable.names(plates, :too_few),
    )
    + doubts(plates, countable, unjudged)
    + luck_notes(plates, countable)
}

pub spec fn is_named(name: [u8], reason: [u8], notes: [Text]) -> Bool {
  any note in notes {
    note.bytes.starts_with(reason) and note.bytes[reason.size..].contains(name)
  }
}

// A note that names some plates, unless there are none.
pub fn naming(reason: Str, names: [Text]) -> List<Text> {
  claim every name in names { is_named(name, reason, result) }

  if names.is_empty() { [] } else { ["{reason}{plates_text(names)}."] }
}

// What has to happen for there to be a result, while no plate is sure to be used.
pub fn proviso(plates: [Tally], countable: Countable) -> Text {
  names = countable.names(plates, :borderline)
  which = if names.size > 1 { "one of " } else { "" }
  "{which}{plates_text(names)} turns out countable"
}

fn doubts(plates: [Tally], countable: Countable, unjudged: Int) -> List<Text> {
  if unjudged == 0 { return [] }
  blobs = unjudged.with_noun("unjudged blob", "unjudged blobs")
  [
    match stated_doubt(plates, countable) {
      some(percent) => "The range of ±{percent}% covers every answer on offer for {blobs}."
      none => "This result holds only if {proviso(plates, countable)}, which depends on {blobs}. Otherwise there will be no estimate."
    },
  ]
}

pub fn luck_notes(plates: [Tally], countable: Countable) -> List<Text> {
  colonies = usable_pool(plates, countable).colonies
  if colonies.low == 0 { return [] }
  [
    "Which cells land on a plate is luck. That adds about ±{chance_percent(colonies)}% (19 times in 20), which no judging removes.",
  ]
}

// A count of n varies by about √n, and 95% of counts are within 1.96 times that.
fn chance_percent(colonies: Span) -> Int {
  middle = F64(colonies.low + colonies.high) / 2.0
  (196.0 / middle.sqrt()).round().to_int_clamped()
}

pub fn count_line(plate: Tally) -> Text {
  "Plate {plate.name}: {spread_text(plate.volume, plate.dilution)}, {span_in_colonies(plate.count)}"
}

// `counts` has a line for each plate.
pub data Working {
  title: Text,
  countable: Countable,
  counts: List<Text>,
  steps: List<Step>,
  notes: List<Text>,
  warning: Text? = none,
  reported: Reported?,
}

pub fn practice_working(
  title: Str,
  plates: [Plate],
  countable: Countable,
  target: Target,
) -> Working {
  counted = tallies(plates)
  Working {
    title,
    countable,
    counts: counted.map(count_line),
    steps: steps(counted, countable),
    notes: caveats(counted, countable, blobs_in_doubt(plates, countable)),
    reported: to_report(counted, countable, target),
  }
}

// The whole of the working as plain text, for a lab notebook.
pub fn Working.text(self) -> Text {
  heading = "{@title}\nCountable range: {@countable.least}–{@countable.most} colonies"
  sums = @steps.map(step => "{step.title}: {step.sum} = {step.outcome}")
  line = @reported.map(it => "{it.line()}\n{brackets_note}") else ""
  [heading, @counts.join("\n"), sums.join("\n"), @notes.join("\n"), @warning else "", line]
    .filter(part => not part.is_empty())
    .join("\n\n")
}
