// The working, as a student would write it out.
import ./concentration { Concentration, Estimate }
import ./countable { Countable }
import ./doubt { Target }
import ./estimate { Pool, estimate, usable_pool }
import ./figures {
  concentration_text, dilution_text, plates_text, span_in_colonies, span_text, spread_text,
  volume_text,
}
import ./notes { DoubtSource, is_accounted_for, notes }
import ./plate { Plate, Span, Tally, tallies }
import ./queue { blobs_in_doubt }
import ./reported { Reported, brackets_note, to_report }

pub data Step { title: Text, sum: Text, outcome: Text }

pub fn steps(plates: [Tally], countable: Countable) -> List<Step> {
  // The working ends in the headline's figure, and there's none if every plate is left out.
  claim match estimate(plates, countable) {
    some(range) => result.last()?.outcome == "{concentration_text(range)} CFU/mL"
    none => result.is_empty()
  }

  range = estimate(plates, countable) else return []
  usable = plates.filter(plate => countable.standing(plate.count) == :usable)
  var found = pooling_steps(usable, usable_pool(plates, countable))
  borderline = plates.filter(plate => countable.standing(plate.count) == :borderline)
  if not borderline.is_empty() { found.push(borderline_step(borderline, countable, range)) }
  found
}

// The sums for the lowest and the highest that the plates could come to, in or out.
fn borderline_step(borderline: [Tally], countable: Countable, range: Estimate) -> Step {
  names = plates_text(borderline.map(plate => plate.name))
  shares = borderline.map(
    plate => "{plate.name} would add {span_in_colonies(countable.part_in_range(plate.count))} in {plated(plate)}"
  )
  (lowest, highest) = (division(range.low), division(range.high))
  Step {
    title: "Allow for {names}, which may be used or left out ({shares.join("; ")})",
    sum: if range.is_exact() { lowest } else { "({lowest}) to ({highest})" },
    outcome: "{concentration_text(range)} CFU/mL",
  }
}

fn division(concentration: Concentration) -> Text {
  "{concentration.colonies} ÷ {sample_text(concentration.femtoliters)}"
}

fn sample_text(femtoliters: Int) -> Text { "{(F64(femtoliters) / 1e12).without_exponent()} mL" }

fn pooling_steps(usable: [Tally], pool: Pool) -> List<Step> {
  concentration = pool.concentration() else return []
  milliliters = sample_text(pool.femtoliters)
  [
    Step {
      title: "Add up the colonies on {plates_text(usable.map(plate => plate.name))}",
      sum: usable.map(plate => term(plate.count)).join(" + "),
      outcome: span_text(pool.colonies),
    },
    Step {
      title: "Add up the undiluted sample that was plated",
      sum: usable.map(plated).join(" + "),
      outcome: milliliters,
    },
    Step {
      title: "Divide",
      sum: "{term(pool.colonies)} ÷ {milliliters}",
      outcome: "{concentration_text(concentration)} CFU/mL",
    },
  ]
}

fn plated(plate: Tally) -> Text {
  "{volume_text(plate.volume)} × {dilution_text(plate.dilution)}"
}

// A range is bracketed so that its dash isn't read as a minus.
fn term(count: Span) -> Text {
  if count.is_exact() { span_text(count) } else { "({span_text(count)})" }
}

pub fn count_line(plate: Tally) -> Text {
  "Plate {plate.name}: {spread_text(plate.volume, plate.dilution)}, {span_in_colonies(plate.count)}"
}

// `counts` has a line for each plate.
pub data Working {
  title: Text,
  countable: Countable,
  counts: List<Text>,
  steps: List<Step>,
  notes: List<Text>,
  warning: Text? = none,
  reported: Reported?,
}

pub fn practice_working(
  title: Str,
  plates: [Plate],
  countable: Countable,
  target: Target,
) -> Working {
  // Every plate that's left out is named, with the right reason.
  claim every plate in plates {
    plate.fewest() <= countable.most
      or is_accounted_for(plate.name, :too_many, countable, result.notes)
  }

  claim every plate in plates {
    plate.most() >= countable.least
      or is_accounted_for(plate.name, :too_few, countable, result.notes)
  }

  counted = tallies(plates)
  source = DoubtSource.unjudged_blobs(blobs_in_doubt(plates, countable))
  Working {
    title,
    countable,
    counts: counted.map(count_line),
    steps: steps(counted, countable),
    notes: notes(counted, countable.standings(counted), source, countable),
    reported: to_report(counted, countable, target),
  }
}

// The whole of the working as plain text, for a lab notebook.
pub fn Working.text(self) -> Text {
  heading = "{@title}\nCountable range: {@countable.least}–{@countable.most} colonies"
  sums = @steps.map(step => "{step.title}: {step.sum} = {step.outcome}")
  line = @reported.map(it => "{it.line()}\n{brackets_note}") else ""
  [heading, @counts.join("\n"), sums.join("\n"), @notes.join("\n"), @warning else "", line]
    .filter(part => not part.is_empty())
    .join("\n\n")
}
