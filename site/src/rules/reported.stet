// The line for a lab report: one figure, and brackets that allow for both doubt and luck.
import ./concentration { Concentration, femtoliters_in_milliliter, fractions_chain }
import ./countable { Countable }
import ./doubt { Target, firm_is_near_every_outcome, is_firm }
import ./estimate {
  could_end_as, covers_every_outcome, estimate, total_colonies, total_femtoliters, usable_pool,
}
import ./plate { Span, Tally }
import ./two_figures { has_two_figures }

pub const brackets_note = "The brackets allow for both doubt and luck."

// These are in CFU per mL, and are just the numbers that get written.
pub type Reported { pub readonly figure: Int, pub readonly low: Int, pub readonly high: Int }
  claim has_two_figures(@figure) and has_two_figures(@low) and has_two_figures(@high)
  claim @low <= @figure <= @high

pub fn Reported.line(self) -> Text {
  claim result
    == "To report: {two_figures.text(@figure)} CFU/mL ({two_figures.text(@low)} to {two_figures.text(@high)})"

  (figure, low, high) = (two_figures.text(@figure), two_figures.text(@low), two_figures.text(@high))
  "To report: {figure} CFU/mL ({low} to {high})"
}

// Whether so many trillionths of a colony come to at least 1.96 times the root of a count.
spec fn covers_luck(trillionths: Int, colonies: Int) -> Bool {
  trillionths >= 0 and trillionths * trillionths >= 1_960_000_000_000 * 1_960_000_000_000 * colonies
}

// 1.96 times the root of a count, in trillionths of a colony and rounded up. A float could put a
// bracket that falls just on a round number on the wrong side of it.
fn luck(colonies: Int) -> Int {
  require colonies >= 0
  claim covers_luck(result, colonies) and not covers_luck(result - 1, colonies)

  square = i128(1_960_000_000_000) * 1_960_000_000_000 * colonies
  var short = -1, enough = 1_960_000_000_000 * colonies
  while enough - short > 1 {
    // The answer is always above `short`, and at most `enough`.
    invariant covers_luck(enough, colonies) and not covers_luck(short, colonies)

    middle = short + (enough - short) / 2
    if i128(middle) * middle >= square { enough = middle } else { short = middle }
  }

  enough
}

proof fn luck_is_least(trillionths: Int, colonies: Int) {
  require 0 <= colonies <= Int.max_value()
  claim covers_luck(trillionths, colonies) == (trillionths >= luck(colonies))
}

fn Reported.of(colonies: Span, femtoliters: Int) -> Reported {
  require femtoliters >= 1

  // The figure is the round number that's nearest (L + H) ÷ 2 ÷ V.
  claim two_figures.is_nearest(result.figure, colonies.low + colonies.high, 2 * femtoliters)

  // The brackets are at or beyond (L − 1.96√L) ÷ V and (H + 1.96√H) ÷ V.
  spec fewest = colonies.low * 1_000_000_000_000
  spec most = colonies.high * 1_000_000_000_000
  claim result.low == 0 or covers_luck(fewest - result.low * femtoliters, colonies.low)
  claim covers_luck(result.high * femtoliters - most, colonies.high)

  // And they're the nearest round numbers that are.
  claim every other: Int {
    if has_two_figures(other) and covers_luck(fewest - other * femtoliters, colonies.low) {
      other <= result.low
    }
  }

  claim every other: Int {
    if has_two_figures(other) and covers_luck(other * femtoliters - most, colonies.high) {
      other >= result.high
    }
  }

  // Luck would take a count of under 4 below nothing.
  unlucky = max(0, colonies.low * femtoliters_in_milliliter - luck(colonies.low))
  lucky = colonies.high * femtoliters_in_milliliter + luck(colonies.high)
  middle = Concentration { colonies: colonies.low + colonies.high, femtoliters: 2 * femtoliters }
  spec below = unlucky / femtoliters
  spec above = lucky.ceil_div(femtoliters)
  prove every other: Int {
    if has_two_figures(other) and covers_luck(fewest - other * femtoliters, colonies.low) {
      other <= two_figures.down(below)
    }
  } by {
    luck_is_least(fewest - other * femtoliters, colonies.low)
    if has_two_figures(other) { two_figures.none_is_passed(below, other) }
  }

  prove every other: Int {
    if has_two_figures(other) and covers_luck(other * femtoliters - most, colonies.high) {
      other >= two_figures.up(above)
    }
  } by {
    if has_two_figures(other) { two_figures.none_is_passed(above, other) }
  }

  Reported {
    figure: two_figures.nearest(middle),
    low: two_figures.down(unlucky / femtoliters),
    high: two_figures.up(lucky.ceil_div(femtoliters)),
  }
}

pub fn to_report(plates: [Tally], countable: Countable, target: Target) -> Reported? {
  claim (result is not none) == is_firm(plates, countable, target)

  // It's the line for the plates that are used, which are all that a firm estimate comes from.
  spec used = usable_pool(plates, countable)
  claim if result is some(reported) {
    used.femtoliters >= 1
      and reported == Reported.of(used.colonies, used.femtoliters)
      and estimate(plates, countable) == used.concentration()
  }

  if not is_firm(plates, countable, target) { return none }
  pool = usable_pool(plates, countable)
  Reported.of(pool.colonies, pool.femtoliters)
}

// However the doubtful blobs turn out, the concentration is inside the brackets.
pub proof fn brackets_hold_every_outcome(
  plates: [Tally],
  countable: Countable,
  target: Target,
  counts: [Int],
) {
  require could_end_as(plates, counts)

  femtoliters = total_femtoliters(plates, counts, countable)
  colonies = total_colonies(counts, countable)
  claim if to_report(plates, countable, target) is some(reported) {
    femtoliters > 0
      and reported.low * femtoliters <= colonies * 1_000_000_000_000 <= reported.high * femtoliters
  }

  written = to_report(plates, countable, target) else return
  covers_every_outcome(plates, countable, counts)
  firm_is_near_every_outcome(plates, countable, target, counts)
  pool = usable_pool(plates, countable)
  fractions_chain(
    written.low,
    1_000_000_000_000,
    pool.colonies.low,
    pool.femtoliters,
    colonies,
    femtoliters,
  )
  fractions_chain(
    colonies,
    femtoliters,
    pool.colonies.high,
    pool.femtoliters,
    written.high,
    1_000_000_000_000,
  )
}
