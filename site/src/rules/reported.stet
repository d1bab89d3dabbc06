// The line for a lab report: one figure, and brackets that allow for both doubt and luck.
import ./concentration { Concentration, femtoliters_in_milliliter }
import ./countable { Countable }
import ./doubt { Precision, Target, is_firm }
import ./estimate {
  could_end_as, covers_every_outcome, estimate, total_colonies, total_femtoliters, usable_pool,
}
import ./plate { Span, Tally }
import ./two_figures { has_two_figures }

pub const brackets_note = "The brackets allow for both doubt and luck."

// These are in CFU per mL, and are just the numbers that get written.
pub type Reported { pub readonly figure: Int, pub readonly low: Int, pub readonly high: Int }
  claim has_two_figures(@figure) and has_two_figures(@low) and has_two_figures(@high)
  claim @low <= @figure <= @high

pub fn Reported.line(self) -> Text {
  (figure, low, high) = (two_figures.text(@figure), two_figures.text(@low), two_figures.text(@high))
  "To report: {figure} CFU/mL ({low} to {high})"
}

// Whether so many trillionths of a colony come to at least 1.96 times the root of a count.
spec fn covers_luck(trillionths: Int, colonies: Int) -> Bool {
  trillionths >= 0 and trillionths * trillionths >= 1_960_000_000_000 * 1_960_000_000_000 * colonies
}

// 1.96 times the root of a count, in trillionths of a colony and rounded up. A float could put a
// bracket that falls just on a round number on the wrong side of it.
fn luck(colonies: Int) -> Int {
  require colonies >= 0
  claim covers_luck(result, colonies) and not covers_luck(result - 1, colonies)

  square = i128(1_960_000_000_000) * 1_960_000_000_000 * colonies
  var short = -1, enough = 1_960_000_000_000 * colonies
  while enough - short > 1 {
    invariant -1 <= short < enough
    invariant covers_luck(enough, colonies) and not covers_luck(short, colonies)

    middle = short + (enough - short) / 2
    if i128(middle) * middle >= square { enough = middle } else { short = middle }
  }

  enough
}

fn Reported.of(colonies: Span, femtoliters: Int) -> Reported {
  require femtoliters >= 1

  // The brackets are at or beyond (L − 1.96√L) ÷ V and (H + 1.96√H) ÷ V.
  spec fewest = colonies.low * 1_000_000_000_000
  spec most = colonies.high * 1_000_000_000_000
  claim result.low == 0 or covers_luck(fewest - result.low * femtoliters, colonies.low)
  claim covers_luck(result.high * femtoliters - most, colonies.high)

  // Luck would take a count of under 4 below nothing.
  unlucky = max(0, colonies.low * femtoliters_in_milliliter - luck(colonies.low))
  lucky = colonies.high * femtoliters_in_milliliter + luck(colonies.high)
  middle = Concentration { colonies: colonies.low + colonies.high, femtoliters: 2 * femtoliters }
  Reported {
    figure: two_figures.nearest(middle),
    low: two_figures.down(unlucky / femtoliters),
    high: two_figures.up(lucky.ceil_div(femtoliters)),
  }
}

pub fn to_report(
  plates: [Tally],
  countable: Countable,
  target: Target,
  precision: Precision,
) -> Reported? {
  claim (result is not none) == is_firm(plates, countable, target, precision)

  if not is_firm(plates, countable, target, precision) { return none }
  pool = usable_pool(plates, countable)
  Reported.of(pool.colonies, pool.femtoliters)
}

// However the doubtful blobs turn out, the concentration is inside the brackets.
pub proof fn brackets_hold_every_outcome(
  plates: [Tally],
  countable: Countable,
  target: Target,
  precision: Precision,
  counts: [Int],
) {
  require could_end_as(plates, counts)

  femtoliters = total_femtoliters(plates, counts, countable)
  colonies = total_colonies(counts, countable)
  claim if to_report(plates, countable, target, precision) is some(reported) {
    femtoliters > 0
      and reported.low * femtoliters <= colonies * 1_000_000_000_000 <= reported.high * femtoliters
  }

  covers_every_outcome(plates, countable, counts)
}
