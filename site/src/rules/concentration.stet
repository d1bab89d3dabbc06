// Concentrations, in colony-forming units (CFU) per milliliter. They're kept as fractions, since a
// real sample may have so few that rounding would hide the doubt in it.
import ./plate { Span }

pub const femtoliters_in_milliliter = 1_000_000_000_000

// So many colonies from so much undiluted sample.
pub data Concentration { colonies: Int, femtoliters: Int } where colonies >= 0 and femtoliters >= 1

pub fn Concentration.per_milliliter(colonies: Int) -> Concentration {
  Concentration { colonies, femtoliters: femtoliters_in_milliliter }
}

pub fn Concentration.is_at_most(self, other: Concentration) -> Bool {
  claim result == (@colonies * other.femtoliters <= other.colonies * @femtoliters)

  i128(@colonies) * other.femtoliters <= i128(other.colonies) * @femtoliters
}

// If a ÷ b is at most c ÷ d, and that's at most e ÷ f, then the first is at most the last.
pub proof fn fractions_chain(a: Int, b: Int, c: Int, d: Int, e: Int, f: Int) {
  require b >= 1 and d >= 1 and f >= 1
  claim if a * d <= c * b and c * f <= e * d { a * f <= e * b }
  claim if a * d <= c * b and c * f < e * d { a * f < e * b }
  claim if a * d < c * b and c * f <= e * d { a * f < e * b }
}

// These three give whole CFU per milliliter.
pub fn Concentration.rounded_down(self) -> Int {
  claim result * @femtoliters <= @colonies * 1_000_000_000_000 < (result + 1) * @femtoliters

  @colonies * femtoliters_in_milliliter / @femtoliters
}

pub fn Concentration.rounded_up(self) -> Int {
  claim (result - 1) * @femtoliters < @colonies * 1_000_000_000_000 <= result * @femtoliters

  (@colonies * femtoliters_in_milliliter).ceil_div(@femtoliters)
}

// A half goes up.
pub fn Concentration.nearest(self) -> Int {
  claim (2 * result - 1) * @femtoliters
    <= 2 * @colonies * 1_000_000_000_000
    < (2 * result + 1) * @femtoliters

  (2 * @colonies * femtoliters_in_milliliter + @femtoliters) / (2 * @femtoliters)
}

// Every concentration from `low` to `high`.
pub data Estimate { low: Concentration, high: Concentration }
  where low.colonies * high.femtoliters <= high.colonies * low.femtoliters

// Whether the range has the concentration of these colonies in this much undiluted sample.
pub spec fn Estimate.holds(self, colonies: Int, femtoliters: Int) -> Bool {
  @low.colonies * femtoliters <= colonies * @low.femtoliters
    and colonies * @high.femtoliters <= @high.colonies * femtoliters
}

pub fn Estimate.is_exact(self) -> Bool {
  claim result == (@low.colonies * @high.femtoliters == @high.colonies * @low.femtoliters)

  @high.is_at_most(@low)
}

// The range in whole CFU per milliliter. It's rounded outward, but an exact one stays one number.
pub fn Estimate.whole(self) -> Span {
  claim result.is_exact() == @is_exact()
  claim result.low == @low.rounded_down() and (@is_exact() or result.high == @high.rounded_up())

  low = @low.rounded_down()
  Span { low, high: if @is_exact() { low } else { @high.rounded_up() } }
}
