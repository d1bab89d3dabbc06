import decimal
import ./examples { narrow, plate_of, tally_of, usual }

test "a borderline plate gets a step of its own, which ends in the estimate" {
  plates = [tally_of(100), Tally { ..tally_of(28, [4], dilution: 5), name: "B" }]
  expect steps(plates, usual).map(step => step.outcome)
    == ["100", "0.00001 mL", "1.00 × 10⁷ CFU/mL", "1.00–1.20 × 10⁷ CFU/mL"]
  expect steps(plates, usual)[3].title
    == "Allow for plate B, which may be used or left out (B would add 30–32 colonies in 0.1 mL × 10⁻⁵)"
  expect steps(plates, usual)[3].sum == "(100 ÷ 0.00001 mL) to (132 ÷ 0.000011 mL)"
}

test "a borderline plate by itself has only that step" {
  expect steps([tally_of(28, [4])], usual).map(step => step.outcome) == ["3.00–3.20 × 10⁶ CFU/mL"]
}

test "the notes say when the result rests on borderline plates alone" {
  plates = [plate_of(28, [2]), Plate { ..plate_of(27, [3]), name: "B" }]
  expect practice_working("", plates, usual, 10).notes == [
    "This result holds only if one of plates A and B turns out countable, which depends on 2 unjudged blobs. Otherwise there will be no estimate.",
  ]
}

test "with no countable plate there's no sum, but the plates are still named" {
  expect steps([tally_of(29)], usual).is_empty()
  expect practice_working("", [plate_of(29)], usual, 10).notes
    == ["Left out for having under 30 colonies: plate A."]
}

data SmallPlate { obvious: Int, doubtful: Int, dilution: Int, volume: Int }
  where 0 <= obvious <= 14 and 0 <= doubtful <= 2 and 0 <= dilution <= 8 and 1 <= volume <= 1000

fn grown(small: [SmallPlate]) -> List<Plate> {
  List.filled_by(small.size, i => Plate {
    ..plate_of(
      small[i].obvious,
      List.filled(small[i].doubtful, 2),
      small[i].dilution,
      small[i].volume,
    ),
    name: "{Char(u8('P' + i))}",
  })
}

fn lettered(small: [SmallPlate]) -> List<Tally> { tallies(grown(small)) }

// The plates that a sentence names. No other capital from P to S is in one.
fn letters_in(text: Str) -> List<u8> { text.bytes.filter(byte => byte is 'P'..='S') }

fn letters_where(small: [SmallPlate], is_wanted: fn(Int, Int) -> Bool) -> List<u8> {
  List
    .filled_by(small.size, i => i)
    .filter(i => is_wanted(small[i].obvious, small[i].obvious + 2 * small[i].doubtful))
    .map(i => u8('P' + i))
}

test "each plate is named once, as used, borderline or left out" (small: [SmallPlate; 4]) {
  text = practice_working("", grown(small), narrow, 10).text()
  lines = text.lines()
  for (opening, expected) in [
    ("Add up the colonies", letters_where(small, (low, high) => 4 <= low and high <= 11)),
    ("Allow for", letters_where(small, (low, high) => low < 4 <= high or low <= 11 < high)),
    ("Left out for having over 11", letters_where(small, (low, _) => low > 11)),
    ("Left out for having under 4", letters_where(small, (_, high) => high < 4)),
  ] {
    // The step for borderline plates goes on to say what each would add.
    naming = lines.filter(line => line.starts_with(opening)).map(line => line.cut_text(", which").0)
    expect letters_in(naming.join("")) == expected
  }
}

// Reads "7" or "(7–9)".
fn count_in(text: Str) -> Span {
  (low, high) = text.trim_chars(ascii_set("()")).cut_text("–")
  Span {
    low: low.to_int() else panic("that can't be read"),
    high: (high else low).to_int() else panic("that can't be read"),
  }
}

// Reads "0.1 mL" or "0.1 mL × 10⁻⁴".
fn femtoliters_in(text: Str) -> Int {
  (volume, power) = text.cut_text(" × ")
  femtoliters = decimal.read(volume.replace(" mL", ""), 12) else panic("that can't be read")
  tenfolds =
    ["10⁰", "10⁻¹", "10⁻²", "10⁻³", "10⁻⁴", "10⁻⁵", "10⁻⁶", "10⁻⁷", "10⁻⁸"].find(power else "10⁰")
  femtoliters / 10.pow(tenfolds else panic("that can't be read"))
}

test "a student who does the sums as they're written gets their outcomes" (small: [SmallPlate; 4]) {
  [counting, plating, dividing, ..] = steps(lettered(small), narrow) else return
  terms = counting.sum.split_text(" + ").list().map(term => count_in(term))
  total = Span { low: terms.sum(term => term.low), high: terms.sum(term => term.high) }
  expect count_in(counting.outcome) == total

  shares = plating.sum.split_text(" + ").list().map(share => femtoliters_in(share))
  expect shares.size == terms.size and femtoliters_in(plating.outcome) == shares.sum()

  (colonies, divisor) = dividing.sum.cut_text(" ÷ ")
  expect count_in(colonies) == total and divisor == plating.outcome
  quotient = Estimate {
    low: Concentration { colonies: total.low, femtoliters: shares.sum() },
    high: Concentration { colonies: total.high, femtoliters: shares.sum() },
  }

  expect dividing.outcome == "{concentration_text(quotient)} CFU/mL"
}

// Reads "132 ÷ 0.000011 mL", with or without brackets.
fn quotient_in(text: Str) -> Concentration {
  (colonies, divisor) = text.trim_chars(ascii_set("()")).cut_text(" ÷ ")
  Concentration {
    colonies: count_in(colonies).low,
    femtoliters: femtoliters_in(divisor else panic("that can't be read")),
  }
}

test "the step for borderline plates is a sum that a student can do" (small: [SmallPlate; 4]) {
  step = steps(lettered(small), narrow).last() else return
  if not step.title.starts_with("Allow for") { return }
  (lowest, highest) = step.sum.cut_text(" to ")
  range = Estimate { low: quotient_in(lowest), high: quotient_in(highest else lowest) }
  expect step.outcome == "{concentration_text(range)} CFU/mL"
}
