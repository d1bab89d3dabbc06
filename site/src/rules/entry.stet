// One of the student's own plates, as it was typed, and what the sums make of it.
import decimal
import unicode
import ./countable { Countable, Standing }
import ./plate { Dilution, Microliters, Span, Tally }

pub const most_plates = 12
const most_colonies = 9999

// 0 is A.
pub type Letter = Int where 0 <= it < most_plates

// The volume and the colonies are kept as text, so that a bad entry is still there to be mended.
pub data Entry {
  key letter: Letter,
  dilution: Dilution? = none,
  volume: Text = "",
  colonies: Text = "",
  is_spoiled: Bool = false,
}

const letters: List<Text> = ["A", "B", "C", "D", "E", "F", "G", "H", "I", "J", "K", "L"]

pub fn letter_name(letter: Letter) -> Text { letters[letter] }
pub fn Entry.name(self) -> Text { letter_name(@letter) }

// Some phones' number pads have a comma in place of the point.
fn as_decimal(typed: Str) -> Text { unicode.trim(typed).replace(",", ".") }

pub fn read_volume(typed: Str) -> Microliters? {
  Microliters.of(try decimal.read(as_decimal(typed), 3))
}

pub type Colonies = counted(Span) | too_numerous

// The ends of a count, which are the same for a single number. The page's own dash will do too.
fn read_ends(typed: Str) -> (Int, Int)? {
  text = typed.replace("–", "-")
  (first, second) = text.cut('-')
  (try read_whole(first), try read_whole(second else first))
}

fn read_whole(typed: Str) -> Int? { unicode.trim(typed).bytes.parse_digits(10) }

pub fn read_colonies(typed: Str) -> Colonies? {
  claim if result is some(:counted(count)) { count.high <= 9999 }

  if unicode.trim(typed).equals_no_case_ascii("TNTC") { return :too_numerous }
  (low, high) = try read_ends(typed)
  if low <= high <= most_colonies { :counted(Span { low, high }) } else { none }
}

// What to say beside a field. An entry that's only missing isn't yet a mistake.
pub type Problem = missing(Text) | bad(Text)

pub fn Entry.dilution_problem(self) -> Problem? {
  if @dilution is none { :missing("Choose the dilution.") } else { none }
}

pub fn Entry.volume_problem(self) -> Problem? {
  claim if result is some(problem) { (problem is :missing(_)) == @volume.is_blank() }

  if read_volume(@volume) is not none { return none }
  if @volume.is_blank() { return :missing("Give the volume.") }
  milliliters = as_decimal(@volume).to_float() else return :bad("Use just a number, such as 0.1.")
  if 0.001 <= milliliters <= 1.0 {
    :bad("Use whole thousandths of a mL.")
  } else {
    :bad("Use 0.001 to 1 mL.")
  }
}

pub fn Entry.colonies_problem(self) -> Problem? {
  claim if result is some(problem) { (problem is :missing(_)) == @colonies.is_blank() }

  if read_colonies(@colonies) is not none { return none }
  if @colonies.is_blank() { return :missing("Give the count.") }
  (low, high) = read_ends(@colonies) else return :bad(
    "Use a whole number from 0 to {most_colonies}, a range such as 48-52, or TNTC."
  )
  if max(low, high) > most_colonies {
    :bad("The most is {most_colonies}. For more, write TNTC.")
  } else {
    :bad("Put the smaller number first.")
  }
}

// It's none if the plate has no count that the sums could use.
pub fn Entry.tally(self) -> Tally? {
  claim if result is some(tally) {
    tally.name == @name()
      and @dilution == tally.dilution
      and read_volume(@volume) == tally.volume
      and read_colonies(@colonies) == Colonies.counted(tally.count)
  }

  if @is_spoiled { return none }
  :counted(count) = try read_colonies(@colonies) else return none
  Tally { name: @name(), dilution: try @dilution, volume: try read_volume(@volume), count }
}

pub fn Entry.standing(self, countable: Countable) -> Standing {
  claim (result == :spoiled) == @is_spoiled

  // A plate is unfinished just when one of its fields says why.
  spec has_problem = @dilution_problem() is not none
    or @volume_problem() is not none
    or @colonies_problem() is not none
  claim (result == :unfinished) == (has_problem and not @is_spoiled)
  claim if read_colonies(@colonies) == Colonies.too_numerous
      and not has_problem
      and not @is_spoiled {
    result == :too_many
  }

  // It agrees with the sums, which see only the tallies.
  claim match @tally() {
    some(tally) => result == countable.standing(tally.count)
    none => result.is_left_out()
  }

  if @is_spoiled { return :spoiled }
  if @dilution is none or read_volume(@volume) is none { return :unfinished }
  match read_colonies(@colonies) {
    some(:counted(count)) => countable.standing(count)
    some(:too_numerous) => :too_many
    none => :unfinished
  }
}
