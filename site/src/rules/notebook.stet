// What's saved in the browser. It has no counts, since those are worked out afresh from the
// answers.
import json { Json }
import ./countable { Countable }
import ./estimate { estimate }
import ./plate { Plate, Span }
import ./queue { Spot, Target }

pub const last_sample = 9999

// The same number always gives the same plates, so a class can work on one sample.
pub type SampleNumber = Int where 1 <= it <= last_sample, "Choose a number from 1 to 9999."

pub data Answer { sample: SampleNumber, spot: Spot, colonies: Size }

// `answers` has those for every sample, oldest first.
pub data Notebook {
  sample: SampleNumber = 1,
  answers: List<Answer> = [],
  target: Target = 10,
  countable: Countable = Countable { least: 30, most: 300 },
}

pub Notebook is Json

pub fn Notebook.current_answers(self) -> List<Answer> {
  @answers.filter(answer => answer.sample == @sample)
}

// Removes an answer. If it was given more than once, the latest goes.
pub fn Notebook.take_back(edit self, answer: Answer) {
  if @answers.find_last_where(other => other == answer) is some(index) {
    _ = @answers.remove(index)
  }
}

// An answer that doesn't fit the plates is passed over. Only saved text that was changed by hand
// could have one.
fn apply(edit plates: [Plate], answer: Answer) {
  if answer.spot.plate < plates.size {
    _ = plates[answer.spot.plate].judge(answer.spot.blob, answer.colonies)
  }
}

pub fn answered(take plates: List<Plate>, answers: [Answer]) -> List<Plate> {
  for answer in answers { apply(edit plates, answer) }
  plates
}

// The estimate before any answer, and after each one.
pub fn history(take plates: List<Plate>, answers: [Answer], countable: Countable) -> List<Span?> {
  var ranges: List<Span?> = [estimate(plates, countable)]
  for answer in answers {
    apply(edit plates, answer)
    ranges.push(estimate(plates, countable))
  }

  ranges
}
