// What's saved in the browser. It has no counts, since those are worked out afresh from the
// answers.
import json { Json }
import ./countable { Countable }
import ./doubt { Target }
import ./estimate { estimate }
import ./plate { Blob, Plate, Span, tallies }
import ./queue { Spot }

pub const last_sample = 9999

// The same number always gives the same plates, so a class can work on one sample.
pub type SampleNumber = Int where 1 <= it <= last_sample, "Choose a number from 1 to 9999."

pub data Answer { sample: SampleNumber, spot: Spot, colonies: Size }

// `answers` has those for every sample, oldest first.
pub data Notebook {
  sample: SampleNumber = 1,
  answers: List<Answer> = [],
  target: Target = 10,
  countable: Countable = Countable { least: 30, most: 300 },
}

pub Notebook is Json

// An answer that doesn't fit the plates is passed over. Only saved text that was changed by hand
// could have one.
fn Answer.fits(self, plates: [Plate]) -> Bool {
  claim result
    == (@spot.plate < plates.size
      and @spot.blob < plates[@spot.plate].blobs.size
      and @colonies <= plates[@spot.plate].blobs[@spot.blob].most)

  @spot.is_in(plates) and @colonies <= plates[@spot.plate].blobs[@spot.blob].most
}

// A sample's answers, oldest first. The claims below say how each change to a notebook affects
// these for every sample, so between them they cover any run of changes.
spec fn answers_to(answers: [Answer], sample: SampleNumber, plates: [Plate]) -> List<Answer> {
  answers.filter(answer => answer.sample == sample and answer.fits(plates))
}

// `plates` are those of the notebook's current sample.
pub fn Notebook.current_answers(self, plates: [Plate]) -> List<Answer> {
  claim result == answers_to(@answers, @sample, plates)

  @answers.filter(answer => answer.sample == @sample and answer.fits(plates))
}

pub fn Notebook.open(edit self, sample: SampleNumber) {
  claim self == Notebook { ..old self, sample }

  @sample = sample
}

pub fn Notebook.add(edit self, answer: Answer) {
  claim self == Notebook { ..old self, answers: @answers }
  claim every sample: SampleNumber {
    every plates: List<Plate> {
      before = answers_to(old @answers, sample, plates)
      is_for_these = answer.sample == sample and answer.fits(plates)
      answers_to(@answers, sample, plates) == if is_for_these { before + [answer] } else { before }
    }
  }

  @answers.push(answer)
}

// Removes an answer. If it was given more than once, the latest goes.
pub fn Notebook.take_back(edit self, answer: Answer) {
  claim self == Notebook { ..old self, answers: @answers }

  // Taking back a sample's last answer leaves just its earlier ones, and no other sample loses any.
  claim every sample: SampleNumber {
    every plates: List<Plate> {
      before = answers_to(old @answers, sample, plates)
      after = answers_to(@answers, sample, plates)
      (if sample != answer.sample { after == before })
        and (if before.last() == answer { after + [answer] == before })
    }
  }

  if @answers.find_last_where(other => other == answer) is some(index) {
    _ = @answers.remove(index)
  }
}

pub fn Notebook.start_over(edit self, cleared: SampleNumber) {
  claim self == Notebook { ..old self, answers: @answers }
  claim every sample: SampleNumber {
    every plates: List<Plate> {
      answers_to(@answers, sample, plates)
        == if sample == cleared { [] } else { answers_to(old @answers, sample, plates) }
    }
  }

  @answers.retain(answer => answer.sample != cleared)
  proof clearing_spares_others(old @answers, cleared)
}

proof fn clearing_spares_others(answers: [Answer], cleared: SampleNumber) {
  claim every sample: SampleNumber {
    every plates: List<Plate> {
      answers_to(answers.filter(answer => answer.sample != cleared), sample, plates)
        == if sample == cleared { [] } else { answers_to(answers, sample, plates) }
    }
  }

  if not answers.is_empty() { clearing_spares_others(answers[1..], cleared) }
}

// A blob stands for the latest answer that it was given, and is as it was found if it has none.
spec fn by_latest(found: Blob, spot: Spot, answers: [Answer]) -> Blob {
  latest = answers.last_where(answer => answer.spot == spot and answer.colonies <= found.most)
    else return found
  Blob { most: found.most, status: :judged(latest.colonies) }
}

// Whether `plates` are the `fresh` ones, with each blob's latest answer on it and no other change.
spec fn are_answered(plates: [Plate], fresh: [Plate], answers: [Answer]) -> Bool {
  plates.size == fresh.size and every place, plate in plates {
    plate == Plate { ..fresh[place], blobs: plate.blobs }
      and plate.blobs.size == fresh[place].blobs.size
      and every index, blob in plate.blobs {
        blob == by_latest(fresh[place].blobs[index], Spot { plate: place, blob: index }, answers)
      }
  }
}

fn apply(edit plates: [Plate], answer: Answer) {
  if answer.spot.plate < plates.size {
    _ = plates[answer.spot.plate].judge(answer.spot.blob, answer.colonies)
  }
}

pub fn answered(take plates: List<Plate>, answers: [Answer]) -> List<Plate> {
  claim are_answered(result, old plates, answers)

  for at, answer in answers {
    invariant are_answered(plates, old plates, answers[..at])

    apply(edit plates, answer)
  }

  plates
}

// The estimate before any answer, and after each one.
pub fn history(take plates: List<Plate>, answers: [Answer], countable: Countable) -> List<Span?> {
  var ranges: List<Span?> = [estimate(tallies(plates), countable)?.whole()]
  for answer in answers {
    apply(edit plates, answer)
    ranges.push(estimate(tallies(plates), countable)?.whole())
  }

  ranges
}
