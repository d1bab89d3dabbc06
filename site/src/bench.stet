// The sample that's on the bench, and what the student is doing with it.
import widgets/toasts
import ./lab/sample { Sample }
import ./rules/notebook { Answer, SampleNumber, answered, last_sample }
import ./rules/plate
import ./rules/queue { Spot, blobs_in_doubt, next_question }
import ./rules/working { practice_working }
import ./saved_notebook
import ./settings
import ./sums { sums_of }

// This is a value of its own so that the plates are only grown again when it changes.
pub live number = saved_notebook.slot.value.sample
pub live sample = Sample(@number)
pub live title = "Sample {@number}: {@sample.source.label}"

pub live answers = saved_notebook.slot.value.current_answers(@sample.plates)
pub live plates = answered(@sample.plates, @answers)
pub live tallies = plate.tallies(@plates)
pub live sums = sums_of(@tallies)
pub live working = practice_working(@title, @plates, settings.countable, settings.target)
pub live doubtful_blob_count = blobs_in_doubt(@plates, settings.countable)

var skipped: List<Spot> = []

// A blob that the student has gone to, which is asked about ahead of the queue.
var picked: Spot? = none

// A plate that the student has turned to. Otherwise the light box follows the questions.
var browsed: Size? = none

pub live next_in_queue = next_question(@plates, settings.countable, settings.target, @skipped)

pub live current: Spot? = if @picked is some(spot) and spot.is_in(@plates) {
  spot
} else {
  @next_in_queue
}

pub live shown_plate: Size = @browsed else @current?.plate else @answers.last()?.spot.plate else 1

pub fn show_plate(place: Size) { @browsed = place }
pub fn pick(spot: Spot) { (@picked, @browsed) = (spot, none) }

// Picks the blob after or before the current one, going round the plate that's showing.
pub fn pick_neighbor(is_forward: Bool) {
  place = @shown_plate
  blobs = @plates[place].blobs.size
  if blobs == 0 { return }
  blob = match @current {
    some(spot) if spot.plate == place => spot.blob + if is_forward { 1 } else { -1 }
    else => if is_forward { 0 } else { -1 }
  }

  pick(Spot { plate: place, blob: blob.floor_mod(blobs) })
}

// Each sample keeps its own answers, so nothing is lost by leaving one.
pub fn open_sample(chosen: SampleNumber) {
  saved_notebook.slot.change(notebook => notebook.open(chosen))
  start_queue()
}

pub fn open_next_sample() { open_sample(@number % last_sample + 1) }

pub fn clear_answers(cleared: SampleNumber) {
  saved_notebook.slot.change(notebook => notebook.start_over(cleared))
  start_queue()
}

pub fn start_queue() {
  @skipped = []
  return_to_queue()
}

pub fn judge(colonies: Size) {
  spot = @current else return
  answer = Answer { sample: @number, spot, colonies }
  if @plates[spot.plate].blobs[spot.blob].status != :judged(colonies) {
    saved_notebook.slot.change(notebook => notebook.add(answer))
  }

  return_to_queue()
}

pub fn skip() {
  spot = @current else return
  @skipped.retain(other => other != spot)
  @skipped.push(spot)
  return_to_queue()
  if @current == spot {
    toasts.show("It's the only blob left that can make the estimate firm.")
  }
}

// Takes back the latest answer, and asks about its blob again.
pub fn undo() {
  latest = copy (@answers.last() else return)
  saved_notebook.slot.change(notebook => notebook.take_back(latest))
  pick(latest.spot)
}

pub fn return_to_queue() { (@picked, @browsed) = (none, none) }
