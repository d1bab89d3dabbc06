// Choosing a sample or My plates, and starting either over.
import icons { Icon }
import widgets/dialog { Dialog }
import ../bench
import ../my_plates
import ../rules/notebook { SampleNumber, last_sample }

action start_over() {
  skip if running

  number = bench.number
  detail = "This clears your {bench.answers.size.with_noun("answer", "answers")} for it."
  if await dialog.confirm(
    "Start sample {number} over?",
    detail: detail,
    accept: "Clear answers",
    is_destructive: true,
  ) {
    bench.clear_answers(number)
  }
}

action start_my_plates_over() {
  skip if running

  (kept, removed) = (my_plates.entries.size, my_plates.offers.size)
  var losses = List<Text>()
  if kept > 0 {
    losses.push("clears your {kept.with_noun("plate", "plates")}")
  }

  if removed > 0 {
    losses.push("forgets {removed.with_noun("removed plate", "removed plates")}")
  }

  if await dialog.confirm(
    "Start My plates over?",
    detail: "This {losses.join(", and ")}. Your practice answers are kept.",
    accept: "Clear plates",
    is_destructive: true,
  ) {
    my_plates.clear()
  }
}

pub view SampleButtons() {
  <div class="segmented" role="group" aria-label="Which plates">
    <button aria-pressed={not my_plates.is_open} on.click={my_plates.set_open(false)}>
      "Practice"
    </button>
    <button aria-pressed={my_plates.is_open} on.click={my_plates.set_open(true)}>
      "My plates"
    </button>
  </div>
  if my_plates.is_open {
    <StartOver
      disabled={my_plates.entries.is_empty() and my_plates.offers.is_empty()}
      on.click={start_my_plates_over()}
    />
  } else {
    <SampleChoice/>
    <StartOver disabled={bench.answers.is_empty()} on.click={start_over()}/>
  }
}

view StartOver(...button) {
  <button class="ghost" ...>
    <Icon name={icons.rotate_ccw}/><span class="word">"Start over"</span>
  </button>
}

view SampleChoice() {
  var is_choosing = false

  <button class="sample" on.click={@is_choosing = true}>
    <Icon name={icons.flask_conical}/>{bench.title}<Icon name={icons.chevron_down}/>
  </button>
  if @is_choosing { <Chooser on.close={@is_choosing = false}/> }
}

view Chooser(on.close) {
  var typed: SampleNumber? = bench.number

  fn open(number: SampleNumber) {
    bench.open_sample(number)
    on.close()
  }

  <Dialog aria-labelledby="chooser-title" on.close={on.close()}>
    <header><h2 id="chooser-title">"Choose a sample"</h2></header>
    <form on.submit={open(@typed else return)}>
      <label>
        "Sample number"
        <input inputmode="numeric" required autofocus value={edit @typed}/>
        <small>
          "From 1 to {last_sample}. A number always gives the same plates, so a class can share one. Your answers to each are kept."
        </small>
      </label>
      <footer>
        <button type="button" class="ghost" on.click={on.close()}>"Cancel"</button>
        <button type="button" on.click={open(1 + Random.below(last_sample))}>"Surprise me"</button>
        <button class="primary">"Open"</button>
      </footer>
    </form>
  </Dialog>
}
