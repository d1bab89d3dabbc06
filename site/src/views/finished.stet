// What takes the question's place when there's nothing to ask.
import icons { Icon }
import ../bench
import ../lab/review { Marked, mark }
import ../rules/figures { answer_text }
import ../settings
import ./closeup { Closeup }
import ./question { UndoButton }
import ./truth { Truth }

pub view Finished() {
  var shows_truth = false
  live marked = mark(bench.sample, bench.plates)

  <h2><Icon name={icons.circle_check}/>"That's firm enough"</h2>
  <p class="summary">
    "You judged {@marked.size.with_noun("blob", "blobs")}. "
    if bench.doubtful_blob_count == 0 {
      "None on the usable plates is left in doubt."
    } else {
      "The range allows for any answer to the {bench.doubtful_blob_count.with_noun("doubtful one", "doubtful ones")} left."
    }
  </p>
  <div class="album" role="group" aria-label="Your answers">
    for it in @marked { <Tile marked={it}/> }
  </div>
  <button class="primary" on.click={@shows_truth = true}>"Check against the truth"</button>
  <footer>
    <UndoButton/>
    <button class="ghost" on.click={bench.open_next_sample()}>
      "Next sample"<Icon name={icons.arrow_right}/>
    </button>
  </footer>
  if @shows_truth {
    <Truth marked={@marked} on.close={@shows_truth = false}/>
  }
}

view Tile(marked: Marked) {
  live spot = marked.spot
  live name = "Plate {bench.plates[@spot.plate].name}, blob {@spot.blob + 1}"

  <button
    class="plain tile"
    aria-label="{@name}: {answer_text(marked.said)}"
    on.click={bench.pick(@spot)}
  >
    <Closeup dish={bench.sample.dishes[@spot.plate]} blob={@spot.blob} label={@name}/>
    <b>"{marked.said}"</b>
  </button>
}

pub view NothingCountable() {
  <h2>"No plate is countable"</h2>
  <p>
    "Every plate is outside {settings.countable.least}–{settings.countable.most} colonies, whatever its doubtful blobs are. Widen the countable range below."
  </p>
  <footer><UndoButton/></footer>
}
