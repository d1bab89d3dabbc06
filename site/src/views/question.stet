// The card that asks about one blob.
import icons { Icon }
import ../bench
import ../lab/finder { Look }
import ../rules/figures { answer_text }
import ../rules/queue { Spot }
import ../settings
import ./closeup { Closeup, Split }

table describe(look: Look) -> Str {
  :round    => "It's round and solid."
  :lobed    => "It looks like a clump, but ovals and bubbles can too."
  :lopsided => "It's large or lopsided, with no clear neck."
  :faint    => "It's faint, as young colonies and bubbles both are."
  :hollow   => "It's a bright rim round a dark middle."
}

pub view Question(spot: Spot) {
  var shows_split = true
  live plate = bench.plates[spot.plate]
  live dish = bench.sample.dishes[spot.plate]
  live finding = @dish.findings[spot.blob]
  live blob = @plate.blobs[spot.blob]
  live standing = settings.countable.standing(@plate.count())

  <header>
    <hgroup>
      <h2>"How many colonies?"</h2>
      <p>
        <span class="where">"Plate {@plate.name}, blob {spot.blob + 1}"</span>
        if @standing == :borderline { <span class="badge warning">"Borderline plate"</span> }
        if @standing.is_left_out() { <span class="badge">"Plate left out"</span> }
      </p>
    </hgroup>
    <label><input type="checkbox" role="switch" checked={edit @shows_split}/>"Split"</label>
  </header>
  <Closeup dish={@dish} blob={spot.blob} label="Close-up of the blob" key={spot}>
    if @shows_split { <Split finding={@finding}/> }
  </Closeup>
  <p class="hint" aria-live="polite">
    "{describe(@finding.look)} "
    match @blob.status {
      :unjudged => {
        "The page suggests "<strong>{answer_text(@finding.lobes.size)}</strong>"."
      }
      :obvious => "The page counted it as one colony, but you can overrule that."
      :judged(colonies) => { "You judged it to be "<b>{answer_text(colonies)}</b>"." }
    }
  </p>
  <Choices choices={@blob.choices()} suggested={@finding.lobes.size}/>
  <p class="keys">
    "Keys: "
    <kbd>"B"</kbd>
    " bubble, "
    <kbd>"1"</kbd>
    " to "
    <kbd>"{min(@blob.most, 9)}"</kbd>
    " colonies, "
    <kbd>"S"</kbd>
    " skip, "
    <kbd>"U"</kbd>
    " undo"
  </p>
  <footer>
    <UndoButton/>
    if bench.sums.doubt is some(percent) {
      <span class="doubt-left">"±{percent}% doubt"</span>
    } else {
      <span class="doubt-left">"No sure plate"</span>
    }
    if bench.next_in_queue == spot {
      <button class="ghost" on.click={bench.skip()}>
        "Skip for now"<Icon name={icons.skip_forward}/>
      </button>
    } else {
      <button class="ghost" on.click={bench.return_to_queue()}>
        "Leave it as it is"<Icon name={icons.x}/>
      </button>
    }
  </footer>
}

pub view UndoButton() {
  <button class="ghost" disabled={bench.answers.is_empty()} on.click={bench.undo()}>
    <Icon name={icons.undo_2}/>"Undo"
  </button>
}

view Choices(choices: [Size], suggested: Size) {
  <div class="choices">
    <Choice colonies={0} suggested={suggested}>"A bubble"</Choice>
    <Choice colonies={1} suggested={suggested}>"One colony"</Choice>
  </div>
  <div class="choices" role="group" aria-label="Several">
    <span aria-hidden="true">"Several"</span>
    for colonies in choices[2..] {
      <Choice colonies={colonies} suggested={suggested}>"{colonies}"</Choice>
    }
  </div>
}

view Choice(colonies: Size, suggested: Size, children: view()) {
  // The second half of a double click would answer for the next blob, unseen.
  <button
    class="choice"
    class.suggested={colonies == suggested}
    aria-label={if colonies >= 2 { "{colonies} colonies" } else { none }}
    on.click={if event.click_count <= 1 { bench.judge(colonies) }}
  >
    children()
  </button>
}
