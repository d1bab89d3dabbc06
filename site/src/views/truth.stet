// The answers: what the concentration really is, and which blobs were misjudged.
import widgets/dialog { Dialog }
import ../bench
import ../lab/review { Marked, true_count }
import ../rules/estimate { usable_pool }
import ../rules/figures { answer_text, reads_inside, span_in_colonies, standard_text, text_beside }
import ../rules/plate { Span }
import ../settings
import ./closeup { Closeup, Pins }
import ./dialog_header { DialogHeader }
import ./to_report { ToReport }

// A count that's right can still miss, since the plates hold only a random sample of the cells.
table verdict(is_truth_in_range: Bool, is_count_right: Bool) -> Str {
  true  | true  => "Your range holds the truth."
  true  | false => "Your range holds the truth, though your count is off."
  false | true  => "Your count was sound. The gap is the luck of which cells landed on these plates."
  false | false => "Your range misses the truth, and your count is off."
}

pub view Truth(marked: [Marked], on.close) {
  live mistakes = marked.filter(it => not it.is_right())

  <Dialog class="wide-dialog" aria-labelledby="truth-title" on.close={on.close()}>
    <DialogHeader id="truth-title" title="The truth" on.close={on.close()}/>
    if bench.sums.range is some(range) { <Comparison range={range.whole()}/> }
    if bench.working.reported is some(reported) { <ToReport reported={reported}/> }
    if not marked.is_empty() {
      <h3>
        "You got {marked.size - @mistakes.size} of {marked.size.with_noun("blob", "blobs")} right"
      </h3>
    }
    <div class="mistakes">
      for mistake in @mistakes { <Mistake marked={mistake}/> }
    </div>
  </Dialog>
}

view Comparison(range: Span) {
  live truth = bench.sample.concentration
  live counted = usable_pool(bench.tallies, settings.countable).colonies
  live grown = true_count(bench.sample, bench.plates, settings.countable)

  <p class="verdict">{verdict(reads_inside(@truth, range), @counted.has(@grown))}</p>
  <dl class="comparison">
    <div>
      <dt>"Your estimate"</dt>
      <dd>{standard_text(range)}<small>" CFU/mL"</small></dd>
      <dd class="count">"You counted {span_in_colonies(@counted)} on the usable plates."</dd>
    </div>
    <div class="real">
      <dt>"The sample"</dt>
      <dd>{text_beside(@truth, range)}<small>" CFU/mL"</small></dd>
      <dd class="count">"{@grown} really grew there."</dd>
    </div>
  </dl>
}

view Mistake(marked: Marked) {
  live dish = bench.sample.dishes[marked.spot.plate]
  live name = "Plate {bench.plates[marked.spot.plate].name}, blob {marked.spot.blob + 1}"

  <figure>
    <Closeup dish={@dish} blob={marked.spot.blob} label={@name}>
      <Pins points={marked.colonies} finding={@dish.findings[marked.spot.blob]}/>
    </Closeup>
    <figcaption>
      <strong>"It's {answer_text(marked.colonies.size)}. "</strong>
      "You said {answer_text(marked.said)}."
    </figcaption>
  </figure>
}
