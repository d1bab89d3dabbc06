// The light box, which shows one plate at a time.
import widgets/tabs
import ../bench
import ../rules/figures { dilution_text, span_text, volume_text }
import ./dish { Thumbnail }
import ./stage { Stage }

pub view Viewer() {
  var shows_marks = true
  live places = List.filled_by(bench.plates.size, place => place)
  live plate = bench.plates[bench.shown_plate]

  <section class="viewer dark" aria-label="Plates">
    <tabs.Tabs
      id="plates"
      aria-label="Plates"
      items={@places}
      selected={bench.shown_plate}
      on.select={bench.show_plate(value)}
    >
      view label(place) { <PlateTab place={place}/> }
    </tabs.Tabs>
    <tabs.Panel id="plates">
      <p class="label">
        <strong>"Plate {@plate.name}"</strong>
        <span>"{volume_text(@plate.volume)} of {dilution_text(@plate.dilution)}"</span>
      </p>
      <Stage
        place={bench.shown_plate}
        shows_marks={@shows_marks}
        key={(bench.number, bench.shown_plate)}
      />
    </tabs.Panel>
    <footer>
      <ul class="legend">
        <li class="counted">"Counted"</li>
        <li class="unjudged">"Doubtful"</li>
        <li class="judged">"Judged"</li>
      </ul>
      <p class="keys"><kbd>"N"</kbd>" next blob, "<kbd>"P"</kbd>" previous"</p>
      <label><input type="checkbox" role="switch" checked={edit @shows_marks}/>"Marks"</label>
    </footer>
  </section>
}

view PlateTab(place: Size) {
  live plate = bench.plates[place]

  <span class="plate-tab">
    <Thumbnail dish={bench.sample.dishes[place]}/>
    <span><b>{@plate.name}</b>" {span_text(@plate.count())}"</span>
  </span>
}
