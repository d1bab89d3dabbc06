// The light box, which shows one plate at a time.
import extra/zoomable { Zoomable }
import widgets/tabs
import ../bench
import ../rules/figures { count_text, dilution_text, volume_text }
import ./dish { PlateDrawing, Thumbnail }

pub view Viewer() {
  var shows_marks = true
  live places = List.filled_by(bench.plates.size, place => place)
  live plate = bench.plates[bench.shown_plate]

  <section class="viewer dark" aria-label="Plates">
    <tabs.Tabs
      id="plates"
      aria-label="Plates"
      items={@places}
      selected={bench.shown_plate}
      on.select={bench.show_plate(value)}
    >
      view label(place) { <PlateTab place={place}/> }
    </tabs.Tabs>
    <tabs.Panel id="plates">
      <p class="label">
        <strong>"Plate {@plate.name}"</strong>
        <span>"{volume_text(@plate.volume)} of {dilution_text(@plate.dilution)}"</span>
      </p>
      <Zoomable label="Zoom plate {@plate.name}" most={6.0} key={bench.shown_plate}>
        <PlateDrawing
          dish={bench.sample.dishes[bench.shown_plate]}
          plate={@plate}
          current={
            if bench.current is some(spot) and spot.plate == bench.shown_plate {
              spot.blob
            } else {
              none
            }
          }
          shows_marks={@shows_marks}
        />
      </Zoomable>
    </tabs.Panel>
    <footer>
      <ul class="legend">
        <li class="counted">"Counted"</li>
        <li class="unjudged">"Doubtful"</li>
        <li class="judged">"Judged"</li>
      </ul>
      <label><input type="checkbox" role="switch" checked={edit @shows_marks}/>"Marks"</label>
    </footer>
  </section>
}

view PlateTab(place: Size) {
  live plate = bench.plates[place]

  <span class="plate-tab">
    <Thumbnail dish={bench.sample.dishes[place]}/>
    <span><b>{@plate.name}</b>" {count_text(@plate.count())}"</span>
  </span>
}
