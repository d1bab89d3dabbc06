// A plate that can be zoomed, and whose blobs can be clicked.
import extra/zoomable { Zoom, Zoomable }
import ../bench
import ../lab/culture { dish_width }
import ../lab/point { Point }
import ../rules/queue { Spot }
import ./dish { PlateDrawing }

// How far a click may miss a blob, in the screen's pixels.
const click_slack = 10.0

pub view Stage(place: Size, shows_marks: Bool) {
  var zoom = Zoom.new()
  var just_clicked: Size? = none
  live dish = bench.sample.dishes[place]
  live current: Size? = if bench.current is some(spot) and spot.plate == place {
    spot.blob
  } else {
    none
  }

  // A zoomed plate moves to each question, which would otherwise be out of sight. One that was
  // clicked is in sight already.
  task follow_question {
    restart on @current
    if @just_clicked.take() == @current { return }
    center = @dish.findings[@current else return].center
    if @zoom.scale > 1.0 {
      @zoom = Zoom.new(@zoom.scale, center.x / F64(dish_width), center.y / F64(dish_width))
    }
  }

  fn pick_at(event: PointerEvent) {
    scale = F64(dish_width) / event.width
    point = Point { x: event.x * scale, y: event.y * scale }
    blob = @dish.blob_near(point, click_slack * scale) else return
    @just_clicked = blob
    bench.pick(Spot { plate: place, blob })
    Window.focus("question")
  }

  <Zoomable label="Zoom plate {bench.plates[place].name}" zoom={edit @zoom} most={6.0}>
    // The keys N and P reach every blob without a pointer.
    <div class="clickable" role="presentation" on.click={pick_at(event)}>
      <PlateDrawing
        dish={@dish}
        plate={bench.plates[place]}
        current={@current}
        shows_marks={shows_marks}
      />
    </div>
  </Zoomable>
}
