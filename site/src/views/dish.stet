// The drawing of a whole plate.
import ../lab/culture { Speck, dish_center, dish_width }
import ../lab/finder { Finding }
import ../lab/point { Point }
import ../lab/sample { Dish }
import ../rules/plate { Blob, Plate }
import ./paths

// The gradients that the drawings share. Draw this once.
pub view Paints() {
  <svg class="paints" aria-hidden="true">
    <defs>
      <radialGradient id="agar" cx="44%" cy="40%" r="62%">
        <stop offset="0" stop-color="#65451a"/>
        <stop offset="0.8" stop-color="#452c0f"/>
        <stop offset="1" stop-color="#301d09"/>
      </radialGradient>
      <linearGradient id="glass" x1="0" y1="0" x2="1" y2="1">
        <stop offset="0" stop-color="#fff" stop-opacity="0.75"/>
        <stop offset="0.45" stop-color="#fff" stop-opacity="0.12"/>
        <stop offset="1" stop-color="#fff" stop-opacity="0.4"/>
      </linearGradient>
    </defs>
  </svg>
}

view Agar() {
  <circle cx={dish_center.x} cy={dish_center.y} r="436" fill="url(#agar)"/>
  <circle class="wall" cx={dish_center.x} cy={dish_center.y} r="433" stroke="url(#glass)"/>
  <circle class="lid" cx={dish_center.x} cy={dish_center.y} r="444" stroke="url(#glass)"/>
}

pub view Thumbnail(dish: Dish) {
  <svg class="thumbnail" viewBox="0 0 {dish_width} {dish_width}" aria-hidden="true">
    <Agar/>
    <path class="colony-side" d={paths.layer(dish.specks.filter(speck => speck.is_colony()), 1.4)}/>
  </svg>
}

pub view PlateDrawing(dish: Dish, plate: Plate, shows_marks: Bool) {
  <svg
    class="plate"
    viewBox="0 0 {dish_width} {dish_width}"
    role="img"
    aria-label="Plate {plate.name}"
  >
    <Agar/>
    <Growth specks={dish.specks}/>
    if shows_marks { <Marks findings={dish.findings} blobs={plate.blobs}/> }
  </svg>
}

view Growth(specks: [Speck]) {
  live colonies = specks.filter(speck => speck.kind == :colony)

  <path class="young" d={paths.layer(specks.filter(speck => speck.kind == :young_colony), 1.0)}/>
  <path class="colony-side" d={paths.layer(@colonies, 1.0)}/>
  <path class="colony-slope" d={paths.layer(@colonies, 0.8)}/>
  <path class="colony-top" d={paths.layer(@colonies, 0.5)}/>
  <path class="bubble" d={paths.layer(specks.filter(speck => speck.kind == :bubble), 0.95)}/>
  <path
    class="bubble misted"
    d={paths.layer(specks.filter(speck => speck.kind == :misted_bubble), 0.95)}
  />
}

// Every blob has one mark: a dot if the page counted it, and otherwise a ring.
view Marks(findings: [Finding], blobs: [Blob]) {
  live dots = findings_where(findings, blobs, blob => blob.status == :obvious)
  live rings = findings_where(findings, blobs, blob => blob.status == :unjudged)

  <path
    class="counted"
    d={@dots.map(((center, reach)) => paths.circle(center, 0.3 * reach)).join("")}
  />
  <path
    class="unjudged"
    d={@rings.map(((center, reach)) => paths.circle(center, reach + 5.0)).join("")}
  />
}

fn findings_where(
  findings: [Finding],
  blobs: [Blob],
  is_wanted: fn(Blob) -> Bool,
) -> List<(Point, F64)> {
  var found = List<(Point, F64)>()
  for index, finding in findings {
    if is_wanted(blobs[index]) { found.push((finding.center, finding.reach)) }
  }

  found
}
