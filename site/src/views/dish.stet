// The drawing of a whole plate.
import ../lab/culture { Speck, dish_center, dish_width }
import ../lab/finder { Finding }
import ../lab/sample { Dish }
import ../rules/plate { Blob, Plate }
import ./paths

const ring_gap = 5.0

// The gradients that the drawings share. Draw this once.
pub view Paints() {
  <svg class="paints" aria-hidden="true">
    <defs>
      <radialGradient id="agar" cx="44%" cy="40%" r="62%">
        <stop offset="0" stop-color="#65451a"/>
        <stop offset="0.8" stop-color="#452c0f"/>
        <stop offset="1" stop-color="#301d09"/>
      </radialGradient>
      <radialGradient id="dome">
        <stop offset="0" stop-color="#fff8e4"/>
        <stop offset="0.55" stop-color="#f1e0b6"/>
        <stop offset="0.88" stop-color="#dcc38e"/>
        <stop offset="1" stop-color="#b79a62"/>
      </radialGradient>
      <radialGradient id="young-dome">
        <stop offset="0" stop-color="#cdb685"/>
        <stop offset="0.8" stop-color="#a48855"/>
        <stop offset="1" stop-color="#80632f"/>
      </radialGradient>
      <radialGradient id="film">
        <stop offset="0.6" stop-color="#f4e8cc" stop-opacity="0"/>
        <stop offset="0.9" stop-color="#f4e8cc" stop-opacity="0.3"/>
        <stop offset="1" stop-color="#f4e8cc" stop-opacity="0.7"/>
      </radialGradient>
      <linearGradient id="glass" x1="0" y1="0" x2="1" y2="1">
        <stop offset="0" stop-color="#fff" stop-opacity="0.75"/>
        <stop offset="0.45" stop-color="#fff" stop-opacity="0.12"/>
        <stop offset="1" stop-color="#fff" stop-opacity="0.4"/>
      </linearGradient>
    </defs>
  </svg>
}

view Agar() {
  <circle cx={dish_center.x} cy={dish_center.y} r="436" fill="url(#agar)"/>
  <circle class="wall" cx={dish_center.x} cy={dish_center.y} r="433" stroke="url(#glass)"/>
  <circle class="lid" cx={dish_center.x} cy={dish_center.y} r="444" stroke="url(#glass)"/>
}

pub view Thumbnail(dish: Dish) {
  <svg class="thumbnail" viewBox="0 0 {dish_width} {dish_width}" aria-hidden="true">
    <Agar/>
    <path class="colony-side" d={paths.layer(dish.specks.filter(speck => speck.is_colony()), 1.4)}/>
  </svg>
}

// `current` is the blob that's being asked about, if it's on this plate.
pub view PlateDrawing(dish: Dish, plate: Plate, current: Size?, shows_marks: Bool) {
  <svg
    class="plate"
    viewBox="0 0 {dish_width} {dish_width}"
    role="img"
    aria-label="Plate {plate.name}"
  >
    <Agar/>
    <Growth specks={dish.specks}/>
    if shows_marks { <Marks findings={dish.findings} blobs={plate.blobs}/> }
    if current is some(blob) { <Sight finding={dish.findings[blob]} key={blob}/> }
  </svg>
}

view Growth(specks: [Speck]) {
  live colonies = specks.filter(speck => speck.kind == :colony)

  <path class="young" d={paths.layer(specks.filter(speck => speck.kind == :young_colony), 1.0)}/>
  <path class="colony-side" d={paths.layer(@colonies, 1.0)}/>
  <path class="colony-slope" d={paths.layer(@colonies, 0.8)}/>
  <path class="colony-top" d={paths.layer(@colonies, 0.5)}/>
  <path class="bubble" d={paths.layer(specks.filter(speck => speck.kind == :bubble), 0.95)}/>
  <path
    class="bubble misted"
    d={paths.layer(specks.filter(speck => speck.kind == :misted_bubble), 0.95)}
  />
}

// Every blob has one mark: a dot if the page counted it, and otherwise a ring.
view Marks(findings: [Finding], blobs: [Blob]) {
  <path class="counted" d={dots(findings, blobs)}/>
  <path class="unjudged" d={rings(findings, blobs)}/>
  for index, blob in blobs key index {
    :judged(colonies) = blob.status else continue
    (center, radius) = (findings[index].center, findings[index].reach + ring_gap)
    corner = center.moved(-0.8, radius + 9.0)
    <g class="judged">
      <circle cx={center.x} cy={center.y} r={radius}/>
      <text x={corner.x} y={corner.y}>"{colonies}"</text>
    </g>
  }
}

fn dots(findings: [Finding], blobs: [Blob]) -> Text {
  var path = ""
  for index, finding in findings {
    if blobs[index].status == :obvious {
      path.add(paths.circle(finding.center, 0.28 * finding.reach))
    }
  }

  path
}

fn rings(findings: [Finding], blobs: [Blob]) -> Text {
  var path = ""
  for index, finding in findings {
    if blobs[index].status == :unjudged {
      path.add(paths.circle(finding.center, finding.reach + ring_gap))
    }
  }

  path
}

view Sight(finding: Finding) {
  live radius = finding.reach + 14.0

  <g class="sight" transform="translate({finding.center.x} {finding.center.y})">
    <circle r={@radius}/>
    <path d="M {@radius} 0 h 18 M {-@radius} 0 h -18 M 0 {@radius} v 18 M 0 {-@radius} v -18"/>
  </g>
}
