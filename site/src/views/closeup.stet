// One blob under the magnifier.
import ../lab/culture { Speck }
import ../lab/finder { Finding }
import ../lab/point { Point }
import ../lab/sample { Dish, is_part_of }
import ../lab/split { cuts }
import ./paths

fn view_height(finding: Finding) -> F64 { max(42.0, 2.6 * finding.reach) }

// `children` is drawn over the blob, in the plate's coordinates.
pub view Closeup(dish: Dish, blob: Size, label: Str, children: view()) {
  live finding = dish.findings[blob]
  live height = view_height(@finding)
  live width = 1.1 * @height
  live left = @finding.center.x - @width / 2.0
  live top = @finding.center.y - @height / 2.0
  live nearby = dish.specks.filter(speck => speck.center.distance(@finding.center) < @width)

  <svg class="closeup" viewBox="{@left} {@top} {@width} {@height}" role="img" aria-label={label}>
    <g class="neighbors">
      <Specks specks={@nearby.filter(speck => not is_part_of(speck, @finding))}/>
    </g>
    <g class="subject"><Specks specks={@nearby.filter(speck => is_part_of(speck, @finding))}/></g>
    children()
    <g class="scale" transform="translate({@left + 0.05 * @height} {@top + 0.95 * @height})">
      <path d="M 0 0 h 10"/>
      <text y={-0.02 * @height} font-size={0.042 * @height}>"1 mm"</text>
    </g>
  </svg>
}

pub view Specks(specks: [Speck]) {
  <path class="shadow" d={paths.layer(specks.filter(speck => speck.kind == :colony), 1.0)}/>
  for index, speck in specks key index {
    if speck.is_colony() { <Colony speck={speck}/> } else { <Bubble speck={speck}/> }
  }
}

view Colony(speck: Speck) {
  <ellipse
    class="colony"
    class.young={speck.kind == :young_colony}
    transform="translate({speck.center.x} {speck.center.y}) rotate({speck.angle.to_degrees()})"
    rx={speck.long_radius()}
    ry={speck.radius}
  />
}

view Bubble(speck: Speck) {
  <g transform="translate({speck.center.x} {speck.center.y}) scale({speck.radius})">
    if speck.kind == :misted_bubble { <circle class="mist" r="1"/> }
    <circle r="1" fill="url(#film)"/>
    <path class="glint" d="M -0.68 -0.25 A 0.72 0.72 0 0 1 -0.25 -0.68"/>
  </g>
}

// The suggested split: a pin in each colony, and a cut between those that touch.
pub view Split(finding: Finding) {
  for index, (from, to) in cuts(finding.lobes) key index {
    <line class="cut" x1={from.x} y1={from.y} x2={to.x} y2={to.y}/>
  }
  <Pins points={finding.lobes.map(lobe => lobe.center)} finding={finding}/>
}

// The pins are the same size on the screen, however large the blob is.
pub view Pins(points: [Point], finding: Finding) {
  for index, point in points key index {
    <g class="pin" transform="translate({point.x} {point.y}) scale({view_height(finding) / 100.0})">
      <circle r="3.8"/>
      <text>"{index + 1}"</text>
    </g>
  }
}
