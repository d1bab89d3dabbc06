// A chart of the range after each answer, which shows the doubt closing in.
import ../bench
import ../rules/figures { scientific }
import ../rules/notebook { history }
import ../rules/plate { Span }
import ../settings

const left = 72.0
const right = 328.0
const top = 12.0
const bottom = 162.0
const label_clearance = 10.0

// The chart starts with room for this many bars, so that the first few don't fill it.
const fewest_slots = 20

data Scale { lowest: Size, highest: Size, slots: Int }

fn Scale.of(ranges: [Span?]) -> Scale? {
  known = ranges.filter_map(range => range)
  Scale {
    lowest: try known.map(range => range.low).min(),
    highest: try known.map(range => range.high).max(),
    slots: max(fewest_slots, ranges.size),
  }
}

fn Scale.slot_width(self) -> F64 { (right - left) / F64(@slots) }

fn Scale.y(self, concentration: F64) -> F64 {
  if @highest == @lowest { return (top + bottom) / 2.0 }
  bottom - (bottom - top) * (concentration - F64(@lowest)) / F64(@highest - @lowest)
}

// Where the band's label goes. That's level with `middle`, unless a rule would strike through it.
fn Scale.label_y(self, middle: F64) -> F64 {
  if @highest == @lowest { return @y(middle) - label_clearance }
  @y(middle).clamp(top + label_clearance, bottom - label_clearance)
}

pub view Funnel() {
  live ranges = history(bench.sample.plates, bench.answers, settings.countable)

  scale = Scale.of(@ranges) else return

  <svg class="funnel" viewBox="0 0 330 184" role="img" aria-label="The range after each answer">
    if bench.sums.range is some(range) { <TargetBand range={range.whole()} scale={scale}/> }
    (lowest, highest, power) = scientific(Span { low: scale.lowest, high: scale.highest })
    <Rule y={scale.y(F64(scale.highest))} label="{highest} × {power}"/>
    <Rule y={scale.y(F64(scale.lowest))} label="{lowest} × {power}"/>
    for index, range in @ranges key index {
      if range is some(known) {
        <Bar range={known} index={index} scale={scale} is_latest={index == @ranges.size - 1}/>
      }
    }
    <text x={left} y="180">"Start"</text>
    <text class="tally" x={right} y="180">
      {bench.answers.size.with_noun("answer", "answers")}" so far"
    </text>
  </svg>
}

view Rule(y: F64, label: Str) {
  <line class="rule" x1={left} x2={right} y1={y} y2={y}/>
  <text class="tick" x={left - 6.0} y={y}>{label}</text>
}

view Bar(range: Span, index: Size, scale: Scale, is_latest: Bool) {
  live high = scale.y(F64(range.high))

  // An exact answer still gets a mark that can be seen.
  <rect
    class="bar"
    class.latest={is_latest}
    x={left + (F64(index) + 0.15) * scale.slot_width()}
    width={0.7 * scale.slot_width()}
    y={@high - 1.0}
    height={scale.y(F64(range.low)) - @high + 2.0}
    rx="2"
  />
}

// The band that the latest bar has to fit in.
view TargetBand(range: Span, scale: Scale) {
  live middle = F64(range.low + range.high) / 2.0
  live margin = @middle * F64(settings.target) / 100.0
  live high = max(top, scale.y(@middle + @margin))
  live low = min(bottom, scale.y(@middle - @margin))

  <rect class="band" x={left} width={right - left} y={@high} height={@low - @high}/>
  if bench.answers.size < fewest_slots - 6 {
    <text class="band-label" x={right - 6.0} y={scale.label_y(@middle)}>
      "Firm: ±{settings.target}%"
    </text>
  }
}
