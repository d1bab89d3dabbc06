// The concentration as it stands, and how much doubt is left in it. Practice and My plates each
// fill in this one panel.
import ../rules/concentration { Estimate }
import ../rules/countable { PlateStanding, Standing, names_with }
import ../rules/doubt { Target }
import ../rules/figures { concentration_text, plates_text }
import ../rules/notes { DoubtSource, proviso }
import ../rules/reported { Reported }
import ../settings
import ../sums { sums_of }
import ./to_report { ToReport }

const targets: List<Target> = [15, 10, 5, 0]

// `advice` is read out with the result whenever that changes, and `chart` isn't.
pub view ResultPanel(
  sums: sums_of,
  source: DoubtSource,
  standings: [PlateStanding],
  reported: Reported?,
  target_label: Str,
  advice: view() = view() {},
  chart: view() = view() {},
) {
  <section class="panel result" aria-labelledby="result-title">
    <h2 id="result-title">"Yeast in the sample"</h2>
    <div role="status">
      if sums.range is some(range) {
        <Figure range={range}/>
        <Doubt sums={sums} source={source} standings={standings}/>
      } else if standings.is_empty() {
        <NoEstimate reason="Add a plate to begin."/>
      } else {
        <NoEstimate reason="Every plate is left out."/>
      }
      advice()
      if reported is some(line) { <ToReport reported={line}/> }
    </div>
    chart()
    <dl class="standings">
      for standing in Standing.all {
        <Named standing={standing} names={names_with(standing, standings)}/>
      }
    </dl>
    <TargetChoice label={target_label}/>
  </section>
}

view Figure(range: Estimate) {
  live text = concentration_text(range)

  <p class="figure">
    <strong style.--characters="{@text.char_count()}">{@text}</strong>
    <small>"colony-forming units (CFU) per mL"</small>
  </p>
}

view NoEstimate(reason: Str) {
  <p class="figure"><strong>"No estimate"</strong><small>{reason}</small></p>
}

view Doubt(sums: sums_of, source: DoubtSource, standings: [PlateStanding]) {
  <p class="doubt">
    if sums.is_firm {
      <span class="badge success">"Firm"</span>
    } else {
      <span class="badge warning">"Not firm yet"</span>
    }

    // On real plates, a ±0% could be read as no error at all.
    if source is :doubtful_counts([]) {
      <span>"No doubtful counts"</span>
    } else if sums.doubt is some(percent) {
      <span>"±{percent}% from {source.text()}"</span>
    } else {
      <span>"Only if {proviso(standings)}"</span>
    }
  </p>
}

view Named(standing: Standing, names: [Text]) {
  if names.is_empty() { return }
  <div><dt>{standing.label}</dt><dd>{plates_text(names)}</dd></div>
}

view TargetChoice(label: Str) {
  <div class="target">
    <span id="target-label">{label}</span>
    <div class="segmented" role="group" aria-labelledby="target-label">
      for percent in targets {
        <button aria-pressed={percent == settings.target} on.click={settings.set_target(percent)}>
          "±{percent}%"
        </button>
      }
    </div>
  </div>
}
