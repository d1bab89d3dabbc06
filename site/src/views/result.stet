// The concentration as it stands, and how much doubt is left in it.
import ../bench
import ../rules/concentration { Estimate }
import ../rules/countable { Standing }
import ../rules/doubt { Target }
import ../rules/figures { concentration_text, plates_text }
import ../rules/working { proviso }
import ./funnel { Funnel }
import ./to_report { ToReport }

const targets: List<Target> = [15, 10, 5, 0]

pub view Result() {
  <section class="panel result" aria-labelledby="result-title">
    <h2 id="result-title">"Yeast in the sample"</h2>
    <div role="status">
      if bench.range is some(range) {
        <Figure range={range}/>
      } else {
        <p class="figure">
          <strong>"No estimate"</strong><small>"Every plate is left out."</small>
        </p>
      }
      if bench.working.reported is some(reported) { <ToReport reported={reported}/> }
    </div>
    <Funnel/>
    <Standings/>
    <TargetChoice/>
  </section>
}

view Figure(range: Estimate) {
  <p class="figure">
    <strong>{concentration_text(range)}</strong>
    <small>"colony-forming units (CFU) per mL"</small>
  </p>
  <p class="doubt">
    if bench.is_firm {
      <span class="badge success">"Firm"</span>
    } else {
      <span class="badge warning">"Not firm yet"</span>
    }
    if bench.doubt is some(percent) {
      <span>"±{percent}% from {bench.in_doubt.with_noun("unjudged blob", "unjudged blobs")}"</span>
    } else {
      <span>"Only if {proviso(bench.tallies, bench.countable)}"</span>
    }
  </p>
}

view Standings() {
  <dl class="standings">
    for standing in Standing.all {
      names = bench.countable.names(bench.tallies, standing)
      if names.is_empty() { continue }
      <div><dt>{standing.label}</dt><dd>{plates_text(names)}</dd></div>
    }
  </dl>
}

view TargetChoice() {
  <div class="target">
    <span id="target-label">"Stop asking at"</span>
    <div class="segmented" role="group" aria-labelledby="target-label">
      for percent in targets {
        <button aria-pressed={percent == bench.target} on.click={bench.set_target(percent)}>
          "±{percent}%"
        </button>
      }
    </div>
  </div>
}
