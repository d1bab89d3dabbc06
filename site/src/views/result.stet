// The concentration as it stands, and how much doubt is left in it.
import ../bench
import ../my_plates
import ../rules/concentration { Estimate }
import ../rules/countable { Standing, names_with }
import ../rules/doubt { Target }
import ../rules/figures { concentration_text, plates_text }
import ../rules/notes { proviso }
import ../rules/own_plates
import ../rules/plate { Tally }
import ../settings
import ./funnel { Funnel }
import ./to_report { ToReport }

const targets: List<Target> = [15, 10, 5, 0]

pub view Result() {
  <section class="panel result" aria-labelledby="result-title">
    <h2 id="result-title">"Yeast in the sample"</h2>
    <div role="status">
      if bench.range is some(range) {
        <Figure range={range}/>
        <Doubt
          is_firm={bench.is_firm}
          percent={bench.doubt}
          source={bench.doubtful_blob_count.with_noun("unjudged blob", "unjudged blobs")}
          plates={bench.tallies}
        />
      } else {
        <NoEstimate reason="Every plate is left out."/>
      }
      if bench.working.reported is some(reported) { <ToReport reported={reported}/> }
    </div>
    <Funnel/>
    <dl class="standings">
      for standing in Standing.all {
        <Named
          standing={standing}
          names={names_with(standing, settings.countable.standings(bench.tallies))}
        />
      }
    </dl>
    <TargetChoice label="Stop asking at"/>
  </section>
}

pub view OwnResult() {
  live doubtful = own_plates.doubtful_plate_names(my_plates.tallies, settings.countable)

  <section class="panel result" aria-labelledby="result-title">
    <h2 id="result-title">"Yeast in the sample"</h2>
    <div role="status">
      if my_plates.range is some(range) {
        <Figure range={range}/>
        <Doubt
          is_firm={my_plates.is_firm}
          percent={my_plates.doubt}
          source={@doubtful.size.with_noun("doubtful count", "doubtful counts")}
          no_doubt={if @doubtful.is_empty() { "No doubtful counts" } else { none }}
          plates={my_plates.tallies}
        />
      } else if my_plates.entries.is_empty() {
        <NoEstimate reason="Add a plate to begin."/>
      } else {
        <NoEstimate reason="Every plate is left out."/>
      }
      if my_plates.to_look_at is some(name) {
        <p class="look-again">
          "Look again at "<strong>"plate {name}"</strong>", and narrow its count."
        </p>
      }
      if my_plates.working.warning is some(warning) { <p class="alert warning">{warning}</p> }
      if my_plates.working.reported is some(reported) { <ToReport reported={reported}/> }
    </div>
    <dl class="standings">
      for standing in Standing.all {
        <Named
          standing={standing}
          names={names_with(standing, own_plates.standings(my_plates.entries, settings.countable))}
        />
      }
    </dl>
    <TargetChoice label="Call it firm at"/>
  </section>
}

view Figure(range: Estimate) {
  live text = concentration_text(range)

  <p class="figure">
    <strong style.--characters="{@text.char_count()}">{@text}</strong>
    <small>"colony-forming units (CFU) per mL"</small>
  </p>
}

view NoEstimate(reason: Str) {
  <p class="figure"><strong>"No estimate"</strong><small>{reason}</small></p>
}

// `source` is what the doubt comes from. `no_doubt` is said in place of a ±0%, which could be read
// as no error at all.
view Doubt(is_firm: Bool, percent: Int?, source: Str, plates: [Tally], no_doubt: Text? = none) {
  <p class="doubt">
    if is_firm {
      <span class="badge success">"Firm"</span>
    } else {
      <span class="badge warning">"Not firm yet"</span>
    }
    if no_doubt is some(words) {
      <span>{words}</span>
    } else if percent is some(stated) {
      <span>"±{stated}% from {source}"</span>
    } else {
      <span>"Only if {proviso(settings.countable.standings(plates))}"</span>
    }
  </p>
}

view Named(standing: Standing, names: [Text]) {
  if names.is_empty() { return }
  <div><dt>{standing.label}</dt><dd>{plates_text(names)}</dd></div>
}

view TargetChoice(label: Str) {
  <div class="target">
    <span id="target-label">{label}</span>
    <div class="segmented" role="group" aria-labelledby="target-label">
      for percent in targets {
        <button aria-pressed={percent == settings.target} on.click={settings.set_target(percent)}>
          "±{percent}%"
        </button>
      }
    </div>
  </div>
}
