// Practice's result, which has a chart of the doubt closing in.
import ../bench
import ../settings
import ./funnel { Funnel }
import ./result { ResultPanel }

pub view PracticeResult() {
  live standings = settings.countable.standings(bench.tallies)

  <ResultPanel
    sums={bench.sums}
    source={:unjudged_blobs(bench.doubtful_blob_count)}
    standings={@standings}
    reported={bench.working.reported}
    target_label="Stop asking at"
  >
    view chart() { <Funnel/> }
  </ResultPanel>
}
