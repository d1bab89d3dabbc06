// The result of My plates, which says which plates to go back to.
import ../my_plates
import ../rules/own_plates { doubtful_plate_names }
import ../settings
import ./result { ResultPanel }

pub view OwnResult() {
  live doubtful = doubtful_plate_names(my_plates.tallies, settings.countable)
  live standings = own_plates.standings(my_plates.entries, settings.countable)

  <ResultPanel
    sums={my_plates.sums}
    source={:doubtful_counts(@doubtful)}
    standings={@standings}
    reported={my_plates.working.reported}
    target_label="Call it firm at"
  >
    view advice() {
      if my_plates.to_look_at is some(name) {
        <p class="look-again">
          "Look again at "<strong>"plate {name}"</strong>", and narrow its count."
        </p>
      }
      if my_plates.working.warning is some(warning) { <p class="alert warning">{warning}</p> }
    }
  </ResultPanel>
}
