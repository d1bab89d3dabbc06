// The countable range, in figures and as a slider, which heads both tables.
import ../settings
import ./countable_slider { CountableSlider }

pub view RangeChoice() {
  <div class="range">
    <span>
      "Countable: "<strong>"{settings.countable.least}–{settings.countable.most} colonies"</strong>
    </span>
    <CountableSlider/>
  </div>
}
