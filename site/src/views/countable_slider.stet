// The countable range's slider. The browser moves a knob as soon as a finger lands on the line,
// before anyone can tell whether the finger is there to scroll. So a finger's moves are held back
// until it has slid sideways, or has lifted from a tap.
import widgets/range_slider { Range, Slider }
import ../rules/countable { Countable }
import ../settings

// How many pixels a finger may stray and still be tapping.
const tap_slack = 10.0

// A finger or a pen that the browser hasn't taken for scrolling. `held` is the move that's waiting.
data Finger {
  id: Int,
  x: F64,
  y: F64,
  before: Range,
  held: Range? = none,
  is_sliding: Bool = false,
}

live chosen = Range { low: settings.countable.least, high: settings.countable.most }

fn choose(range: Range) {
  settings.set_countable(Countable { least: range.low, most: range.high })
}

pub view CountableSlider() {
  var knobs = @chosen
  var finger: Finger? = none

  // A finger that lands while the page is being scrolled sends only touch events.
  var is_touched = false

  // The range can also be changed in another tab.
  task follow_chosen {
    restart on @chosen
    @knobs = @chosen
  }

  // A tap that stops the page from coasting isn't a choice.
  task forget_tap {
    loop {
      await Window.wait_for(["scrollend"])
      if edit @finger is some(finger) { finger.held = none }
    }
  }

  fn knob_moved() {
    if edit @finger is some(finger) {
      finger.held = if finger.is_sliding { none } else { @knobs }
    }

    if @finger?.is_sliding else (not @is_touched) { choose(@knobs) } else { @knobs = @chosen }
  }

  fn land(event: PointerEvent) {
    @finger = if event.touch or event.pen {
      Finger { id: event.id, x: event.client_x, y: event.client_y, before: @chosen }
    } else {
      none
    }
  }

  fn follow(event: PointerEvent) {
    if edit @finger is some(finger) and finger.id == event.id {
      (across, down) = ((event.client_x - finger.x).abs(), (event.client_y - finger.y).abs())
      if finger.is_sliding or across <= max(down, tap_slack) { return }
      finger.is_sliding = true

      // While one knob has the focus, the other can't be slid toward it.
      Window.focus_match("#countable:focus-within", 0)
    }
  }

  fn lift(event: PointerEvent) {
    lifted = @finger.take() else return
    if lifted.held is some(range) and (event.client_y - lifted.y).abs() <= tap_slack {
      choose(range)
    }
  }

  fn cancel() {
    taken = @finger.take() else return
    if taken.is_sliding and @chosen != taken.before { choose(taken.before) }
  }

  // An element that heard both pointerdown and pointermove would take the pointer from the knobs.
  <div
    role="presentation"
    on.pointermove={follow(event)}
    on.pointerup={lift(event)}
    on.pointercancel={cancel()}
    on.touchstart={@is_touched = true}
    on.touchend={@is_touched = false}
    on.touchcancel={@is_touched = false}
  >
    <Slider
      id="countable"
      tabindex="-1"
      aria-label="Countable range"
      low_label="Fewest countable"
      high_label="Most countable"
      min={5}
      max={350}
      step={5}
      value={edit @knobs}
      on.pointerdown={land(event)}
      on.input={knob_moved()}
    />
  </div>
}
