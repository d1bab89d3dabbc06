// The countable range's slider. The browser moves a knob as soon as a finger lands on the line,
// before anyone can tell whether the finger is there to scroll. So a finger's moves are held back
// until it has slid sideways, or has lifted from a tap.
import widgets/range_slider { Range, Slider }
import ../rules/countable { Countable }
import ../settings

// How many pixels a finger may stray and still be tapping.
const tap_slack = 10.0

// Where a finger landed, and the range at that moment. `held` is a knob's move that will be chosen
// if the finger lifts.
data Contact { id: Int, x: F64, y: F64, before: Range, held: Range? = none }

// What a finger or a pen is doing. It lands undecided, since a tap, a slide and a swipe all start
// alike. It's absent again once it lifts, or the browser takes it for scrolling.
type Finger = absent | undecided(Contact) | sliding(Contact)

live chosen = Range { low: settings.countable.least, high: settings.countable.most }

fn choose(range: Range) {
  settings.set_countable(Countable { least: range.low, most: range.high })
}

// The knobs are two of the browser's sliders, side by side. One that has the focus is given all the
// line between them, so the other has no room to move toward it, and a finger doesn't take the
// focus as a mouse does. So if a knob has the focus, this moves it to the group round them both.
fn free_both_knobs() { Window.focus_match("#countable:focus-within", 0) }

pub view CountableSlider() {
  var knobs = @chosen
  var finger = Finger.absent

  // A finger that's scrolling sends no pointer events, but it can still move a knob. Only its touch
  // events tell it from a mouse or a key.
  var is_touched = false

  // The range can also be changed in another tab.
  task follow_chosen {
    restart on @chosen
    put_knobs_back()
  }

  // A tap that stops the page from coasting isn't a choice.
  task forget_tap {
    loop {
      await Window.wait_for(["scrollend"])
      if edit @finger is :undecided(contact) | :sliding(contact) { contact.held = none }
    }
  }

  fn put_knobs_back() { @knobs = @chosen }

  fn knob_moved() {
    match edit @finger {
      :undecided(contact) => {
        contact.held = @knobs
        put_knobs_back()
      }
      :sliding(contact) => {
        contact.held = none
        choose(@knobs)
      }
      :absent if @is_touched => put_knobs_back()
      :absent => choose(@knobs)
    }
  }

  fn land(event: PointerEvent) {
    @finger = if event.touch or event.pen {
      :undecided(Contact { id: event.id, x: event.client_x, y: event.client_y, before: @chosen })
    } else {
      :absent
    }
  }

  fn follow(event: PointerEvent) {
    :undecided(contact) = @finger else return
    (across, down) = ((event.client_x - contact.x).abs(), (event.client_y - contact.y).abs())
    if contact.id != event.id or across <= max(down, tap_slack) { return }
    @finger = :sliding(contact)
    free_both_knobs()
  }

  fn lift(event: PointerEvent) {
    :undecided(contact) | :sliding(contact) = replace(edit @finger, :absent) else return
    if contact.held is some(range) and (event.client_y - contact.y).abs() <= tap_slack {
      choose(range)
    }
  }

  // A slide that the browser cuts short is taken back.
  fn cancel() {
    :sliding(contact) = replace(edit @finger, :absent) else return
    if @chosen != contact.before { choose(contact.before) }
  }

  // An element that heard both pointerdown and pointermove would take the pointer from the knobs.
  <div
    role="presentation"
    on.pointermove={follow(event)}
    on.pointerup={lift(event)}
    on.pointercancel={cancel()}
    on.touchstart={@is_touched = true}
    on.touchend={@is_touched = false}
    on.touchcancel={@is_touched = false}
  >
    <Slider
      id="countable"
      tabindex="-1"
      aria-label="Countable range"
      low_label="Fewest countable"
      high_label="Most countable"
      min={5}
      max={350}
      step={5}
      value={edit @knobs}
      on.pointerdown={land(event)}
      on.input={knob_moved()}
    />
  </div>
}
