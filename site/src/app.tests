import random
import test_tabs { BrowserTab, css, open_tab }
import ./helpers { enter_plate, enter_series, open_touch_screen, scroll_to }

with test_tabs

test "the page fits a phone, a tablet and a laptop, and the plate fills its frame" {
  tab = open_tab("/")
  tab.resize(each(340, 768, 1100), 800)
  expect not tab.overflows_horizontally(css("html"))
  expect not tab.overflows_horizontally(css(".queue"))
    and not tab.overflows_horizontally(css(".result"))
  frame = tab.bounding_box(css(".zoomable-frame"))
  expect tab.bounding_box(css(".plate")).width.is_near(frame.width, 1.0)
}

test "no table has to be scrolled sideways or cuts off a standing, at any width" {
  set_time_limit(5m)
  tab = if each(true, false) { open_touch_screen() } else { open_tab("/") }
  if each(false, true) {
    enter_series(tab)
    tab.click("Add a plate")
  }

  // The layout changes only at whole rems, and is tightest at one or just past it.
  var cut_off = List<Int>()
  for rems in 20..=90 {
    for width in [16 * rems, 16 * rems + 1] {
      tab.resize(width, 800)
      if tab.overflows_horizontally(css("html, div:has(> table), td:has(.badge), td .badge")) {
        cut_off.push(width)
      }
    }
  }

  expect cut_off == []
}

// All that the page shows and has saved.
fn state(tab: BrowserTab) -> List<Text?> {
  [some(tab.screen()), tab.stored(:unsent, "notebook"), tab.stored(:unsent, "my-plates")]
}

test "a swipe to scroll changes nothing at any moment, whichever control it starts on" {
  set_time_limit(5m)
  tab = open_touch_screen()
  if each(false, true) {
    tab.click("My plates")
    for letter in ["A", "B"] { enter_plate(tab, letter, "10⁻⁴", "232") }
    tab.click("Remove plate B")
  }

  before = state(tab)
  page = css(".page")
  corner = tab.bounding_box(page)
  var rng = random.new(1)
  for control in tab.bounding_boxes(css("main :is(button, input, select, .plate)")) {
    x = control.x - corner.x + control.width * (0.1 + 0.8 * rng.float())
    y = control.y - corner.y + control.height / 2.0
    scroll_to(tab, page, y)
    tab.finger_down(page, x, y)
    expect state(tab) == before
    tab.finger_move(page, x + 20.0 * rng.float() - 10.0, y + [-60.0, 60.0][rng.below(2)])
    expect state(tab) == before
    tab.finger_up()
    expect state(tab) == before
  }
}

test "random use never breaks the page" {
  set_time_limit(120s)
  open_tab("/").run_random_steps(60)
}
