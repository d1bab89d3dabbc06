import test_tabs { BrowserTab, css, open_tab }
import ../helpers {
  asked_about, enter_series, figure, open_touch_screen, scroll_to, standings, swipe,
}

with test_tabs

const slider = css(".range [role=group]")

fn shown_range(tab: BrowserTab) -> Text { tab.texts(css(".range strong")).join("") }

// How far along the line a knob's middle is. Each is 16 pixels wide, and its inner edge points at
// its value.
fn low_knob(tab: BrowserTab, colonies: Int) -> F64 {
  8.0 + (tab.bounding_box(slider).width - 32.0) * F64(colonies - 5) / 345.0
}

fn high_knob(tab: BrowserTab, colonies: Int) -> F64 { low_knob(tab, colonies) + 16.0 }

// The line's middle, its ends and its knobs.
fn starts(tab: BrowserTab) -> List<F64> {
  width = tab.bounding_box(slider).width
  [width / 2.0, 4.0, width - 4.0, low_knob(tab, 30), high_knob(tab, 300)]
}

test "the slider follows another tab" {
  (left, right) = (open_tab("/"), open_tab("/"))
  left.type("Most countable", "250")
  right.type("Fewest countable", "25")
  expect left.is_visible("25–250 colonies") and right.is_visible("25–250 colonies")
}

test "the countable range stops at 350, where plate A can be asked about" {
  tab = open_tab("/")
  tab.store(:unsent, "notebook", `{"sample":2615}`)
  tab.focus("Most countable")
  tab.press("end")
  expect tab.is_visible("30–350 colonies") and asked_about(tab).starts_with("Plate A")
}

test "a swipe from the range's line scrolls My plates, and leaves the figure alone" {
  set_time_limit(120s)
  tab = open_touch_screen()
  enter_series(tab)
  for x in starts(tab) {
    for drift in [0.0, -30.0, 30.0] {
      expect swipe(tab, slider, x, 12.0, drift, -200.0)
      expect shown_range(tab) == "30–300 colonies" and figure(tab) == "2.42 × 10⁷"
    }
  }

  tab.reload()
  expect shown_range(tab) == "30–300 colonies" and figure(tab) == "2.42 × 10⁷"

  expect not swipe(
    tab,
    slider,
    high_knob(tab, 300),
    12.0,
    high_knob(tab, 240) - high_knob(tab, 300),
    0.0,
  )
  tab.reload()
  expect shown_range(tab) == "30–240 colonies" and figure(tab) == "2.41 × 10⁷"
  expect standings(tab)[4..] == ["Left out, too many", "plates A and C"]
}

test "a swipe from the range's line scrolls practice, and leaves the range and the picked blob" {
  set_time_limit(120s)
  tab = open_touch_screen()
  tab.press("n")
  picked = asked_about(tab)
  for x in starts(tab) {
    for down in [-200.0, 200.0] {
      expect swipe(tab, slider, x, 12.0, 0.0, down)
      expect shown_range(tab) == "30–300 colonies" and asked_about(tab) == picked
    }
  }
}

test "after a swipe, a range can be chosen by a key, a tap, a slide or the mouse" {
  set_time_limit(120s)
  tab = open_touch_screen()
  expect swipe(tab, slider, high_knob(tab, 200), 12.0, 0.0, 100.0)
  tab.press_in("Most countable", "left")
  expect shown_range(tab) == "30–295 colonies"

  tab.finger_down(slider, high_knob(tab, 200), 12.0)
  expect tab.value("Most countable") == "295"
  tab.finger_up()
  expect shown_range(tab) == "30–200 colonies" and tab.value("Most countable") == "200"

  // The result follows a knob before it's let go.
  tab.finger_down(slider, low_knob(tab, 30), 12.0)
  tab.finger_move(slider, low_knob(tab, 120), 30.0)
  expect shown_range(tab) == "120–200 colonies" and standings(tab)[..2] == ["Borderline", "plate B"]
  tab.finger_up()

  tab.point_at(slider, high_knob(tab, 200), 12.0)
  tab.pointer_down()
  tab.point_at(slider, high_knob(tab, 250), 12.0)
  expect shown_range(tab) == "120–250 colonies"
  tab.pointer_up()
  tab.reload()
  expect shown_range(tab) == "120–250 colonies"
}

type Accident = cut_short | page_coasts | lands_second | two_fingers

test "a touch that isn't a choice leaves the range and its knobs where they were" {
  set_time_limit(120s)
  tab = open_touch_screen()
  scroll_to(tab, slider, 0.0)
  x = high_knob(tab, 200)
  match each(Accident.cut_short, :page_coasts, :lands_second, :two_fingers) {
    :cut_short => {
      tab.finger_down(slider, x, 12.0)
      tab.finger_move(slider, x - 50.0, 12.0)
      tab.cancel_touch()
    }
    :page_coasts => {
      tab.finger_down(slider, x, 12.0)
      tab.scroll_by(slider, 0.0, -5.0)
      tab.finger_up()
    }
    :lands_second => {
      tab.finger_down(css(".ledger"), 50.0, 200.0, finger: 2)
      tab.finger_move(css(".ledger"), 50.0, 300.0, finger: 2)
      tab.finger_down(slider, x, 12.0)
      tab.finger_up()
      tab.finger_up(finger: 2)
    }
    :two_fingers => {
      tab.finger_down(slider, x, 12.0)
      tab.finger_down(slider, x - 90.0, 12.0, finger: 2)
      tab.finger_move(slider, x, 112.0)
      tab.finger_move(slider, x - 90.0, 112.0, finger: 2)
      tab.finger_up()
      tab.finger_up(finger: 2)
    }
  }

  expect shown_range(tab) == "30–300 colonies" and tab.value("Most countable") == "300"
}
