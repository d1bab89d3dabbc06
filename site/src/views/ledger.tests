import test_tabs { BrowserTab, css, open_tab }
import ../helpers {
  asked_about, choose_countable, doubt, enter_series, figure, open_touch_screen, scroll_to,
  standings, swipe,
}

with test_tabs

fn rows(tab: BrowserTab) -> List<Text> {
  tab.texts(css(".ledger tbody :is(th, td)")).chunks(8).map(cells => cells.join(" | "))
}

test "the table accounts for every colony" {
  tab = open_tab("/")
  tab.click("4 colonies")
  expect rows(tab)[1..] == [
    "B | 10⁻⁴ | 0.2 mL | 145 | 0 | 27 | 145–226 | Used",
    "C | 10⁻⁴ | 0.1 mL | 71 | 0 | 10 | 71–101 | Used",
    "D | 10⁻⁴ | 0.05 mL | 46 | 4 | 4 | 50–61 | Used",
    "E | 10⁻⁵ | 0.2 mL | 8 | 0 | 3 | 8–16 | Left out, too few",
    "F | 10⁻⁵ | 0.1 mL | 7 | 0 | 4 | 7–16 | Left out, too few",
  ]
  expect rows(tab)[0].starts_with("A | 10⁻³ | 0.1 mL | 585 |")
    and rows(tab)[0].ends_with("too many")
}

test "another countable range uses other plates, each at its own dilution, and is remembered" {
  tab = open_tab("/")
  choose_countable(tab, 5, 70)
  tab.reload()
  expect standings(tab) == ["Used", "plates D, E and F", "Left out, too many", "plates A, B and C"]

  // 61 to 96 colonies, in 0.05 × 10⁻⁴ + 0.3 × 10⁻⁵ mL
  expect figure(tab) == "7.62–12.00 × 10⁶" and tab.is_visible("5–70 colonies")
}

test "a borderline plate is asked about first, until it's in or out" {
  tab = open_tab("/")
  choose_countable(tab, 100, 300)
  expect standings(tab)[..4] == ["Used", "plate B", "Borderline", "plate C"]
  expect asked_about(tab).starts_with("Plate C") and doubt(tab).ends_with("from 37 unjudged blobs")
  tab.click("One colony")
  expect standings(tab)[..4] == ["Used", "plate B", "Left out, too few", "plates C, D, E and F"]
  expect asked_about(tab).starts_with("Plate B")
}

test "the page says so when no plate is countable" {
  tab = open_tab("/")
  choose_countable(tab, 250, 300)
  expect figure(tab) == "No estimate" and asked_about(tab) == ""
  expect tab.is_visible("No plate is countable")
}

test "the slider follows another tab" {
  (left, right) = (open_tab("/"), open_tab("/"))
  left.type("Most countable", "250")
  right.type("Fewest countable", "25")
  expect left.is_visible("25–250 colonies") and right.is_visible("25–250 colonies")
}

test "the countable range stops at 350, where plate A can be asked about" {
  tab = open_tab("/")
  tab.store(:unsent, "notebook", `{"sample":2615}`)
  tab.focus("Most countable")
  tab.press("end")
  expect tab.is_visible("30–350 colonies") and asked_about(tab).starts_with("Plate A")
}

const slider = css(".range [role=group]")

fn shown_range(tab: BrowserTab) -> Text { tab.texts(css(".range strong")).join("") }

// How far along the line a knob's middle is. Each is 16 pixels wide, and its inner edge points at
// its value.
fn low_knob(tab: BrowserTab, colonies: Int) -> F64 {
  8.0 + (tab.bounding_box(slider).width - 32.0) * F64(colonies - 5) / 345.0
}

fn high_knob(tab: BrowserTab, colonies: Int) -> F64 { low_knob(tab, colonies) + 16.0 }

// The line's middle, its ends and its knobs.
fn starts(tab: BrowserTab) -> List<F64> {
  width = tab.bounding_box(slider).width
  [width / 2.0, 4.0, width - 4.0, low_knob(tab, 30), high_knob(tab, 300)]
}

test "a swipe from the range's line scrolls My plates, and leaves the figure alone" {
  set_time_limit(120s)
  tab = open_touch_screen()
  enter_series(tab)
  for x in starts(tab) {
    for drift in [0.0, -30.0, 30.0] {
      expect swipe(tab, slider, x, 12.0, drift, -200.0)
      expect shown_range(tab) == "30–300 colonies" and figure(tab) == "2.42 × 10⁷"
    }
  }

  tab.reload()
  expect shown_range(tab) == "30–300 colonies" and figure(tab) == "2.42 × 10⁷"

  expect not swipe(
    tab,
    slider,
    high_knob(tab, 300),
    12.0,
    high_knob(tab, 240) - high_knob(tab, 300),
    0.0,
  )
  tab.reload()
  expect shown_range(tab) == "30–240 colonies" and figure(tab) == "2.41 × 10⁷"
  expect standings(tab)[4..] == ["Left out, too many", "plates A and C"]
}

test "a swipe from the range's line scrolls practice, and leaves the range and the picked blob" {
  set_time_limit(120s)
  tab = open_touch_screen()
  tab.press("n")
  picked = asked_about(tab)
  for x in starts(tab) {
    for down in [-200.0, 200.0] {
      expect swipe(tab, slider, x, 12.0, 0.0, down)
      expect shown_range(tab) == "30–300 colonies" and asked_about(tab) == picked
    }
  }
}

test "after a swipe, a range can be chosen by a key, a tap, a slide or the mouse" {
  set_time_limit(120s)
  tab = open_touch_screen()
  expect swipe(tab, slider, high_knob(tab, 200), 12.0, 0.0, 100.0)
  tab.press_in("Most countable", "left")
  expect shown_range(tab) == "30–295 colonies"

  tab.finger_down(slider, high_knob(tab, 200), 12.0)
  expect tab.value("Most countable") == "295"
  tab.finger_up()
  expect shown_range(tab) == "30–200 colonies" and tab.value("Most countable") == "200"

  // The result follows a knob before it's let go.
  tab.finger_down(slider, low_knob(tab, 30), 12.0)
  tab.finger_move(slider, low_knob(tab, 120), 30.0)
  expect shown_range(tab) == "120–200 colonies" and standings(tab)[..2] == ["Borderline", "plate B"]
  tab.finger_up()

  tab.point_at(slider, high_knob(tab, 200), 12.0)
  tab.pointer_down()
  tab.point_at(slider, high_knob(tab, 250), 12.0)
  expect shown_range(tab) == "120–250 colonies"
  tab.pointer_up()
  tab.reload()
  expect shown_range(tab) == "120–250 colonies"
}

type Accident = cut_short | page_coasts | lands_second | two_fingers

test "a touch that isn't a choice leaves the range and its knobs where they were" {
  set_time_limit(120s)
  tab = open_touch_screen()
  scroll_to(tab, slider, 0.0)
  x = high_knob(tab, 200)
  match each(Accident.cut_short, :page_coasts, :lands_second, :two_fingers) {
    :cut_short => {
      tab.finger_down(slider, x, 12.0)
      tab.finger_move(slider, x - 50.0, 12.0)
      tab.cancel_touch()
    }
    :page_coasts => {
      tab.finger_down(slider, x, 12.0)
      tab.scroll_by(slider, 0.0, -5.0)
      tab.finger_up()
    }
    :lands_second => {
      tab.finger_down(css(".ledger"), 50.0, 200.0, finger: 2)
      tab.finger_move(css(".ledger"), 50.0, 300.0, finger: 2)
      tab.finger_down(slider, x, 12.0)
      tab.finger_up()
      tab.finger_up(finger: 2)
    }
    :two_fingers => {
      tab.finger_down(slider, x, 12.0)
      tab.finger_down(slider, x - 90.0, 12.0, finger: 2)
      tab.finger_move(slider, x, 112.0)
      tab.finger_move(slider, x - 90.0, 112.0, finger: 2)
      tab.finger_up()
      tab.finger_up(finger: 2)
    }
  }

  expect shown_range(tab) == "30–300 colonies" and tab.value("Most countable") == "300"
}

test "plate A's standing can be read in full on a phone and on tablets" {
  set_time_limit(120s)
  tab = open_touch_screen()
  for width in [320, 768, 1088, 1133, 1194, 1280] {
    tab.resize(width, 800)
    frame = tab.bounding_box(css(".ledger div:has(> table)"))
    badge = tab.bounding_box(css(".ledger .badge", text: "Left out, too many"))
    expect badge.x + badge.width <= frame.x + frame.width
    expect not tab.overflows_horizontally(css(".ledger div:has(> table)"))
  }
}
