import random
import test_tabs { BrowserTab, css, open_blank_tab, open_tab }
import ./helpers {
  accept_all, accept_suggestion, asked_about, counts, enter_plate, enter_series, number_in,
  open_touch_screen, scroll_to,
}

with test_tabs

test "each plate has a tab, and shows its label" {
  tab = open_tab("/")
  expect tab.count(css("[role=tab]")) == 6
  tab.click(css("[role=tab]:nth-child(4)"))
  expect tab.texts(css(".viewer .label > *")) == ["Plate D", "0.05 mL of 10⁻⁴"]
}

test "an answer lasts through a reload, and Undo asks about its blob again" {
  tab = open_tab("/")
  (first, before) = (asked_about(tab), counts(tab))
  expect tab.is_disabled("Undo")
  tab.click("One colony")
  (second, after) = (asked_about(tab), counts(tab))
  expect second != first and after != before

  tab.reload()
  expect asked_about(tab) == second and counts(tab) == after
  tab.click("Undo")
  expect asked_about(tab) == first and counts(tab) == before and tab.is_disabled("Undo")
}

test "a double click gives one answer" {
  tab = open_tab("/")
  tab.double_click("A bubble")
  tab.click("Undo")
  expect tab.is_disabled("Undo")
}

test "skipping moves on, and counts nothing" {
  tab = open_tab("/")
  (first, before) = (asked_about(tab), counts(tab))
  tab.click("Skip for now")
  expect asked_about(tab) != first and counts(tab) == before
}

test "skipping the only blob that's left says why it stays" {
  tab = open_tab("/")
  tab.click("±0%")
  _ = accept_all(tab)
  tab.click("Undo")
  last = asked_about(tab)
  tab.click("Skip for now")
  expect asked_about(tab) == last
  expect tab.is_visible("It's the only blob left that can make the estimate firm.")
}

test "two tabs work through one queue" {
  (left, right) = (open_tab("/"), open_tab("/"))
  var asked = Set<Text>()
  for _ in 0..3 {
    asked.add(asked_about(left))
    accept_suggestion(left)
    asked.add(asked_about(right))
    accept_suggestion(right)
  }

  expect asked.size == 6 and counts(left) == counts(right)
}

test "saved answers that don't fit the plates are passed over" {
  tab = open_tab("/")
  before = counts(tab)
  tab.store(
    :unsent,
    "notebook",
    `{"answers":[{"sample":1,"spot":{"plate":9,"blob":0},"colonies":1},{"sample":1,"spot":{"plate":3,"blob":2},"colonies":4},{"sample":1,"spot":{"plate":1,"blob":9000},"colonies":1}]}`,
  )
  expect counts(tab)[3] == "D 50–61"
  tab.click("Undo")
  expect counts(tab) == before and asked_about(tab) == "Plate D, blob 3"
}

test "a saved answer that isn't on offer isn't one to count or to undo" {
  tab = open_tab("/")
  tab.store(
    :unsent,
    "notebook",
    `{"answers":[{"sample":1,"spot":{"plate":3,"blob":2},"colonies":8}]}`,
  )
  expect counts(tab)[3] == "D 46–64" and tab.is_visible("0 answers so far")
  expect tab.is_disabled("Undo")
}

// The fingerprints are taken from native code, so this checks the browser's plates too.
test "an answer that an earlier version saved lands on the same blob" {
  tab = open_tab("/")
  tab.store(
    :local,
    "notebook",
    `{"sample":2500,"answers":[{"sample":2500,"spot":{"plate":2,"blob":40},"colonies":2}]}`,
  )
  expect counts(tab) == ["A 444–870", "B 114–186", "C 60–87", "D 28–47", "E 13–19", "F 3–11"]
  tab.click(css("[role=tab]:nth-child(3)"))
  expect number_in(tab, ".plate .judged circle", "cx").is_near(305.965, 0.001)
  expect number_in(tab, ".plate .judged circle", "cy").is_near(538.479, 0.001)
}

// A test can't kill its browser, so this checks that the page uses the area that outlasts that.
test "everything is saved where a browser that's killed won't lose it" {
  tab = open_tab("/")
  tab.click(each("4 colonies", "±5%"))
  expect tab.stored_keys(:unsent) == ["notebook"] and tab.stored_keys(:local).is_empty()
}

test "an earlier version's notebook carries on, and doesn't come back once it's cleared" {
  tab = open_blank_tab()
  tab.store(
    :local,
    "notebook",
    `{"target":5,"answers":[{"sample":1,"spot":{"plate":3,"blob":2},"colonies":4}]}`,
  )
  tab.visit("/")
  tab.click("2 colonies")
  tab.reload()
  expect counts(tab)[3] == "D 50–61" and tab.is_visible("2 answers so far")
  expect tab.texts(css(".target [aria-pressed=true]")) == ["±5%"]

  tab.click("Start over")
  tab.click("Clear answers")
  tab.reload()
  expect tab.is_visible("0 answers so far")
}

test "the queue still moves when the browser can't save" {
  tab = open_tab("/")
  tab.set_storage_full(true)
  tab.click("4 colonies")
  tab.click("2 colonies")
  expect counts(tab)[3] == "D 50–61" and tab.is_visible("2 answers so far")
}

test "the page fits a phone, a tablet and a laptop, and the plate fills its frame" {
  tab = open_tab("/")
  tab.resize(each(340, 768, 1100), 800)
  expect not tab.overflows_horizontally(css("html"))
  expect not tab.overflows_horizontally(css(".queue"))
    and not tab.overflows_horizontally(css(".result"))
  frame = tab.bounding_box(css(".zoomable-frame"))
  expect tab.bounding_box(css(".plate")).width.is_near(frame.width, 1.0)
}

test "no table has to be scrolled sideways or cuts off a standing, at any width" {
  set_time_limit(5m)
  tab = if each(true, false) { open_touch_screen() } else { open_tab("/") }
  if each(false, true) {
    enter_series(tab)
    tab.click("Add a plate")
  }

  // The layout changes only at whole rems, and is tightest at one or just past it.
  var cut_off = List<Int>()
  for rems in 20..=90 {
    for width in [16 * rems, 16 * rems + 1] {
      tab.resize(width, 800)
      if tab.overflows_horizontally(css("html, div:has(> table), td:has(.badge), td .badge")) {
        cut_off.push(width)
      }
    }
  }

  expect cut_off == []
}

test "the question's buttons fit a small phone when a blob has been picked" {
  tab = open_tab("/")
  tab.resize(340, 800)
  tab.store(:unsent, "notebook", each(`{}`, `{"countable":{"least":225,"most":300}}`))
  tab.press("n")
  expect tab.is_visible("Leave it as it is")
    and not tab.overflows_horizontally(css(".queue footer"))
}

// All that the page shows and has saved.
fn state(tab: BrowserTab) -> List<Text?> {
  [some(tab.screen()), tab.stored(:unsent, "notebook"), tab.stored(:unsent, "my-plates")]
}

test "a swipe to scroll changes nothing at any moment, whichever control it starts on" {
  set_time_limit(5m)
  tab = open_touch_screen()
  if each(false, true) {
    tab.click("My plates")
    for letter in ["A", "B"] { enter_plate(tab, letter, "10⁻⁴", "232") }
    tab.click("Remove plate B")
  }

  before = state(tab)
  page = css(".page")
  corner = tab.bounding_box(page)
  var rng = random.new(1)
  for control in tab.bounding_boxes(css("main :is(button, input, select, .plate)")) {
    x = control.x - corner.x + control.width * (0.1 + 0.8 * rng.float())
    y = control.y - corner.y + control.height / 2.0
    scroll_to(tab, page, y)
    tab.finger_down(page, x, y)
    expect state(tab) == before
    tab.finger_move(page, x + 20.0 * rng.float() - 10.0, y + [-60.0, 60.0][rng.below(2)])
    expect state(tab) == before
    tab.finger_up()
    expect state(tab) == before
  }
}

test "random use never breaks the page" {
  set_time_limit(120s)
  open_tab("/").run_random_steps(60)
}
