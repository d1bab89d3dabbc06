import test_tabs { BrowserTab, css, open_tab, wait }
import ../helpers { accept_all, asked_about, choose_sample, click_plate, counts, figure, number_in }
import ../lab/point { Point }
import ../lab/sample { Sample }

with test_tabs

test "each plate has a tab, and shows its label" {
  tab = open_tab("/")
  expect tab.count(css("[role=tab]")) == 6
  tab.click(css("[role=tab]:nth-child(4)"))
  expect tab.texts(css(".viewer .label > *")) == ["Plate D", "0.05 mL of 10⁻⁴"]
}

fn shapes_in(tab: BrowserTab, selector: Str) -> Int {
  (tab.attribute(css(selector), "d") else "").bytes.count(byte => byte == 'M')
}

test "each of a plate's blobs has one mark, and the marks can be hidden" {
  tab = open_tab("/")
  expect shapes_in(tab, ".plate .counted") == 46 and shapes_in(tab, ".plate .unjudged") == 5
  tab.click("4 colonies")
  tab.click(css("[role=tab]:nth-child(4)"))
  expect shapes_in(tab, ".plate .counted") == 46 and shapes_in(tab, ".plate .unjudged") == 4
  expect tab.texts(css(".plate .judged text")) == ["4"]
  expect number_in(tab, ".plate .judged circle", "cx") == Sample(1).dishes[3].findings[2].center.x
  tab.click("Marks")
  expect tab.count(css(".plate :is(.counted, .unjudged, .judged)")) == 0
}

test "a click on a counted colony lets the student overrule it, any number of times" {
  tab = open_tab("/")
  colony = Sample(1).dishes[3].findings[0].center
  click_plate(tab, colony)
  expect asked_about(tab) == "Plate D, blob 1" and tab.has_text(css(".hint"), "counted it as one")
  tab.click("2 colonies")
  expect counts(tab)[3] == "D 47–65" and asked_about(tab) == "Plate D, blob 3"
  click_plate(tab, colony)
  expect tab.has_text(css(".hint"), "You judged it to be 2 colonies.")
  tab.click("A bubble")
  expect counts(tab)[3] == "D 45–63"
  click_plate(tab, colony)
  tab.click("Leave it as it is")
  expect counts(tab)[3] == "D 45–63" and asked_about(tab) == "Plate D, blob 3"
}

test "judging a blob on a plate that's left out doesn't move the result" {
  tab = open_tab("/")
  before = figure(tab)
  tab.click(css("[role=tab]:nth-child(6)"))
  click_plate(tab, Sample(1).dishes[5].findings[0].center)
  expect tab.is_visible("Plate left out")
  tab.click("2 colonies")
  expect figure(tab) == before and counts(tab)[5] != "F 7–16"
}

test "a click on bare agar picks nothing, and one on a zoomed plate finds its blob" {
  tab = open_tab("/")
  click_plate(tab, Point { x: 450.0, y: 350.0 })
  expect asked_about(tab) == "Plate D, blob 3"
  dish = Sample(1).dishes[3]
  central = dish.blob_near(Point { x: 450.0, y: 450.0 }, 100.0) else panic("there's a blob there")
  tab.click("Zoom in")
  wait(1s)
  click_plate(tab, dish.findings[central].center)
  expect asked_about(tab) == "Plate D, blob {central + 1}"
}

test "dragging or pinching from a colony doesn't pick it, and a tap afterward does" {
  tab = open_tab("/")
  colony = Sample(1).dishes[3].findings[0].center
  (x, y) = (colony.x, colony.y)
  tab.point_at(css(".plate"), x, y)
  tab.pointer_down()
  tab.point_at(css(".plate"), x + 40.0, y + 40.0)
  tab.pointer_up()
  tab.finger_down(css(".plate"), x, y)
  tab.finger_down(css(".plate"), x, y + 90.0, finger: 2)
  tab.finger_up()
  tab.finger_up(finger: 2)
  expect asked_about(tab) == "Plate D, blob 3"
  wait(1s)
  tab.finger_down(css(".plate"), x, y)
  tab.finger_up()
  expect asked_about(tab) == "Plate D, blob 1"
}

fn expect_question_in_sight(tab: BrowserTab) {
  wait(1s)
  (frame, sight) = (tab.bounding_box(css(".zoomable-frame")), tab.bounding_box(css(".sight")))
  expect tab.bounding_box(css(".plate")).width > 3.0 * frame.width
  expect 0.0 < sight.x + sight.width / 2.0 - frame.x < frame.width
  expect 0.0 < sight.y + sight.height / 2.0 - frame.y < frame.height
}

test "a zoomed plate keeps each question in sight" {
  tab = open_tab("/")
  tab.press("4")
  for _ in 0..2 { tab.click("Zoom in") }
  for _ in 0..4 {
    tab.press("2")
    expect_question_in_sight(tab)
  }
}

test "a zoomed plate moves to a blob that's chosen from the album" {
  tab = open_tab("/")
  _ = accept_all(tab)
  for _ in 0..2 { tab.click("Zoom in") }
  tab.click("Plate B, blob 24: 2 colonies")
  expect_question_in_sight(tab)
}

test "only a click leaves a zoomed plate where it is, however the question changes" {
  tab = open_tab("/")
  tab.press("4")
  for _ in 0..2 { tab.click("Zoom in") }
  wait(1s)
  (dish, before) = (Sample(1).dishes[1], tab.bounding_box(css(".plate")))
  central = dish.blob_near(Point { x: 450.0, y: 450.0 }, 100.0) else panic("there's a blob there")
  click_plate(tab, dish.findings[central].center)
  wait(1s)
  expect asked_about(tab) == "Plate B, blob {central + 1}"
  expect tab.bounding_box(css(".plate")) == before

  for button in each(
    ["Leave it as it is", "Skip for now"],
    ["A bubble", "A bubble", "Undo", "Undo"],
  ) {
    tab.click(button)
    expect_question_in_sight(tab)
  }
}

test "each thumbnail shows its own plate's colonies" {
  tab = open_tab("/")
  drawn = [2, 3, 4].map(nth => shapes_in(tab, "[role=tab]:nth-child({nth}) .colony-side"))
  expect drawn.sum() == 331 and drawn[0] > drawn[1] > drawn[2]
}

test "the light box goes back to the questions after an answer" {
  tab = open_tab("/")
  tab.click(css("[role=tab]:nth-child(6)"))
  expect tab.texts(css(".viewer .label strong")) == ["Plate F"] and tab.count(css(".sight")) == 0
  tab.click("4 colonies")
  expect tab.texts(css(".viewer .label strong")) == ["Plate B"] and tab.count(css(".sight")) == 1
}

test "a clump on the crowded plate has its right answer on offer" {
  tab = open_tab("/")
  choose_sample(tab, "21")
  colonies = Sample(21).dishes[0].true_colonies(14)
  tab.click(css("[role=tab]:nth-child(1)"))
  click_plate(tab, colonies[0])
  expect asked_about(tab) == "Plate A, blob 15" and colonies.size == 4
  expect tab.texts(css(".choice")).has("4")
}

test "a pair on the crowded plate isn't counted as one colony" {
  tab = open_tab("/")
  colonies = Sample(1).dishes[0].true_colonies(608)
  tab.click(css("[role=tab]:nth-child(1)"))
  click_plate(tab, colonies[0])
  expect asked_about(tab) == "Plate A, blob 609" and colonies.size == 2
  expect tab.has_text(css(".hint"), "The page suggests")
}

test "a click on a colony picks its own blob, and not the clump beside it" {
  tab = open_tab("/")
  choose_sample(tab, "172")
  tab.click(css("[role=tab]:nth-child(2)"))
  click_plate(tab, Sample(172).dishes[1].true_colonies(104)[0])
  expect asked_about(tab) == "Plate B, blob 105"
}
