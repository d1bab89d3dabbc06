import test_tabs { BrowserTab, css, open_tab }
import ../helpers { asked_spot, counts }

with test_tabs

test "the close-up shows the blob, and a split that matches the suggestion" {
  tab = open_tab("/")
  expect tab.count(css(".subject .colony")) == 4 and tab.count(css(".subject .glint")) == 1
  expect tab.texts(css(".pin text")) == ["1", "2", "3", "4", "5"] and tab.count(css(".cut")) >= 4
  expect tab.texts(css(".hint strong")) == ["5 colonies"] and tab.texts(css(".suggested")) == ["5"]
  expect tab.texts(css(".choice")) == ["A bubble", "One colony", "2", "3", "4", "5", "6", "7"]
}

test "the split can be hidden, and stays hidden for the next blob" {
  tab = open_tab("/")
  tab.click("Split")
  tab.click("4 colonies")
  expect tab.count(css(".pin, .cut")) == 0 and tab.count(css(".subject .colony")) > 0
}

test "on a phone, the doubt is shown under the question" {
  tab = open_tab("/")
  tab.resize(390, 800)
  expect tab.texts(css(".doubt-left")) == ["±20% doubt"]
}

// The ends of the count under a plate's thumbnail.
fn count_of(tab: BrowserTab, place: Size) -> (Int, Int) {
  (low, high) = counts(tab)[place][2..].cut_text("–")
  (low.to_int() else panic("no count"), (high else low).to_int() else panic("no count"))
}

test "each blob's share of the range runs from its first button to its last" {
  set_time_limit(120s)
  tab = open_tab("/")
  tab.store(:unsent, "notebook", "\{\"sample\":{each(1, 2500)},\"target\":0}")
  var asked = 0
  while asked_spot(tab)?.plate is some(place) {
    (buttons, (low, high)) = (tab.texts(css(".choice")), count_of(tab, place))
    largest = buttons.size - 1
    expect buttons[largest] == "{largest}" and tab.count(css(".suggested")) == 1

    tab.press("b")
    expect count_of(tab, place) == (low, high - largest)
    tab.press("u")
    if asked % 2 == 0 { tab.click("{largest} colonies") } else { tab.press("{largest}") }
    expect count_of(tab, place) == (low + largest, high)
    asked += 1
  }

  expect asked > 30
}

test "a very large clump has a button for every answer, and keys up to 9" {
  tab = open_tab("/")

  // This range leaves out plate E, which would otherwise be borderline and come first.
  tab.store(:unsent, "notebook", `{"sample":496,"countable":{"least":40,"most":300}}`)
  (low, high) = count_of(tab, 1)
  expect tab.texts(css(".choice"))[2..] == List.filled_by(11, i => "{i + 2}")
  tab.press("9")
  expect count_of(tab, 1) == (low + 9, high - 3)
  tab.press("u")
  tab.click("12 colonies")
  expect count_of(tab, 1) == (low + 12, high)
}

test "a double click gives one answer" {
  tab = open_tab("/")
  tab.double_click("A bubble")
  tab.click("Undo")
  expect tab.is_disabled("Undo")
}

test "the question's buttons fit a small phone when a blob has been picked" {
  tab = open_tab("/")
  tab.resize(340, 800)
  tab.store(:unsent, "notebook", each(`{}`, `{"countable":{"least":225,"most":300}}`))
  tab.press("n")
  expect tab.is_visible("Leave it as it is")
    and not tab.overflows_horizontally(css(".queue footer"))
}
