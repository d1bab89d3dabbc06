import test_tabs { css, open_tab }
import ./helpers { asked_about, counts }
import ./lab/sample { Sample }

with test_tabs

test "the keys judge, undo and skip" {
  tab = open_tab("/")
  tab.press("4")
  expect counts(tab)[3] == "D 50–61"
  tab.press("u")
  tab.press("b")
  expect counts(tab)[3] == "D 46–57"
  tab.press("u")
  tab.press("s")
  expect counts(tab)[3] == "D 46–64" and asked_about(tab).starts_with("Plate B")
}

test "a number that isn't on offer does nothing" {
  tab = open_tab("/")
  tab.press("8")
  expect asked_about(tab) == "Plate D, blob 3" and tab.is_disabled("Undo")
}

test "a key that's held down answers once" {
  tab = open_tab("/")
  tab.key_down("1")
  tab.key_repeat("1")
  tab.key_up("1")
  expect tab.is_visible("1 answer so far")
}

test "holding N runs along the plate, and answers nothing" {
  tab = open_tab("/")
  tab.key_down("n")
  for _ in 0..2 { tab.key_repeat("n") }
  tab.key_up("n")
  expect asked_about(tab) == "Plate D, blob 6" and tab.is_visible("0 answers so far")
}

test "the keys wait while the guide is open" {
  tab = open_tab("/")
  tab.click("How it works")
  expect tab.count(css("dialog figure")) == 5
  tab.press("2")
  tab.press("escape")
  expect tab.is_visible("0 answers so far")
  tab.press("2")
  expect tab.is_visible("1 answer so far")
}

test "a counted colony can be overruled without a pointer" {
  tab = open_tab("/")
  tab.press("p")
  expect asked_about(tab) == "Plate D, blob 2" and tab.has_text(css(".hint"), "counted it as one")
  tab.press("2")
  expect counts(tab)[3] == "D 47–65" and asked_about(tab) == "Plate D, blob 3"
}

// The page is asking, or is firm, or has no countable plate.
const states: List<Text> = [`{}`, `{"target":100}`, `{"countable":{"least":250,"most":300}}`]

test "the keys reach every blob on a plate, in either direction and whatever the page is doing" {
  set_time_limit(120s)
  tab = open_tab("/")
  tab.store(:unsent, "notebook", each(states))
  (key, before) = (each("n", "p"), counts(tab))

  // Plate D is used and has the first question, and E and F are left out.
  tab.press_in(css("[role=tab][aria-selected=true]"), "end")
  for plate in reverse Sample(1).plates[3..] {
    var reached = List<Text>()
    for _ in plate.blobs {
      tab.press(key)
      reached.push(asked_about(tab))
    }

    all = List.filled_by(plate.blobs.size, blob => "Plate {plate.name}, blob {blob + 1}")
    expect reached.sorted() == all.sorted()
    tab.press("left")
  }

  expect counts(tab) == before
}
