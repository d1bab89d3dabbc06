import test_tabs { css, open_tab }
import ./helpers { asked_about, counts }

with test_tabs

test "the keys judge, undo and skip" {
  tab = open_tab("/")
  tab.press("4")
  expect counts(tab)[3] == "D 50–61"
  tab.press("u")
  tab.press("b")
  expect counts(tab)[3] == "D 46–57"
  tab.press("u")
  tab.press("s")
  expect counts(tab)[3] == "D 46–64" and asked_about(tab).starts_with("Plate B")
}

test "a number that isn't on offer does nothing" {
  tab = open_tab("/")
  tab.press("8")
  expect asked_about(tab) == "Plate D, blob 3" and tab.is_disabled("Undo")
}

test "a key that's held down answers once" {
  tab = open_tab("/")
  tab.key_down("1")
  tab.key_repeat("1")
  tab.key_up("1")
  expect tab.is_visible("1 answer so far")
}

test "the keys wait while the guide is open" {
  tab = open_tab("/")
  tab.click("How it works")
  expect tab.count(css("dialog figure")) == 5
  tab.press("2")
  tab.press("escape")
  expect tab.is_visible("0 answers so far")
  tab.press("2")
  expect tab.is_visible("1 answer so far")
}

test "a counted colony can be overruled without a pointer" {
  tab = open_tab("/")
  tab.press("p")
  expect asked_about(tab) == "Plate D, blob 2" and tab.has_text(css(".hint"), "counted it as one")
  tab.press("2")
  expect counts(tab)[3] == "D 47–65" and asked_about(tab) == "Plate D, blob 3"
}
