import test_tabs { css, open_tab }
import ../helpers { accept_all, asked_about, choose_sample, counts, figure }

with test_tabs

test "each sample keeps its own answers" {
  tab = open_tab("/")
  tab.click("4 colonies")
  choose_sample(tab, "2")
  expect tab.is_visible("Sample 2: Farmhouse cider") and tab.is_disabled("Undo")
  expect tab.texts(css(".ledger tbody tr > :nth-child(2)"))
    == ["10⁻²", "10⁻³", "10⁻³", "10⁻³", "10⁻⁴", "10⁻⁴"]
  expect figure(tab).ends_with("× 10⁵")
  tab.click("One colony")
  choose_sample(tab, "1")
  expect counts(tab)[3] == "D 50–61" and tab.is_visible("1 answer so far")
}

test "a number that isn't a sample's opens nothing" {
  tab = open_tab("/")
  choose_sample(tab, each("", "0", "10000", "two"))
  expect tab.is_visible("Choose a sample")
  tab.click("Cancel")
  expect tab.is_visible("Sample 1: Pale ale wort")
}

test "the sample after the last is the first" {
  tab = open_tab("/")
  choose_sample(tab, "9999")
  _ = accept_all(tab)
  tab.click("Next sample")
  expect tab.is_visible("Sample 1: Pale ale wort") and asked_about(tab) == "Plate D, blob 3"
}

test "starting over asks first, and clears only this sample" {
  tab = open_tab("/")
  tab.click("4 colonies")
  choose_sample(tab, "2")
  tab.click("One colony")
  tab.click("Start over")
  tab.click("Cancel")
  expect tab.is_visible("1 answer so far")
  tab.click("Start over")
  tab.click("Clear answers")
  expect tab.is_visible("0 answers so far")
  choose_sample(tab, "1")
  expect tab.is_visible("1 answer so far")
}

test "a blob that's picked in one tab is dropped when another changes the sample" {
  (left, right) = (open_tab("/"), open_tab("/"))
  left.click("4 colonies")
  left.click("Undo")
  choose_sample(right, "2")
  expect asked_about(left) == asked_about(right) and counts(left) == counts(right)
}
