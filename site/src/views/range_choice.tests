import test_tabs { css, open_tab }
import ../helpers { asked_about, choose_countable, doubt, figure, standings }

with test_tabs

test "another countable range uses other plates, each at its own dilution, and is remembered" {
  tab = open_tab("/")
  choose_countable(tab, 5, 70)
  tab.reload()
  expect standings(tab) == ["Used", "plates D, E and F", "Left out, too many", "plates A, B and C"]

  // 61 to 96 colonies, in 0.05 × 10⁻⁴ + 0.3 × 10⁻⁵ mL
  expect figure(tab) == "7.62–12.00 × 10⁶" and tab.is_visible("5–70 colonies")
}

test "a borderline plate is asked about first, until it's in or out" {
  tab = open_tab("/")
  choose_countable(tab, 100, 300)
  expect standings(tab)[..4] == ["Used", "plate B", "Borderline", "plate C"]
  expect asked_about(tab).starts_with("Plate C") and doubt(tab).ends_with("from 37 unjudged blobs")
  tab.click("One colony")
  expect standings(tab)[..4] == ["Used", "plate B", "Left out, too few", "plates C, D, E and F"]
  expect asked_about(tab).starts_with("Plate B")
}

test "the page says so when no plate is countable" {
  tab = open_tab("/")
  choose_countable(tab, 250, 300)
  expect figure(tab) == "No estimate" and asked_about(tab) == ""
  expect tab.is_visible("No plate is countable")
}

test "the countable range and the target are shared with practice" {
  tab = open_tab("/")
  tab.click("±5%")
  tab.click("My plates")
  expect tab.texts(css(".target [aria-pressed=true]")) == ["±5%"]
  choose_countable(tab, 25, 250)
  tab.click("Practice")
  expect tab.is_visible("25–250 colonies")
}
