import test_tabs { css, open_tab }
import ../helpers {
  accept_all, accept_suggestion, asked_about, choose_countable, counts, doubt, figure, standings,
}

with test_tabs

test "the first sample's range comes from its usable plates, and narrows with an answer" {
  tab = open_tab("/")
  expect counts(tab) == ["A 585–1207", "B 145–226", "C 71–101", "D 46–64", "E 8–16", "F 7–16"]
  expect standings(tab) == [
    "Used", "plates B, C and D", "Left out, too few", "plates E and F", "Left out, too many",
    "plate A",
  ]

  // 262 to 391 colonies, in 0.35 mL of the 10⁻⁴ dilution
  expect figure(tab) == "7.48–11.18 × 10⁶"
    and doubt(tab) == "Not firm yet: ±20% from 42 unjudged blobs"

  // That blob was 0 to 7, so now there are 266 to 388.
  tab.click("4 colonies")
  expect counts(tab)[3] == "D 50–61"
  expect figure(tab) == "7.60–11.09 × 10⁶"
    and doubt(tab) == "Not firm yet: ±19% from 41 unjudged blobs"
}

test "the questions stop as soon as the target is met, and go on if it's tightened" {
  tab = open_tab("/")
  while asked_about(tab) != "" {
    expect doubt(tab).starts_with("Not firm yet")
    accept_suggestion(tab)
  }

  expect doubt(tab).starts_with("Firm: ±10% from") and tab.is_visible("That's firm enough")
  tab.click("Undo")
  expect doubt(tab).starts_with("Not firm yet: ±11%")
  tab.click("±0%")
  expect accept_all(tab) > 10
  expect doubt(tab) == "Firm: ±0% from 0 unjudged blobs" and not figure(tab).contains("–")
}

test "the word firm follows the student's own target" {
  tab = open_tab("/")
  tab.click("±15%")
  _ = accept_all(tab)
  expect doubt(tab).starts_with("Firm: ±15% from") and tab.is_visible("That's firm enough")
  tab.click("±10%")
  _ = accept_all(tab)
  tab.click("±5%")
  expect doubt(tab).starts_with("Not firm yet: ±10% from") and asked_about(tab) != ""
}

test "no doubt is put in figures while the only plate in reach may be left out" {
  tab = open_tab("/")
  tab.resize(390, 800)

  // Plate B has 145 to 226 colonies, so nearly any answers leave it out.
  choose_countable(tab, 225, 300)
  expect doubt(tab) == "Not firm yet: Only if plate B turns out countable"
  expect tab.texts(css(".doubt-left")) == ["No sure plate"]
  expect tab.texts(css(".workings ul li"))[2..] == [
    "This result holds only if plate B turns out countable, which depends on 27 unjudged blobs. Otherwise there will be no estimate.",
  ]
  tab.click("3 colonies")
  expect figure(tab) == "No estimate"
}
