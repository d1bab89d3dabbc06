import test_tabs { css, open_tab }
import ../helpers { choose_countable, copied_lines, enter_plate, enter_series, figure }

with test_tabs

test "the working shows each sum, and names the plates that are left out" {
  tab = open_tab("/")
  expect tab.texts(css(".workings .sum")) == [
    "(145–226) + (71–101) + (46–64) = 262–391",
    "0.2 mL × 10⁻⁴ + 0.1 mL × 10⁻⁴ + 0.05 mL × 10⁻⁴ = 0.000035 mL",
    "(262–391) ÷ 0.000035 mL = 7.48–11.18 × 10⁶ CFU/mL",
  ]
  expect tab.texts(css(".workings ul li")) == [
    "Left out for having over 300 colonies: plate A.",
    "Left out for having under 30 colonies: plates E and F.",
    "The range of ±20% covers every answer on offer for 42 unjudged blobs.",
    "Which cells land on a plate is luck. That adds about ±11% (19 times in 20), which no judging removes.",
  ]
}

test "a plate is named as soon as an answer leaves it out" {
  tab = open_tab("/")
  choose_countable(tab, 100, 300)
  expect tab.is_visible("Left out for having under 100 colonies: plates D, E and F.")
  tab.click("One colony")
  expect tab.texts(css(".workings ul li"))[1..3] == [
    "Left out for having under 100 colonies: plates C, D, E and F.",
    // Plate B has 145 to 226, and 81 ÷ 371 is 21.8%.
    "The range of ±22% covers every answer on offer for 27 unjudged blobs.",
  ]
}

test "Copy gives the working as it stands" {
  tab = open_tab("/")
  tab.click("4 colonies")
  lines = copied_lines(tab)
  expect lines[..2] == ["Sample 1: Pale ale wort", "Countable range: 30–300 colonies"]
  expect lines.has("Plate D: 0.05 mL of 10⁻⁴, 50–61 colonies")
  expect lines.has("Divide: (266–388) ÷ 0.000035 mL = 7.60–11.09 × 10⁶ CFU/mL")
  expect lines.has("Left out for having over 300 colonies: plate A.")
  expect tab.is_visible("The working is copied.")
}

test "a sum wraps between its terms, and never inside one" {
  tab = open_tab("/")
  sum = ".workings li:nth-child(2) .sum"
  for width in 320..=400 by 20 {
    tab.resize(width, 800)
    line = tab.bounding_box(css("{sum} strong")).height
    expect tab.bounding_box(css(sum)).height > 1.5 * line
    for term in ["0.2 mL × 10⁻⁴", "0.1 mL × 10⁻⁴", "0.05 mL × 10⁻⁴"] {
      expect tab.bounding_box(css("{sum} span", text: term)).height < 1.5 * line
    }
  }
}

test "the step for a borderline plate reads as a sum" {
  tab = open_tab("/")
  choose_countable(tab, 100, 100)
  expect tab.texts(css(".workings ol li > *")) == [
    "Allow for plate C, which may be used or left out (C would add 100 colonies in 0.1 mL × 10⁻⁴)",
    "100 ÷ 0.00001 mL = 1.00 × 10⁷ CFU/mL",
  ]
}

test "Copy has 1 colony, but 0 colonies and 0–1 colonies" {
  tab = open_tab("/")
  enter_series(tab)
  enter_plate(tab, "F", "10⁻⁶", "")
  for (typed, copied) in [("1", "1 colony"), ("0", "0 colonies"), ("0-1", "0–1 colonies")] {
    tab.type("Plate F colonies", typed)
    expect copied_lines(tab).has("Plate F: 0.1 mL of 10⁻⁶, {copied}")
      and figure(tab) == "2.42 × 10⁷"
  }
}

test "with every plate left out, Copy has the plates and the two reasons, and no sums" {
  tab = open_tab("/")
  choose_countable(tab, 250, 300)
  expect tab.texts(css(".figure > *")) == ["No estimate", "Every plate is left out."]
  expect copied_lines(tab) == [
    "Sample 1: Pale ale wort",
    "Countable range: 250–300 colonies",
    "",
    "Plate A: 0.1 mL of 10⁻³, 585–1207 colonies",
    "Plate B: 0.2 mL of 10⁻⁴, 145–226 colonies",
    "Plate C: 0.1 mL of 10⁻⁴, 71–101 colonies",
    "Plate D: 0.05 mL of 10⁻⁴, 46–64 colonies",
    "Plate E: 0.2 mL of 10⁻⁵, 8–16 colonies",
    "Plate F: 0.1 mL of 10⁻⁵, 7–16 colonies",
    "",
    "Left out for having over 300 colonies: plate A.",
    "Left out for having under 250 colonies: plates B, C, D, E and F.",
  ]
}
