import test_tabs { BrowserTab, css, open_tab }
import ../helpers {
  choose_countable, copied_lines, doubt, enter_plate, enter_series, figure, line_to_report,
  problems, standings,
}

with test_tabs

fn to_look_at(tab: BrowserTab) -> List<Text> { tab.texts(css(".look-again strong")) }
fn warnings(tab: BrowserTab) -> List<Text> { tab.texts(css(".result .alert")) }

test "a series comes to a line to report, by the countable range that's chosen" {
  tab = open_tab("/")
  enter_series(tab)
  expect tab.texts(css(".entries .badge"))
    == ["Left out, too many", "Used", "Used", "Used", "Left out, too few"]
  expect standings(tab) == [
    "Used", "plates B, C and D", "Left out, too few", "plate E", "Left out, too many", "plate A",
  ]
  expect tab.texts(css(".workings .sum")) == [
    "232 + 244 + 33 = 509",
    "0.1 mL × 10⁻⁴ + 0.1 mL × 10⁻⁴ + 0.1 mL × 10⁻⁵ = 0.000021 mL",
    "509 ÷ 0.000021 mL = 2.42 × 10⁷ CFU/mL",
  ]
  line = "To report: 2.4 × 10⁷ CFU/mL (2.2 × 10⁷ to 2.7 × 10⁷)"
  expect figure(tab) == "2.42 × 10⁷" and doubt(tab) == "Firm: No doubtful counts"
  expect line_to_report(tab) == line and copied_lines(tab).has(line) and problems(tab).is_empty()
  expect warnings(tab).is_empty() and to_look_at(tab).is_empty()

  choose_countable(tab, 25, 250)
  expect standings(tab)[..2] == ["Used", "plates B, C, D and E"] and figure(tab) == "2.44 × 10⁷"
}

test "a borderline plate leaves nothing to report" {
  tab = open_tab("/")
  enter_series(tab)
  tab.type("Plate E colonies", "28-31")
  expect standings(tab)[2..4] == ["Borderline", "plate E"] and to_look_at(tab) == ["plate E"]
  expect figure(tab) == "2.42–2.46 × 10⁷"
    and doubt(tab) == "Not firm yet: ±1% from 1 doubtful count"
  expect tab.texts(css(".workings .sum"))[3]
    == "(509 ÷ 0.000021 mL) to (540 ÷ 0.000022 mL) = 2.42–2.46 × 10⁷ CFU/mL"
  expect line_to_report(tab) == "" and not copied_lines(tab).join("").contains("To report")
}

test "a doubtful count is one that could be used, even if it comes to ±0%" {
  tab = open_tab("/")
  tab.click("My plates")
  enter_plate(tab, "A", "10⁻⁴", "30")
  enter_plate(tab, "B", "10⁻⁴", "28-29")
  expect doubt(tab) == "Firm: No doubtful counts"
  tab.type("Plate B colonies", "28-30")
  expect doubt(tab) == "Not firm yet: ±0% from 1 doubtful count"
}

test "the widest count is to be looked at again, until the target allows for it" {
  tab = open_tab("/")
  tab.click("My plates")
  enter_plate(tab, "A", "10⁻⁷", "40-60")
  enter_plate(tab, "B", "10⁻⁷", "90-105", volume: "0.2")
  expect figure(tab) == "4.33–5.50 × 10⁹"
    and doubt(tab) == "Not firm yet: ±12% from 2 doubtful counts"
  expect to_look_at(tab) == ["plate A"] and line_to_report(tab) == ""

  tab.click("±15%")
  expect doubt(tab).starts_with("Firm: ±12%") and to_look_at(tab).is_empty()
  expect line_to_report(tab) == "To report: 4.9 × 10⁹ CFU/mL (3.5 × 10⁹ to 6.4 × 10⁹)"
}

test "twelve borderline plates give a range with no ±, and there's no thirteenth" {
  tab = open_tab("/")
  tab.click("My plates")
  for letter in "ABCDEFGHIJKL".chars { enter_plate(tab, "{letter}", "10⁻⁴", "25-35") }
  expect figure(tab) == "3.00–3.50 × 10⁶" and tab.is_disabled("Add a plate")
  expect to_look_at(tab) == ["plate A"]
  expect doubt(tab)
    == "Not firm yet: Only if one of plates A, B, C, D, E, F, G, H, I, J, K and L turns out countable"
}

test "plates that disagree are named, on the page and in Copy, until one is marked spoiled" {
  tab = open_tab("/")
  enter_series(tab)
  tab.type("Plate D dilution", "10⁻⁶")
  warning = "Plates B and D disagree: D gives more than twice the concentration that B does. Check for a mislabeled tube. Both are still in the sum."
  expect figure(tab) == "2.53 × 10⁷"
    and warnings(tab) == [warning]
    and copied_lines(tab).has(warning)

  tab.click("Plate D spoiled")
  expect warnings(tab).is_empty() and not copied_lines(tab).has(warning)
  expect line_to_report(tab) == "To report: 2.4 × 10⁷ CFU/mL (2.1 × 10⁷ to 2.6 × 10⁷)"
}

test "swapped tubes get a warning though one plate is left out, and the figure stays as it is" {
  tab = open_tab("/")
  tab.click("My plates")
  enter_plate(tab, "A", "10⁻³", "TNTC")
  enter_plate(tab, "B", "10⁻⁴", "12")
  enter_plate(tab, "C", "10⁻⁵", "120")
  warning = "Plates B and C disagree: C gives more than twice the concentration that B does. Check for a mislabeled tube. Plate B is left out, and plate C is still in the sum."
  expect warnings(tab) == [warning] and copied_lines(tab).has(warning)
  expect figure(tab) == "1.20 × 10⁸" and doubt(tab) == "Firm: No doubtful counts"

  tab.type("Plate B colonies", "120")
  tab.type("Plate C colonies", "12")
  expect figure(tab) == "1.20 × 10⁷" and warnings(tab).is_empty()
}

test "two plates that are left out can disagree, even with no estimate" {
  tab = open_tab("/")
  tab.click("My plates")
  enter_plate(tab, "A", "10⁻³", "0")
  enter_plate(tab, "B", "10⁻⁴", "100")
  enter_plate(tab, "C", "10⁻⁵", "TNTC")
  warning = "Plates A and C disagree: C gives more than twice the concentration that A does. Check for a mislabeled tube. Both are left out."
  expect figure(tab) == "1.00 × 10⁷" and warnings(tab) == [warning]

  tab.click("Plate B spoiled")
  expect figure(tab) == "No estimate"
    and warnings(tab) == [warning]
    and copied_lines(tab).has(warning)
  tab.click("Plate C spoiled")
  expect warnings(tab).is_empty() and not copied_lines(tab).has(warning)
}

test "with no estimate, it says whether there are no plates or they're all left out" {
  tab = open_tab("/")
  tab.click("My plates")
  expect tab.texts(css(".figure > *")) == ["No estimate", "Add a plate to begin."]

  enter_plate(tab, "A", "10⁻³", "TNTC")
  enter_plate(tab, "B", "10⁻⁴", "12")
  expect tab.texts(css(".figure > *")) == ["No estimate", "Every plate is left out."]
  expect warnings(tab).is_empty()
  expect copied_lines(tab)[5..] == [
    "",
    "Left out for having over 300 colonies: plate A.",
    "Left out for having under 30 colonies: plate B.",
  ]
}

test "one result can have both a plate to look at again and a warning" {
  tab = open_tab("/")
  tab.click("My plates")
  for (letter, colonies) in [("A", "100"), ("B", "TNTC"), ("C", "290-320")] {
    enter_plate(tab, letter, "10⁻⁴", colonies)
  }

  expect figure(tab) == "1.00–2.00 × 10⁷" and line_to_report(tab) == ""
  expect doubt(tab) == "Not firm yet: ±34% from 1 doubtful count"
  expect to_look_at(tab) == ["plate C"]
  expect warnings(tab) == [
    "Plates A and B disagree: B gives more than twice the concentration that A does. Check for a mislabeled tube. Plate B is left out, and plate A is still in the sum.",
  ]
}
