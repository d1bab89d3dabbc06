import test_tabs { css, open_tab }
import ../helpers { accept_all, copied_lines, enter_plate, figure, line_to_report }

with test_tabs

const line = "To report: 9.6 × 10⁶ CFU/mL (7.7 × 10⁶ to 1.2 × 10⁷)"

test "practice has a line to report, on the page and in Copy, just while it's firm" {
  tab = open_tab("/")
  expect line_to_report(tab) == "" and not copied_lines(tab).join("").contains("To report")

  _ = accept_all(tab)
  expect line_to_report(tab) == line
    and tab.is_visible("The brackets allow for both doubt and luck.")
  expect copied_lines(tab)
    .join("\n")
    .ends_with("{line}\nThe brackets allow for both doubt and luck.")

  tab.click("±5%")
  expect line_to_report(tab) == "" and not copied_lines(tab).join("").contains("To report")
}

test "the check against the truth shows the line too" {
  tab = open_tab("/")
  _ = accept_all(tab)
  tab.click("Check against the truth")
  expect tab.texts(css("dialog .to-report strong")) == [line]
}

test "the smallest and the largest results are written rightly" {
  tab = open_tab("/")
  tab.click("My plates")
  for (letter, colonies) in [("A", "30"), ("B", "32"), ("C", "33")] {
    enter_plate(tab, letter, "Undiluted", colonies, volume: "1")
  }

  expect figure(tab) == "32" and line_to_report(tab) == "To report: 32 CFU/mL (25 to 39)"

  tab.click("Start over")
  tab.click("Clear plates")
  enter_plate(tab, "A", "10⁻⁸", "300", volume: "0.001")
  expect figure(tab) == "3.00 × 10¹³"
  expect line_to_report(tab) == "To report: 3.0 × 10¹³ CFU/mL (2.6 × 10¹³ to 3.4 × 10¹³)"

  tab.click("Remove plate A")
  enter_plate(tab, "A", "10⁻⁴", "199", volume: "0.2")
  expect figure(tab) == "9.95 × 10⁶"
  expect line_to_report(tab) == "To report: 1.0 × 10⁷ CFU/mL (8.5 × 10⁶ to 1.2 × 10⁷)"
}
