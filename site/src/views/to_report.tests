import test_tabs { css, open_tab }
import ../helpers { accept_all, copied_lines, line_to_report }

with test_tabs

const line = "To report: 9.6 × 10⁶ CFU/mL (7.7 × 10⁶ to 1.2 × 10⁷)"

test "practice has a line to report, on the page and in Copy, just while it's firm" {
  tab = open_tab("/")
  expect line_to_report(tab) == "" and not copied_lines(tab).join("").contains("To report")

  _ = accept_all(tab)
  expect line_to_report(tab) == line
    and tab.is_visible("The brackets allow for both doubt and luck.")
  expect copied_lines(tab)
    .join("\n")
    .ends_with("{line}\nThe brackets allow for both doubt and luck.")

  tab.click("±5%")
  expect line_to_report(tab) == "" and not copied_lines(tab).join("").contains("To report")
}

test "the check against the truth shows the line too" {
  tab = open_tab("/")
  _ = accept_all(tab)
  tab.click("Check against the truth")
  expect tab.texts(css("dialog .to-report strong")) == [line]
}
