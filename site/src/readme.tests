// README.md's two examples, just as it gives them.
import test_tabs { css, open_tab }
import ./helpers {
  accept_all, asked_about, copied_lines, enter_plate, figure, line_to_report, standings,
}

with test_tabs

test "the example of practice runs as shown" {
  tab = open_tab("/")
  expect asked_about(tab) == "Plate D, blob 3" and figure(tab) == "7.48–11.18 × 10⁶"
  expect tab.texts(css(".suggested")) == ["5"]
  expect accept_all(tab) == 18 and tab.is_visible("That's firm enough")
  expect line_to_report(tab) == "To report: 9.6 × 10⁶ CFU/mL (7.7 × 10⁶ to 1.2 × 10⁷)"
  tab.click("Check against the truth")
  expect tab.is_visible("You got 11 of 18 blobs right")
}

test "the example of My plates runs as shown" {
  tab = open_tab("/")
  tab.click("My plates")
  enter_plate(tab, "A", "10⁻³", "TNTC")
  enter_plate(tab, "B", "10⁻⁴", "104", volume: "0.2")
  enter_plate(tab, "C", "10⁻⁴", "48-52")
  expect standings(tab) == ["Used", "plates B and C", "Left out, too many", "plate A"]

  // 152 to 156 colonies in 0.00003 mL
  line = "To report: 5.1 × 10⁶ CFU/mL (4.2 × 10⁶ to 6.1 × 10⁶)"
  expect line_to_report(tab) == line and copied_lines(tab).has(line)
}
