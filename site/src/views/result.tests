import test_tabs { css, open_tab }
import ../helpers { accept_all, choose_sample, doubt, enter_plate, figure, line_to_report }

with test_tabs

test "a range of just ±10% is firm in practice, as the same counts are in My plates" {
  set_time_limit(120s)
  tab = open_tab("/")
  choose_sample(tab, "29")
  expect accept_all(tab) == 34
  expect tab.texts(css(".workings .sum"))[2] == "(306–374) ÷ 0.0035 mL = 8.74–10.69 × 10⁴ CFU/mL"
  line = "To report: 9.7 × 10⁴ CFU/mL (7.7 × 10⁴ to 1.2 × 10⁵)"
  expect doubt(tab).starts_with("Firm: ±10% from")
  expect figure(tab) == "8.74–10.69 × 10⁴" and line_to_report(tab) == line
  expect tab.texts(css(".workings li")).any(note => note.starts_with("The range of ±10% covers"))

  tab.click("My plates")
  enter_plate(tab, "A", "10⁻²", "206-254", volume: "0.2")
  enter_plate(tab, "B", "10⁻²", "100-120", volume: "0.15")
  expect doubt(tab) == "Firm: ±10% from 2 doubtful counts"
  expect figure(tab) == "8.74–10.69 × 10⁴" and line_to_report(tab) == line
}
