import test_tabs { css, open_tab }

with test_tabs

test "each plate has a tab, and shows its label" {
  tab = open_tab("/")
  expect tab.count(css("[role=tab]")) == 6
  tab.click(css("[role=tab]:nth-child(4)"))
  expect tab.texts(css(".viewer .label > *")) == ["Plate D", "0.05 mL of 10⁻⁴"]
}
