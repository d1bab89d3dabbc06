import test_tabs { BrowserTab, css, open_tab }
import ../helpers { open_touch_screen }

with test_tabs

fn rows(tab: BrowserTab) -> List<Text> {
  tab.texts(css(".ledger tbody :is(th, td)")).chunks(8).map(cells => cells.join(" | "))
}

test "the table accounts for every colony" {
  tab = open_tab("/")
  tab.click("4 colonies")
  expect rows(tab)[1..] == [
    "B | 10⁻⁴ | 0.2 mL | 145 | 0 | 27 | 145–226 | Used",
    "C | 10⁻⁴ | 0.1 mL | 71 | 0 | 10 | 71–101 | Used",
    "D | 10⁻⁴ | 0.05 mL | 46 | 4 | 4 | 50–61 | Used",
    "E | 10⁻⁵ | 0.2 mL | 8 | 0 | 3 | 8–16 | Left out, too few",
    "F | 10⁻⁵ | 0.1 mL | 7 | 0 | 4 | 7–16 | Left out, too few",
  ]
  expect rows(tab)[0].starts_with("A | 10⁻³ | 0.1 mL | 585 |")
    and rows(tab)[0].ends_with("too many")
}

test "plate A's standing can be read in full on a phone and on tablets" {
  set_time_limit(120s)
  tab = open_touch_screen()
  for width in [320, 768, 1088, 1133, 1194, 1280] {
    tab.resize(width, 800)
    frame = tab.bounding_box(css(".ledger div:has(> table)"))
    badge = tab.bounding_box(css(".ledger .badge", text: "Left out, too many"))
    expect badge.x + badge.width <= frame.x + frame.width
    expect not tab.overflows_horizontally(css(".ledger div:has(> table)"))
  }
}
