import test_tabs { BrowserTab, css, open_tab }
import ../helpers { choose_countable, number_in }

with test_tabs

// The concentrations at a shape's bottom and top, in millions. The first sample's chart runs from
// 7.486 to 11.171, and `overhang` is how far the shape is drawn past its ends.
fn extent(tab: BrowserTab, shape: Str, overhang: F64) -> (F64, F64) {
  (y, height) = (number_in(tab, shape, "y"), number_in(tab, shape, "height"))
  per_unit = (11.171 - 7.486) / (bottom - top)
  (7.486 + (bottom - y - height + overhang) * per_unit, 7.486 + (bottom - y - overhang) * per_unit)
}

test "the chart has a bar for each answer, drawn to its scale" {
  tab = open_tab("/")
  tab.click("4 colonies")
  expect tab.count(css(".bar")) == 2 and tab.is_visible("1 answer so far")
  expect tab.texts(css(".tick")) == ["11.18 × 10⁶", "7.48 × 10⁶"]
  (low, high) = extent(tab, ".bar.latest", 1.0)
  expect low.is_near(7.6, 0.002) and high.is_near(11.086, 0.002)

  // The middle is 9.343, and the band is a tenth of that on each side.
  (band_low, band_high) = extent(tab, ".band", 0.0)
  expect band_low.is_near(8.409, 0.002) and band_high.is_near(10.277, 0.002)
  tab.click("Undo")
  expect tab.count(css(".bar")) == 1
}

test "the band's label is clear of the line when the chart is flat" {
  tab = open_tab("/")
  choose_countable(tab, 100, 100)
  (label, rule) =
    (tab.bounding_box(css(".band-label")), tab.bounding_box(css(".rule:first-of-type")))
  expect tab.texts(css(".band-label")) == ["Firm: ±10%"] and label.y + label.height < rule.y
}

test "the band's label is clear of both lines, wherever the range is" {
  scale = Scale { lowest: 100, highest: 200, slots: 20 }
  y = scale.label_y(F64(each(100..=200)))
  expect y - top >= 8.0 and bottom - y >= 8.0 and scale.label_y(150.0) == scale.y(150.0)
}
