import test_tabs { BrowserTab, css, open_tab }
import ../helpers {
  accept_all, asked_about, asked_spot, choose_sample, copied_lines, counts, figure, line_to_report,
}
import ../lab/sample { Sample }

with test_tabs

// Gives the true answer to each of the sample's questions, until they stop.
fn answer_truly(tab: BrowserTab, sample: Sample) {
  while asked_spot(tab) is some(spot) {
    colonies = sample.dishes[spot.plate].true_colonies(spot.blob).size
    tab.press(if colonies == 0 { "b" } else { "{colonies}" })
  }
}

test "taking every suggestion makes mistakes, which the truth shows" {
  tab = open_tab("/")
  expect accept_all(tab) == 18 and tab.count(css(".tile")) == 18
  expect tab.is_visible(
    "You judged 18 blobs. The range allows for any answer to the 24 doubtful ones left."
  )
  tab.click("Check against the truth")
  expect tab.texts(css(".comparison dd")) == [
    "8.71–10.58 × 10⁶ CFU/mL",
    "You counted 305–370 colonies on the usable plates.",
    "9.52 × 10⁶ CFU/mL",
    "331 really grew there.",
  ]
  expect tab.is_visible("Your range holds the truth.")
    and tab.is_visible("You got 11 of 18 blobs right")
  expect tab.count(css(".mistakes figure")) == 7
    and tab.count(css(".mistakes figure:last-child .pin")) == 4
  expect tab.texts(css(".mistakes figcaption"))[6] == "It's 4 colonies. You said 5 colonies."
}

test "judging every blob rightly gives the true count" {
  tab = open_tab("/")
  tab.click("±0%")
  answer_truly(tab, Sample(1))

  // 331 ÷ 0.000035 mL
  expect figure(tab) == "9.46 × 10⁶"
  expect line_to_report(tab) == "To report: 9.5 × 10⁶ CFU/mL (8.4 × 10⁶ to 1.1 × 10⁷)"
  tab.click("Check against the truth")
  expect tab.is_visible("You got 42 of 42 blobs right") and tab.count(css(".mistakes figure")) == 0

  // The truth is 0.7% away, where the working allows ±11% for luck.
  expect tab.texts(css(".verdict"))
    == ["Your count was sound. The gap is the luck of which cells landed on these plates."]
}

test "an estimate that reads the same as the truth isn't told that it missed" {
  tab = open_tab("/")
  choose_sample(tab, "102")
  tab.click("±0%")
  answer_truly(tab, Sample(102))
  tab.click("Check against the truth")
  expect tab.texts(css(".comparison dd:not(.count)")) == ["9.34 × 10⁵ CFU/mL", "9.34 × 10⁵ CFU/mL"]
  expect tab.texts(css(".verdict")) == ["Your range holds the truth."]
}

test "calling everything a bubble is told that its count is off" {
  tab = open_tab("/")
  while asked_about(tab) != "" { tab.press("b") }
  tab.click("Check against the truth")
  expect tab.is_visible("Your range misses the truth, and your count is off.")
}

test "an answer can be changed from the album" {
  tab = open_tab("/")
  _ = accept_all(tab)
  expect counts(tab)[3] == "D 51–62"
  tab.click("Plate D, blob 3: 5 colonies")
  tab.click("4 colonies")
  expect counts(tab)[3] == "D 50–61" and tab.count(css(".tile")) == 18
}

test "the album shows what the student said, and saying it again leaves nothing to undo" {
  tab = open_tab("/")
  _ = accept_all(tab)
  expect tab.texts(css(".tile:last-child b")) == ["5"]
  tab.click("Plate D, blob 3: 5 colonies")
  tab.click("5 colonies")
  expect tab.is_visible("18 answers so far")
}

test "a range can hold the truth though the count is off" {
  set_time_limit(120s)
  tab = open_tab("/")
  choose_sample(tab, "2")
  tab.click("±5%")
  expect accept_all(tab) == 22
  tab.click("Check against the truth")
  expect tab.texts(css(".verdict")) == ["Your range holds the truth, though your count is off."]
  expect tab.texts(css(".comparison dd")) == [
    "6.40–7.00 × 10⁵ CFU/mL",
    "You counted 224–245 colonies on the usable plates.",
    "6.51 × 10⁵ CFU/mL",
    "221 really grew there.",
  ]
  expect tab.is_visible("You got 13 of 22 blobs right")
}

test "once no blob is in doubt, the page says so, and Copy has a note on luck but none on doubt" {
  set_time_limit(120s)
  tab = open_tab("/")
  tab.click("±0%")
  _ = accept_all(tab)
  expect tab.is_visible("You judged 42 blobs. None on the usable plates is left in doubt.")

  lines = copied_lines(tab)
  expect lines.has("Add up the colonies on plates B, C and D: 194 + 90 + 57 = 341")
  expect lines.has("Divide: 341 ÷ 0.000035 mL = 9.74 × 10⁶ CFU/mL")
  expect lines.has("To report: 9.7 × 10⁶ CFU/mL (8.7 × 10⁶ to 1.1 × 10⁷)")
  expect lines.any(line => line.starts_with("Which cells land on a plate is luck."))
  expect not lines.any(line => line.starts_with("The range of"))
}
