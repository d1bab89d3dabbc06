import test_tabs { BrowserTab, css, open_tab, wait }
import ../helpers {
  choose_countable, copied_lines, doubt, enter_plate, enter_series, figure, in_red, letters,
  line_to_report, listed_button, offer, open_removed, problems, standings,
}

with test_tabs

fn to_look_at(tab: BrowserTab) -> List<Text> { tab.texts(css(".look-again strong")) }
fn offer_note(tab: BrowserTab) -> Text { tab.texts(css("#bring-back-note")).join("") }
fn warnings(tab: BrowserTab) -> List<Text> { tab.texts(css(".result .alert")) }

test "My plates starts empty, and a new plate has nothing filled in" {
  tab = open_tab("/")
  tab.click("My plates")
  expect tab.is_visible("There are no plates yet.") and figure(tab) == "No estimate"
  expect tab.count(css(".viewer, .funnel, .queue")) == 0 and tab.is_disabled("Start over")

  tab.click("Add a plate")
  expect tab.value("Plate A volume (mL)") == "" and tab.value("Plate A colonies") == ""
  expect problems(tab) == ["Choose the dilution.", "Give the volume.", "Give the count."]
  expect standings(tab) == ["Left out, unfinished", "plate A"] and figure(tab) == "No estimate"
}

test "a series comes to a line to report, by the countable range that's chosen" {
  tab = open_tab("/")
  enter_series(tab)
  expect tab.texts(css(".entries .badge"))
    == ["Left out, too many", "Used", "Used", "Used", "Left out, too few"]
  expect standings(tab) == [
    "Used", "plates B, C and D", "Left out, too few", "plate E", "Left out, too many", "plate A",
  ]
  expect tab.texts(css(".workings .sum")) == [
    "232 + 244 + 33 = 509",
    "0.1 mL × 10⁻⁴ + 0.1 mL × 10⁻⁴ + 0.1 mL × 10⁻⁵ = 0.000021 mL",
    "509 ÷ 0.000021 mL = 2.42 × 10⁷ CFU/mL",
  ]
  line = "To report: 2.4 × 10⁷ CFU/mL (2.2 × 10⁷ to 2.7 × 10⁷)"
  expect figure(tab) == "2.42 × 10⁷" and doubt(tab) == "Firm: No doubtful counts"
  expect line_to_report(tab) == line and copied_lines(tab).has(line) and problems(tab).is_empty()
  expect warnings(tab).is_empty() and to_look_at(tab).is_empty()

  choose_countable(tab, 25, 250)
  expect standings(tab)[..2] == ["Used", "plates B, C, D and E"] and figure(tab) == "2.44 × 10⁷"
}

test "a borderline plate leaves nothing to report" {
  tab = open_tab("/")
  enter_series(tab)
  tab.type("Plate E colonies", "28-31")
  expect standings(tab)[2..4] == ["Borderline", "plate E"] and to_look_at(tab) == ["plate E"]
  expect figure(tab) == "2.42–2.46 × 10⁷"
    and doubt(tab) == "Not firm yet: ±1% from 1 doubtful count"
  expect tab.texts(css(".workings .sum"))[3]
    == "(509 ÷ 0.000021 mL) to (540 ÷ 0.000022 mL) = 2.42–2.46 × 10⁷ CFU/mL"
  expect line_to_report(tab) == "" and not copied_lines(tab).join("").contains("To report")
}

test "a doubtful count is one that could be used, even if it comes to ±0%" {
  tab = open_tab("/")
  tab.click("My plates")
  enter_plate(tab, "A", "10⁻⁴", "30")
  enter_plate(tab, "B", "10⁻⁴", "28-29")
  expect doubt(tab) == "Firm: No doubtful counts"
  tab.type("Plate B colonies", "28-30")
  expect doubt(tab) == "Not firm yet: ±0% from 1 doubtful count"
}

test "a bad entry is explained beside its field, leaves its plate out and outlasts a reload" {
  set_time_limit(120s)
  tab = open_tab("/")
  enter_series(tab)
  for (field, label, good, bad) in [
    ("colonies", "Plate D colonies", "33", ""),
    ("colonies", "Plate D colonies", "33", "33.5"),
    ("colonies", "Plate D colonies", "33", "-3"),
    ("colonies", "Plate D colonies", "33", "40-35"),
    ("colonies", "Plate D colonies", "33", "10000"),
    ("volume", "Plate D volume (mL)", "0.1", ""),
    ("volume", "Plate D volume (mL)", "0.1", "0"),
    ("volume", "Plate D volume (mL)", "0.1", "0.0005"),
    ("volume", "Plate D volume (mL)", "0.1", "1.5"),
  ] {
    tab.type(label, bad)
    expect problems(tab).size == 1 and problems(tab) == tab.texts(css("#{field}-3-problem"))
    expect in_red(tab) == if bad == "" { [] } else { problems(tab) }
    expect tab.attribute(label, "aria-invalid") == "{bad != ""}"
    expect tab.attribute(label, "aria-describedby") == "{field}-3-problem"
    expect standings(tab)[6..] == ["Left out, unfinished", "plate D"]
      and figure(tab) == "2.38 × 10⁷"
    shown = tab.texts(css("main"))
    tab.reload()
    expect tab.texts(css("main")) == shown and tab.value(label) == bad
    expect copied_lines(tab).has("Left out as unfinished: plate D.")
    tab.type(label, good)
    expect figure(tab) == "2.42 × 10⁷"
  }

  tab.type("Plate D dilution", "Choose")
  expect problems(tab) == ["Choose the dilution."] and figure(tab) == "2.38 × 10⁷"
}

test "plates keep their letters when one is removed, and the next takes its place" {
  set_time_limit(120s)
  tab = open_tab("/")
  enter_series(tab)
  tab.double_click("Remove plate B")
  expect letters(tab) == "ACDE" and tab.value("Plate C colonies") == "244"
  tab.click("Add a plate")
  expect letters(tab) == "ABCDE" and tab.value("Plate B colonies") == ""
  expect standings(tab)[6..] == ["Left out, unfinished", "plate B"]
}

test "a removed plate is in neither the result nor Copy, until it's brought back" {
  tab = open_tab("/")
  enter_series(tab)
  at_first = copied_lines(tab)
  expect offer(tab) == "" and at_first.any(line => line.has('B'))
  tab.click("Remove plate B")
  expect figure(tab) == "2.52 × 10⁷" and not copied_lines(tab).any(line => line.has('B'))

  wait(24h)
  tab.click("Bring back plate B")
  expect letters(tab) == "ABCDE" and figure(tab) == "2.42 × 10⁷"
  expect copied_lines(tab) == at_first and offer(tab) == ""
}

test "the latest plate to be removed is offered first, and a double click brings back one" {
  set_time_limit(120s)
  tab = open_tab("/")
  enter_series(tab)
  for letter in ["D", "B"] { tab.click("Remove plate {letter}") }
  expect figure(tab) == "2.44 × 10⁷" and offer(tab) == "Bring back plate B"
  tab.double_click("Bring back plate B")
  expect figure(tab) == "2.38 × 10⁷" and offer(tab) == "Bring back plate D"
  tab.click("Bring back plate D")
  expect figure(tab) == "2.42 × 10⁷" and offer(tab) == ""
}

test "a plate comes back with its bad entries and its spoiled mark" {
  tab = open_tab("/")
  enter_series(tab)
  tab.type("Plate D volume (mL)", "1.5")
  tab.type("Plate D colonies", "40-35")
  for press in ["Plate D spoiled", "Remove plate D", "Bring back plate D"] {
    tab.click(press)
    expect figure(tab) == "2.38 × 10⁷"
  }

  expect tab.value("Plate D dilution") == "5" and tab.is_checked("Plate D spoiled")
  expect tab.value("Plate D volume (mL)") == "1.5" and tab.value("Plate D colonies") == "40-35"
  expect in_red(tab) == ["Use 0.001 to 1 mL.", "Put the smaller number first."]
  expect standings(tab)[6..] == ["Left out, spoiled", "plate D"]
}

test "every plate can be brought back, until Start over forgets them" {
  set_time_limit(120s)
  tab = open_tab("/")
  enter_series(tab)
  for letter in "ABCDE".chars { tab.click("Remove plate {letter}") }
  expect figure(tab) == "No estimate"
  for letter in "EDCBA".chars { tab.click("Bring back plate {letter}") }
  expect letters(tab) == "ABCDE" and figure(tab) == "2.42 × 10⁷"

  for letter in "ABCD".chars { tab.click("Remove plate {letter}") }
  tab.click("Start over")
  expect tab.is_visible(
    "This clears your 1 plate, and forgets 4 removed plates. Your practice answers are kept."
  )
  tab.click("Cancel")
  tab.click("Remove plate E")
  tab.click("Start over")
  expect tab.is_visible("This forgets 5 removed plates. Your practice answers are kept.")
  expect offer(tab) == "Bring back plate E"
  tab.click("Clear plates")
  expect offer(tab) == ""
  tab.reload()
  expect offer(tab) == "" and tab.is_disabled("Start over")
}

test "a plate whose letter has been taken says which it will get, and leaves the other alone" {
  tab = open_tab("/")
  enter_series(tab)
  tab.click("Remove plate B")
  expect offer_note(tab) == ""
  enter_plate(tab, "B", "10⁻⁴", "200")
  expect offer_note(tab) == "There's another plate B now, so it will come back as plate F."
  tab.click("Bring back plate B")
  expect tab.value("Plate B colonies") == "200" and tab.value("Plate F colonies") == "232"

  // 709 colonies in 0.000031 mL
  expect letters(tab) == "ABCDEF" and figure(tab) == "2.29 × 10⁷"
}

test "with twelve plates the offer stays, and shows the entries that there's no room for" {
  set_time_limit(120s)
  tab = open_tab("/")
  tab.click("My plates")
  enter_plate(tab, "A", "10⁻⁴", "232", volume: "")
  tab.click("Plate A spoiled")
  tab.click("Remove plate A")
  for _ in 0..12 { tab.click("Add a plate") }
  note = "There's no room to bring a plate back until you remove one."
  expect tab.is_disabled("Bring back plate A") and offer_note(tab) == note
  expect open_removed(tab) == ["Plate A: dilution 10⁻⁴, no volume, colonies 232, spoiled"]
  tab.click("Close")

  tab.click("Remove plate C")
  tab.press_in("Bring back plate C", "enter")
  expect letters(tab) == "ABCDEFGHIJKL" and tab.is_focused(css("strong", text: "C"))
  expect tab.is_disabled("Bring back plate A") and offer_note(tab) == note
}

test "a plate can be chosen from behind nine that were removed after it" {
  set_time_limit(120s)
  tab = open_tab("/")
  enter_series(tab)
  tab.click("Remove plate B")
  for _ in 0..9 {
    tab.click("Add a plate")
    tab.press_in("Remove plate B", "enter")
  }

  tab.reload()
  blanks = List<Text>.filled(9, "Plate B: no dilution, no volume, no count")
  expect open_removed(tab) == blanks + ["Plate B: dilution 10⁻⁴, volume 0.1, colonies 232"]
  tab.click(listed_button(10))
  for shown in [tab, open_tab("/")] {
    expect letters(shown) == "ABCDE" and figure(shown) == "2.42 × 10⁷"
    expect open_removed(shown) == blanks
  }
}

test "with twelve plates the removed ones can be read, and any comes back once there's room" {
  set_time_limit(120s)
  tab = open_tab("/")
  enter_series(tab)
  for letter in "FGHIJKL".chars { enter_plate(tab, "{letter}", "10⁻⁶", "3") }
  for press in ["Remove plate B", "Remove plate C", "Add a plate", "Add a plate"] {
    tab.press_in(press, "enter")
  }

  expect figure(tab) == "3.30 × 10⁷"
  expect open_removed(tab) == [
    "Plate C: dilution 10⁻⁴, volume 0.1, colonies 244",
    "Plate B: dilution 10⁻⁴, volume 0.1, colonies 232",
  ]
  expect tab.is_disabled(listed_button(1)) and tab.is_disabled(listed_button(2))
  tab.click("Close")

  tab.click("Remove plate B")
  expect open_removed(tab).size == 3
  expect tab.texts(css("dialog .note:not(:empty)"))
    == ["There's another plate C now, so it will come back as plate B."]
  tab.click(listed_button(3))
  expect tab.value("Plate B colonies") == "232" and tab.value("Plate C colonies") == ""
  expect letters(tab) == "ABCDEFGHIJKL" and figure(tab) == "2.41 × 10⁷"
}

test "the page says so when making room would forget a removed plate" {
  set_time_limit(120s)
  tab = open_tab("/")
  tab.click("My plates")
  for _ in 0..12 { tab.click("Add a plate") }
  for _ in 0..12 {
    expect not offer_note(tab).contains("forget")
    for press in ["Remove plate L", "Add a plate"] { tab.press_in(press, "enter") }
  }

  expect offer_note(tab)
    == "There's no room to bring a plate back until you remove one. That will forget the earliest of the 12 removed plates."
}

test "a spoiled plate is left out while it's marked" {
  tab = open_tab("/")
  enter_series(tab)
  tab.click("Plate D spoiled")
  expect standings(tab)[6..] == ["Left out, spoiled", "plate D"] and figure(tab) == "2.38 × 10⁷"
  expect copied_lines(tab).has("Left out as spoiled: plate D.")
  tab.click("Plate D spoiled")
  expect figure(tab) == "2.42 × 10⁷"
}

test "plates that disagree are named, on the page and in Copy, until one is marked spoiled" {
  tab = open_tab("/")
  enter_series(tab)
  tab.type("Plate D dilution", "10⁻⁶")
  warning = "Plates B and D disagree: D gives more than twice the concentration that B does. Check for a mislabeled tube. Both are still in the sum."
  expect figure(tab) == "2.53 × 10⁷"
    and warnings(tab) == [warning]
    and copied_lines(tab).has(warning)

  tab.click("Plate D spoiled")
  expect warnings(tab).is_empty() and not copied_lines(tab).has(warning)
  expect line_to_report(tab) == "To report: 2.4 × 10⁷ CFU/mL (2.1 × 10⁷ to 2.6 × 10⁷)"
}

test "swapped tubes get a warning though one plate is left out, and the figure stays as it is" {
  tab = open_tab("/")
  tab.click("My plates")
  enter_plate(tab, "A", "10⁻³", "TNTC")
  enter_plate(tab, "B", "10⁻⁴", "12")
  enter_plate(tab, "C", "10⁻⁵", "120")
  warning = "Plates B and C disagree: C gives more than twice the concentration that B does. Check for a mislabeled tube. Plate B is left out, and plate C is still in the sum."
  expect warnings(tab) == [warning] and copied_lines(tab).has(warning)
  expect figure(tab) == "1.20 × 10⁸" and doubt(tab) == "Firm: No doubtful counts"

  tab.type("Plate B colonies", "120")
  tab.type("Plate C colonies", "12")
  expect figure(tab) == "1.20 × 10⁷" and warnings(tab).is_empty()
}

test "two plates that are left out can disagree, even with no estimate" {
  tab = open_tab("/")
  tab.click("My plates")
  enter_plate(tab, "A", "10⁻³", "0")
  enter_plate(tab, "B", "10⁻⁴", "100")
  enter_plate(tab, "C", "10⁻⁵", "TNTC")
  warning = "Plates A and C disagree: C gives more than twice the concentration that A does. Check for a mislabeled tube. Both are left out."
  expect figure(tab) == "1.00 × 10⁷" and warnings(tab) == [warning]

  tab.click("Plate B spoiled")
  expect figure(tab) == "No estimate"
    and warnings(tab) == [warning]
    and copied_lines(tab).has(warning)
  tab.click("Plate C spoiled")
  expect warnings(tab).is_empty() and not copied_lines(tab).has(warning)
}

test "the widest count is to be looked at again, until the target allows for it" {
  tab = open_tab("/")
  tab.click("My plates")
  enter_plate(tab, "A", "10⁻⁷", "40-60")
  enter_plate(tab, "B", "10⁻⁷", "90-105", volume: "0.2")
  expect figure(tab) == "4.33–5.50 × 10⁹"
    and doubt(tab) == "Not firm yet: ±12% from 2 doubtful counts"
  expect to_look_at(tab) == ["plate A"] and line_to_report(tab) == ""

  tab.click("±15%")
  expect doubt(tab).starts_with("Firm: ±12%") and to_look_at(tab).is_empty()
  expect line_to_report(tab) == "To report: 4.9 × 10⁹ CFU/mL (3.5 × 10⁹ to 6.4 × 10⁹)"
}

test "Copy has 1 colony, but 0 colonies and 0–1 colonies" {
  tab = open_tab("/")
  enter_series(tab)
  enter_plate(tab, "F", "10⁻⁶", "")
  for (typed, copied) in [("1", "1 colony"), ("0", "0 colonies"), ("0-1", "0–1 colonies")] {
    tab.type("Plate F colonies", typed)
    expect copied_lines(tab).has("Plate F: 0.1 mL of 10⁻⁶, {copied}")
      and figure(tab) == "2.42 × 10⁷"
  }
}

test "the smallest and the largest results are written rightly" {
  tab = open_tab("/")
  tab.click("My plates")
  for (letter, colonies) in [("A", "30"), ("B", "32"), ("C", "33")] {
    enter_plate(tab, letter, "Undiluted", colonies, volume: "1")
  }

  expect figure(tab) == "32" and line_to_report(tab) == "To report: 32 CFU/mL (25 to 39)"

  tab.click("Start over")
  tab.click("Clear plates")
  enter_plate(tab, "A", "10⁻⁸", "300", volume: "0.001")
  expect figure(tab) == "3.00 × 10¹³"
  expect line_to_report(tab) == "To report: 3.0 × 10¹³ CFU/mL (2.6 × 10¹³ to 3.4 × 10¹³)"

  tab.click("Remove plate A")
  enter_plate(tab, "A", "10⁻⁴", "199", volume: "0.2")
  expect figure(tab) == "9.95 × 10⁶"
  expect line_to_report(tab) == "To report: 1.0 × 10⁷ CFU/mL (8.5 × 10⁶ to 1.2 × 10⁷)"
}

test "twelve borderline plates give a range with no ±, and there's no thirteenth" {
  tab = open_tab("/")
  tab.click("My plates")
  for letter in "ABCDEFGHIJKL".chars { enter_plate(tab, "{letter}", "10⁻⁴", "25-35") }
  expect figure(tab) == "3.00–3.50 × 10⁶" and tab.is_disabled("Add a plate")
  expect to_look_at(tab) == ["plate A"]
  expect doubt(tab)
    == "Not firm yet: Only if one of plates A, B, C, D, E, F, G, H, I, J, K and L turns out countable"
}

test "it fits a phone, a tablet and a laptop, even with the longest range and the longest words" {
  set_time_limit(120s)
  tab = open_tab("/")
  tab.click("My plates")
  enter_plate(tab, "A", "Undiluted", "5-35", volume: "0.03")
  enter_plate(tab, "B", "10⁻⁸", "290-9999", volume: "0.001")
  enter_plate(tab, "C", "Choose", "33.5", volume: "0.1234")
  enter_plate(tab, "D", "10⁻⁴", "9".repeat(80))
  tab.click("Remove plate D")
  for _ in 0..9 { tab.click("Add a plate") }
  expect figure(tab) == "1.00–30000000000.00 × 10³"
  var spilled = List<Text>()
  for width in [320, 390, 600, 700, 740, 770, 900, 1090, 1400] {
    tab.resize(width, 800)
    for part in [
      "html",
      ".entries",
      ".entries div:has(> table)",
      ".result",
      ".figure",
      ".workings",
    ] {
      if tab.overflows_horizontally(css(part)) { spilled.push("{part} at {width}") }
    }

    expect open_removed(tab)[0].contains("9".repeat(80))
    if tab.overflows_horizontally(css("dialog, dialog li, dialog li *")) {
      spilled.push("the list at {width}")
    }

    tab.press("escape")
  }

  expect spilled == []
}
