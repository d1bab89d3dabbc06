import test_tabs { BrowserTab, css, open_tab, wait }
import ../helpers {
  copied_lines, doubt, enter_plate, enter_series, figure, in_red, letters, line_to_report, listed,
  listed_button, offer, open_removed, standings, tab_with_ten_removed,
}

with test_tabs

fn offer_note(tab: BrowserTab) -> Text { tab.texts(css("#bring-back-note")).join("") }

test "a removed plate is in neither the result nor Copy, until it's brought back" {
  tab = open_tab("/")
  enter_series(tab)
  at_first = copied_lines(tab)
  expect offer(tab) == "" and at_first.any(line => line.has('B'))
  tab.click("Remove plate B")
  expect figure(tab) == "2.52 × 10⁷" and not copied_lines(tab).any(line => line.has('B'))

  wait(24h)
  tab.click("Bring back plate B")
  expect letters(tab) == "ABCDE" and figure(tab) == "2.42 × 10⁷"
  expect copied_lines(tab) == at_first and offer(tab) == ""
}

test "the latest plate to be removed is offered first, and a double click brings back one" {
  set_time_limit(120s)
  tab = open_tab("/")
  enter_series(tab)
  for letter in ["D", "B"] { tab.click("Remove plate {letter}") }
  expect figure(tab) == "2.44 × 10⁷" and offer(tab) == "Bring back plate B"
  tab.double_click("Bring back plate B")
  expect figure(tab) == "2.38 × 10⁷" and offer(tab) == "Bring back plate D"
  tab.click("Bring back plate D")
  expect figure(tab) == "2.42 × 10⁷" and offer(tab) == ""
}

test "a plate comes back with its bad entries and its spoiled mark" {
  tab = open_tab("/")
  enter_series(tab)
  tab.type("Plate D volume (mL)", "1.5")
  tab.type("Plate D colonies", "40-35")
  for press in ["Plate D spoiled", "Remove plate D", "Bring back plate D"] {
    tab.click(press)
    expect figure(tab) == "2.38 × 10⁷"
  }

  expect tab.value("Plate D dilution") == "5" and tab.is_checked("Plate D spoiled")
  expect tab.value("Plate D volume (mL)") == "1.5" and tab.value("Plate D colonies") == "40-35"
  expect in_red(tab) == ["Use 0.001 to 1 mL.", "Put the smaller number first."]
  expect standings(tab)[6..] == ["Left out, spoiled", "plate D"]
}

test "every plate can be brought back, until Start over forgets them" {
  set_time_limit(120s)
  tab = open_tab("/")
  enter_series(tab)
  for letter in "ABCDE".chars { tab.click("Remove plate {letter}") }
  expect figure(tab) == "No estimate"
  for letter in "EDCBA".chars { tab.click("Bring back plate {letter}") }
  expect letters(tab) == "ABCDE" and figure(tab) == "2.42 × 10⁷"

  for letter in "ABCD".chars { tab.click("Remove plate {letter}") }
  tab.click("Start over")
  expect tab.is_visible(
    "This clears your 1 plate, and forgets 4 removed plates. Your practice answers are kept."
  )
  tab.click("Cancel")
  tab.click("Remove plate E")
  tab.click("Start over")
  expect tab.is_visible("This forgets 5 removed plates. Your practice answers are kept.")
  expect offer(tab) == "Bring back plate E"
  tab.click("Clear plates")
  expect offer(tab) == ""
  tab.reload()
  expect offer(tab) == "" and tab.is_disabled("Start over")
}

test "a plate whose letter has been taken says which it will get, and leaves the other alone" {
  tab = open_tab("/")
  enter_series(tab)
  tab.click("Remove plate B")
  expect offer_note(tab) == ""
  enter_plate(tab, "B", "10⁻⁴", "200")
  expect offer_note(tab) == "There's another plate B now, so it will come back as plate F."
  tab.click("Bring back plate B")
  expect tab.value("Plate B colonies") == "200" and tab.value("Plate F colonies") == "232"

  // 709 colonies in 0.000031 mL
  expect letters(tab) == "ABCDEF" and figure(tab) == "2.29 × 10⁷"
}

test "with twelve plates the offer stays, and shows the entries that there's no room for" {
  set_time_limit(120s)
  tab = open_tab("/")
  tab.click("My plates")
  enter_plate(tab, "A", "10⁻⁴", "232", volume: "")
  tab.click("Plate A spoiled")
  tab.click("Remove plate A")
  for _ in 0..12 { tab.click("Add a plate") }
  note = "There's no room to bring a plate back until you remove one."
  expect tab.is_disabled("Bring back plate A") and offer_note(tab) == note
  expect open_removed(tab) == ["Plate A: dilution 10⁻⁴, no volume, colonies 232, spoiled"]
  tab.click("Close")

  tab.click("Remove plate C")
  tab.press_in("Bring back plate C", "enter")
  expect letters(tab) == "ABCDEFGHIJKL" and tab.is_focused(css("strong", text: "C"))
  expect tab.is_disabled("Bring back plate A") and offer_note(tab) == note
}

test "a plate can be chosen from behind nine that were removed after it" {
  set_time_limit(120s)
  tab = open_tab("/")
  enter_series(tab)
  tab.click("Remove plate B")
  for _ in 0..9 {
    tab.click("Add a plate")
    tab.press_in("Remove plate B", "enter")
  }

  tab.reload()
  blanks = List<Text>.filled(9, "Plate B: no dilution, no volume, no count")
  expect open_removed(tab) == blanks + ["Plate B: dilution 10⁻⁴, volume 0.1, colonies 232"]
  tab.click(listed_button(10))
  for shown in [tab, open_tab("/")] {
    expect letters(shown) == "ABCDE" and figure(shown) == "2.42 × 10⁷"
    expect open_removed(shown) == blanks
  }
}

test "with twelve plates the removed ones can be read, and any comes back once there's room" {
  set_time_limit(120s)
  tab = open_tab("/")
  enter_series(tab)
  for letter in "FGHIJKL".chars { enter_plate(tab, "{letter}", "10⁻⁶", "3") }
  for press in ["Remove plate B", "Remove plate C", "Add a plate", "Add a plate"] {
    tab.press_in(press, "enter")
  }

  expect figure(tab) == "3.30 × 10⁷"
  expect open_removed(tab) == [
    "Plate C: dilution 10⁻⁴, volume 0.1, colonies 244",
    "Plate B: dilution 10⁻⁴, volume 0.1, colonies 232",
  ]
  expect tab.is_disabled(listed_button(1)) and tab.is_disabled(listed_button(2))
  tab.click("Close")

  tab.click("Remove plate B")
  expect open_removed(tab).size == 3
  expect tab.texts(css("dialog .note:not(:empty)"))
    == ["There's another plate C now, so it will come back as plate B."]
  tab.click(listed_button(3))
  expect tab.value("Plate B colonies") == "232" and tab.value("Plate C colonies") == ""
  expect letters(tab) == "ABCDEFGHIJKL" and figure(tab) == "2.41 × 10⁷"
}

test "the page says so when making room would forget a removed plate" {
  set_time_limit(120s)
  tab = open_tab("/")
  tab.click("My plates")
  for _ in 0..12 { tab.click("Add a plate") }
  for _ in 0..12 {
    expect not offer_note(tab).contains("forget")
    for press in ["Remove plate L", "Add a plate"] { tab.press_in(press, "enter") }
  }

  expect offer_note(tab)
    == "There's no room to bring a plate back until you remove one. That will forget the earliest of the 12 removed plates."
}

test "a keyboard alone can bring plates back, and is left at the last of them" {
  tab = open_tab("/")
  enter_series(tab)
  for letter in ["D", "B"] { tab.press_in("Remove plate {letter}", "enter") }
  tab.press_in("Add a plate", "tab")
  tab.press("enter")
  expect tab.is_focused("Bring back plate D")
  tab.press("space")
  expect figure(tab) == "2.42 × 10⁷" and tab.is_focused(css("strong", text: "D"))
  tab.press("tab")
  expect tab.is_focused("Plate D dilution")
}

test "a keyboard alone can choose a removed plate, and is left at it" {
  tab = tab_with_ten_removed()
  tab.focus("Add a plate")
  for key in ["tab", "tab", "enter", "escape"] { tab.press(key) }
  expect tab.is_focused("Removed plates (10)") and listed(tab).is_empty()
  tab.press("enter")
  for _ in 0..10 { tab.press("tab") }
  expect tab.is_focused("Bring back plate B: dilution 10⁻⁴, volume 0.1, colonies 232")
  tab.press("enter")
  expect figure(tab) == "2.42 × 10⁷" and tab.is_focused(css("strong", text: "B"))
}

test "Copy has a plate as it was read, and the list has it as it was typed" {
  tab = open_tab("/")
  tab.click("My plates")
  enter_plate(tab, "A", "Undiluted", "48 - 52", volume: "0,25")
  expect figure(tab) == "192–208" and doubt(tab) == "Firm: ±4% from 1 doubtful count"
  expect line_to_report(tab) == "To report: 200 CFU/mL (130 to 270)"
  expect copied_lines(tab).has("Plate A: 0.25 mL undiluted, 48–52 colonies")

  tab.click("Remove plate A")
  expect open_removed(tab) == ["Plate A: undiluted, volume 0,25, colonies 48 - 52"]
}

test "making room in a full table forgets the earliest of twelve removed plates" {
  set_time_limit(120s)
  tab = open_tab("/")
  tab.click("My plates")
  enter_plate(tab, "A", "10⁻⁴", "232")
  tab.click("Remove plate A")
  for _ in 0..12 { tab.click("Add a plate") }
  for _ in 0..11 {
    for press in ["Remove plate L", "Add a plate"] { tab.press_in(press, "enter") }
  }

  blanks = List<Text>.filled(11, "Plate L: no dilution, no volume, no count")
  expect open_removed(tab) == blanks + ["Plate A: dilution 10⁻⁴, volume 0.1, colonies 232"]
  tab.click("Close")

  tab.press_in("Remove plate C", "enter")
  expect open_removed(tab) == ["Plate C: no dilution, no volume, no count"] + blanks
}
