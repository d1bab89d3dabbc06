import test_tabs { css, open_tab }
import ../helpers {
  copied_lines, enter_plate, enter_series, figure, in_red, letters, open_removed, problems,
  standings,
}

with test_tabs

test "My plates starts empty, and a new plate has nothing filled in" {
  tab = open_tab("/")
  tab.click("My plates")
  expect tab.is_visible("There are no plates yet.") and figure(tab) == "No estimate"
  expect tab.count(css(".viewer, .funnel, .queue")) == 0 and tab.is_disabled("Start over")

  tab.click("Add a plate")
  expect tab.value("Plate A volume (mL)") == "" and tab.value("Plate A colonies") == ""
  expect problems(tab) == ["Choose the dilution.", "Give the volume.", "Give the count."]
  expect standings(tab) == ["Left out, unfinished", "plate A"] and figure(tab) == "No estimate"
}

test "a bad entry is explained beside its field, leaves its plate out and outlasts a reload" {
  set_time_limit(120s)
  tab = open_tab("/")
  enter_series(tab)
  for (field, label, good, bad) in [
    ("colonies", "Plate D colonies", "33", ""),
    ("colonies", "Plate D colonies", "33", "33.5"),
    ("colonies", "Plate D colonies", "33", "-3"),
    ("colonies", "Plate D colonies", "33", "40-35"),
    ("colonies", "Plate D colonies", "33", "10000"),
    ("volume", "Plate D volume (mL)", "0.1", ""),
    ("volume", "Plate D volume (mL)", "0.1", "0"),
    ("volume", "Plate D volume (mL)", "0.1", "0.0005"),
    ("volume", "Plate D volume (mL)", "0.1", "1.5"),
  ] {
    tab.type(label, bad)
    expect problems(tab).size == 1 and problems(tab) == tab.texts(css("#{field}-3-problem"))
    expect in_red(tab) == if bad == "" { [] } else { problems(tab) }
    expect tab.attribute(label, "aria-invalid") == "{bad != ""}"
    expect tab.attribute(label, "aria-describedby") == "{field}-3-problem"
    expect standings(tab)[6..] == ["Left out, unfinished", "plate D"]
      and figure(tab) == "2.38 × 10⁷"
    shown = tab.texts(css("main"))
    tab.reload()
    expect tab.texts(css("main")) == shown and tab.value(label) == bad
    expect copied_lines(tab).has("Left out as unfinished: plate D.")
    tab.type(label, good)
    expect figure(tab) == "2.42 × 10⁷"
  }

  tab.type("Plate D dilution", "Choose")
  expect problems(tab) == ["Choose the dilution."] and figure(tab) == "2.38 × 10⁷"
}

test "plates keep their letters when one is removed, and the next takes its place" {
  set_time_limit(120s)
  tab = open_tab("/")
  enter_series(tab)
  tab.double_click("Remove plate B")
  expect letters(tab) == "ACDE" and tab.value("Plate C colonies") == "244"
  tab.click("Add a plate")
  expect letters(tab) == "ABCDE" and tab.value("Plate B colonies") == ""
  expect standings(tab)[6..] == ["Left out, unfinished", "plate B"]
}

test "a spoiled plate is left out while it's marked" {
  tab = open_tab("/")
  enter_series(tab)
  tab.click("Plate D spoiled")
  expect standings(tab)[6..] == ["Left out, spoiled", "plate D"] and figure(tab) == "2.38 × 10⁷"
  expect copied_lines(tab).has("Left out as spoiled: plate D.")
  tab.click("Plate D spoiled")
  expect figure(tab) == "2.42 × 10⁷"
}

test "a keyboard alone can enter a plate, spoil it and remove it" {
  tab = open_tab("/")
  tab.press_in("My plates", "enter")
  expect tab.is_focused("My plates")
  tab.press_in("Add a plate", "enter")
  expect tab.is_focused("Plate A dilution")
  for key in ["down", "down", "tab", ".", "5", "tab", "4", "0", "-", "4", "4"] { tab.press(key) }
  expect figure(tab) == "800–880"
  for key in ["tab", "space"] { tab.press(key) }
  expect standings(tab) == ["Left out, spoiled", "plate A"]
  for key in ["tab", "enter"] { tab.press(key) }
  expect tab.is_visible("There are no plates yet.") and tab.is_focused(css(".entries"))
}

test "it fits a phone, a tablet and a laptop, even with the longest range and the longest words" {
  set_time_limit(120s)
  tab = open_tab("/")
  tab.click("My plates")
  enter_plate(tab, "A", "Undiluted", "5-35", volume: "0.03")
  enter_plate(tab, "B", "10⁻⁸", "290-9999", volume: "0.001")
  enter_plate(tab, "C", "Choose", "33.5", volume: "0.1234")
  enter_plate(tab, "D", "10⁻⁴", "9".repeat(80))
  tab.click("Remove plate D")
  for _ in 0..9 { tab.click("Add a plate") }
  expect figure(tab) == "1.00–30000000000.00 × 10³"
  var spilled = List<Text>()
  for width in [320, 390, 600, 700, 740, 770, 900, 1090, 1400] {
    tab.resize(width, 800)
    for part in [
      "html",
      ".entries",
      ".entries div:has(> table)",
      ".result",
      ".figure",
      ".workings",
    ] {
      if tab.overflows_horizontally(css(part)) { spilled.push("{part} at {width}") }
    }

    expect open_removed(tab)[0].contains("9".repeat(80))
    if tab.overflows_horizontally(css("dialog, dialog li, dialog li *")) {
      spilled.push("the list at {width}")
    }

    tab.press("escape")
  }

  expect spilled == []
}
