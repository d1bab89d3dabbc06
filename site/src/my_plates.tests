import test_tabs { BrowserTab, css, open_tab }
import ./helpers {
  asked_about, counts, enter_plate, enter_series, figure, in_red, letters, listed, listed_button,
  offer, open_removed, problems, standings, tab_with_ten_removed,
}

with test_tabs

// As the page saved them before it had My plates.
const three_answers = `{"sample":1,"answers":[{"sample":1,"spot":{"plate":3,"blob":2},"colonies":4},{"sample":1,"spot":{"plate":1,"blob":0},"colonies":2},{"sample":1,"spot":{"plate":2,"blob":8},"colonies":0}],"target":10,"countable":{"least":30,"most":300}}`

// As the page saved it before a plate could be brought back.
const saved_series = `{"is_open":true,"entries":[{"letter":0,"dilution":3,"volume":"0.1","colonies":"TNTC","is_spoiled":false},{"letter":1,"dilution":4,"volume":"0.1","colonies":"232","is_spoiled":false},{"letter":2,"dilution":4,"volume":"0.1","colonies":"244","is_spoiled":false},{"letter":3,"dilution":5,"volume":"0.1","colonies":"33","is_spoiled":false},{"letter":4,"dilution":5,"volume":"0.1","colonies":"28","is_spoiled":false}]}`

fn practiced_tab() -> BrowserTab {
  tab = open_tab("/")
  tab.store(:unsent, "notebook", three_answers)
  tab.reload()
  tab
}

fn entered(tab: BrowserTab) -> List<Text> {
  ["A", "B", "C", "D", "E"].map(letter => tab.value("Plate {letter} colonies"))
}

test "nothing that's done in My plates changes a practice answer" {
  set_time_limit(120s)
  tab = practiced_tab()
  (question, before) = (asked_about(tab), counts(tab))
  enter_series(tab)
  tab.focus("Add a plate")
  for key in ["2", "b", "s", "n", "u"] {
    tab.press(key)
    expect tab.stored(:unsent, "notebook") == three_answers
  }

  // A skip or a pick would show only before a reload.
  tab.click("Practice")
  expect asked_about(tab) == question
  tab.click("My plates")

  tab.reload()
  for shown in [tab, open_tab("/")] {
    expect entered(shown) == ["TNTC", "232", "244", "33", "28"] and figure(shown) == "2.42 × 10⁷"
  }

  tab.click("Start over")
  tab.click("Cancel")
  expect figure(tab) == "2.42 × 10⁷"
  tab.click("Start over")
  tab.click("Clear plates")
  expect tab.is_visible("There are no plates yet.")
  tab.click("Practice")
  expect tab.is_visible("3 answers so far") and counts(tab) == before
}

test "nothing that's done in practice changes My plates" {
  tab = practiced_tab()
  enter_series(tab)
  tab.click("Remove plate B")
  tab.click("Practice")
  tab.press("2")
  expect tab.is_visible("4 answers so far")
  tab.click("Start over")
  tab.click("Clear answers")
  expect tab.is_visible("0 answers so far")
  tab.click("My plates")
  tab.click("Bring back plate B")
  expect entered(tab) == ["TNTC", "232", "244", "33", "28"] and figure(tab) == "2.42 × 10⁷"
}

test "My plates is saved where a browser that's killed won't lose it" {
  tab = open_tab("/")
  enter_series(tab)
  expect tab.stored_keys(:unsent) == ["my-plates"] and tab.stored_keys(:local).is_empty()
}

test "an earlier version's work is all there, and a new plate is prompted for quietly" {
  tab = practiced_tab()
  tab.store(:unsent, "my-plates", saved_series)
  tab.reload()
  expect entered(tab) == ["TNTC", "232", "244", "33", "28"] and figure(tab) == "2.42 × 10⁷"
  expect offer(tab) == ""

  tab.click("Add a plate")
  expect problems(tab) == ["Choose the dilution.", "Give the volume.", "Give the count."]
  expect in_red(tab).is_empty() and tab.count(css("[aria-invalid=true]")) == 0
  expect standings(tab)[6..] == ["Left out, unfinished", "plate F"]
  tab.type("Plate F colonies", "TNTC")
  expect standings(tab)[6..] == ["Left out, unfinished", "plate F"]

  tab.click("Practice")
  expect tab.is_visible("3 answers so far")
}

test "two tabs work on the same plates" {
  (left, right) = (open_tab("/"), open_tab("/"))
  left.click("My plates")
  enter_plate(right, "A", "10⁻⁴", "100")
  enter_plate(left, "B", "10⁻⁴", "120")
  left.type("Plate A colonies", "60")
  right.type("Plate A volume (mL)", "0.05")
  right.type("Plate B dilution", "10⁻⁵")
  left.click("Plate B spoiled")
  for tab in [left, right] {
    expect tab.value("Plate A colonies") == "60" and tab.value("Plate A volume (mL)") == "0.05"
    expect tab.value("Plate B dilution") == "5" and tab.is_checked("Plate B spoiled")
    expect figure(tab) == "1.20 × 10⁷"
  }

  right.click("Practice")
  expect asked_about(left) == "Plate D, blob 3"
}

test "a removed plate outlasts other work and a reload, and another tab can bring it back" {
  set_time_limit(120s)
  first = open_tab("/")
  enter_series(first)
  first.click("Remove plate B")
  first.type("Plate C colonies", "250")
  expect figure(first) == "2.57 × 10⁷"
  first.click("Practice")
  first.click("One colony")
  first.click("My plates")
  first.reload()

  second = open_tab("/")
  expect offer(first) == "Bring back plate B" and offer(second) == "Bring back plate B"
  second.click("Bring back plate B")
  for tab in [first, second] {
    expect entered(tab) == ["TNTC", "232", "250", "33", "28"]
    expect figure(tab) == "2.45 × 10⁷" and offer(tab) == ""
  }

  first.click("Practice")
  expect first.is_visible("1 answer so far")
}

test "an earlier version's removed plates can be chosen from, and an open list follows another tab" {
  (left, right) = (tab_with_ten_removed(), open_tab("/"))
  expect open_removed(left).size == 10 and open_removed(right).size == 10
  right.focus(listed_button(10))
  left.double_click(listed_button(10))
  right.press("enter")
  expect listed(right).size == 9
  right.press("escape")
  for tab in [left, right] {
    expect letters(tab) == "ABCDE" and figure(tab) == "2.42 × 10⁷"
    expect entered(tab) == ["TNTC", "232", "244", "33", "28"]
  }
}

test "a plate that two tabs choose at once comes back once, and no other does" {
  row = each(1, 5, 10)
  first = tab_with_ten_removed()
  _ = open_removed(first)
  first.click(listed_button(row))
  after = first.stored(:unsent, "my-plates")
  first.close()

  // This tab hasn't yet heard of the first one's choice.
  second = tab_with_ten_removed()
  _ = open_removed(second)
  second.store(:unsent, "my-plates", after, is_heard: false)
  second.click(listed_button(row))
  expect second.stored(:unsent, "my-plates") == after and listed(second).size == 9
  second.press("escape")
  expect letters(second) == "ABCDE"
}

test "a question about starting over keeps its meaning when another tab switches" {
  left = practiced_tab()
  enter_series(left)
  left.click("Start over")
  open_tab("/").click("Practice")
  left.click("Clear plates")
  expect left.is_visible("3 answers so far")
}

test "random use never breaks My plates" {
  set_time_limit(120s)
  tab = open_tab("/")
  enter_series(tab)
  tab.run_random_steps(60)
}
