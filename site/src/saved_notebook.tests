import test_tabs { css, open_blank_tab, open_tab }
import ./helpers { asked_about, counts, number_in }

with test_tabs

test "saved answers that don't fit the plates are passed over" {
  tab = open_tab("/")
  before = counts(tab)
  tab.store(
    :unsent,
    "notebook",
    `{"answers":[{"sample":1,"spot":{"plate":9,"blob":0},"colonies":1},{"sample":1,"spot":{"plate":3,"blob":2},"colonies":4},{"sample":1,"spot":{"plate":1,"blob":9000},"colonies":1}]}`,
  )
  expect counts(tab)[3] == "D 50–61"
  tab.click("Undo")
  expect counts(tab) == before and asked_about(tab) == "Plate D, blob 3"
}

test "a saved answer that isn't on offer isn't one to count or to undo" {
  tab = open_tab("/")
  tab.store(
    :unsent,
    "notebook",
    `{"answers":[{"sample":1,"spot":{"plate":3,"blob":2},"colonies":8}]}`,
  )
  expect counts(tab)[3] == "D 46–64" and tab.is_visible("0 answers so far")
  expect tab.is_disabled("Undo")
}

// The fingerprints are taken from native code, so this checks the browser's plates too.
test "an answer that an earlier version saved lands on the same blob" {
  tab = open_tab("/")
  tab.store(
    :local,
    "notebook",
    `{"sample":2500,"answers":[{"sample":2500,"spot":{"plate":2,"blob":40},"colonies":2}]}`,
  )
  expect counts(tab) == ["A 444–870", "B 114–186", "C 60–87", "D 28–47", "E 13–19", "F 3–11"]
  tab.click(css("[role=tab]:nth-child(3)"))
  expect number_in(tab, ".plate .judged circle", "cx").is_near(305.965, 0.001)
  expect number_in(tab, ".plate .judged circle", "cy").is_near(538.479, 0.001)
}

// A test can't kill its browser, so this checks that the page uses the area that outlasts that.
test "everything is saved where a browser that's killed won't lose it" {
  tab = open_tab("/")
  tab.click(each("4 colonies", "±5%"))
  expect tab.stored_keys(:unsent) == ["notebook"] and tab.stored_keys(:local).is_empty()
}

test "an earlier version's notebook carries on, and doesn't come back once it's cleared" {
  tab = open_blank_tab()
  tab.store(
    :local,
    "notebook",
    `{"target":5,"answers":[{"sample":1,"spot":{"plate":3,"blob":2},"colonies":4}]}`,
  )
  tab.visit("/")
  tab.click("2 colonies")
  tab.reload()
  expect counts(tab)[3] == "D 50–61" and tab.is_visible("2 answers so far")
  expect tab.texts(css(".target [aria-pressed=true]")) == ["±5%"]

  tab.click("Start over")
  tab.click("Clear answers")
  tab.reload()
  expect tab.is_visible("0 answers so far")
}

test "the queue still moves when the browser can't save" {
  tab = open_tab("/")
  tab.set_storage_full(true)
  tab.click("4 colonies")
  tab.click("2 colonies")
  expect counts(tab)[3] == "D 50–61" and tab.is_visible("2 answers so far")
}
