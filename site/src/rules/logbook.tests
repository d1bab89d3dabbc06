fn names(logbook: Logbook) -> Text { logbook.entries.map(entry => entry.name()).join("") }

test "a new plate is blank, and takes the first free letter" {
  var logbook = Logbook()
  for _ in 0..4 { _ = logbook.add() }
  logbook.change(1, :colonies("50"))
  logbook.change(2, :colonies("60"))
  logbook.remove(1)
  expect names(logbook) == "ACD"
  expect logbook.add() == 1 and names(logbook) == "ABCD"
  expect logbook.entries.map(entry => entry.colonies) == ["", "", "60", ""]
}

test "a thirteenth plate can't be added" {
  var logbook = Logbook()
  for letter in 0..12 { expect logbook.add() == letter }
  expect logbook.add() is none and names(logbook) == "ABCDEFGHIJKL"
}

test "a change to a plate that has gone does nothing" {
  var logbook = Logbook()
  logbook.change(0, :spoiled(true))
  expect logbook.entries.is_empty()
}

test "saved text in which two plates share a letter isn't read" {
  expect json.try_decode<Logbook>(`{"entries":[{"letter":0},{"letter":1}]}`) is not none
  expect json.try_decode<Logbook>(`{"entries":[{"letter":1},{"letter":1}]}`) is none
}
