fn names(logbook: Logbook) -> Text { logbook.entries.map(entry => entry.name()).join("") }

test "a new plate is blank, and takes the first free letter" {
  var logbook = Logbook()
  for _ in 0..4 { _ = logbook.add() }
  logbook.change(1, :colonies("50"))
  logbook.change(2, :colonies("60"))
  logbook.remove(1)
  expect names(logbook) == "ACD"
  expect logbook.add() == 1 and names(logbook) == "ABCD"
  expect logbook.entries.map(entry => entry.colonies) == ["", "", "60", ""]
}

test "a thirteenth plate can't be added" {
  var logbook = Logbook()
  for letter in 0..12 { expect logbook.add() == letter }
  expect logbook.add() is none and names(logbook) == "ABCDEFGHIJKL"
}

test "a change to a plate that has gone does nothing" {
  var logbook = Logbook()
  logbook.change(0, :spoiled(true))
  expect logbook.entries.is_empty()
}

test "saved text in which two plates share a letter isn't read" {
  expect json.try_decode<Logbook>(`{"entries":[{"letter":0},{"letter":1}]}`) is not none
  expect json.try_decode<Logbook>(`{"entries":[{"letter":1},{"letter":1}]}`) is none
}

// Each plate's colonies are its first letter's number, so that it can be told from the rest.
fn numbered(plates: Int) -> Logbook {
  var logbook = Logbook()
  for letter in 0..plates {
    _ = logbook.add()
    logbook.change(letter, :colonies("{letter}"))
  }

  logbook
}

fn bring_back_latest(edit logbook: Logbook) -> Letter? {
  offered = copy (try logbook.offers().first())
  logbook.bring_back(offered)
}

test "plates come back to their own places, latest first" {
  var logbook = numbered(5)
  for letter in [3, 0, 4, 1] { logbook.remove(letter) }
  for letter in [1, 4, 0, 3] { expect bring_back_latest(edit logbook) == letter }
  expect logbook == numbered(5)
}

test "a plate whose letter has been taken comes back with the first free one" {
  var logbook = numbered(3)
  logbook.remove(1)
  _ = logbook.add()
  expect bring_back_latest(edit logbook) == 3
  expect logbook.entries.map(entry => entry.colonies) == ["0", "", "2", "1"]
}

test "a plate stays on offer while there's no room for it" {
  var logbook = numbered(12)
  logbook.remove(1)
  _ = logbook.add()
  before = copy logbook
  expect bring_back_latest(edit logbook) is none and logbook == before
}

test "only the last twelve removals are kept, and they're saved even if they share a letter" {
  var logbook = Logbook()
  for count in 1..=13 {
    _ = logbook.add()
    logbook.change(0, :colonies("{count}"))
    logbook.remove(0)
  }

  expect json.try_decode<Logbook>(json.encode(logbook)) == logbook
  for letter in 0..12 { expect bring_back_latest(edit logbook) == letter }
  expect logbook.entries.map(entry => entry.colonies).join(" ") == "13 12 11 10 9 8 7 6 5 4 3 2"
  expect logbook.removed.is_empty()
}

test "two tabs that press the same button at once remove one plate, or bring back one" {
  var logbook = numbered(3)
  for letter in [0, 1, 1] { logbook.remove(letter) }
  expect logbook.removed.size == 2
  offered = logbook.offers()[0]
  expect logbook.bring_back(offered) == 1
  expect logbook.bring_back(offered) is none and names(logbook) == "BC"
}

test "plates come back in any order, and the rest stay on offer in theirs" {
  var logbook = numbered(5)
  for letter in [3, 0, 4, 1] { logbook.remove(letter) }
  expect logbook.bring_back(logbook.offers()[2]) == 0
  expect logbook.offers().map(offer => offer.plate.name()) == ["B", "E", "D"]
  for (row, letter) in [(2, 3), (0, 1), (0, 4)] {
    expect logbook.bring_back(logbook.offers()[row]) == letter
  }

  expect logbook == numbered(5)
}

test "two tabs that choose a plate at once bring back one, though others are just like it" {
  var logbook = Logbook()
  for count in ["7", "7", "8", "7"] {
    _ = logbook.add()
    logbook.change(0, :colonies(count))
    logbook.remove(0)
  }

  offered = logbook.offers()[each(0..4)]
  expect logbook.bring_back(offered) == 0 and logbook.bring_back(offered) is none
  expect logbook.entries == [offered.plate] and logbook.removed.size == 3
}

test "two tabs that choose different plates at once each get theirs" {
  var logbook = numbered(3)
  for letter in 0..3 { logbook.remove(letter) }
  offers = logbook.offers()
  expect logbook.bring_back(offers[2]) == 0 and logbook.bring_back(offers[1]) == 1
  expect logbook.entries == numbered(2).entries
}
