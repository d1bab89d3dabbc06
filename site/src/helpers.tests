// Steps and readings that the page's tests share.
import test_tabs { BrowserTab, css, open_blank_tab, open_tab }
import ./lab/point { Point }
import ./rules/queue { Spot }

// Which blob the page is asking about, or "" if it has stopped.
pub fn asked_about(tab: BrowserTab) -> Text { tab.texts(css(".where")).join("") }

// The same blob by its place, so that "Plate D, blob 3" is plate 3 and blob 2.
pub fn asked_spot(tab: BrowserTab) -> Spot? {
  question = asked_about(tab)
  if question == "" { return none }
  ["Plate", letter, "blob", digits] = question.words().list() else panic("that isn't a blob's name")
  Spot { plate: letter[0] - 'A', blob: (digits.to_int() else panic("a blob has a number")) - 1 }
}

// The counts under the plates' thumbnails.
pub fn counts(tab: BrowserTab) -> List<Text> { tab.texts(css(".plate-tab > span")) }

pub fn accept_suggestion(tab: BrowserTab) { tab.click(css(".suggested")) }

pub fn figure(tab: BrowserTab) -> Text { tab.texts(css(".figure strong")).join("") }
pub fn doubt(tab: BrowserTab) -> Text { tab.texts(css(".doubt > span")).join(": ") }
pub fn standings(tab: BrowserTab) -> List<Text> { tab.texts(css(".standings :is(dt, dd)")) }

// The button that brings back the latest removed plate, or "" if there's none.
pub fn offer(tab: BrowserTab) -> Text { tab.texts(css(".entries .latest")).join("") }

// Opens the list of removed plates, and gives each one's letter and entries.
pub fn open_removed(tab: BrowserTab) -> List<Text> {
  tab.click(css("button", showing: "Removed plates"))
  listed(tab)
}

pub fn listed(tab: BrowserTab) -> List<Text> {
  tab.texts(css("dialog li :is(strong, .typed)")).chunks(2).map(parts => parts.join(": "))
}

// The button of a row in that list, counting from 1.
pub fn listed_button(row: Int) -> Text { css("dialog li:nth-child({row}) button") }

pub fn letters(tab: BrowserTab) -> Text { tab.texts(css(".entries tbody strong")).join("") }

// What's said beside My plates' fields, and the part of it that's in red.
pub fn problems(tab: BrowserTab) -> List<Text> { tab.texts(css(".problem:not(:empty)")) }
pub fn in_red(tab: BrowserTab) -> List<Text> { tab.texts(css(".problem.bad")) }

pub fn line_to_report(tab: BrowserTab) -> Text {
  tab.texts(css(".result .to-report strong")).join("")
}

pub fn copied_lines(tab: BrowserTab) -> List<Text> {
  tab.click("Copy")
  (tab.copied() else "").lines().map(line => "{line}")
}

// Returns how many questions there were.
pub fn accept_all(tab: BrowserTab) -> Int {
  var asked = 0
  while asked_about(tab) != "" {
    accept_suggestion(tab)
    asked += 1
  }

  asked
}

pub fn choose_sample(tab: BrowserTab, typed: Str) {
  tab.click(css("button.sample"))
  tab.type(css("dialog input"), typed)
  tab.click("Open")
}

// Adds a plate, which has to get this letter, and fills it in.
pub fn enter_plate(
  tab: BrowserTab,
  letter: Str,
  dilution: Str,
  colonies: Str,
  volume: Str = "0.1",
) {
  tab.click("Add a plate")
  tab.type("Plate {letter} dilution", dilution)
  tab.type("Plate {letter} volume (mL)", volume)
  tab.type("Plate {letter} colonies", colonies)
}

// Opens My plates, and enters a series that has too many on plate A and too few on plate E.
pub fn enter_series(tab: BrowserTab) {
  tab.click("My plates")
  for (letter, dilution, colonies) in [
    ("A", "10⁻³", "TNTC"), ("B", "10⁻⁴", "232"), ("C", "10⁻⁴", "244"), ("D", "10⁻⁵", "33"),
    ("E", "10⁻⁵", "28"),
  ] {
    enter_plate(tab, letter, dilution, colonies)
  }
}

// The series' B and then nine blank plates have been removed. It's as an earlier version saved it,
// in which only the latest could be brought back.
const ten_removed = `{"is_open":true,"entries":[{"letter":0,"dilution":3,"volume":"0.1","colonies":"TNTC","is_spoiled":false},{"letter":2,"dilution":4,"volume":"0.1","colonies":"244","is_spoiled":false},{"letter":3,"dilution":5,"volume":"0.1","colonies":"33","is_spoiled":false},{"letter":4,"dilution":5,"volume":"0.1","colonies":"28","is_spoiled":false}],"removed":[{"letter":1,"dilution":4,"volume":"0.1","colonies":"232","is_spoiled":false},{"letter":1,"volume":"","colonies":"","is_spoiled":false},{"letter":1,"volume":"","colonies":"","is_spoiled":false},{"letter":1,"volume":"","colonies":"","is_spoiled":false},{"letter":1,"volume":"","colonies":"","is_spoiled":false},{"letter":1,"volume":"","colonies":"","is_spoiled":false},{"letter":1,"volume":"","colonies":"","is_spoiled":false},{"letter":1,"volume":"","colonies":"","is_spoiled":false},{"letter":1,"volume":"","colonies":"","is_spoiled":false},{"letter":1,"volume":"","colonies":"","is_spoiled":false}]}`

pub fn tab_with_ten_removed() -> BrowserTab {
  tab = open_tab("/")
  tab.store(:unsent, "my-plates", ten_removed)
  tab.reload()
  tab
}

pub fn click_plate(tab: BrowserTab, point: Point) {
  tab.point_at(css(".plate"), point.x, point.y)
  tab.pointer_down()
  tab.pointer_up()
}

// Either thumb stops at the other, so the range is opened out before it's narrowed.
pub fn choose_countable(tab: BrowserTab, least: Int, most: Int) {
  tab.type("Fewest countable", "5")
  tab.type("Most countable", "{most}")
  tab.type("Fewest countable", "{least}")
}

pub fn number_in(tab: BrowserTab, selector: Str, attribute: Str) -> F64 {
  tab.attribute(css(selector), attribute)?.to_float() else panic("that isn't a number")
}

pub fn open_touch_screen(width: Int = 390) -> BrowserTab {
  tab = open_blank_tab()
  tab.add_touch_screen()
  tab.resize(width, 760)
  tab.visit("/")
  tab
}

// Scrolls a point of the target toward the middle of the window, which leaves room to swipe.
pub fn scroll_to(tab: BrowserTab, target: Str, y: F64) {
  tab.hover(css(".page"))
  tab.scroll_by(css(".page"), 0.0, tab.bounding_box(target).y + y - 380.0)
}

// Swipes from a point of the target, and returns whether the page scrolled.
pub fn swipe(tab: BrowserTab, target: Str, x: F64, y: F64, across: F64, down: F64) -> Bool {
  scroll_to(tab, target, y)
  tab.finger_down(target, x, y)
  top = tab.bounding_box(css(".page")).y
  tab.finger_move(target, x + across, y + down)
  tab.finger_up()
  tab.bounding_box(css(".page")).y != top
}
