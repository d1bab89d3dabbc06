import random
import test_tabs { BrowserTab, css, open_tab }
import ./helpers {
  accept_all, accept_suggestion, asked_about, asked_spot, choose_sample, click_plate, counts,
  figure,
}

with test_tabs

test "an answer lasts through a reload, and Undo asks about its blob again" {
  tab = open_tab("/")
  (first, before) = (asked_about(tab), counts(tab))
  expect tab.is_disabled("Undo")
  tab.click("One colony")
  (second, after) = (asked_about(tab), counts(tab))
  expect second != first and after != before

  tab.reload()
  expect asked_about(tab) == second and counts(tab) == after
  tab.click("Undo")
  expect asked_about(tab) == first and counts(tab) == before and tab.is_disabled("Undo")
}

test "skipping moves on, and counts nothing" {
  tab = open_tab("/")
  (first, before) = (asked_about(tab), counts(tab))
  tab.click("Skip for now")
  expect asked_about(tab) != first and counts(tab) == before
}

test "a skip outlasts a visit to My plates and a new target, but not a reload" {
  tab = open_tab("/")
  expect asked_about(tab) == "Plate D, blob 3"
  tab.click("Skip for now")
  expect asked_about(tab) == "Plate B, blob 64"
  for press in ["My plates", "Practice"] { tab.click(press) }
  expect asked_about(tab) == "Plate B, blob 64"
  tab.click("±5%")
  expect asked_about(tab) == "Plate B, blob 64"

  tab.reload()
  expect asked_about(tab) == "Plate D, blob 3"
}

test "choosing a target or a range drops a picked blob, even from My plates" {
  tab = open_tab("/")
  tab.press("n")
  expect asked_about(tab) == "Plate D, blob 4"
  tab.click("My plates")
  if each(true, false) { tab.click("±10%") } else { tab.type("Most countable", "250") }
  tab.click("Practice")
  expect asked_about(tab) == "Plate D, blob 3"
}

test "skipping the only blob that's left says why it stays" {
  tab = open_tab("/")
  tab.click("±0%")
  _ = accept_all(tab)
  tab.click("Undo")
  last = asked_about(tab)
  tab.click("Skip for now")
  expect asked_about(tab) == last
  expect tab.is_visible("It's the only blob left that can make the estimate firm.")
}

test "two tabs work through one queue" {
  (left, right) = (open_tab("/"), open_tab("/"))
  var asked = Set<Text>()
  for _ in 0..3 {
    asked.add(asked_about(left))
    accept_suggestion(left)
    asked.add(asked_about(right))
    accept_suggestion(right)
  }

  expect asked.size == 6 and counts(left) == counts(right)
}

// The rest are runs of answers, Undo and changes of sample, in two tabs, against a plain list of
// what was said.

// Steps go back to the same few blobs, so that answers often replace each other.
type Few = Size where it <= 2

type Move =
  | answer(colonies: Few)
  | overrule(blob: Few, colonies: Few)
  | take_back
  | other_sample
  | start_over
  | reload
  | other_tab

data Said { place: Size, blob: Size, colonies: Size }

const plate_d = 3

// The count under each thumbnail, when `said` has a sample's answers with the oldest first.
fn expected_counts(grown: Sample, said: [Said]) -> List<Text> {
  var texts = List<Text>()
  for place, dish in grown.dishes {
    var low = 0, high = 0
    for blob, finding in dish.findings {
      (least, most): (Int, Int) = match latest_for(said, place, blob) {
        some(colonies) => (colonies, colonies)
        none if finding.look == :round => (1, 1)
        none => (0, finding.most)
      }

      (low, high) = (low + least, high + most)
    }

    texts.push("{Char(u8('A' + place))} {low}" + if low < high { "–{high}" } else { "" })
  }

  texts
}

fn latest_for(said: [Said], place: Size, blob: Size) -> Size? {
  said.last_where(it => it.place == place and it.blob == blob)?.colonies
}

// Answers the question that's showing, if there is one. Saying the same again isn't a new answer.
fn answer_with(tab: BrowserTab, colonies: Few, edit said: List<Said>) {
  Spot { plate: place, blob } = asked_spot(tab) else return
  tab.click(["A bubble", "One colony", "2 colonies"][colonies])
  if latest_for(said, place, blob) != colonies { said.push(Said { place, blob, colonies }) }
}

fn follow(moves: [Move]) {
  (grown, tabs) = ([Sample(1), Sample(2)], [open_tab("/"), open_tab("/")])
  var said: [List<Said>; 2] = [[], []], open = 0, front = 0
  for move in moves {
    tab = tabs[front]
    match move {
      :answer(colonies) => answer_with(tab, colonies, edit said[open])
      :overrule(blob, colonies) => {
        tab.click(css("[role=tab]:nth-child({plate_d + 1})"))
        click_plate(tab, grown[open].dishes[plate_d].findings[blob].center)
        expect asked_about(tab) == "Plate D, blob {blob + 1}"
        answer_with(tab, colonies, edit said[open])
      }
      :take_back => {
        tab.press("u")
        _ = said[open].pop()
      }
      :other_sample => {
        open = 1 - open
        choose_sample(tab, "{open + 1}")
      }
      :start_over => if not said[open].is_empty() {
        tab.click("Start over")
        tab.click("Clear answers")
        said[open].clear()
      }
      :reload => tab.reload()
      :other_tab => front = 1 - front
    }

    for shown in tabs {
      expect counts(shown) == expected_counts(grown[open], said[open])
      expect shown.is_visible("{said[open].size.with_noun("answer", "answers")} so far")
      expect shown.texts(css(".workings .sum strong")).last() == "= {figure(shown)} CFU/mL"
    }
  }
}

test "Undo goes back through one blob's answers, past those to another sample" {
  set_time_limit(120s)
  follow([
    :overrule(2, 2), :overrule(2, 0), :other_sample, :overrule(2, 0), :other_tab, :other_sample,
    :overrule(2, 2), :reload, :take_back, :take_back, :other_sample, :start_over, :other_sample,
    :take_back, :take_back,
  ])
}

fn random_move(edit rng: random.Rng) -> Move {
  match rng.below(14) {
    0..=2 => :answer(rng.below(3))
    3..=6 => :overrule(rng.below(3), rng.below(3))
    7..=8 => :take_back
    9..=10 => :other_sample
    11 => :start_over
    12 => :reload
    else => :other_tab
  }
}

// A run takes seconds, so there are a few long ones from seeds in place of 200 generated ones.
test "the page counts each blob's latest answer, through a random run of moves" {
  set_time_limit(5m)
  var rng = random.new(each(1, 2, 3))
  follow(List.filled_by(30, _ => random_move(edit rng)))
}
