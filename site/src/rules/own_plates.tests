import ./countable { Standing }
import ./examples { Drawn, entry_of, narrow, plate_of, usual }
import ./working { practice_working }

fn lines_for(entries: [Entry]) -> List<Text> {
  own_working(entries, usual, 10).text().lines().map(line => "{line}")
}

test "the working has every plate, whatever became of it" {
  entries = [
    entry_of(0, 3, "TNTC"),
    entry_of(1, 4, "230-234"),
    Entry { ..entry_of(2, 4, "244"), is_spoiled: true },
    entry_of(3, 5, "33.5"),
    entry_of(5, 5, "28"),
    entry_of(6, 0, "301", volume: "1"),
  ]
  expect lines_for(entries) == [
    "My plates",
    "Countable range: 30–300 colonies",
    "",
    "Plate A: 0.1 mL of 10⁻³, TNTC",
    "Plate B: 0.1 mL of 10⁻⁴, 230–234 colonies",
    "Plate C: spoiled",
    "Plate D: unfinished",
    "Plate F: 0.1 mL of 10⁻⁵, 28 colonies",
    "Plate G: 1 mL undiluted, 301 colonies",
    "",
    "Add up the colonies on plate B: (230–234) = 230–234",
    "Add up the undiluted sample that was plated: 0.1 mL × 10⁻⁴ = 0.00001 mL",
    "Divide: (230–234) ÷ 0.00001 mL = 2.30–2.34 × 10⁷ CFU/mL",
    "",
    "Left out for having over 300 colonies: plates A and G.",
    "Left out for having under 30 colonies: plate F.",
    "Left out as unfinished: plate D.",
    "Left out as spoiled: plate C.",
    "The range of ±1% covers every count that you allowed for plate B.",
    "Which cells land on a plate is luck. That adds about ±13% (19 times in 20), which no judging removes.",
    "",
    "To report: 2.3 × 10⁷ CFU/mL (2.0 × 10⁷ to 2.7 × 10⁷)",
    "The brackets allow for both doubt and luck.",
  ]
}

test "the least sample that a plate can have is written in full" {
  expect lines_for([entry_of(0, 8, "300", volume: "0.001")])
    .has("Divide: 300 ÷ 0.00000000001 mL = 3.00 × 10¹³ CFU/mL")
}

test "the notes say when the result rests on borderline plates alone" {
  expect own_working([entry_of(0, 4, "25-35")], usual, 10).notes == [
    "This result holds only if plate A turns out countable. Otherwise there will be no estimate.",
  ]
}

test "each count in either working has the right word for its colonies" {
  (low, more) = (each(0, 1, 2, 11, 1001), each(0, 2))
  countable = Countable { least: each(1, 2, 30), most: each(30, 101) }
  text = own_working([entry_of(0, 4, "{low}-{low + more}")], countable, 10).text()
    + " "
    + practice_working("Sample", [plate_of(low, List<Size>.filled(more / 2, 2))], countable, 10)
      .text()
  words = text.words().list()
  for place, word in words {
    if word.starts_with("colon") {
      expect word.starts_with("colony") == (words[place - 1] == "1")
    }
  }
}

// How the line that names a plate has to begin, in the narrow range.
table opening(standing: Standing) -> Str {
  :usable     => "Add up the colonies"
  :borderline => "Allow for"
  :too_few    => "Left out for having under 4"
  :too_many   => "Left out for having over 11"
  :unfinished => "Left out as unfinished"
  :spoiled    => "Left out as spoiled"
}

test "each plate is named once, and only the used ones are summed" (drawn: [Drawn; 5]) {
  // No other capital from G to K is in the working.
  entries = List.filled_by(5, i => drawn[i].entry(6 + i))
  shown = own_working(entries, narrow, 10)
  lines =
    shown.steps.map(step => step.title) + shown.notes.filter(note => note.starts_with("Left out"))
  for i, plate in drawn {
    found = lines.filter(line => line.contains(entries[i].name()))
    expect found.size == 1 and found[0].starts_with(opening(plate.standing()))
  }

  used = drawn.filter(plate => plate.standing() == :usable)
  pool = usable_pool(tallies(entries), narrow)
  expect pool.colonies.low == used.sum(plate => plate.low)
  expect pool.colonies.high == used.sum(plate => plate.low + plate.more)
  expect pool.femtoliters == used.sum(plate => plate.volume * 10.pow(9 - plate.dilution))
}
