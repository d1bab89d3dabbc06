import ./examples { plate_of }
import ./plate { Span }

fn answer(sample: SampleNumber, plate: Size, blob: Size, colonies: Size) -> Answer {
  Answer { sample, spot: Spot { plate, blob }, colonies }
}

test "a blob's latest answer counts, and undoing it brings back the one before" {
  var notebook = Notebook { answers: [answer(1, 0, 0, 3), answer(1, 0, 0, 1), answer(2, 0, 0, 0)] }
  plates: List<Plate> = [plate_of(10, [3])]
  expect answered(plates, notebook.current_answers(plates))[0].count() == Span { low: 11, high: 11 }
  notebook.take_back(answer(1, 0, 0, 1))
  expect answered(plates, notebook.current_answers(plates))[0].count() == Span { low: 13, high: 13 }
  for _ in 0..2 { notebook.take_back(answer(1, 0, 0, 3)) }
  expect notebook.answers == [answer(2, 0, 0, 0)]
}

test "answers that don't fit the plates change nothing" {
  plates: List<Plate> = [plate_of(0, [3])]
  expect answered(plates, [answer(1, 1, 0, 1), answer(1, 0, 1, 1), answer(1, 0, 0, 4)]) == plates
}

type Few = Size where it <= 3

test "the chart's history is the estimate after each answer" (given: List<(Few, Few, Few)>) {
  plates: List<Plate> = [plate_of(5, [2, 3]), plate_of(2, [3, 2], dilution: 5)]
  countable = Countable { least: 4, most: 8 }
  answers = given.map(((plate, blob, colonies)) => answer(1, plate, blob, colonies))
  expect history(plates, answers, countable) == List.filled_by(
    answers.size + 1,
    n => estimate(tallies(answered(plates, answers[..n])), countable)?.whole(),
  )
}
