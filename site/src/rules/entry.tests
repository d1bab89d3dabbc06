import ./examples { entry_of, usual }

test "every volume is read as the page writes it" {
  volume = each(1..=1000)
  expect read_volume("{volume / 1000}.{(volume % 1000).zero_pad(3)}") == volume
}

test "a volume can be spelled in the usual ways" {
  expect read_volume(each("0.1", ".1", " 0.10 ", "0.1000", "0,1")) == 100
  expect read_volume(each("1", "1.", "1.000")) == 1000
}

test "colonies are a number, a range or TNTC" {
  expect read_colonies("0") == Colonies.counted(Span { low: 0, high: 0 })
  expect read_colonies(" 9999 ") == Colonies.counted(Span { low: 9999, high: 9999 })
  expect read_colonies(each("48-52", "48 - 52", "48–52"))
    == Colonies.counted(Span { low: 48, high: 52 })
  expect read_colonies(each("TNTC", "tntc ")) == Colonies.too_numerous
}

test "a bad volume is explained, and leaves the plate unfinished" {
  for (typed, problem) in [
    (["", " "], Problem.missing("Give the volume.")),
    (["0", "-0.1"], Problem.bad("Use 0.001 to 1 mL.")),
    (["0.0005", "1.5"], Problem.bad("Use 0.001 to 1 mL.")),
    (["1.001", "99999999999999999999"], Problem.bad("Use 0.001 to 1 mL.")),
    (["0.0015", "0.1234"], Problem.bad("Use whole thousandths of a mL.")),
    (["0.1 mL", "0.1.2"], Problem.bad("Use just a number, such as 0.1.")),
  ] {
    for volume in typed {
      entry = entry_of(0, 4, "100", volume: volume)
      expect entry.volume_problem() == problem and entry.colonies_problem() is none
      expect entry.standing(usual) == :unfinished and entry.tally() is none
    }
  }
}

test "a bad count is explained, and leaves the plate unfinished" {
  hint = Problem.bad("Use a whole number from 0 to 9999, a range such as 48-52, or TNTC.")
  for (typed, problem) in [
    (["", " "], Problem.missing("Give the count.")),
    (["33.5", "-3"], hint),
    (["48-", "1-2-3"], hint),
    (["1,000", "4 8"], hint),
    (["40-35", "1-0"], Problem.bad("Put the smaller number first.")),
    (["10000", "50-10000"], Problem.bad("The most is 9999. For more, write TNTC.")),
  ] {
    for colonies in typed {
      entry = entry_of(0, 4, colonies)
      expect entry.colonies_problem() == problem and entry.volume_problem() is none
      expect entry.standing(usual) == :unfinished and entry.tally() is none
    }
  }
}

test "spoiled comes before unfinished, and TNTC is too many for any range" {
  crowded = entry_of(0, 3, "TNTC")
  expect crowded.standing(Countable { least: 1, most: 100_000 }) == :too_many
  expect Entry { ..crowded, dilution: none }.standing(usual) == :unfinished
  expect Entry { letter: 0, is_spoiled: true }.standing(usual) == :spoiled
  expect Entry { ..entry_of(0, 4, "100"), is_spoiled: true }.tally() is none
}

test "any text is either read or explained" (volume: Text, colonies: Text) {
  entry = entry_of(11, 8, colonies, volume: volume)
  is_explained = entry.volume_problem() is not none or entry.colonies_problem() is not none
  expect is_explained == (entry.standing(usual) == :unfinished)
}
