// Small plates and countable ranges for the tests of the rules.
import ./countable { Countable, Standing }
import ./entry { Entry, Letter }
import ./plate { Blob, Dilution, Microliters, Plate, Tally }

pub const usual = Countable { least: 30, most: 300 }

// Generated plates have few colonies, and this puts some on each side.
pub const narrow = Countable { least: 4, most: 11 }

// The plate's first blobs are unjudged, and `unjudged` has the most that each of them could be.
pub fn plate_of(
  obvious: Size,
  unjudged: [Size] = [],
  dilution: Dilution = 4,
  volume: Microliters = 100,
) -> Plate {
  doubtful = unjudged.map(most => Blob { most, status: :unjudged })
  blobs = doubtful + List.filled(obvious, Blob { most: 2, status: :obvious })
  Plate { name: "A", dilution, volume, blobs }
}

pub fn tally_of(
  obvious: Size,
  unjudged: [Size] = [],
  dilution: Dilution = 4,
  volume: Microliters = 100,
) -> Tally {
  plate_of(obvious, unjudged, dilution, volume).tally()
}

pub fn entry_of(letter: Letter, dilution: Dilution, colonies: Str, volume: Str = "0.1") -> Entry {
  Entry { letter, dilution, volume, colonies }
}

pub type Kind = counted | crowded | blank | spoiled

// One of a student's own plates, for the plain models. Its count runs from `low` to `low + more`.
pub data Drawn { kind: Kind, low: Int, more: Int, dilution: Int, volume: Int }
  where 0 <= low <= 14 and 0 <= more <= 3 and 0 <= dilution <= 8 and 1 <= volume <= 999

pub fn Drawn.entry(self, letter: Int) -> Entry {
  colonies = match @kind {
    :crowded => "TNTC"
    :blank => ""
    else => "{@low}-{@low + @more}"
  }

  Entry {
    ..entry_of(letter, @dilution, colonies, volume: "0.{@volume.zero_pad(3)}"),
    is_spoiled: @kind == :spoiled,
  }
}

// Its standing in the narrow range, worked out apart from the code.
pub fn Drawn.standing(self) -> Standing {
  if @kind == :spoiled { return :spoiled }
  if @kind == :blank { return :unfinished }
  if @kind == :crowded or @low > 11 { return :too_many }
  if @low + @more < 4 { return :too_few }
  if @low >= 4 and @low + @more <= 11 { :usable } else { :borderline }
}
