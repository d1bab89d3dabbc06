// Small plates and countable ranges for the tests of the rules.
import ./countable { Countable }
import ./entry { Entry, Letter }
import ./plate { Blob, Dilution, Microliters, Plate, Tally }

pub const usual = Countable { least: 30, most: 300 }

// The plate's first blobs are unjudged, and `unjudged` has the most that each of them could be.
pub fn plate_of(
  obvious: Size,
  unjudged: [Size] = [],
  dilution: Dilution = 4,
  volume: Microliters = 100,
) -> Plate {
  doubtful = unjudged.map(most => Blob { most, status: :unjudged })
  blobs = doubtful + List.filled(obvious, Blob { most: 2, status: :obvious })
  Plate { name: "A", dilution, volume, blobs }
}

pub fn tally_of(
  obvious: Size,
  unjudged: [Size] = [],
  dilution: Dilution = 4,
  volume: Microliters = 100,
) -> Tally {
  plate_of(obvious, unjudged, dilution, volume).tally()
}

pub fn entry_of(letter: Letter, dilution: Dilution, colonies: Str, volume: Str = "0.1") -> Entry {
  Entry { letter, dilution, volume, colonies }
}
