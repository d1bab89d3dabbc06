// What's saved of My plates. It's kept apart from the notebook, so neither can change the other.
import json { Json }
import ./entry { Entry, Letter, most_plates }
import ./plate { Dilution }

pub type Logbook { pub is_open: Bool = false, pub readonly entries: List<Entry> = [] }
  // No two plates share a letter, and an earlier plate has an earlier one.
  // allow(slow-guard): It stops at the first repeat, which is by the thirteenth plate.
  claim every later in 0..@entries.size {
    every earlier in 0..later { @entries[earlier].letter < @entries[later].letter }
  }

pub Logbook is Json

pub fn Logbook.new() -> Logbook { Logbook {} }

pub spec fn Logbook.has(self, letter: Int) -> Bool {
  any entry in @entries { entry.letter == letter }
}

// Adds a blank plate with the first free letter. It's none if all of them are taken.
pub fn Logbook.add(edit self) -> Letter? {
  claim @is_open == old @is_open
  claim every letter in 0..(result else 12) { (old self).has(letter) }
  claim match result {
    some(letter) => not (old self).has(letter)
      and @entries.size == old @entries.size + 1
      and letter < @entries.size
      and @entries[letter] == Entry { letter }
      and @entries.without(letter) == old @entries
    none => @entries == old @entries
  }

  // The plates before the first gap are each in their own letter's place.
  var place = 0
  while place < @entries.size and @entries[place].letter == place { place += 1 }

  if place == most_plates { return none }
  @entries.insert(place, Entry { letter: place })
  place
}

pub fn Logbook.remove(edit self, letter: Letter) {
  claim @is_open == old @is_open
  claim @entries == (old @entries).filter(entry => entry.letter != letter)

  @entries.retain(entry => entry.letter != letter)
}

pub fn Logbook.start_over(edit self) {
  claim @is_open == old @is_open and @entries.is_empty()

  @entries.clear()
}

// A change names one field, so that it leaves another tab's work on the rest alone.
pub type Change = dilution(Dilution?) | volume(Text) | colonies(Text) | spoiled(Bool)

fn changed(entry: Entry, change: Change) -> Entry {
  match change {
    :dilution(dilution) => Entry { ..entry, dilution }
    :volume(volume) => Entry { ..entry, volume }
    :colonies(colonies) => Entry { ..entry, colonies }
    :spoiled(is_spoiled) => Entry { ..entry, is_spoiled }
  }
}

// It does nothing if the plate has gone.
pub fn Logbook.change(edit self, letter: Letter, change: Change) {
  claim @is_open == old @is_open and @entries.size == old @entries.size
  claim every place, before in old @entries {
    @entries[place].letter == before.letter
      and @entries[place] == if before.letter == letter { changed(before, change) } else { before }
  }

  place = @entries.find_where(entry => entry.letter == letter) else return
  @entries[place] = changed(@entries[place], change)
}
