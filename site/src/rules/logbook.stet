// What's saved of My plates. It's kept apart from the notebook, so neither can change the other.
import json { Json }
import ./entry { Entry, Letter, most_plates }
import ./plate { Dilution }

pub const most_removed = 12

// `removed` has the plates that can be brought back, latest last. Those may share a letter. A
// removed plate's place is always its place there, and only `offers` turns them round for the page.
pub type Logbook {
  pub is_open: Bool = false,
  pub readonly entries: List<Entry> = [],
  pub readonly removed: List<Entry> = [],
}
  // No two plates share a letter, and an earlier plate has an earlier one.
  // allow(slow-guard): It stops at the first repeat, which is by the thirteenth plate.
  claim every later in 0..@entries.size {
    every earlier in 0..later { @entries[earlier].letter < @entries[later].letter }
  }
  claim @removed.size <= most_removed

pub Logbook is Json

pub fn Logbook.new() -> Logbook { Logbook {} }

pub spec fn Logbook.has(self, letter: Int) -> Bool {
  any entry in @entries { entry.letter == letter }
}

fn Logbook.first_free_letter(self) -> Letter? {
  // The plates before the first gap are each in their own letter's place.
  var place = 0
  while place < @entries.size and @entries[place].letter == place { place += 1 }

  if place == most_plates { none } else { place }
}

// Adds a blank plate with the first free letter. It's none if all of them are taken.
pub fn Logbook.add(edit self) -> Letter? {
  claim @is_open == old @is_open and @removed == old @removed
  claim every letter in 0..(result else 12) { (old self).has(letter) }
  claim match result {
    some(letter) => not (old self).has(letter)
      and @entries.size == old @entries.size + 1
      and letter < @entries.size
      and @entries[letter] == Entry { letter }
      and @entries.without(letter) == old @entries
    none => @entries == old @entries
  }

  letter = try @first_free_letter()
  @entries.insert(letter, Entry { letter })
  letter
}

// A plate that has already gone leaves nothing more to bring back.
pub fn Logbook.remove(edit self, letter: Letter) {
  claim @is_open == old @is_open
  claim @entries == (old @entries).filter(entry => entry.letter != letter)

  // The plate is kept as it was, and the oldest is forgotten only to make room for a thirteenth.
  spec kept = if old @removed.size == 12 { (old @removed)[1..] } else { (old @removed)[..] }
  claim every entry in old @entries {
    if entry.letter == letter { @removed == kept + [entry] }
  }

  claim if not (old self).has(letter) { @removed == old @removed }

  place = @entries.find_where(entry => entry.letter == letter) else return
  if @removed.size == most_removed { _ = @removed.remove(0) }
  @removed.push(@entries[place])
  @entries.retain(entry => entry.letter != letter)
}

// The letter that a removed plate would come back with. It's none if there's no room.
pub fn Logbook.letter_for(self, plate: Entry) -> Letter? {
  claim if not @has(plate.letter) { result == plate.letter }
  claim if @has(plate.letter) {
    every letter in 0..(result else 12) { @has(letter) }
  }

  claim if result is some(letter) { not @has(letter) }

  if @entries.any(entry => entry.letter == plate.letter) {
    @first_free_letter()
  } else {
    plate.letter
  }
}

// A removed plate as it's offered. Several can be just alike, so this says how many like it were
// removed before and after. Once one of them is back, an offer that's still showing fits no other.
pub data Offer { plate: Entry, alike_before: Size, alike_after: Size }

fn Logbook.offer_at(self, place: Size) -> Offer {
  require place < @removed.size

  plate = @removed[place]
  Offer {
    plate,
    alike_before: @removed[..place].count(other => other == plate),
    alike_after: @removed[place + 1..].count(other => other == plate),
  }
}

proof fn offers_differ(logbook: Logbook, earlier: Size, later: Size) {
  require earlier < later < logbook.removed.size
  claim logbook.offer_at(earlier) != logbook.offer_at(later)

  removed = logbook.removed
  prove removed[..later] == removed[..earlier] + [removed[earlier]] + removed[earlier + 1..later]
}

fn Logbook.offers_by_place(self) -> List<Offer> {
  List.filled_by(@removed.size, place => @offer_at(place))
}

// Each removed plate, latest first.
pub fn Logbook.offers(self) -> List<Offer> {
  claim result.size == @removed.size
  spec earliest_first = result.reversed()
  claim every place, plate in @removed {
    earliest_first[place] == @offer_at(place) and earliest_first[place].plate == plate
  }

  @offers_by_place().reversed()
}

// Puts back a removed plate, and gives its letter. It does nothing if there's no room, or if that's
// no longer on offer, as when another tab got there first.
pub fn Logbook.bring_back(edit self, offered: Offer) -> Letter? {
  claim @is_open == old @is_open
  claim result
    == if (old self).offers().has(offered) { (old self).letter_for(offered.plate) } else { none }
  claim match result {
    some(letter) => @entries.has(Entry { ..offered.plate, letter })
      and @entries.size == old @entries.size + 1
      and every place in 0..old @removed.size {
        if (old self).offer_at(place) == offered { @removed == (old @removed).without(place) }
      }
    none => self == old self
  }

  // No plate is written over.
  claim every entry in old @entries { @entries.has(entry) }

  // A second press, as in another tab, brings back nothing.
  claim if result is not none { not @offers().has(offered) }

  chosen = try @offers_by_place().find(offered)
  prove @offer_at(chosen) == offered
  prove every other in 0..@removed.size { other == chosen or @offer_at(other) != offered } by {
    if other != chosen { offers_differ(self, min(other, chosen), max(other, chosen)) }
  }

  letter = try @letter_for(offered.plate)
  place = @entries.find_where(entry => entry.letter > letter) else @entries.size
  @entries.insert(place, Entry { ..offered.plate, letter })
  _ = @removed.remove(chosen)
  prove every other in 0..@removed.size { @offer_at(other) != offered }
  letter
}

// No removed plate is out of reach while there's room, whatever was removed after it.
pub proof fn any_removed_plate_can_come_back(before: Logbook, place: Size, free: Letter) {
  require place < before.removed.size and not before.has(free)

  after = brought_back(before, place)
  claim any entry in after.entries {
    not before.has(entry.letter)
      and entry == Entry { ..before.removed[place], letter: entry.letter }
  }

  claim after.removed == before.removed.without(place)
}

spec fn brought_back(before: Logbook, place: Size) -> Logbook {
  var logbook = before
  if place < before.removed.size { _ = logbook.bring_back(before.offer_at(place)) }
  logbook
}

// A slip of the finger costs nothing. Even with twelve plates, the one that has just been removed
// can be brought back, and then the plates are as they were.
pub proof fn removal_can_be_undone(before: Logbook, plate: Entry) {
  require before.entries.has(plate)

  after = removed_and_brought_back(before, plate)
  claim every entry in before.entries { after.entries.has(entry) }
  claim every entry in after.entries { before.entries.has(entry) }
}

spec fn removed_and_brought_back(before: Logbook, plate: Entry) -> Logbook {
  var logbook = before
  logbook.remove(plate.letter)
  if logbook.offers().first() is some(latest) { _ = logbook.bring_back(latest) }
  logbook
}

pub fn Logbook.start_over(edit self) {
  claim @is_open == old @is_open and @entries.is_empty() and @removed.is_empty()

  @entries.clear()
  @removed.clear()
}

// A change names one field, so that it leaves another tab's work on the rest alone.
pub type Change = dilution(Dilution?) | volume(Text) | colonies(Text) | spoiled(Bool)

fn changed(entry: Entry, change: Change) -> Entry {
  match change {
    :dilution(dilution) => Entry { ..entry, dilution }
    :volume(volume) => Entry { ..entry, volume }
    :colonies(colonies) => Entry { ..entry, colonies }
    :spoiled(is_spoiled) => Entry { ..entry, is_spoiled }
  }
}

// It does nothing if the plate has gone.
pub fn Logbook.change(edit self, letter: Letter, change: Change) {
  claim @is_open == old @is_open and @removed == old @removed
  claim @entries.size == old @entries.size
  claim every place, before in old @entries {
    @entries[place].letter == before.letter
      and @entries[place] == if before.letter == letter { changed(before, change) } else { before }
  }

  place = @entries.find_where(entry => entry.letter == letter) else return
  @entries[place] = changed(@entries[place], change)
}
