// The plates that the student has entered, and what they come to.
import storage
import ./rules/entry { Entry, Letter, most_plates }
import ./rules/logbook { Change, Logbook, Offer }
import ./rules/look_again { look_again }
import ./rules/own_plates { own_working }
import ./settings
import ./sums { sums_of }

live saved = storage.slot("my-plates", Logbook(), area: :unsent)

pub live is_open = @saved.value.is_open
pub live entries = @saved.value.entries
pub live is_full = @entries.size == most_plates
pub live offers = @saved.value.offers()
pub live tallies = own_plates.tallies(@entries)
pub live sums = sums_of(@tallies)
pub live working = own_working(@entries, settings.countable, settings.target)

pub live to_look_at =
  look_again(@tallies, settings.countable, settings.target).map(place => @tallies[place].name)

pub fn letter_for(plate: Entry) -> Letter? { @saved.value.letter_for(plate) }

pub fn set_open(is_wanted: Bool) { @saved.change(book => book.is_open = is_wanted) }

pub fn add() -> Letter? { @saved.change(book => book.add()) }
pub fn remove(letter: Letter) { @saved.change(book => book.remove(letter)) }
pub fn bring_back(offered: Offer) -> Letter? { @saved.change(book => book.bring_back(offered)) }
pub fn change(letter: Letter, made: Change) { @saved.change(book => book.change(letter, made)) }
pub fn clear() { @saved.change(book => book.start_over()) }
