// The sample that's on the bench, and what the student is doing with it.
import ./lab/sample { Sample }

pub live sample = Sample(1)
pub live plates = @sample.plates

pub var shown_plate: Size = 1

pub fn show_plate(place: Size) { @shown_plate = place }
