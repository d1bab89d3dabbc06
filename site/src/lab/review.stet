// Checks a student's work against what really grew.
import ../rules/countable { Countable }
import ../rules/plate { Plate }
import ../rules/queue { Spot }
import ./point { Point }
import ./sample { Sample }

// A judged blob, with the centers of the colonies that are really in it.
pub data Marked { key spot: Spot, said: Size, colonies: List<Point> }

pub fn Marked.is_right(self) -> Bool { @said == @colonies.size }

// `plates` are the sample's, with the student's answers on them.
pub fn mark(sample: Sample, plates: [Plate]) -> List<Marked> {
  var marked = List<Marked>()
  for place, plate in plates {
    for index, blob in plate.blobs {
      :judged(said) = blob.status else continue
      spot = Spot { plate: place, blob: index }
      marked.push(Marked { spot, said, colonies: sample.dishes[place].true_colonies(index) })
    }
  }

  marked
}

// How many colonies really grew on the plates that the student is using.
pub fn true_count(sample: Sample, plates: [Plate], countable: Countable) -> Int {
  var colonies = 0
  for place, plate in plates {
    if countable.standing(plate.count()) == :usable {
      colonies += sample.dishes[place].specks.count(speck => speck.is_colony())
    }
  }

  colonies
}
