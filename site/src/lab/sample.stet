// A practice sample: a yeast culture of a hidden concentration, spread on six plates.
import random
import ../rules/notebook { SampleNumber }
import ../rules/plate { Blob, Dilution, Microliters, Plate }
import ./culture { Speck, grow }
import ./finder { Finding, find_blobs }
import ./photo { Photo, pixel_at }
import ./point { Point }

// `dilution` is the one that gives a good plate, as someone who knew the source would choose.
pub table Source | label: Str          | dilution: Dilution {
  ale            | "Pale ale wort"     | 4
  cider          | "Farmhouse cider"   | 3
  dough          | "Sourdough starter" | 4
  kombucha       | "Kombucha"          | 2
  wine           | "Red wine must"     | 5
}

// The plates that are spread. `step` is how many tenfold dilutions each is from the source's own.
table Spread | label: Str | step: Int | volume: Microliters {
  a          | "A"        | -1        | 100
  b          | "B"        | 0         | 200
  c          | "C"        | 0         | 100
  d          | "D"        | 0         | 50
  e          | "E"        | 1         | 200
  f          | "F"        | 1         | 100
}

// What grew on a plate, and what the finder made of it.
pub data Dish { specks: List<Speck>, findings: List<Finding> }

fn Dish.new(expected: F64, edit rng: random.Rng) -> Dish {
  specks = grow(expected, edit rng)
  Dish { findings: find_blobs(Photo.of(specks)), specks }
}

// Whether each obvious blob is one colony, and each doubtful one has the right answer on offer.
fn Dish.is_fair(self) -> Bool {
  claim result == @has_fair_blobs()

  for index, blob in blobs_for(@findings) {
    if not blob.low() <= @true_colonies(index).size <= blob.high() { return false }
  }

  true
}

spec fn Dish.has_fair_blobs(self) -> Bool {
  every finding in @findings { is_fair_to(@specks, finding) }
}

spec fn is_fair_to(specks: [Speck], finding: Finding) -> Bool {
  colonies = specks.count(speck => speck.is_colony() and is_part_of(speck, finding))
  if finding.look == :round { colonies == 1 } else { colonies <= finding.most }
}

// Puts each blob that fooled the finder in doubt, with the right answer on offer. Unlike growing
// the plate again, this leaves every blob in its place, so saved answers still fit.
fn Dish.make_fair(edit self) {
  claim @has_fair_blobs()
  claim identical(@specks, old @specks) and @findings.size == old @findings.size
  claim every index, finding in @findings {
    finding.pixels == old @findings[index].pixels and finding.most >= old @findings[index].most
  }

  for index in 0..@findings.size {
    invariant every done in 0..index { is_fair_to(@specks, @findings[done]) }

    colonies = @true_colonies(index).size
    edit finding = @findings[index]
    finding.most = max(finding.most, colonies)
    if finding.look == :round and colonies != 1 { finding.look = :lopsided }
  }
}

// `concentration` is the truth, in CFU per milliliter.
pub type Sample {
  pub readonly source: Source,
  pub readonly concentration: Int,
  pub readonly dishes: List<Dish>,
  pub readonly plates: List<Plate>,
}
  // Each plate goes with the dish in the same place, and has a blob for each of its findings.
  claim @plates.size == @dishes.size
  claim every place, plate in @plates { are_blobs_for(plate.blobs, @dishes[place].findings) }
  // Any blob can be picked and judged, even on a plate that's left out, so every plate is fair.
  claim every dish in @dishes { dish.has_fair_blobs() }
  // Each patch in a dish's photo is one of its findings, so none is dropped or counted twice.
  claim every dish in @dishes {
    dish.findings.map(finding => finding.pixels) == Photo.of(dish.specks).patches()
  }

pub fn Sample.new(number: SampleNumber) -> Sample {
  var rng = random.new(number)
  source = Source.all[(number - 1) % Source.all.size]

  // This puts 60 to 110 colonies on plate C, on average.
  concentration = rng.between(600, 1100) * 10.pow(source.dilution)
  var dishes = List<Dish>(), plates = List<Plate>()
  for spread in Spread.all {
    dilution = source.dilution + spread.step
    expected = F64(concentration) * F64(spread.volume) / 1000.0 / 10.0.powi(dilution)
    var dish = Dish(expected, edit rng)

    // The finder is often fooled on plate A, which is corrected. On the others that happens in
    // about one sample in 500, and the plate is grown again.
    if spread == :a {
      dish.make_fair()
    } else {
      while not dish.is_fair() { dish = Dish(expected, edit rng) }
    }

    blobs = blobs_for(dish.findings)
    plates.push(Plate { name: spread.label, dilution, volume: spread.volume, blobs })
    dishes.push(dish)
  }

  Sample { source, concentration, dishes, plates }
}

// Each finding becomes one blob, which has the same most, and the page counts only the round ones
// by itself.
spec fn are_blobs_for(blobs: [Blob], findings: [Finding]) -> Bool {
  blobs.size == findings.size and every i, finding in findings {
    blobs[i].most == finding.most
      and blobs[i].status == (if finding.look == :round { :obvious } else { :unjudged })
  }
}

fn blobs_for(findings: [Finding]) -> List<Blob> {
  claim are_blobs_for(result, findings)

  findings.map(finding => Blob {
    most: finding.most,
    status: if finding.look == :round { :obvious } else { :unjudged },
  })
}

// Whether a speck is part of a blob. A clear bubble's own center is dark, but it's the blob's too.
pub fn is_part_of(speck: Speck, finding: Finding) -> Bool {
  distance = speck.center.distance(finding.center)
  if speck.kind == :bubble { return distance < 2.0 }
  distance <= finding.reach and finding.pixels.has(pixel_at(speck.center))
}

// The centers of the colonies that really are in a blob.
pub fn Dish.true_colonies(self, blob: Size) -> List<Point> {
  claim result.size
    == @specks.count(speck => speck.is_colony() and is_part_of(speck, @findings[blob]))

  @specks
    .filter(speck => speck.is_colony() and is_part_of(speck, @findings[blob]))
    .map(speck => speck.center)
    .sorted_by(center => center.x)
}

// The blob that's nearest a point, of those whose circles are within `slack` of it. The pixels
// decide, since the circle round a clump can take in other blobs.
pub fn Dish.blob_near(self, point: Point, slack: F64) -> Size? {
  List
    .filled_by(@findings.size, blob => blob)
    .filter(blob => @findings[blob].center.distance(point) <= @findings[blob].reach + slack)
    .min_by(blob => @findings[blob].distance(point))
}
