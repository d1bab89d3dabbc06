// A short text that changes if a sample's plates do. Only tests use it.
import codec
import sha256 { Sha256 }
import ./sample { Sample }

// It covers all that a saved answer relies on: which blob is in each place, what's really in it,
// and which answers it takes. It also covers what a class would compare, such as the labels.
pub fn fingerprint(sample: Sample) -> Text {
  var hash = Sha256()
  hash.add("{sample.source.label} {sample.concentration}\n")
  for place, plate in sample.plates {
    dish = sample.dishes[place]
    hash.add("{plate.name} {plate.dilution} {plate.volume}\n")
    for index, blob in plate.blobs {
      pixels = dish.findings[index].pixels
      hash.add("{pixels.sum(pixel => pixel.x)} {pixels.sum(pixel => pixel.y)} {pixels.size} ")
      hash.add("{dish.true_colonies(index).size} {blob.status == :obvious} {blob.most}\n")
    }
  }

  codec.hex(hash.digest()[..6])
}
