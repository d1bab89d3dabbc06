// A plate's count, which is the sum of what each of its blobs stands for.

// Every whole number from `low` to `high`.
pub data Span { low: Int, high: Int } where 0 <= low <= high

pub fn Span.has(self, number: Int) -> Bool {
  claim result == not (number < @low or number > @high)

  @low <= number <= @high
}

pub fn Span.is_exact(self) -> Bool {
  claim result == not (@low < @high)

  @low == @high
}

// An obvious blob is one that the page has counted by itself, as one colony. A judged one has the
// student's answer, where 0 is a bubble.
pub type Status = obvious | unjudged | judged(Size)

// The answers on offer for a blob run from a bubble to `most` colonies, so "several" is always
// among them.
pub data Blob { most: Size, status: Status }
  where most >= 2 and (if status is :judged(colonies) { colonies <= most } else { true })

// Whether a blob could stand for this many colonies, as things are.
pub spec fn Blob.could_be(self, colonies: Int) -> Bool {
  match @status {
    :obvious => colonies == 1
    :unjudged => 0 <= colonies <= @most
    :judged(answer) => colonies == answer
  }
}

// The fewest and the most colonies that a blob can add to its plate.
pub fn Blob.low(self) -> Int {
  claim @could_be(result) and not @could_be(result - 1)

  match @status {
    :obvious => 1
    :unjudged => 0
    :judged(colonies) => colonies
  }
}

pub fn Blob.high(self) -> Int {
  claim @could_be(result) and not @could_be(result + 1)

  match @status {
    :obvious => 1
    :unjudged => @most
    :judged(colonies) => colonies
  }
}

// The answers on offer, in order from a bubble. The buttons and the keys both come from here.
pub fn Blob.choices(self) -> List<Size> {
  claim result.size == @most + 1 and every index, colonies in result { colonies == index }

  // The range allows for every answer on offer, and for nothing else.
  claim if @status == :unjudged {
    every colonies: Size { result.has(colonies) == (@low() <= colonies <= @high()) }
  }

  List.filled_by(@most + 1, colonies => colonies)
}

// How many times the sample was diluted tenfold, so 4 is one part in 10,000.
pub type Dilution = Int where 0 <= it <= 8
pub type Microliters = Int where 1 <= it <= 1000

pub data Plate { name: Text, dilution: Dilution, volume: Microliters, blobs: List<Blob> }

// Each blob is in each of these sums exactly once.
pub spec fn Plate.fewest(self) -> Int { @blobs.sum(blob => blob.low()) }
pub spec fn Plate.most(self) -> Int { @blobs.sum(blob => blob.high()) }

pub spec fn Plate.is_all_judged(self) -> Bool {
  every blob in @blobs { blob.status != :unjudged }
}

// The colonies on the plate. It's a single number once no blob is unjudged.
pub fn Plate.count(self) -> Span {
  claim result.low == @fewest() and result.high == @most()
  claim result.is_exact() == @is_all_judged()

  var low = 0, high = 0
  for blob in @blobs {
    low += blob.low()
    high += blob.high()
  }

  Span { low, high }
}

// Whatever each blob turns out to be, their total is inside the plate's count today.
pub proof fn count_covers_every_outcome(plate: Plate, colonies: [Int]) {
  require colonies.size == plate.blobs.size
  require every index, blob in plate.blobs { blob.could_be(colonies[index]) }

  claim plate.count().low <= colonies.sum() <= plate.count().high
}

// Records an answer, in place of whatever the blob stood for before. It returns false, and changes
// nothing, if the plate has no such blob or that answer isn't on offer.
pub fn Plate.judge(edit self, index: Size, colonies: Size) -> Bool {
  claim result == (index < old @blobs.size and colonies <= old @blobs[index].most)
  claim if not result { identical(self, old self) }
  claim if result { @blobs[index].status == :judged(colonies) }
  claim identical(self, Plate { ..old self, blobs: @blobs }) and @blobs.size == old @blobs.size
  claim every other in 0..@blobs.size { other == index or @blobs[other] == old @blobs[other] }

  // A blob is never counted twice, however often it's judged.
  claim if result {
    @fewest() == old @fewest() - old @blobs[index].low() + colonies
  }

  claim if result { @most() == old @most() - old @blobs[index].high() + colonies }

  // No answer to an unjudged blob can take the count outside the range that was shown.
  claim if result and old @blobs[index].status == :unjudged {
    old @fewest() <= @fewest() and @most() <= old @most()
  }

  if index >= @blobs.size or colonies > @blobs[index].most { return false }
  @blobs[index] = Blob { most: @blobs[index].most, status: :judged(colonies) }
  true
}

// All that the sums need to know of a plate, however it was counted.
pub data Tally { name: Text, dilution: Dilution, volume: Microliters, count: Span }

pub fn Plate.tally(self) -> Tally {
  claim result.name == @name and result.dilution == @dilution and result.volume == @volume
  claim result.count.low == @fewest() and result.count.high == @most()

  Tally { name: @name, dilution: @dilution, volume: @volume, count: @count() }
}

pub fn tallies(plates: [Plate]) -> List<Tally> {
  claim result.size == plates.size
    and every place, plate in plates { result[place] == plate.tally() }

  plates.map(plate => plate.tally())
}

// How much of the undiluted sample is on a plate. A microliter is a billion femtoliters.
pub fn sample_femtoliters(volume: Microliters, dilution: Dilution) -> Int {
  claim result * 10.pow(dilution) == volume * 1_000_000_000
  claim result >= 1

  volume * femtoliters_in_microliter(dilution)
}

pub fn Tally.femtoliters(self) -> Int {
  claim result * 10.pow(@dilution) == @volume * 1_000_000_000
  claim result >= 1

  sample_femtoliters(@volume, @dilution)
}

table femtoliters_in_microliter(dilution: Dilution) -> Int {
  0    => 1_000_000_000
  1    => 100_000_000
  2    => 10_000_000
  3    => 1_000_000
  4    => 100_000
  5    => 10_000
  6    => 1000
  7    => 100
  else => 10
}
