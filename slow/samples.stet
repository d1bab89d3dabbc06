// Grows every sample, and checks that its plates are still those that students' answers are saved
// against. site/src/lab/fingerprint.tests says what to do if they aren't. It takes a minute or two:
//   stet run slow/samples.stet
import codec
import parallel
import sha256
import ../site/src/lab/fingerprint { fingerprint }
import ../site/src/lab/sample { Sample }
import ../site/src/rules/notebook { last_sample }

const block_size = 1000

// Each is for a block of samples, starting with 1 to 1000.
const recorded: List<Text> = [
  "b7c2f5212914", "5b21a5b48fed", "d1cf11b58cd9", "a621fa06ec55", "2058add86115", "509f43786812",
  "fd569dffea87", "9a0df78d1526", "c72d6976034b", "3b66c5f7c0a6",
]

fn block_fingerprint(first: Int, last: Int) -> Text {
  prints = parallel.filled_by(last - first + 1, i => fingerprint(Sample(first + i)))
  codec.hex(sha256.sha256(prints.join(" "))[..6])
}

fn main() -> u8 {
  var status: u8 = 0
  for first in 1..=last_sample by block_size {
    last = min(first + block_size - 1, last_sample)
    found = block_fingerprint(first, last)
    if found != recorded[first / block_size] {
      Console.print("Samples {first} to {last} have changed, and their fingerprint is now {found}.")
      status = 1
    }
  }

  status
}
