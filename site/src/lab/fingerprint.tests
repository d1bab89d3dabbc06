// Saved answers refer to blobs by their place. If a fingerprint here changes, they may now land on
// other blobs, so give bench.stet a new storage key before you record the new one. The key can stay
// only if every blob keeps its place, and takes all the answers that it took before.
// slow/samples.stet does the same for all the samples.

const recorded: List<(Int, Text)> = [
  (1, "14dfb00f81a3"),
  (2, "55c6ed0e2d09"),
  (3, "83fccaa46910"),
  (4, "31c770441ef3"),
  (5, "1b9b7cb32218"),
  (6, "77b95bd7817c"),
  (7, "b713130d603b"),
  (8, "1a985314776d"),
  (9, "c3421d888feb"),
  (10, "cb5787614040"),
  (2500, "9b32921b5662"),
  (5001, "0a0fad8286ba"),
  (7777, "e29c1e9879b4"),
  (9999, "f7056860db49"),

  // Each of these has a plate that's grown again.
  (1073, "f062e165ae14"),
  (1131, "d94c032b5bdd"),
  (1388, "a5c8e92f1485"),

  // In these, plate A is sparse enough to be asked about.
  (1102, "cc6b4224ec08"),
  (1699, "041fdca314f6"),
  (2615, "7265a5b1aea8"),
  (3493, "16dd2e5166db"),
]

test "each sample has the plates that answers were saved against" {
  set_time_limit(120s)
  (number, print) = each(recorded)
  expect fingerprint(Sample(number)) == print
}
