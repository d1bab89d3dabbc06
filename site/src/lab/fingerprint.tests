// Saved answers refer to blobs by their place. If a fingerprint here changes, they may now land on
// other blobs, so give saved_notebook.stet a new storage key before you record the new one. The key
// can stay only if every blob keeps its place, and takes all the answers that it took before.
// slow/samples.stet does the same for all the samples.

const recorded: List<(Int, Text)> = [
  (1, "379f2cb8cfb1"),
  (2, "55c6ed0e2d09"),
  (3, "808fb047b6e1"),
  (4, "31c770441ef3"),
  (5, "5e55c8e553fe"),
  (6, "c769c4cd8d8b"),
  (7, "fb1d74796a0e"),
  (8, "411cfd855081"),
  (9, "c3421d888feb"),
  (10, "5fbff7fcd943"),
  (2500, "41266b96032d"),
  (5001, "7db46d49cce3"),
  (7777, "e29c1e9879b4"),
  (9999, "f7056860db49"),

  // Each of these has a plate that's grown again.
  (1073, "f062e165ae14"),
  (1131, "f9d27c4faa2a"),
  (1388, "a5c8e92f1485"),

  // In these, plate A is sparse enough to be asked about.
  (1102, "cc6b4224ec08"),
  (1699, "041fdca314f6"),
  (2615, "7265a5b1aea8"),
  (3493, "16dd2e5166db"),
]

test "each sample has the plates that answers were saved against" {
  set_time_limit(120s)
  (number, print) = each(recorded)
  expect fingerprint(Sample(number)) == print
}
