import ./culture { Kind, Speck }
import ./split { cuts }

fn speck(x: F64, y: F64, kind: Kind = :colony, brightness: u8 = 220) -> Speck {
  Speck { kind, center: Point { x, y }, radius: 9.0, brightness }
}

// Photographs `specks` above a row of ordinary colonies, and returns the blob that they make.
fn blob_of(specks: [Speck]) -> Finding {
  others = [300.0, 400.0, 500.0].map(x => speck(x, 600.0))
  findings = find_blobs(Photo.of(others + specks))
  expect findings.size == 4 and findings[1..].all(finding => finding.look == :round)
  findings[0]
}

test "a bare plate has no blobs" { expect find_blobs(Photo.of([])).is_empty() }

test "a touching pair is split at its neck" {
  pair = blob_of([speck(200.0, 200.0), speck(214.0, 200.0)])
  expect pair.look == :lobed and pair.lobes.size == 2 and pair.most == 3
  expect pair.lobes[0].center.x.is_near(200.0, 1.0) and pair.lobes[1].center.x.is_near(214.0, 1.0)
  [(top, bottom)] = cuts(pair.lobes) else panic("a pair has one cut")
  expect top.x.is_near(207.0, 1.5) and bottom.x.is_near(207.0, 1.5) and top.distance(bottom) > 18.0
}

test "a chain of three is cut twice" {
  chain = blob_of([speck(200.0, 200.0), speck(214.0, 200.0), speck(226.0, 208.0)])
  expect chain.lobes.size == 3 and cuts(chain.lobes).size == 2
}

test "an oval is doubtful, but suggested as one colony" {
  oval = blob_of([Speck { ..speck(200.0, 200.0), stretch: 1.4 }])
  expect oval.look == :lopsided and oval.lobes.size == 1 and oval.most == 2
}

test "bubbles and young colonies are doubtful" {
  clear = blob_of([speck(200.0, 200.0, :bubble, 130)])
  misted = blob_of([speck(200.0, 200.0, :misted_bubble, 110)])
  young = blob_of([speck(200.0, 200.0, :young_colony, 140)])
  expect [clear, misted, young].map(it => (it.look, it.lobes.size))
    == [(:hollow, 0), (:faint, 0), (:faint, 1)]
}
