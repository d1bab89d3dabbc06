// A short guide to the method, and to telling blobs apart.
import icons { Icon }
import widgets/dialog { Dialog }
import ../lab/culture { Kind, Speck }
import ../lab/point { Point }
import ./closeup { Specks }
import ./dialog_header { DialogHeader }

fn speck(kind: Kind, x: F64, radius: F64, stretch: F64 = 1.0) -> Speck {
  Speck { kind, center: Point { x, y: -0.3 * x }, radius, stretch, angle: -0.4, brightness: 0 }
}

pub view GuideButton() {
  var is_open = false

  <button class="ghost" on.click={@is_open = true}>
    <Icon name={icons.book_open}/><span class="word">"How it works"</span>
  </button>
  if @is_open {
    <Dialog class="wide-dialog" aria-labelledby="guide-title" on.close={@is_open = false}>
      <DialogHeader id="guide-title" title="How it works" on.close={@is_open = false}/>
      <Guide/>
    </Dialog>
  }
}

view Guide() {
  <p>
    "Each living yeast cell that's spread on a plate grows into a colony. Count the colonies, divide by how much of the undiluted sample was spread, and you have its concentration."
  </p>
  <h3>"Telling them apart"</h3>
  <div class="specimens">
    <Specimen
      name="One colony"
      clue="An oval still has one dome."
      specks={[speck(:colony, 0.0, 6.5, 1.6)]}
    />
    <Specimen
      name="Two colonies"
      clue="Look for a crease and a waist."
      specks={[speck(:colony, -4.0, 7.0), speck(:colony, 4.5, 6.5)]}
    />
    <Specimen
      name="One colony"
      clue="A young one is dim, but matte."
      specks={[speck(:young_colony, 0.0, 6.5)]}
    />
    <Specimen
      name="A bubble"
      clue="It has a bright rim and a glint."
      specks={[speck(:misted_bubble, 0.0, 7.5)]}
    />
    <Specimen
      name="One colony"
      clue="A clinging bubble doesn't count."
      specks={[speck(:colony, 5.0, 6.5), speck(:misted_bubble, -5.0, 6.5)]}
    />
  </div>
  <h3>"Why the result is a range"</h3>
  <p>
    "Until you judge a blob, it could be anything from a bubble to the largest number on its buttons. The range covers all of those. You're asked about the largest blobs first, and the questions stop when the range is as narrow as you've asked for. You can also click any blob on a plate to judge it, or go to it with the keys N and P. The suggested split goes by the outline alone, so don't take it on trust."
  </p>
  <h3>"Why some plates are left out"</h3>
  <p>
    "A sparse plate is mostly luck, and on a crowded one the colonies run together, so the usual rule is to count plates with 30 to 300. A borderline plate could still end up on either side of that, so its blobs go to the front of the queue."
  </p>
  <h3>"Your own plates"</h3>
  <p>
    "My plates does the same sums for real plates that you've counted. There and in practice, a firm estimate comes with a line for your lab report, whose brackets allow for the luck of which cells landed on the plates as well as for the doubtful blobs."
  </p>
}

view Specimen(name: Str, clue: Str, specks: [Speck]) {
  <figure>
    <svg viewBox="-16 -14 32 28" aria-hidden="true"><Specks specks={specks}/></svg>
    <figcaption><strong>{name}</strong>{clue}</figcaption>
  </figure>
}
