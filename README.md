# One Colony or Two

Practice at estimating how much yeast is in a sample. The page grows six plates from a dilution series, finds the blobs on them and counts the obvious ones. You judge the doubtful ones, and it stops asking as soon as your estimate is firm enough. Then you can check it against the truth.

    stet run --watch    # serves it at http://127.0.0.1:8080 (needs Node 22.15 or later)
    stet test
    stet release        # writes the site to site/dist

It's written in Stet, whose pages are experimental. It has only been tried in Chromium.

## Using it
- Say whether each blob is a bubble, one colony or several. The suggested split is often wrong about ovals and clinging bubbles. The keys are B, 1 to 9, S to skip and U to undo.
- Click any blob on a plate to judge it, even one that the page has counted.
- Choose how much doubt you'll accept, and the countable range. They start at ±10% and 30–300.
- A sample's number decides its plates, so a class can share one. Your answers are kept in the browser.

## Its rules
**Each blob counts exactly once.** A new answer replaces the old one.

**Plates outside the countable range are left out and named.** Both ends of the range are countable. A plate whose unjudged blobs could put it on either side is *borderline*, and is asked about first.

**Dilutions and volumes are always applied.** The concentration is the colonies on the usable plates, divided by the undiluted sample that those plates got between them.

**Unjudged blobs appear as a range.** Each may be anything from a bubble to the largest number on its buttons. The range covers all of those, and a borderline plate both in and out. It doesn't include the luck of which cells landed on a plate, which the working gives separately.

**It asks only until the estimate is firm.** That's when no plate is borderline, and half the range is within the target, as a share of its middle.

## What's proved
These hold for every input, unless a number overflows.
- When a photo's lit pixels are grouped into patches, each goes into exactly one. Each blob that's found gets one entry on its plate.
- A plate's count adds up each of its blobs once. An answer changes only its own blob, and an answer to an unjudged blob keeps the count inside its earlier range.
- A plate is never called usable while it might be out of range, or left out while it might be in.
- Whatever the plates' counts turn out to be, if any is countable, the textbook concentration (rounded down to a whole CFU per mL) is inside the range. Each plate's dilution and volume are applied in that. Once the plates that aren't left out have no unjudged blobs, the range is a single number.
- The queue asks only about unjudged blobs on plates that aren't left out. It stops exactly when the estimate is firm or there is none.
- The doubt is rounded up, and a range's ends are rounded outward.

## What's only tested
- Growing the plates, which pixels belong together, making a blob of each patch, which blobs are obvious, and the suggested splits.
- What one blob adds to a count, that the range is no wider than it has to be, the order of the queue, and the test for "firm".
- Replaying saved answers, naming the plates, the words and figures of the working, and all that the page draws and does.

Plates B to F are checked as they're grown, so that each obvious blob really is one colony and the right answer is always on offer. Plate A is too crowded to count, and the finder makes a few mistakes there.

## The code
| In site/src | What it has |
|-|-|
| rules/ | Counts, the countable range, the estimate, the queue, the working and what's saved |
| lab/ | The practice plates, and the blob finder, which sees only their pixels |
| bench.stet, keys.stet | The page's state, and its keys |
| app.stet, views/ | What it draws |

Saved answers refer to blobs by their place. So a change in lab/ that alters a sample's plates needs a new storage key in bench.stet.

It uses Stet's look, icons, data table, zoomable, tabs, range slider, dialogs, toasts and shortcuts. It leaves out extra/undo, since the saved list of answers already gives an Undo that outlasts a reload, and the shortcuts' help sheet, since the keys fit on one line under the buttons.
