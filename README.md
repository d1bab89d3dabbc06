# One Colony or Two

This web page helps biology students to estimate how much yeast is in a sample. A student dilutes the sample, spreads it on plates and counts the colonies that grow. The answer is a concentration in colony-forming units (CFU) per milliliter, and the page ends with a line for a lab report.

In *Practice*, the page grows six plates, finds the blobs on them and counts the obvious ones. You judge the doubtful ones, until the estimate is firm enough. In *My plates*, it does the same sums for real plates that you've counted.

## Running it
You need Stet, and Node 22.15 or later. Run this in the project's folder, and open http://127.0.0.1:8080.

    stet run --watch

`stet test` runs the tests, `stet prove` checks the proofs, and `stet release` writes the site to site/dist. Stet's pages are experimental, and this one has only been tried in Chromium.

Both examples start with nothing saved, so a plate is countable with 30–300 colonies, and the target for doubt is ±10%. You can change both settings, and the two parts share them.

### An example of practice
1. Run `stet run --watch`, and open the page. It shows sample 1, and asks about plate D, blob 3. The result so far is 7.48–11.18 × 10⁶ CFU/mL.
2. Press the highlighted answer, which is the page's suggestion. The first is **5**.
3. Do the same for each question. After 18 answers the page says "That's firm enough", and gives this line:

       To report: 9.6 × 10⁶ CFU/mL (7.7 × 10⁶ to 1.2 × 10⁷)

Now press **Check against the truth**. Only 11 of the 18 were right, since the suggestions are often wrong about ovals and clinging bubbles.

You can also click any blob to judge it, even one that the page has counted. The keys are B for a bubble, 1 to 9 for colonies, S to skip and U to undo. N and P go to the plate's next and previous blob, from top to bottom, and can be held down.

### An example of My plates
1. Run `stet run --watch`, open the page and press **My plates**.
2. Press **Add a plate** for each of these rows, and fill it in. TNTC means "too numerous to count", and 48-52 is a count that you aren't sure of.

   | Plate | Dilution | Volume (mL) | Colonies |
   |-|-|-|-|
   | A | 10⁻³ | 0.1 | TNTC |
   | B | 10⁻⁴ | 0.2 | 104 |
   | C | 10⁻⁴ | 0.1 | 48-52 |

3. The page leaves out plate A, and gives this line. **Copy** copies it with the whole working.

       To report: 5.1 × 10⁶ CFU/mL (4.2 × 10⁶ to 6.1 × 10⁶)

## The rules
### In both parts
**Plates outside the countable range are left out and named.** Both ends of the range are countable. A plate whose doubt could put it on either side is *borderline*.

**Dilutions and volumes are always applied.** The concentration is the colonies on the used plates, divided by the undiluted sample that they got between them.

**Doubt appears as a range.** It covers every count that's still possible, and a borderline plate both in and out. It doesn't include the luck of which cells landed on a plate, which the working gives separately. While no plate is sure to be used, there may end up being no estimate, so the page says that in place of a ±. A result that starts under 1,000 CFU/mL is in plain whole numbers. A range is rounded outward, and an exact result to the nearest.

**An estimate is firm** when no plate is borderline, and half the range is within the target, as a share of its middle. This and the ± are worked out exactly, so the same counts get the same answer in both parts.

**There's a line to report exactly when the estimate is firm.** With L to H colonies from V mL of undiluted sample, its figure is (L + H) ÷ 2 ÷ V, to the nearest, halves up. Its brackets run from (L − 1.96√L) ÷ V, rounded down, to (H + 1.96√H) ÷ V, rounded up. Each number has two significant figures, or is a whole number below 10, and is in standard form from 1,000 up, once rounded. As written, the brackets hold the figure and every concentration that the doubt allows.

**Work in one part never changes the other's answers or plates.** All of it is kept in the browser, even through a crash, and every tab shows the same sample, plates and part.

**The countable range changes only when the student chooses.** A finger chooses by sliding sideways along the line, or by tapping it. A swipe that scrolls changes nothing, even from a knob, and nor does a tap that stops the page from coasting. A slide that the browser cuts short is taken back.

**Every plate's standing can be read without scrolling sideways,** at any width from 320 pixels up.

### In practice
**Each blob counts exactly once.** An unjudged blob may be anything from a bubble to the largest number on its buttons. A new answer replaces the old one, and Undo brings the old one back. Each sample keeps its own answers.

**The page asks only until the estimate is firm,** and asks about borderline plates first.

**A sample's number decides its plates.** So a class can share one, and a saved answer always lands on the same blob.

**A careful student can be right.** Each obvious blob really is one colony, and each doubtful one has the right answer on offer. But a colony may be hidden under others, as on real plates, and a student who misses it is marked wrong. Sample 4981's plate C, blob 24, has one.

### In My plates
**There can be up to 12 plates.** A new one takes the first free letter, and keeps it. Each has a dilution (undiluted to 10⁻⁸), a volume (0.001 to 1 mL in whole thousandths, with a decimal point or comma) and its colonies (0 to 9999, a range or TNTC), which are saved as typed. The judging keys do nothing here. Start over asks first, and clears the plates and the removed ones.

**Each plate is in the sum once, with the dilution and volume shown for it, or is named as borderline or left out, with the reason.** A plate that's marked *spoiled* is left out as that, whatever its entries. Otherwise one with a missing or bad entry is *unfinished*, even if it's TNTC, and a finished TNTC is too many for any range. A missing entry is prompted for in a quiet color, and a bad one is explained in red.

**An estimate that isn't firm names one plate to look at again.** That's the borderline plate with the widest count, or else the used one with the widest, and a tie goes to the earlier letter. If no plate that could be used has a doubtful count, the result says "No doubtful counts" in place of a ±.

**Plates that disagree get a warning, which changes no standing, figure or firmness.** They disagree if the highest low end of their own concentrations is more than twice the lowest high end, with ties as above. The used plates are compared first, and if they agree, those outside the countable range join them. One with too few has only a high end, as though it had the fewest countable colonies. One with too many has only a low end, as though it had the most. Borderline, spoiled and unfinished plates take no part. The warning names the two plates and says which is left out, in the result and in Copy, even with no estimate. Practice has no warning, since none of its tubes is mislabeled.

**Any of the last 12 removed plates can come back once, whenever there's room,** with just the entries that it had, bad ones included, and changing no other plate. So removing doesn't ask first. The latest takes one press, and *Removed plates* lists them all with their letters and entries, latest first, even while the table is full. They're in neither the result nor Copy. If a plate's letter has been taken, the page says beforehand that it gets the first free one, which may be another removed plate's.

### Known limits
- Making room in a full table can forget the earliest of 12 removed plates. The page says so beforehand.
- If two tabs choose different but identical removed plates at one instant, only one comes back.
- With a wide scrollbar, My plates' table can overflow by a few pixels at widths of 769 to 776.

## What's proved, and what's only tested
The proofs are about the functions in rules/ and lab/, and hold for every input, unless a number overflows. They take the obvious blobs and the student's answers so far as right, so changing one of those can take the result outside its range.

| Subject | This is proved | This is only tested |
|-|-|-|
| Finding blobs | Each bright pixel is in exactly one patch, and each patch becomes one blob. | Tests check which pixels are bright and belong together, which blobs are obvious, and the suggestions. |
| Counting | Each blob counts once, by its latest answer, and offers just the answers that the range allows for. Undo takes back the last answer. Work on one sample never changes another's answers. | Tests check the table's columns and the chart. |
| Leaving plates out | A plate is never used while it might be out of range, or left out while it might be in. The working names each one that's left out, with the right reason. | Tests check that those notes name no other plate, and that borderline plates are named. |
| The range | However the remaining blobs are judged, any concentration that results is inside the range, and within the ± of its middle. Dilutions and volumes are applied. There's a ± exactly when some plate is sure to be used. | Tests check that it's no wider than it has to be while a plate is borderline, and what's said in place of a ±. |
| Firmness and the queue | Firmness follows its rule. Only unjudged blobs on plates that could be used are asked about, borderline ones first unless skipped. The questions stop exactly when the estimate is firm, or there's none. | Tests check the rest of the queue's order. |
| Figures | The result's rounding and the line to report follow their rules. The last step of the sums ends in the result's figure. The truth counts as inside the range exactly when it reads so. | Tests check the working's other sums and words, and that it and Copy are given the proved steps, warning and line. |
| Entering plates | The limit of 12 and the letters follow their rule, and changing one plate leaves the rest alone. Each plate that's shown as used is in the sum once, and no other is. A plate is spoiled or unfinished just as the rule says. | Tests check reading what was typed, which field a change sets, and that a good plate isn't left out by mistake. |
| Removed plates | The last 12 are kept as they were, and offered latest first. Any comes back once while there's room, with the right letter, and changes no other. | Tests check that the result and Copy leave them out. |
| Looking again | A plate is picked exactly when there's an estimate that isn't firm. Its count is doubtful, and it's borderline if any is. | Tests check that it's the widest, since the proof measures width as the code does, and check ties. |
| The warning | Plates are found to disagree exactly by the rule, and the two furthest apart are picked. If both have counts, those are over twice apart as typed. | Tests check its words and ties, against a plain model. |
| Fair plates | Each obvious blob is one colony, and each doubtful one has the right answer on offer. Plate A is corrected from the truth, which moves no blob. For plates B to F, the rule is checked each time one is grown, and an unfair one is grown again. | Tests check which blob a colony is really in, and that the regrowing ends for every sample. |

Everything else is only tested, including that the page gives those functions the right values and shows what they return. So are growing the plates, the check against the truth, saving, two tabs, and the two parts leaving each other alone. Touch is tested with Chromium's emulation, and not on a real phone. Outlasting a crash was tried only by hand.

## The code
| In site/src | What it has |
|-|-|
| rules/ | The sums, the queue, the working and what's saved, with their claims |
| lab/ | The practice plates, and the blob finder, which sees only their pixels |
| bench.stet, keys.stet | Practice's state and its keys |
| my_plates.stet | The state of My plates |
| settings.stet, sums.stet, saved_notebook.stet | What both parts share: the countable range and the target, the result, and the slot that saves the settings with practice's answers |
| app.stet, views/ | What the page draws |

A file's tests are beside it, and readme.tests runs the two examples above. The tests share helpers.tests and rules/examples.tests.

After any change in lab/, run `stet run slow/samples.stet`. It checks all 9,999 samples' plates against a record, where `stet test` checks 21. A change that moves a blob to another place, or takes away one of its answers, needs a new storage key for both slots in saved_notebook.stet.

The page uses Stet's look, icons, data table, zoomable, tabs, range slider, dialogs, toasts and shortcuts. It leaves out these parts:
- It has no extra/undo, since the saved answers already give an Undo that outlasts a reload, and a plate has to come back without undoing later work.
- The removed plates aren't a menu, since they have to be easy to read while none can be chosen.
- There's no help sheet for the shortcuts, since the keys fit on two lines of the page.
- The switch between the two parts isn't tabs, since it also changes the buttons beside it, and the plates' own tabs would be nested in it.
