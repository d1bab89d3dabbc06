# One Colony or Two

Practice at estimating how much yeast is in a sample. The page grows six plates from a dilution series, finds the blobs on them and counts the obvious ones. You judge the doubtful ones, and it stops asking as soon as your estimate is firm enough. Then you can check it against the truth. *My plates* does the same sums for real plates that you've counted, and both end in a line for a lab report.

    stet run --watch    # serves it at http://127.0.0.1:8080 (needs Node 22.15 or later)
    stet test
    stet prove
    stet release        # writes the site to site/dist

It's written in Stet, whose pages are experimental. It has only been tried in Chromium.

## Using it
- Say whether each blob is a bubble, one colony or several. The suggested split is often wrong about ovals and clinging bubbles. The keys are B, 1 to 9, S to skip and U to undo.
- Click any blob on a plate to judge it, even one that the page has counted. The keys N and P go to the plate's next and previous blob, from top to bottom, and can be held down.
- Choose how much doubt you'll accept, and the countable range. They start at ±10% and 30–300.
- A sample's number decides its plates, so a class can share one. Your answers are kept in the browser, even if it crashes. Its tabs all show the same sample.
- In My plates, add up to 12 plates. Give each its dilution (undiluted to 10⁻⁸), its volume (0.001 to 1 mL, in whole thousandths) and its colonies (0 to 9999, a range such as 48-52, or TNTC). A volume may have a decimal comma, as some phones' number pads do. The countable range and the target are shared with practice, and the judging keys do nothing.

## Its rules
**Each blob counts exactly once.** A new answer replaces the old one, and Undo brings the old one back. Each sample keeps its own answers.

**Plates outside the countable range are left out and named.** Both ends of the range are countable. A plate whose unjudged blobs could put it on either side is *borderline*, and is asked about first.

**The countable range changes only when the student chooses to change it.** A finger chooses by sliding sideways along the line, or by tapping it. A swipe that scrolls changes nothing, even if it starts on a knob, and nor does a tap that stops the page from coasting. A slide that the browser cuts short is taken back.

**Every plate's standing can be read without scrolling sideways,** at any width from 320 pixels up.

**Dilutions and volumes are always applied.** The concentration is the colonies on the usable plates, divided by the undiluted sample that those plates got between them.

**Unjudged blobs appear as a range.** Each may be anything from a bubble to the largest number on its buttons. The range covers all of those, and a borderline plate both in and out. While no plate is sure to be used, the answers to come could leave no estimate, so the page says that in place of a ±. It doesn't include the luck of which cells landed on a plate, which the working gives separately.

**It asks only until the estimate is firm.** That's when no plate is borderline, and half the range is within the target, as a share of its middle. So a borderline plate keeps the questions going, and "firm" leaves out luck. The ± and firmness are worked out exactly, so the same counts get the same answer in practice and in My plates.

**There's a line to report exactly when the estimate is firm.** With L to H colonies from V mL of undiluted sample, its figure is (L + H) ÷ 2 ÷ V, to the nearest, halves up. Its brackets run from (L − 1.96√L) ÷ V, rounded down, to (H + 1.96√H) ÷ V, rounded up. Each has two significant figures, or is a whole number below 10, and is in standard form from 1,000 up, once rounded. As written, the brackets hold the figure and every concentration that the doubtful blobs could give.

**A careful student can be right.** On every plate, each obvious blob really is one colony and each doubtful one has the right answer on offer. The limit is that a colony may be hidden under others, as on real plates, and a student who misses it is marked wrong. Sample 4981's plate C, blob 24, has one.

**A saved answer always lands on the same blob.** It refers to that blob by its place, so a sample's plates mustn't change.

### My plates
**Each plate is in the sum once, with the dilution and volume shown for it, or is named as borderline or left out, with the reason.** A plate that's marked *spoiled* is left out as that, whatever its entries. Otherwise one with a missing or bad entry is *unfinished*, even if it's TNTC, and a finished TNTC is too many for any countable range. A missing entry is prompted for in a quiet color, and a bad one is explained in red. A new plate takes the first free letter, and keeps it.

**Any of the last 12 removed plates can come back whenever there's room, once, with just the entries that it had,** bad ones included, and changes no other plate. Removing doesn't ask first. The latest takes one press, and *Removed plates* lists them all with their letters and entries, latest first. They're on offer in any tab, until they're brought back or the student starts over, and are in neither the result nor Copy. If a plate's letter has been taken, it gets the first free one, even one that another removed plate had, and the page says which beforehand.

**While there are 12 plates, the removed ones can be read, but none can come back.** Making room is a removal like any other, so with 12 removed plates it forgets the earliest, and the page says so beforehand.

**With no doubtful count among the plates that could be used, the result says "No doubtful counts"** in place of a ±.

**A result that starts under 1,000 CFU/mL is in plain whole numbers.** A range is rounded outward, and an exact one to the nearest.

**An estimate that isn't firm names one plate to look at again.** That's the borderline plate with the widest count, or else the used one with the widest. Ties go to the earlier letter.

**Used plates that disagree get a warning, and stay in the sum.** They disagree if the highest low end of their own concentrations is more than twice the lowest high end. The warning names those two plates, with ties as above. Practice has no such warning, since none of its tubes is mislabeled.

**If the used plates agree, those outside the countable range are compared too,** by the same rule. One with too few has only a high end, as though it had the fewest countable colonies. One with too many, or TNTC, has only a low end, as though it had the most. Borderline, spoiled and unfinished plates take no part. The warning says which of its two plates is left out, and is in the result and Copy even when there's no estimate. It changes no standing, figure or firmness.

**Work in My plates never changes a practice answer, nor the reverse.** The plates are saved as they were typed, with whether My plates is open, and show in other tabs. Start over there asks first, and clears only those plates, with the removed ones.

## Known limits
- Making room in a full table is a removal like any other, so it can forget the earliest of 12 removed plates.
- If two tabs choose different but identical removed plates at one instant, only one comes back.
- With a wide scrollbar, My plates' table can overflow by a few pixels at widths of 769 to 776.

## What's proved
The proofs are about the functions in rules/ and lab/, and hold for every input, unless a number overflows. A range or a ± covers only the doubtful blobs that are left. It takes the obvious blobs and the student's answers so far as right, so changing one of those can take the result outside it.

For every rule below, these parts are only tested:
- That the page gives those functions the right values, and shows what they return.
- That the proved steps, notes, warning and line to report are the ones put into the working and Copy.
- Saving, loading and two tabs.

| Rule | What's proved | What's only tested |
|-|-|-|
| Finding blobs | Each bright pixel of a plate's photo is in exactly one patch, and each patch becomes one blob. | Which pixels are bright, where they are and which belong together. Which blobs are obvious, and the suggested splits. |
| Counting | A plate's count adds up each blob once. An obvious blob adds 1, a judged one its answer, and an unjudged one anything from 0 to its largest choice. An answer changes only its own blob. Judging an unjudged blob keeps the count inside its earlier range. | The table's columns for who counted what. |
| Answers | Only a blob's latest answer counts. Undo takes back a sample's last answer, and starting over clears them all. Work on one sample never changes another's answers. | The chart of earlier ranges. |
| Choices | An unjudged blob offers just the answers that the range allows for, and each is accepted. | Making buttons and keys of them. |
| Leaving plates out | A plate is never used while it might be out of range, or left out while it might be in. A note names each plate that's left out, with the right reason. | That the notes name no other plate. |
| The range | However the remaining blobs are judged, the concentration is inside the range, if any plate ends up countable. Each plate's dilution and volume are applied. With no borderline plate, the range runs exactly from the fewest colonies to the most, so it's one number once the used plates are all judged. | That it's no wider than it has to be while a plate is borderline. |
| The doubt | There's a ± exactly when some plate is sure to be used. However the remaining blobs are judged, there will then be a concentration, within that ± of the range's middle. The ± is rounded up to a whole percent. | What the page says in place of a ±, and when it says "No doubtful counts". |
| The working | Its last step ends in the same figure as the result. | Its other words and sums, the number of blobs or counts in doubt, and the note on luck. |
| Figures | A range is rounded outward, by less than one in its last digit, and a single number to the nearest. A result that starts under 1,000 is in whole numbers. The truth counts as inside the range exactly when it's inside as both are written. | How volumes are written, and the verdict's words. |
| Firm | An estimate is firm exactly when no plate is borderline and the ± is within the target. However the remaining blobs are judged, the concentration is then within the target of the range's middle. | |
| The line to report | There's one exactly when the estimate is firm. Its three numbers come from the used plates by the rule above, and are written without further rounding. The brackets hold the figure, and every concentration that the doubtful blobs could give. | |
| My plates' letters | There are at most 12 plates, and no two share a letter. A new one is blank, and takes the first free letter. Adding, changing or removing one leaves the rest as they were. | Which field a change sets. That practice and My plates leave each other alone. |
| Bringing a plate back | The last 12 removed plates are kept just as they were, and are all on offer, latest first, until they're brought back or the student starts over. Any of them comes back whenever there's room, with its own entries and the letter that the rule gives. That changes no other plate, removed or not. The same choice made again brings back nothing, even if other removed plates are just like it. A removal can always be undone straight away. | That the result and Copy leave out the removed plates. The buttons, the list, their notes and the focus. |
| My plates' sum | Each plate that's shown as used is in the sum once, with the dilution, volume and count that were read for it, and no other is. A plate is spoiled exactly when it's marked so, and otherwise unfinished exactly when a field has a problem to show. A problem with the volume or the colonies is called missing only when the field is blank, and otherwise bad. A finished TNTC is too many. A note names each plate that's left out, with the reason that's shown beside it. | Reading numbers from what was typed. That a plate with good entries and a countable count is used, and not left out by mistake. The words and the color for a bad entry. That the working names the borderline plates. |
| A second look | A plate is picked to look at again exactly when there's an estimate that isn't firm. It's a borderline plate if there is one, and otherwise a used one, and its count is never a single number. Plates are found to disagree exactly when one's low end is over twice another's high end, with the ends that the rules above give each plate. The two furthest apart are picked, from the used plates if those disagree. If both have counts, those are over twice apart as typed, so it's no false alarm. | That the plate to look at again has the widest count, since the proof measures width as the code does. That ties go to the earlier letter. The warning's words, including which plate it says is left out. |
| The queue | It asks only about unjudged blobs on plates that aren't left out. Borderline plates come first, unless their blobs were skipped. It stops exactly when the estimate is firm, or there's no estimate. | The rest of its order. |
| Fair plates | On every plate, each obvious blob is one colony, and each doubtful one has the right answer on offer. For plates B to F, that's because it's checked each time one is grown, as below. Making plate A fair moves no blob, and takes away none of its choices. | Which blob a colony is really in, and that each is in just one. |

## What's checked as it runs
- Plates B to F are fair because each is checked as it's grown, and grown again if it isn't. That this ends is only tested, though for every sample. Plate A is corrected from the truth instead, so that its blobs keep their places.
- The types refuse a range whose ends are the wrong way round, and a suggested split that isn't on offer.

## What's only tested
Besides the table's last column, there's growing the plates, the check against the truth, and all that the page draws and does.
- bench.tests follows runs of answers, Undo, reloads and changes of sample in two tabs, against a plain list of what was said.
- my_plates.tests checks that neither kind of work changes the other, and tries two tabs, a keyboard alone and what earlier versions saved. The two are saved under different keys.
- app.tests swipes from every control in the panels, and checks that nothing changes. ledger.tests tries each way of choosing a range. Both use Chromium's emulated touch, and not a real phone.
- app.tests also measures both tables at 142 widths from 320 to 1,441 pixels, with and without a touch screen.
- That answers outlast a crash was tried by hand, by killing Chromium. The tests only check where they're saved.
- lab/fingerprint.tests has a record of 21 samples' plates, and fails if one changes. `stet run slow/samples.stet` does the same for all 9,999. That takes a minute or two, so `stet test` leaves it out. Run it after any change in lab/.

## The code
| In site/src | What it has |
|-|-|
| rules/ | Counts, the countable range, the estimate, the queue, the working, the line to report, a student's own entries and what's saved |
| lab/ | The practice plates, and the blob finder, which sees only their pixels |
| bench.stet, keys.stet | Practice's state, and its keys. The bench also has the countable range and the target |
| my_plates.stet | The state of My plates |
| app.stet, views/ | What it draws |

A change in lab/ that moves a blob to another place, or takes away one of its answers, needs a new storage key for both slots in saved_notebook.stet.

It uses Stet's look, icons, data table, zoomable, tabs, range slider, dialogs, toasts and shortcuts. It leaves out extra/undo, since the saved list of answers already gives an Undo that outlasts a reload, and a removed plate has to come back without undoing what was done since. The removed plates are a list in a dialog and not a menu, since their entries have to be easy to read while none can be chosen. It also leaves out the shortcuts' help sheet, since the keys fit on a line under the buttons and another under the plate. The switch between Practice and My plates is the look's segmented buttons and not tabs, since it also changes the buttons beside it, and the plates' own tabs would be nested in it.
