# Reviews

## 2027-01-09, at e85d722
**No bug was found.** Three things could hurt a student, and are for the owner to decide.

"The series" has 0.1 mL on each plate: A is 10⁻³ with TNTC, B 10⁻⁴ with 232, C 10⁻⁴ with 244, D 10⁻⁵ with 33 and E 10⁻⁵ with 28.

### For the owner, worst first
1. **A removed plate can be out of reach for good, though it's among the last 12.** This is README.md's second question, but it doesn't take 12 real plates.
   - In the series, remove B. Add a plate and remove it, nine times. Eight presses of "Bring back plate B" then fill the table with blank plates, and the button is disabled on the ninth blank one. Removing a plate only puts that one on offer. B's 232 is never shown again, and the result stays at 2.52 × 10⁷ in place of 2.42 × 10⁷.
   - With 12 plates, remove B and C, and add two. C's entries are shown, to be typed in again, but B's can't be had.
   - The ticket has the offer outlast all but Start over, "going back 12 at most", so a student would expect B back in both cases. Should every saved plate be within reach?
2. **A returning plate can take the letter of another that's waiting to come back.** This follows from README.md's first question. In the series, remove D and then B, add a plate, and bring both back. B's 232 returns as plate D, and so D's 33 returns as plate F, though no new plate had taken D. The page says so each time and the sum is right, but "plate D" on the page and in Copy is now the dish that the student marked B. Should a waiting plate keep its letter?
3. **A plate that's left out never raises the warning of a mislabeled tube.** With 0.1 mL each, 10⁻³ with 0, 10⁻⁴ with 100 and 10⁻⁵ with TNTC is a series that runs backward. The page names the two that it leaves out, and gives "Firm" and 1.0 × 10⁷ CFU/mL to report, with no warning. That's the rule as written, which compares only used plates. Should it warn?

### What was tried
The built page was driven in Chromium. No other browser or real phone was tried.
- **The sums.** 3,000 random sets of 1 to 12 plates, with many counts at the ends of the countable range, against a separate model in exact fractions. The result, the ±, firmness, the line to report, the plate to look at again and the warning all agreed. No set took over 0.1 s.
- **Entries.** Commas, exponents, signs, other dashes and spaces, markup and 5,000 digits. Each was read sensibly or explained.
- **Doing it twice.** Double clicks and double taps on the bin, Add and Bring back, at 320 to 1,400 pixels wide. Enter held on the bin and on an answer, and judging keys behind a dialog. None changed more than it should.
- **Saving.** Two tabs editing one field in turn, both bringing a plate back at once, a frozen tab and one reached by Back. Killing Chromium half a second after a removal lost nothing. With storage full, the page says that it couldn't save.
- **The previous version.** Its plates and answers carry over. A tab that's still running it says that it couldn't save My plates, and the removed plates are kept.
- **Practice.** Six samples were taken to the end at various ranges and targets, with Undo and the truth. In all 9,999 samples, run natively, every colony is in exactly one blob, and a point in the middle of each blob on plates B to F picks that blob.

## 2027-01-09, a second review, at f825c81
**One bug was found,** and one more thing is for the owner to decide. The three above still stand. "The series" is the same as above.

### The bug
1. **On a phone, a swipe to scroll can change the countable range, and with it the figure to report.**
   - *Input.* On a touch screen of 390 × 760, enter the series in My plates, at 30–300. At the top of the page, put a finger on the middle of the countable range's line, away from both its knobs, and swipe straight up by 200 pixels to scroll toward the result.
   - *The right answer.* The page scrolls, and nothing else changes, since the student chose no other range. The result stays at 2.42 × 10⁷, with 2.4 × 10⁷ CFU/mL to report. SPEC.md leaves out only plates outside the *chosen* range.
   - *What it did.* The page scrolled, and the range became 30–170. That leaves out B and C, so the result is 3.30 × 10⁷, with "To report: 3.3 × 10⁷ CFU/mL (2.1 × 10⁷ to 4.5 × 10⁷)". The plates that are left out are named, but nothing says that the range has changed, and the same swipe carries the slider toward the top of the screen, or off it.
   - The line is 332 pixels wide, and swipes from nine of ten places along it changed the range. The new range outlasts a reload. Practice does it too: in sample 1, a swipe down from the line made it 110–300 and left out C and D, and My plates then gave 2.38 × 10⁷.
   - This was Chromium's emulated touch, and not a real phone. A bare `<input type="range">` moves in the same way there.

### For the owner
1. **A colony can be all but hidden under others, and a student who misses it is marked wrong.** README.md says "A careful student can be right", which holds only in that the right answer is on offer. It's rare: on plates B to F of all 9,999 samples, three colonies have about 2% or less of their area in the open, and two of those are asked about at 30–300 and ±10%. Should every colony have to show?
   - In sample 4981, take every suggestion. The 26th question is plate C, blob 24, which shows two round colonies with a dim sliver at their waist. The page suggests 2, and the truth says "It's 3 colonies. You said 2 colonies."
   - Sample 2438's sixth question, plate B, blob 32, is much the same. In sample 5429, plate A, blob 614 shows three colonies and no sign of its fourth, though the queue doesn't ask about it.

### What was tried
The built page was driven in Chromium, in ways that the first review doesn't list. No other browser or real phone was tried.
- **A careful student.** 150 samples were taken to the end by 7,133 keys, with right answers mixed with Skip, Undo, N and P. After each key, every plate's count agreed with a plain list of answers on the natively grown plates. No right answer was marked wrong, and the brackets held the truth in all 150.
- **The plate.** Clicks and taps at each zoom, at three widths, picked the right blob, and dragging picked none. Double taps on a blob, the last answer, the album, Undo, the truth and Next sample changed no more than one tap does.
- **Keys and fields.** Caps Lock, the number pad, Ctrl and Alt, and keys after each control had the focus. Typing in the middle of an entry, Ctrl+Z, removing a plate with a word half composed, and clearing a dilution. The slider's ends, and bad sample numbers.
- **Saving.** Going Back after another tab's changes, with and without the browser's page cache, put no old entry back. With storage refused, the page works and says that it couldn't save. A save that was cut short by hand opens as empty with no message, and its text is kept aside.
- **Size.** With 20,700 saved answers, 700 of them on plate A, an answer took 0.14 s, or 0.65 s on a processor slowed six times.
- **Layout and words.** Touch screens of 21 widths, from 320 to 1,280 pixels. Two small things: from 1,088 to 1,180, practice's table has to be scrolled sideways to read "Standing", and Copy says "1 colonies".
