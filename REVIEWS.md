# Reviews

## 2027-01-09, at e85d722
**No bug was found.** Three things could hurt a student, and are for the owner to decide.

"The series" has 0.1 mL on each plate: A is 10⁻³ with TNTC, B 10⁻⁴ with 232, C 10⁻⁴ with 244, D 10⁻⁵ with 33 and E 10⁻⁵ with 28.

### For the owner, worst first
1. **A removed plate can be out of reach for good, though it's among the last 12.** This is README.md's second question, but it doesn't take 12 real plates.
   - In the series, remove B. Add a plate and remove it, nine times. Eight presses of "Bring back plate B" then fill the table with blank plates, and the button is disabled on the ninth blank one. Removing a plate only puts that one on offer. B's 232 is never shown again, and the result stays at 2.52 × 10⁷ in place of 2.42 × 10⁷.
   - With 12 plates, remove B and C, and add two. C's entries are shown, to be typed in again, but B's can't be had.
   - The ticket has the offer outlast all but Start over, "going back 12 at most", so a student would expect B back in both cases. Should every saved plate be within reach?
2. **A returning plate can take the letter of another that's waiting to come back.** This follows from README.md's first question. In the series, remove D and then B, add a plate, and bring both back. B's 232 returns as plate D, and so D's 33 returns as plate F, though no new plate had taken D. The page says so each time and the sum is right, but "plate D" on the page and in Copy is now the dish that the student marked B. Should a waiting plate keep its letter?
3. **A plate that's left out never raises the warning of a mislabeled tube.** With 0.1 mL each, 10⁻³ with 0, 10⁻⁴ with 100 and 10⁻⁵ with TNTC is a series that runs backward. The page names the two that it leaves out, and gives "Firm" and 1.0 × 10⁷ CFU/mL to report, with no warning. That's the rule as written, which compares only used plates. Should it warn?

### What was tried
The built page was driven in Chromium. No other browser or real phone was tried.
- **The sums.** 3,000 random sets of 1 to 12 plates, with many counts at the ends of the countable range, against a separate model in exact fractions. The result, the ±, firmness, the line to report, the plate to look at again and the warning all agreed. No set took over 0.1 s.
- **Entries.** Commas, exponents, signs, other dashes and spaces, markup and 5,000 digits. Each was read sensibly or explained.
- **Doing it twice.** Double clicks and double taps on the bin, Add and Bring back, at 320 to 1,400 pixels wide. Enter held on the bin and on an answer, and judging keys behind a dialog. None changed more than it should.
- **Saving.** Two tabs editing one field in turn, both bringing a plate back at once, a frozen tab and one reached by Back. Killing Chromium half a second after a removal lost nothing. With storage full, the page says that it couldn't save.
- **The previous version.** Its plates and answers carry over. A tab that's still running it says that it couldn't save My plates, and the removed plates are kept.
- **Practice.** Six samples were taken to the end at various ranges and targets, with Undo and the truth. In all 9,999 samples, run natively, every colony is in exactly one blob, and a point in the middle of each blob on plates B to F picks that blob.
