# Reviews

## 2027-01-09, second review, at edb26a3

**Three bugs were found, and two of them can get a bad weld accepted.** All are in how the page takes keys and touches. The rules judged correctly what they were given.

**Tried,** on the built page in Chromium, where the first review hadn't looked:
- Touch at phone and tablet sizes: scrolling, and double taps. It was emulated, and no real phone was tried.
- The keyboard: Tab through the limits, a held Enter, and Ctrl+Z.
- Paged prints on A4, Letter and landscape, from dark mode, from a phone, and with 60 flaws. Nothing was missing from the pages that I looked at.
- Limits that are refused or half typed, a sorted table, odd weld numbers and pipe sizes, full storage, two windows at once, and Back to a page that isn't cached.

### Bugs

Each is on the default pipe, starting from the sample.

1. **Ctrl+Z changes a limit out of sight, and a weld that reads Repair prints as Accept.**
   - **Input:** in a window 1280 by 900, type 20 over Flaws allowed and press Enter. Press New weld, record porosity 25 long at 100, and go to the verdict, which is Repair, clause 4. Press Ctrl+Z once, and then Print report.
   - **Right:** Repair, 75 to 150 mm, with 20 allowed. Ctrl+Z could fairly do nothing, or take back the last change as Undo does. It shouldn't change a limit that was set before this weld was begun.
   - **Seen:** the key seems to do nothing, and the verdict still reads Repair. But Flaws allowed, 600 px below the window's edge, now holds 50, and the next click puts that in force. The report says **Accept**, with "25 mm of 50 allowed". The 50 is saved, and there's no notice.
   - It also happens when Ctrl+Z is pressed to get back a removed flaw, which stays removed, or a few times too often in a flaw's fields.
2. **On a touch screen, scrolling the page can move the zero mark, and get a bad weld accepted.**
   - **Input:** at 360 by 740, record slag 20 long at 100. Scroll down toward the table, and swipe straight back with a finger that lands on the middle of the slider. Record slag 35 long at 125, go to the verdict, and give 1.0 if a depth is asked for.
   - **Right:** Repair, clause 3, 75 to 185 mm, as it is without the swipe. The flaws are 5 mm apart, and act as one of 60 mm. The inspector only scrolled, and measured both from one mark.
   - **Seen:** the page scrolls, and the mark also jumps to 509 mm past the top, so flaw 1 reads 609. The verdict is **Accept**, and says nothing of a moved mark. Only the drawing, the slider and the table show it.
   - The slider spans the phone's width, between the questions and the table. The mark jumps at tablet size too. The first review's item 2 has the same ending, but took a slide that the inspector had chosen to make.
3. **Tab skips a limit that has just appeared, so the next number goes to another kind.**
   - **Input:** record undercut 25 long at 100 and 0.5 deep, which is accepted. In porosity's row of limits, type 15 over "Any depth up to", and then Tab, 20, Tab.
   - **Right:** porosity's "Deepest beyond that" is 20%, since that's the next field in the row, as it is for slag. The weld is still accepted.
   - **Seen:** porosity's stays at 25%, and **undercut's longest becomes 20 mm**. The verdict is Repair, clause 3.
   - Likewise 4, Tab, 2, Tab, 5, Tab from crack's "Longest" gives lack of fusion the 2 and the 5. The cursor can be seen in the wrong row, but someone who's copying from a code book may not look.

### For the owner to decide

1. **On a phone, a swipe on the drawing replaces what's typed.** Type a crack 10 long at 100, and try to scroll with a finger on the drawing's right side. The page stays put, and the fields become 150 and 180. A drag is meant to fill them, but the drawing is 310 px of the 360, and even its empty corners take a drag.
2. **A limit that's typed but not entered is lost at a reload, without a question.** Type 10 over Flaws allowed, and reload with the cursor still there. It's 50 again. The page does ask for a flaw or a depth.
3. **A long weld number is cut short without a word.** Pasting KP1234.567-ML-W-0123-R1 gives KP1234.567-ML-W-0123, which could be another weld's number. README.md gives the limit of 20.
4. **A report's later pages don't name the weld.** With 37 sections on A4, the pages of flaws have no weld number, so loose sheets can't be matched to their weld.
5. **On a tablet, the table's results can be cut off.** From 820 to 1024 px wide, with an incomplete penetration and a crack on record, the table has to be scrolled sideways. At 900 px a result reads "Rejected: clause 4, wor". The ticket only asks about phones.

## 2027-01-09, at ce90746

**No new bug was found.** One gap that README.md already names breaks a "Must hold" of the ticket, and is first in the list for the owner.

**Tried,** on the built page in Chromium:
- 600 generated welds of up to 15 flaws, against a model written for this review. They had five pipe sizes, edited standards, both settings, many ties, earlier repairs, a move of the zero mark, and depths at the limit or just past it. Each question, verdict, clause, section and gauge agreed.
- The ticket's cases 1, 5 and 6, odd text for positions, lengths and depths, and a drag across a moved zero mark.
- Double clicks on Remove, "No, never" and "assume the worst", at six window sizes. Each acted once.
- Changing a flaw, correcting the pipe's size, and replacing a weld and getting it back.
- A second tab, a frozen tab, Back to a cached page, a killed browser, and a save that was cut short.
- The largest weld, with 12 flaws crowded (about 70 ms a slide), the table from 320 to 1024 px, and the print styles.

### For the owner to decide

Each of these was seen. None is counted as a bug, since README.md gives its rule or an owner could have wanted it. Unless it says otherwise, it's on the default pipe under the sample. "Slide to N" puts the zero mark N mm past the top.

1. **With two zero marks, the order of typing still moves the section.** The ticket says that order never does. Under Only what's needed, with porosity 13 long:
   - Record one at 100, slide to 150, and record 30, 110 and 190. It says to grind out **943 to 1006 mm**.
   - Or slide to 150, record 30, 110 and 190, slide to 0, record 100, and slide to 150. These are the same flaws from the same marks, and it says **5 to 68 mm**.
   - Even a removed flaw decides it. Record porosity 5 long at 600, slide to 150, record 190, 110, 30 and 968, and remove flaw 1. It says **943 to 1006 mm**. Without that first entry it says **5 to 68 mm**, which is the ticket's answer, since every flaw on record was measured from the mark on show.

   Either repair will do. But two inspectors can send the welder to different places, and the page never shows where its tape starts.
2. **The report's warning about a moved mark goes at the next entry, even if that's removed.** Record a crack 10 long at 100, slide to 300, record any other flaw, and remove it. The verdict says "Grind out 793 to 853 mm", and no longer mentions the move. From the mark that the crack was measured from, it's 75 to 135 mm. An earlier repair that's added and removed does the same.

   A slide that's forgotten can also get a weld accepted. Slag 20 long at 100 and 35 long at 125 is Repair, clause 3. With a slide to 300 between the two, and a depth of 1.0, it's Accept. That's right if the second was measured from the new mark, but the report doesn't say that two marks were used, so nobody would think to check.
3. **A 13th crowded flaw can turn a short repair into a cut-out.** The ticket's case 5 grinds out 75 mm. Add porosity 1 long at 340, and it's Cut out, at 291 mm. The ticket keeps the limit of 12, but the price here is a whole weld.
4. **The table says "Not needed" for a depth that's later asked for.** In the ticket's case 6, flaw 3 reads "Not needed" and "Rejected" at the first question. After 2.0 for flaw 1, its depth is needed, and it ends up staying. An inspector who measures from that table has to go back to the pipe.
5. **A small pipe gets the whole allowance of a 300 mm stretch.** On a 21.3 mm pipe with a 2.8 mm wall, slag 50 long and 0.5 deep is accepted. That's three quarters of the ring.
6. **The diameter can be locked for a reason that's no longer true.** Record a flaw at 600, slide to 150, change its start to 455, and pick another pipe. It's refused because "the positions on record were read from different zero marks", though there's just one. The same goes for the third weld in item 1. The page's advice is to start a new weld.
7. **Looking at another question in a second tab ends Undo in the first.** Replace a weld, and press Verdict in a second tab. The replaced weld can't be got back. Merely opening the tab does no harm.
8. **An unreadable save takes the edited standard with it.** Set Flaws allowed to 20, cut the save short, and reload. The page says that it's under the sample, but the notice goes at New weld, and that weld is judged with 50 allowed.

### What README.md calls proved

Each row was read against its claims. These were reworded, since they could be read as saying more:
- That a depth which isn't asked for can't matter is proved once there's a verdict, and not while questions are left (item 4).
- The order of the record can't change whether *any* depth is still needed. It can change which, and so can the tape.
- The sections don't depend on the order only along the same tape, and the order can decide where that starts (item 1).
- A depth is kept by a Change that alters nothing, and not by recording the flaw anew.
