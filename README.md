# Accept or Repair the Weld

An interview for a pipeline inspector. It asks about the flaws on the ring of weld that joins two pipes, and says whether to **accept** the weld, **grind out sections** or **cut it out**, with the clause that decided it.

The standard that comes with it is a sample, and isn't any published code. The page is written in Stet, whose pages are experimental, and it has only been tried in Chromium.

## Using it

    stet run --watch    # serves it at http://127.0.0.1:8080, with Node 22.15 or later
    stet release        # writes the site to site/dist

It opens on an example. Press **New weld**, and give the pipe's size, any earlier repairs, and each flaw's kind, position and length. You can type a position, or drag along the ring. The page then asks for any depth that matters, and gives the verdict, which you can print.

The slider moves the zero mark, and the verdict then says how far it is from the mark that you measured from, and whether it was moved between entries. Every limit of the standard can be edited at the foot of the page. One weld and one standard are kept in the browser, even if it crashes, and nothing is sent anywhere.

## The shortest repair

Clause 4 has a setting, **Grind out**. Under **Every flaw**, which the sample and older saves have, each flaw that reaches into an overloaded stretch is rejected. Such a flaw is *crowded*. A verdict that rejects one under clause 4 offers **Find the shortest repair**, which chooses **Only what's needed**. Under that setting:

- A repair *will do* if it takes whole groups with their margins, takes every group with a flaw that's forbidden, too long or too deep, takes no other unless it has a crowded flaw, and leaves no stretch overloaded. The flaws of the other groups count in full, even in a margin.
- The one that's chosen is within the allowed share, or else the least over it. Next it grinds out the fewest millimeters, then the fewest that were repaired before. Of two that are still equal, look at the flaws that only one of them takes: the repair with the one that starts first along the inspector's tape is preferred.
- The *tape* runs clockwise from the zero mark that the flaws were measured from. Moving the mark afterward changes the readings on show, but not which flaw is first, so it never moves a section on the pipe.
- Along the same tape, the order in which flaws are recorded, or one that's recorded twice, never changes a finished repair's sections. Depths are asked for lowest number first, so the order may change which are asked for.
- It's chosen as if unknown depths pass, and again after each answer. So an answer may move the sections, and make another depth needed.
- A crowded flaw that's left reads "Passes after the repair", and a repair of an overloaded weld says how much the worst stretch can hold afterward.
- With more than 12 crowded flaws, the weld is judged as under Every flaw, and the verdict says so. Flaws with the same position and length count as one.

## The rules, and what's proved

These are proved for every joint and every standard that the page can hold. A sentence that starts with \* holds only under Every flaw, or with more than 12 crowded flaws. Otherwise the page looks for the shortest repair, and two things can happen:

- Another flaw, an earlier repair or the answer to a depth question may move the sections. A depth that read "Not needed" may then be asked for.
- If the zero mark is moved between one flaw and the next, the order of recording decides where the tape starts. That can change which of two equal repairs is chosen.

| Rule | Where, in site/src |
|-|-|
| Moving the zero mark moves nothing on the pipe, and never changes the verdict, its clause, the metal to grind out or the length repaired. | joint, zero_mark |
| If the pipe's size is corrected after a move of the mark, with nothing entered in between, the move changes neither which sizes are taken nor the verdict. | joint, zero_mark |
| Every flaw and earlier repair on record is counted. Where they overlap, each millimeter counts once. | cover, promises |
| The advice is to cut out exactly when repairs, new and earlier, exceed the allowed share of the ring. | promises |
| Flaws that are within the standard's gap act as one, however long the chain, and a wider gap is never bridged. | groups, promises |
| No stretch, wherever it starts, holds more millimeters of flaw than the one that's called the worst. | stretch |
| After an acceptance or a repair, every flaw that's left in the pipe, even in part, is within its own kind's limits for length and depth. No stretch then holds more flaws than is allowed, or than the figure that's given for after the repair. \*No flaw that's left was crowded. | promises |
| The chosen repair will do, and no repair that will do is preferred to it. | repair, shortest, promises |
| It grinds no metal that Every flaw would spare. | promises |
| The shortest repair is looked for exactly when it's asked for and up to 12 flaws are crowded. | promises |
| A flaw is rejected only if it breaks a clause, and always if it's forbidden, too long or too deep. A repair cites the lowest-numbered clause that's broken as the weld stands. \*Every crowded flaw is rejected. | promises, fate |
| The sections take each rejected flaw's whole group, the margin on each side, and nothing else. | promises, cover |
| A flaw is said to go with a repair, or to be removed by a section, only if none of it is left. | fate |
| A section's length repaired before is exactly the metal that it shares with earlier repairs, each millimeter once, wherever the zero mark is. | fate, zero_mark |
| A depth is asked for only if a deep reading would have metal ground out that's now spared. Once there's a verdict, no depth that wasn't asked for could change it, or the sections of a repair. | assessment, promises |
| The two outcomes that a depth question shows are the ones that follow, for every reading, under the standard in force. | stakes |
| If a depth question says that a shallow flaw stays, no other depth can then have it ground out whole, or the weld cut out. If it says that the flaw goes with a repair, no other depth can leave it out of the sections. | stakes |
| Another flaw or earlier repair never shortens a repair, saves a weld from being cut out, or gets one accepted. \*The sections keep all the metal that they had. | more_flaws |
| Given the same depths, recording in another order, or making an entry twice, never changes the final verdict, its clause or a repair's length. If the tape starts at the same place, a finished repair has the same sections too. Which depths are asked for may differ. | more_flaws, same_flaws |
| The tape only decides between equal repairs. Where it starts may change which depths are asked for, but given the same depths, it never changes the final verdict, its clause or a repair's length. \*It doesn't change the sections either. | more_flaws |
| The tape starts at the zero mark that the first flaw was measured from, and flaws are ranked along it by where they start. While any flaw is on record, the tape stays put on the pipe when the mark is moved, or an entry is added, changed or removed, even that first flaw. | joint, promises |
| The record notes that different zero marks were used exactly when a position is entered while the mark is away from where the last one was typed, with something on record. No removal, move of the mark or other change forgets that, until the record is empty. | joint |
| Every flaw and repair on record fits the pipe, and one that fits is taken while there's room. | joint, promises |
| Adding, changing or removing one flaw or repair leaves all the others on record, as they were. A change that's refused changes nothing. | joint |
| A flaw whose kind, position or length is changed loses its depth. It keeps it if Change is used and nothing is altered, or if the zero mark, the pipe's size or another flaw changes. | joint |
| Setting one limit changes no other. | setting |
| A position and a length are read as the whole numbers that were typed, or refused. | entry |
| The circumference is within 0.5001 mm of pi times the diameter. | joint |

**Where the proofs stop.** They cover the functions that keep the record and judge it. No proof says that the page calls those with the right weld and standard, or shows their answers. Nor is it proved that the page never panics.

**Only tested:**
- All that the page says, draws, prints and saves, and Undo and other tabs. interview.tests takes the page through long interviews, and compares what it shows with a slow, separate model after each step.
- That a question can't be left while it has an entry that isn't recorded. For a depth, a `tested claim` in interview.stet also checks, after each event in the tests, that what's typed is still under its own question.
- That a new size has each position as it was typed, after any run of entries and moves of the mark, with the tape starting where they were typed from, and that the report says how far the mark has moved, and that it was moved between entries.
- That the page asks before it drops any work, and keeps its weld when a save becomes unreadable. The tests check that the weld is saved in the area that outlasts a crash, but a killed browser has only been tried by hand.
- That the keys for undo and redo touch only the field with the cursor, in Chromium.
- That a swipe from the slider leaves the weld, Undo and Redo alone. Touch was emulated, and no real phone was tried.
- Where Tab and Shift+Tab go among the limits.
- Which verdicts offer the button, and which give a figure for after the repair.
- The reading of a weld number, a diameter, a wall, a depth or a limit, the arc that a drag marks, and the neighbors that are named beside a flaw.

promises.tests also compares the rules with that model, on generated pipes, standards and welds of up to eight flaws, under both settings and in either order, and on crowded welds of up to sixteen.

**Measured by hand:** with the hardest searches on the largest weld, a move of the zero mark redraws in 60 to 120 ms and a removal in 130 to 200 ms, in Chromium without a GPU. No test fails if that slows. The "…" in the drawing has only been checked by eye.

**Checked at run time:** a saved weld or standard is checked as it's loaded, and one that doesn't fit its pipe or its ranges is reported as unreadable.

**Checked by the compiler:** the page's code makes no request, and only the toolbar may have a link (package.stet).

    stet prove --thorough && stet test --thorough --scripts

## What was decided where the brief is silent

- A place that's repaired twice counts once toward the share, since that's a share of the ring. Each section says how much of it has been repaired before, and merely touching an earlier repair doesn't count. If any section of a repair says so, the verdict says once that this may need approval.
- Earlier repairs alone can have a weld cut out. Exactly the allowed share passes, as does any measurement that's exactly at its limit.
- A cut-out lists any sections that would need repair, with every flaw that each would remove, so that it can be checked on paper. It never says to grind out, or speaks of approval.
- Flaws of any kinds merge. The group's length includes its gaps, and each flaw in it is judged by that length against its own kind's limits. The worst stretch counts only flawed metal, and not the gaps.
- A lone flaw is its own neighbor if the rest of the ring is no longer than the gap, since that errs on the safe side. It then acts as the whole ring.
- The sample's numbers stay as they are.
- Past the limit of 12, a repair under Only what's needed still says what the worst stretch holds afterward. Under Every flaw the button is offered however many flaws are crowded, on a repair or a cut-out, but not on a depth question.
- If the zero mark is moved between one flaw and the next, the tape stays at the mark that the first was measured from, until no flaw is left on record. So recording a flaw again after a move never moves a section, but which mark was used first can decide a tie. A weld that an earlier release saved has its tape at the mark that was last measured from.
- Once positions have been typed from different marks, for flaws or earlier repairs, every verdict says so. If any flaw is on record, it also says where the tape starts. **That stays even if the entry is removed,** until the record is empty or Undo takes the entry back, since the page can't know whether the move was meant. A repair that reads the same as one on record isn't listed twice, but its mark counts. Changing only a flaw's kind or length types no position.
- Like the other limits beside a clause, Grind out is printed through the clause's text. So a printed cut-out still never has the words "grind out".
- While more depths are needed, a question says that a flaw "may stay" if it lies only in a section that another answer could move.
- A cut-out's list is the repair that's least over the share, with unknown depths passing. It isn't work to do, and another flaw or earlier repair can shorten it.
- On a pipe that's smaller than the stretch, the stretch is the whole ring, with the same allowance.
- If several clauses are broken, the lowest-numbered is cited, unless the weld is cut out.
- Depths are asked for last, since a later flaw can make one needless. One that can't be measured is taken to be the whole wall.
- A flaw loses its depth, measured or assumed, when its kind, position or length is changed. The page says so, and asks for the depth again only if it matters. One Undo brings back the old flaw with its depth.
- A weld number has up to 40 characters, not counting spaces at its ends, and a longer one is refused. The verdict gives it whole, and the drawing ends it with "…" if it doesn't fit.
- Positions and lengths are whole millimeters. A pipe is 20 to 3000 mm across, with up to 60 flaws and 60 earlier repairs. A new size is refused if anything on record wouldn't fit it.
- A new diameter keeps each position as it was typed, so the zero mark goes back to where they were typed from. If they were typed from different marks, a new circumference is refused until the record is empty, since keeping the readings on show could part neighbors.
- A question can't be left while it has an entry that isn't recorded. The page asks before Undo, Redo, a reload, a closed tab or another weld drops such an entry, except that another weld drops an example's depth unasked. An entry is cleared by a change in another tab, and it goes with its flaw if that's removed.
- The keys for undo and redo only take back or restore typing in the field that has the cursor, and do nothing outside a field. The browser keeps one list of typing for the page, so they also do nothing once the next step on it is another field's.
- A swipe up or down from the slider only scrolls. A sideways drag moves the mark, and so does a tap, once the finger is lifted. A finger that stops a moving page isn't a tap.
- Tab puts a typed limit in force, and then goes to the next field of the table as that leaves it.
- While a depth is typed, changing a limit or removing another flaw is refused if that would take its question away. Other changes keep what's typed.
- If the save can't be read when the page opens, it shows an example and says so. If that happens while it's open, it keeps the weld that it had, says so, and saves that weld again at the next change.
- Tabs share the open question, so going to another question in one tab clears another tab's entry and its Undo. That tab says so if it loses an entry.

## The code

All of it is in site/src.

- **Rules,** with no vars or views: ring, cover, joint, standard, setting, groups, stretch, finding, assessment, fate and stakes. repair says which repair is preferred, and shortest finds it, measuring with patchwork. promises, zero_mark, more_flaws, same_flaws and deeper_flaws hold only proofs.
- **State:** inspection is what's saved, and interview is what's being typed.
- **Views:** app, toolbar, a `_step` file for each question, dial, marking and zero_slider for the ring, film for the unrolled weld, flaw_log and clauses. undo_keys keeps the browser's own Undo in one field.

It uses Stet's look, data_table, undo, tabs, menus, dialog, toasts, tooltips and icons. It leaves out extra/zoomable and extra/gestures, which turn a drag into a pan, since here a drag marks an arc.
