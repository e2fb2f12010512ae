# Accept or Repair the Weld

This page interviews a pipeline inspector about the flaws on the ring of weld that joins two pipes. It then says whether to **accept** the weld, **grind out sections** or **cut it out**, and gives the clause that decided it. It runs in the browser, and sends nothing anywhere.

The standard that comes with it is a sample, and isn't any published code. You can read its eight clauses, and edit every limit, at the foot of the page.

## Running it

The page is written in Stet, and needs Node 22.15 or later. Its tests need Chromium.

    stet run --watch    # serves it at http://127.0.0.1:8080
    stet release        # writes the site to site/dist
    stet prove --thorough && stet test --thorough --scripts

## One weld, from start to finish

The page opens on an example. These steps use the sample standard, and app.tests follows them.

1. Press **New weld**, and type W-17 as the weld number. Keep the 12 inch pipe, which is 1018 mm round, and press **Next: earlier repairs**.
2. Give a repair that starts at 600 and is 80 long. Press **Record repair**, and then **That's all of them**. Positions are measured clockwise from a *zero mark* on the pipe. You can also drag along the drawing to give one.
3. Choose **Porosity**, give 1000 and 14, and press **Record flaw**. Record more porosity at 6, also 14 long. The two are 10 mm apart across the zero mark, so the page says "With flaw 1, it acts as one flaw of 38 mm."
4. Record an **Undercut** at 450 that's 20 long, and press **That's every flaw**.
5. The page asks "How deep is flaw 3?", since no other depth matters. Type 0.5, and press **Record depth**.

The verdict is **Repair** under clause 3, since porosity may only be 30 mm long. It says "Grind out 975 to 45 mm, across zero", and that repairs come to "168 mm of 254 allowed". **Print report** prints it.

## The rules

A rule that's **proved** holds for every weld and standard that the page can hold. The proofs cover the functions that keep the record and judge it. It's **only tested** that the page calls them with the right weld and standard, shows their answers and never panics. So is all that it says, draws, prints and saves.

### The record

A pipe is 20 to 3000 mm across, with up to 60 flaws and 60 earlier repairs. Positions and lengths are whole millimeters.

These rules are proved:
- The circumference is within 0.5001 mm of pi times the diameter.
- A position or a length is read as the number that was typed, or is refused.
- Everything on record fits the pipe. An entry that fits is taken while there's room, and a new size is refused if anything wouldn't fit it.
- Adding, changing or removing one entry leaves the others as they were, and setting one limit changes no other. A change to the record that's refused changes nothing.

These are only tested:
- A diameter, a wall, a depth and a limit are read as they were typed, or are refused. A drag marks the arc that it passes over.
- A weld number has up to 40 characters, not counting spaces at its ends, and a longer one is refused. The verdict gives it whole, and the drawing ends it with "…" if it doesn't fit.

### Judging the flaws

Flaws that act as one are a *group*. A *stretch* is any part of the ring of the length that clause 4 gives, or the whole of a smaller ring. It's *overloaded* if it holds more flawed metal than is allowed, and a flaw that reaches into it is then *crowded*.

These rules are proved:
- Every flaw and earlier repair is counted, and where they overlap, each millimeter counts once.
- Flaws of any kinds that are within the standard's gap are a group, however long the chain, and a wider gap is never bridged. Each is judged against its own kind's limits by the group's length, gaps included.
- No stretch holds more flawed metal than the one that's called the worst. Gaps don't count there.
- A flaw is rejected only if it breaks a clause, and always if it's forbidden, too long or too deep. A measurement that's exactly at its limit passes. A repair cites the lowest-numbered clause that's broken as the weld stands.
- Another flaw or earlier repair never shortens a repair, saves a weld from being cut out, or gets one accepted.
- Given the same depths, recording in another order or making an entry twice never changes the final verdict, its clause or a repair's length.

These are only tested:
- A lone flaw acts as the whole ring if the rest of the ring is no longer than the gap.
- The neighbors that are named beside a flaw are the rest of its group.

### Repairing and cutting out

These rules are proved:
- The sections to grind out take each rejected flaw's whole group, the margin on each side, and nothing else. A flaw is said to go with a repair, or to be removed by a section, only if none of it is left.
- After an acceptance or a repair, every flaw that's left, even in part, is within its limits for length and depth. No stretch then holds more than is allowed, or than any figure that's given for after the repair.
- The weld is cut out exactly when repairs, new and earlier, exceed the allowed share of the ring. Earlier ones alone can do that, and a place that's repaired twice counts once.
- A section's length repaired before is exactly the metal that it shares with earlier repairs, so merely touching one doesn't count.

These are only tested:
- If any section of a repair was repaired before, the verdict says once that this may need approval.
- A cut-out lists any sections that would need repair, with every flaw that each would remove, so that it can be checked on paper. It never says to grind out, or speaks of approval. Its list is the repair that's least over the share if unknown depths pass, so another entry can shorten it.

### The shortest repair

Clause 4's setting **Grind out** is **Every flaw** in the sample and in older saves, or else **Only what's needed**.

A repair *will do* if it takes whole groups with their margins, and leaves no stretch overloaded. It has to take each group with a flaw that's forbidden, too long or too deep, and may only take others that have a crowded flaw. The flaws of the remaining groups count in full, even in a margin. The *tape* runs clockwise from the zero mark that the first flaw was measured from.

These rules are proved:
- The shortest repair is looked for exactly when Only what's needed is chosen and up to 12 flaws are crowded. Flaws with the same position and length count as one.
- When it isn't looked for, every crowded flaw is rejected. Another entry then never takes metal out of the sections, and given the same depths, neither the order of the record nor the tape changes them.
- When it is, the chosen repair will do, and grinds no metal that Every flaw would spare. Of those that will do, it's within the share, or else the least over it. Next it grinds the fewest millimeters, and then the fewest that were repaired before.
- If two repairs are still equal, look at the flaws that only one of them takes. The repair with the one that starts first along the tape is chosen.
- The tape only decides ties. Given the same depths, it never changes the final verdict, its clause or a repair's length. Along the same tape, neither the order of the record nor a repeat changes a finished repair's sections.

These are only tested:
- The repair is chosen as if unknown depths pass, and again after each answer or entry, which may move its sections.
- Under Every flaw, a repair or a cut-out that rejects a flaw under clause 4 offers **Find the shortest repair**, however many are crowded. That chooses Only what's needed. A depth question doesn't offer it.
- Under Only what's needed, a crowded flaw that's left reads "Passes after the repair", and a repair of an overloaded weld says how much the worst stretch can hold afterward. With more than 12 crowded flaws it still says that, and adds that the shortest repair wasn't looked for.
- The setting is printed through its clause's text, as the other limits beside a clause are.

### Depths

These rules are proved:
- A depth is asked for only if a deep reading would have metal ground out that's now spared. Once there's a verdict, no depth that wasn't asked for could change it, or the sections of a repair.
- A depth that can't be measured is taken to be the whole wall.
- The two outcomes that a question shows are the ones that follow, for every reading.
- If a question says that a shallow flaw stays, no other depth can have it ground out whole, or the weld cut out. If it says that the flaw goes with a repair, no other depth can leave it out of the sections.
- A flaw loses its depth, measured or assumed, when its kind, position or length is changed. It keeps it through a Change that alters nothing, and when the zero mark, the pipe's size or another flaw changes.

These are only tested:
- Depths are asked for last, and lowest flaw number first. The order of the record and the tape may change which are asked for.
- While more depths are needed, a flaw "may stay" if it lies only in a section that another answer could move.
- The page says when a change clears a depth, and asks again only if it matters. One Undo brings back the old flaw with its depth.

### The zero mark

The slider moves the zero mark, and every reading changes with it. Marks are *mixed* once positions have been typed from more than one.

These rules are proved:
- Moving the mark moves nothing on the pipe. It never changes the verdict, its clause, the metal to grind out, the length repaired or a section's length repaired before.
- If the pipe's size is corrected after a move, with nothing entered in between, the move changes neither which sizes are taken nor the verdict.
- While any flaw is on record, the tape stays put on the pipe through any move of the mark, and when an entry is added, changed or removed, even the first flaw.
- Marks become mixed exactly when a position is entered while the mark is away from where the last was typed, with something on record. A repair that reads the same as one on record isn't listed twice, but its mark counts. Changing only a flaw's kind or length enters no position.
- Marks stay mixed until the record is empty, even if that entry is removed. Until then a new circumference is refused, since it could part neighbors.

These are only tested:
- A new circumference keeps each position as it was typed, so the mark and the tape go back to where they were typed from.
- The verdict says how far the mark is from the one that was last measured from. If marks are mixed it says so, until Undo takes that entry back or the record is empty, and if there's a flaw it says where the tape starts.

### Typing, keys and touch

These rules are only tested:
- A question can't be left while it has an entry that isn't recorded. While a depth is typed, changing a limit or removing another flaw is refused if that would take its question away, and other changes keep what's typed. An entry goes with its flaw if that's removed.
- The page asks before Undo, Redo, a reload, a closed tab or another weld drops such an entry, and before another weld replaces your own. An example's typed depth is dropped for another weld without asking.
- The keys for undo and redo only act on typing in the field that has the cursor. They do nothing outside a field, or once the browser's next step is another field's.
- Tab puts a typed limit in force, and then Tab or Shift+Tab goes by the table as that leaves it.
- A swipe up or down from the slider only scrolls. A sideways drag moves the mark, and so does a tap, once the finger is lifted. A finger that stops a moving page isn't a tap.

### Saving and other tabs

These rules are only tested:
- The browser keeps one weld and one standard, even through a crash. Earlier releases' saves still open, and one that didn't store its tape has it at the mark last measured from.
- A save is checked as it's loaded, and is unreadable if it doesn't fit its pipe or its ranges. A page that opens on such a save shows an example, and says so. One that's already open keeps its weld, says so, and saves that again at the next change.
- Tabs share the weld, the standard and the open question. A change to any of them in one tab clears the other's entry and its Undo, and that tab says so if it loses an entry.

## Known limits

- "Not needed" can show for a depth that's asked for later.
- A 13th crowded flaw can turn a short repair into a cut-out.
- A pipe that's smaller than a stretch gets the stretch's whole allowance.
- With two zero marks, the order of typing or a removed flaw can decide a tie, and the diameter stays locked until the record is empty. The page can't know whether the move was meant, so it only warns of it.
- A second tab can end Undo in the first.
- A page that opens on an unreadable save loses the edited standard.
- A reload loses a limit that's typed but not entered.
- While positions are being entered, a swipe on the drawing fills the fields and doesn't scroll.
- A report's later pages don't name the weld.
- On a tablet, the table of flaws may scroll sideways.
- Stet's pages are experimental. This one has only been tried in Chromium, with touch emulated.

## The code

All of it is in site/src.

- **The rules** have no vars or views. joint is the record, and standard and setting are the limits. ring and cover measure, and groups, stretch and finding judge each flaw. repair says which repair is preferred, and shortest finds it with patchwork. assessment gives the verdict, and fate and stakes say what follows from it. entry reads what's typed.
- **The proofs** are beside the rules, and in five files of their own. Start with promises, which is about one weld. zero_mark, deeper_flaws, more_flaws and same_flaws each compare two.
- **The state** is in inspection, which has the weld and Undo, in saving, which keeps it in the browser, and in interview, which has what's being typed.
- **The views** start at app, and each question has a `_step` file. dial, marking and zero_slider are the ring, film is the unrolled weld, flaw_log is the table, and clauses is the standard.
- **The tests** of the page share page_helpers.tests. model.tests is a slow, separate model of the standard. promises.tests compares the rules with it on generated welds of up to sixteen flaws, and interview.tests compares the page with it after each step of long interviews. A `tested claim` in interview.stet checks after every event that a typed depth is under its own question.

The compiler checks that the page makes no request, and that only the toolbar has a link (package.stet).

Three things have only been checked by hand: a killed browser, the "…" in the drawing, and speed. With the hardest searches on the largest weld, a move of the zero mark or a removal typically redraws in 50 to 100 ms, in Chromium without a GPU.

The page uses Stet's look, data_table, undo, tabs, menus, dialog, toasts, tooltips and icons. It leaves out extra/zoomable and extra/gestures, which turn a drag into a pan, since here a drag marks an arc.
