# Accept or Repair the Weld

An interview for a pipeline inspector. It asks about the flaws on the ring of weld that joins two pipes, and says whether to **accept** the weld, **grind out sections** or **cut it out**, with the clause that decided it.

The standard that comes with it is a sample, and isn't any published code. The page is written in Stet, whose pages are experimental, and it has only been tried in Chromium.

## Using it

    stet run --watch    # serves it at http://127.0.0.1:8080, with Node 22.15 or later
    stet release        # writes the site to site/dist

It opens on an example. Press **New weld**, and give the pipe's size, any earlier repairs, and each flaw's kind, position and length. You can type a position, or drag along the ring. The page then asks for any depth that matters, and gives the verdict, which you can print.

The slider moves the zero mark, and every limit of the standard can be edited at the foot of the page. One weld and one standard are kept in the browser, and nothing is sent anywhere.

## The rules, and what's proved

These are proved for every joint and every standard that the page can hold.

| Rule | Where, in site/src |
|-|-|
| Moving the zero mark never changes the verdict, its clause, the metal to grind out or the length repaired. | zero_mark.stet |
| Overlapping flaws count each millimeter once, and so do overlapping repairs. | cover.stet |
| The advice is to cut out exactly when repairs, new and earlier, exceed the allowed share of the ring. | promises.stet |
| Flaws that are within the gap act as one, however long the chain, and a wider gap is never bridged. | groups.stet |
| No stretch, wherever it starts, holds more flaws than the one that's called the worst. | stretch.stet |
| After an acceptance or a repair, every flaw that's left in the pipe is within its limits for length, depth and crowding. | promises.stet |
| A repair cites a clause that a flaw really breaks, and takes that flaw's whole group with the margin on each side. | promises.stet |
| A depth that's asked for could add to the repairs. One that isn't can't change the verdict, or the sections of a repair. | promises.stet |
| Every flaw and repair on record fits the pipe. | joint.stet |

**Only tested:** that a section takes no more than its margins, which clause is cited when a flaw breaks several, and that the order of the flaws makes no difference. A slow, separate model checks those on generated welds. Also only tested are the circumference that's worked out from the diameter, which limits belong to each kind, the reading of what's typed, and all that the page says, draws and saves.

    stet prove --thorough && stet test --thorough --scripts

## What was decided where the brief is silent

- A place that's repaired twice counts once toward the share, since that's a share of the ring. Many real codes forbid a second repair, and this sample doesn't.
- Earlier repairs alone can have a weld cut out. Exactly the allowed share passes, as does any measurement that's exactly at its limit.
- Flaws of any kinds merge. The group's length includes its gaps, and each flaw in it is judged by that length against its own kind's limits. The worst stretch counts only flawed metal, and not the gaps.
- Every flaw that reaches into an overloaded stretch is ground out, even if removing fewer would do. On a pipe that's smaller than the stretch, the stretch is the whole ring, with the same allowance.
- If several clauses are broken, the lowest-numbered is cited, unless the weld is cut out.
- Depths are asked for last, since a later flaw can make one needless. One that can't be measured is taken to be the whole wall. A flaw that's changed keeps its depth until you ask to measure it again.
- Positions and lengths are whole millimeters. A pipe is 20 to 3000 mm across, with up to 60 flaws and 60 earlier repairs. A new size is refused if anything on record wouldn't fit it.
- A question can't be left while it has an entry that isn't recorded. Such an entry is cleared by a reload, by Undo or Redo, by opening another weld, or by a change in another tab, and it goes with its flaw if that's removed.
- While a depth is typed, changing a limit or removing another flaw is refused if that would take its question away. Other changes keep what's typed.

## The code

All of it is in site/src.

- **Rules,** with no vars or views: ring, cover, joint, standard, setting, groups, stretch, finding and assessment. promises and zero_mark hold only proofs.
- **State:** inspection is what's saved, and interview is what's being typed.
- **Views:** app, toolbar, a `_step` file for each question, dial and marking for the ring, film for the unrolled weld, flaw_log and clauses.

It uses Stet's look, data_table, undo, tabs, menus, dialog, toasts, tooltips and icons. It leaves out extra/zoomable and extra/gestures, which turn a drag into a pan, since here a drag marks an arc.
