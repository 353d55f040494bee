# Rock Core Logger

A web page for logging drill core at a village well. Mark generated trays of core, and it turns positions in the trays into depths, works out how much of each drilling run was recovered and how fractured it is, and draws a column with the zones where water might enter. Give it the water level, and it designs the well.

It's written in Stet, whose pages are experimental, and has been tried only in Chromium. There's no server, and holes are saved in the browser.

    stet run --watch    # serves it, and prints its address
    stet prove          # proves the claims
    stet test           # needs Node 22.15 or later, and Chromium
    stet test --scripts # also runs test/, which needs Python 3
    stet release        # writes the site to site/dist

## What the owner has decided

- A zone is three or more fractures, each within 15 cm of core of the next, and no loss splits it. The most shattered rock is what washes away, and a misread block has a warning.
- RQD carries a stick across a block, since the drill made that break. A break at the end of a row or a run is never natural.
- A sliver ground away at the bottom of a run stays "Lost, not placed", and doesn't make a draft.
- A run can't recover more than its length.
- There's no backup for now. A hole's marks are only in this browser, and no export can be read back in.
- "Drill on to 301.00 m." is right for a screen at 299–300 m. The limit of 300 m is on what's typed.
- A wrong or false loss makes no draft, even where it moves a screen. That's her judgment, like the cause of a break.
- An unsafe pump depth is kept, isn't used, and has a warning. It doesn't make a draft.
- The pump needs no distance from a screen. She allows for its length.
- The well's picture and sheet go without the pump's warning and "Drill on". The printed report is what to hand a driller, on upright paper.
- Undo goes back 200 changes.
- An entry that hasn't been taken isn't saved or printed.

## Using it

The page opens on an example with two runs left to log. **Next to log** leads through them.

1. **Block:** click a wooden block, and confirm its depth.
2. **A rock:** click a piece, or drag along the core.
3. **Natural, Stained or Drill:** click a break, or drag across several. The lens shows what to look for.
4. **Loss:** click a gap to put the run's missing core there, and again to give it a length.
5. **Well design,** under the runs: give the water level, the screen on hand if that's limited, and a pump depth if you'd like to choose it.

**Check my marks** compares your log with what the generator put in the core. **New hole** drills up to six trays in one of three kinds of ground. **Export** gives pictures, CSV sheets or a printed report. **Guide** lists the keys. While they're in use, a yellow cursor shows their place on the tray, and a white outline shows what Enter would mark.

## What doesn't mark

The page can't always tell whether a press on the tray was meant. So once it has moved under your hand, the tray waits **half a second**:

- A finger or a pen marks nothing if it lands that soon after a scroll, however long it then stays. A mouse needn't wait for a scroll.
- No press marks that soon after a click or a tap on something that then went away, such as a dialog or a menu. It could be the rest of a double click.

Once a second finger is down, anywhere on the page, that touch marks nothing, even if it's only a resting palm. A drag is also dropped if the tray scrolls by over a centimeter of core while it's held.

## Drafts

A log is a draft while it has any of these, from its first marked block to its last, both included:

- a misread block, whose marked depth differs from what's written on it
- a skipped block, which has no marked depth
- an unplaced gap, which has no loss marked on it
- an unjudged break.

The warning counts them in that order, on the page, in the picture and in print, and a draft's files have "draft" in their names. With fewer than two marked blocks there's no log, and no warning.

A misread depth is accepted, and the figures go by it. That block is among the depths left, and **Next to log** takes it with the unmarked ones, from the top down. If a misread block further down leaves no room for the right depth, correct or erase that one first.

Unnamed rock doesn't make a draft. Nor does a wrong name, cause or length of loss, or a loss where there's no gap, which are for **Check my marks** to find.

## The well

**Well design** follows the marks, once there's a log and a water level. That's the deepest that the water falls, while pumping in the dry season. The screen on hand is whole meters from 1 to 99, or blank for no limit. The pump depth is typed like the water level, to the centimeter, and may be blank too. All three can be given before there's a design, are saved with the hole, and are covered by undo. An entry is taken at Enter, or on leaving its field. A bad one is refused, and the field goes back to what it had.

While one of those fields shows just what's saved, Ctrl+Z and Ctrl+Shift+Z there do what Undo and Redo do. Otherwise Ctrl+Z first takes back all that's being typed, and Ctrl+Shift+Z does nothing. The browser's own undo never changes an entry that has been taken.

Pipe comes in 1 m lengths, with joints at whole meters from the ground. A fracture on a joint belongs to the meter below.

1. A meter is wanted if it holds a fracture of a zone, or any "Core lost". "Lost, not placed" doesn't count.
2. A wanted meter is too shallow if its top is less than 10 m deep, or less than 3 m below the water level.
3. The other wanted meters are screen. If there's too little on hand, it goes to those with the most fractures, in a zone or not, then the most stained, then the deepest.
4. The pipe ends with 1 m of sump below the last screen. The rest is plain casing, and the sump is ordered as that.
5. The pump is at the pump depth. If that's blank or isn't safe, it's 1 m above the first screen.
6. Cement goes from the ground to 6 m. Gravel goes from 2 m above the first screen to the bottom of the log or the pipe, whichever is deeper. On the gravel is 1 m of clay, and the rest is backfill.

The pump is always in plain casing, at least 2 m under water, and above every screen. So a pump depth is safe from 2 m below the water level to 1 cm above the first screen. One that isn't stays in its field, and is used as soon as the marks and the other entries allow it. Until then the section and the printed report have a warning, which doesn't make a draft. The drawing, the list and the Well sheet always give the pump the same depth, and the pump depth changes nothing else in the design or the log.

With no meter screened there's no well, and it has no picture or sheet. A printed report still says so, and what was left out. A report without a design leaves the section out.

The drawing is to scale, except that a stretch of over 4 m in which nothing begins or ends is drawn as 4 m, with a break across it. The pump ends a stretch, so no break hides it. It's drawn 1 m tall around its depth, so within half a meter of a screen its sign overlaps that. The drawing grows until every part and zone has its label, so a very long one runs over several sheets of paper.

A design carries the log's draft warning. It has one of its own if the hole's first or last block is unmarked, which doesn't make the log a draft. Either shows in the well's picture and in print, and puts "draft" in the names of that picture and the Well sheet.

## Saving

With one tab, a reload opens the hole that was open. A saved hole is never overwritten or deleted because it couldn't be read:

- Each is checked as it's read: its core has to be in order, its marks in place, and its blocks far enough apart. One that fails is left in the browser, and the page says that it couldn't be read. It can't be downloaded or deleted.
- If the browser refuses a read, the page says so. With no hole to show, it shows the example, and marks on that are saved as a separate hole. If that's left untouched, a reload that can read goes back to the hole that was open before.
- If another tab has saved too, the holes that this one shows may be out of date. It then refuses to mark, rename, delete or otherwise change them until it can read again.

## The rules

The proofs go from a hole's marks to its log, which is `log_of` in site/src/rules/depth_log.stet. It's proved to give a log for every hole, with no panic.

They take your marks and entries as true. So a drill break that you call natural does count as a fracture, though **Check my marks** points it out. And "under water" means below the water level that you gave.

| Rule | What's proved | What's only tested |
|-|-|-|
| Breaks caused by drilling or by the end of a row never count as fractures. | Each break in the log that's marked natural or stained is one fracture. No other break is a fracture, or changes the log at all. A break at the end of a row or a run can never be one. Each run's count of fractures and its RQD, and the zones and their ranking, follow from those fractures by the rules in this README. | Fractures per meter, the grades of RQD, and the totals at the top of the chart. That the generator says which breaks end a run, and that a break is drawn with the look of its cause. |
| Recovered and lost lengths add up exactly to each run's length. | They add up to the difference between the depths marked on the run's two blocks. What's recovered is the rock between those blocks, and what's lost is placed as "Where the brief was silent" says. Recovery is 100% only if nothing was lost, and RQD never counts more core than was recovered. | Writing and reading meters, the length on a loss's tag, and the longest loss that can be typed. |
| No depth carries two rock types. | The column begins at the first marked block and ends at the last. Each centimeter of rock between them gets one depth, in tray order. The layers fill the column without overlapping, and each has the name that was marked on its core, all the way through. | The label, color and pattern that are shown for a name. |

These are proved of the marks:

- Making or erasing a mark changes no other, and a tool changes only the places that a click or a drag picked out. That it picks out the right ones is only tested.
- A block's depth is refused exactly when it would leave two marked blocks out of order, level with each other, or too close for the rock between them.
- Every mark lies within the core, on a thing of its own kind: a depth on a block, a name on rock, and a cause or a loss on a break. For depths and losses, that's checked each time one is marked.
- A generated core has its blocks, breaks and gaps within it, and in order.

And these of drafts:

- A log has a warning exactly when it has a misread block, a skipped block, an unplaced gap or an unjudged break. Which breaks need judging is only tested, as are the warning's words and counts, and where it's shown.
- A draft always has something left to log. That the page says "All logged" only when nothing is left is tested.

And these of the well, from `design_of` in site/src/rules/design.stet, which never panics:

- There's a design exactly when there's a log and a water level. Its screens, pipe, fill and pump follow the six rules above, and it counts the meters that were left out for each reason.
- The pump is in plain casing, at least 2 m under water, and above every screen. That's true of its depth, and allows nothing for its length: it can be just 1 cm above a screen.
- The pump is at the pump depth whenever that's safe. Otherwise, and when that's blank, it's 1 m above the first screen.
- The pump depth never changes the log, the screens, the pipe, the fill or the order.
- Every screen is on a wanted meter, at least 10 m deep, with gravel around it, and no more is used than is on hand.
- Every depth of the pipe has exactly one part and one fill, and the order adds up to its length.
- A design has one warning if the log is a draft, and one if the first or last block is unmarked. Their words are only tested.
- Marking never changes the water level, the screen on hand or the pump depth. Giving one of those never changes a mark or the log.

The rest of the well is only tested:

- reading what's typed in the three fields
- the order's wording, the list, the drawing and the Well sheet, including that they give the pump the same depth, and that no break in the drawing hides it
- the warning about a pump depth, when to drill on, and how many of a zone's fractures are screened.

Nothing outside site/src/rules is proved. Tests cover the pointer, touch and the keys, undo, saving, two tabs at once, and what the page draws and exports. What's counted as left to log and **Check my marks** are only tested too, as is that the generator always makes a core.

A page test can't make the browser refuse a read, so test/refused_read.py does, by making IndexedDB's reads throw in Chromium while its writes still work. Other ways of refusing are untested, such as storage that won't open at all, or a read that fails partway.

That a scroll, a pinch or a double click marks nothing is only tested. Page tests try each kind of tool and each dialog, and test/phone.py adds real glides and zooms, in Chromium's emulation of a phone. No real phone or pen has been tried. The keys for undo are tested against a plain model.

## Where the brief was silent

- Lengths are whole centimeters, and depths go to 300 m. Percentages are rounded down.
- A depth that leaves a run shorter than its core is refused, and the page says what would fit, or which other block to correct.
- A break that hasn't been judged doesn't count as a fracture.
- Lost core is at the bottom of its run until it's placed. Unmeasured losses share what isn't measured evenly, with the odd centimeters going to the upper ones. If a corrected block leaves less room, measured losses shrink, from the deepest up.
- RQD is the share of a run in sticks of 10 cm or more. Only a fracture, a loss or an end of the log ends a stick, so one can carry on past a block. Fractures per meter go by the recovered length.
- Zones rank by their fractures, then by stains, and then from the top down. A zone is no promise of water.
- **Check my marks** allows 3 cm in a boundary between two rocks, and in the length of a gap.
- The chart has room to label 24 layers, and leaves the thinnest unlabeled after that. The Layers sheet has them all.
- Undo lasts until another hole is opened, the page is reloaded, or another tab saves. Deleting the last hole brings back the example.

## The code

In site/src, rules/ has all that's proved, with no vars or views. Read core, hole, runs and depth_log first, and then screens, well and design. The lemmas in rules/proofs can be skipped. logbook.stet has what's saved, bench.stet the tool and the drag, and tray/strays.stet the presses to ignore. tray/ and chart/ draw the core and the log, and well/ has the design's section and its picture.

It uses Stet's look, data_table, undo, dialog, menus, tabs, toasts, tooltips, shortcuts and icons. Two parts that might fit were left out. extra/zoomable pans by dragging, and here a drag marks the core. extra/panes fills a fixed frame, while this page scrolls and sizes the log by the window's height. The well's parts are a plain list and not a data_table, since they have one order, and have to print whole however many there are.
