# Rock Core Logger

This is a web page for a technician who sites village wells. She marks what she sees in generated trays of drill core. The page turns her marks into a depth log that shows where water might enter, and then designs the well and says what pipe to order.

It's written in Stet, whose pages are experimental, and has been tried only in Chromium. There's no server, and holes are saved in the browser.

## Words to know

- **Core** is the cylinder of rock that a drill brings up. It's laid in trays of five rows. Each row holds a meter, and reads like a line of a book.
- A **run** is the stretch that was drilled in one go, before the core was pulled up.
- A **block** is a piece of wood that the drillers lay at each end of a run, with the depth written on it. Every depth in the log is worked out from the blocks.
- A **break** is where two pieces of core meet. A **fracture** is a break that was already in the ground, and so could carry water. A **stained** one has rust on it, which shows that water has moved there.
- A **gap** is a space that the drillers left where core washed away. A **loss** is the mark that puts a run's missing core at a gap or a break.
- **Recovery** is the share of a run that came up as core.
- **RQD**, the Rock Quality Designation, is the share of a run that's in sound sticks of core, 10 cm or longer. A low RQD means broken rock, which is good news for a well.
- A **zone** is a cluster of fractures. It's a place to try, and no promise of water.
- A well's pipe is **screen** where it has slots to let water in, and **plain casing** elsewhere. The **sump** is its bottom end.

## Log a hole and order its well

Start the page from the project's top folder, which takes Node 22.15 or later, and open the address that this prints:

    stet run --watch

A first visit opens on an example, which is logged down to 39.50 m and has two runs left. Choose **Tray 3**, which has all the places below. The lens under the tray gives the row and the centimeter that you're pointing at.

1. **Mark the blocks.** Choose **Block**, click the block at row 3, 73 cm, and press **Save** to accept its 41.50. Do the same for the block at row 5, 70 cm, which says 43.40. The page now says "Draft: 13 unjudged breaks."
2. **Name the rock.** Choose **Gneiss**, and drag from row 1, 71 cm to row 5, 67 cm. Choose **Dolerite**, and drag from row 2, 18 cm to row 3, 80 cm. Choose **Granite**, and drag from row 3, 81 cm to row 5, 20 cm.
3. **Judge the breaks.** Choose **Stained**, and drag along row 2 from 10 cm to 44 cm. Choose **Natural**, and drag along row 2 from 46 cm to 95 cm. Choose **Drill**, and drag from row 3, 5 cm to row 5, 67 cm.
4. **Check the log.** The page now says "All logged", and the log is headed "29.00–43.40 m · 98% recovered · RQD 90% · 27 fractures". Press **Check my marks**, which says "The whole hole is logged, and every mark agrees with the core." Then press **Close**.
5. **Design the well.** Under **Well design**, below the runs, type 20 in **Water level** and press Enter. The page draws the well, and says "Order 6 m of screen and 36 m of plain casing."
6. **Hand it over.** Choose **Export**, and then **Print a report**. That menu also has pictures and CSV sheets.

The example's one gap already has its loss. In another hole, choose **Loss** and click a gap to put the run's missing core there, and click it again to give it a length. A click also names one piece, or judges one break, and the lens shows what to look for.

**New hole** drills up to six trays in one of three kinds of ground. **Next to log** leads to whatever is left to mark. **Guide** lists the keys. While they're in use, a yellow cursor shows their place on the tray, and a white outline shows what Enter would mark.

## The rules

### Depths and runs

- Lengths are whole centimeters, and a depth that's typed can be from 0 to 300 m. Percentages are rounded down.
- A log goes from its first marked block to its last, both included. With fewer than two marked blocks there's no log.
- A run's recovered and lost lengths add up exactly to its length, so it can't recover more than that. A block's depth is refused if it would leave a run shorter than its core, or two blocks level or out of order. The page then says what would fit, or which other block to correct.
- Any other depth is accepted, even a misread one, and the figures go by it. If a misread block further down leaves no room for the right depth, correct or erase that one first.
- No depth carries two rock types.

### Lost core

- Lost core is at the bottom of its run, as "Lost, not placed", until a loss is marked. That makes it "Core lost".
- Losses with no length share evenly what hasn't been measured, and the odd centimeters go to the upper ones.
- If a corrected block leaves less room, measured losses shrink, from the deepest up.
- A sliver that the drill ground away at the bottom of a run stays "Lost, not placed".

### Fractures, RQD and zones

- Only a break that's marked natural or stained is a fracture. A drill break never counts, and nor does one that hasn't been judged.
- A break at the end of a row or a run is never natural, and can't be marked so.
- For RQD, only a fracture, a loss or an end of the log ends a stick. So a stick carries on across a block, since the drill made that break.
- Fractures per meter go by the recovered length.
- A zone is three or more fractures, each within 15 cm of core of the next. No loss splits it, since the most shattered rock is what washes away, and a misread block has its own warning.
- Zones rank by their fractures, then by their stains, and then from the top down.
- The log's chart has room to label 24 layers, and leaves the thinnest unlabeled after that. The Layers sheet has them all.

### What's left, and Check my marks

- A misread block is among the depths left. **Next to log** takes it with the unmarked ones, from the top down.
- **Check my marks** compares the marks with what the generator put in the core. It allows 3 cm in a boundary between two rocks, and in the length of a gap.

### Drafts

A log is a draft while it has any of these within it, and its warning counts them in this order:

- a misread block, whose marked depth differs from what's written on it
- a skipped block, which has no marked depth
- an unplaced gap, which has no loss marked on it
- an unjudged break.

Nothing else makes a log a draft, so unnamed rock doesn't, and nor does a sliver that was ground away. A wrong name, a wrong cause, a wrong length of loss or a loss where there's no gap doesn't either, even if it moves a screen. Those are her judgment, and are for **Check my marks** to find. Where there's no log, there's no warning.

A well's design carries the log's warning. It has one of its own if the hole's first or last block is unmarked, which doesn't make the log a draft.

The log and the design each show their warnings on the page, in their picture and in print. While either has one, its picture and its sheets have "draft" in their names.

### The three entries

- **Water level** is the deepest that the water falls, while pumping in the dry season.
- **Screen on hand** is whole meters from 1 to 99, or blank for no limit.
- **Pump depth** is where she'd like the pump. It's typed like the water level, to the centimeter, and may be blank.
- All three can be given before there's a design, and are saved with the hole.
- An entry is taken at Enter, or on leaving its field. Until then it isn't saved or printed. A bad one is refused, and the field goes back to what it had.

### The well

There's a design once there's a log and a water level, and it follows the marks. Pipe comes in 1 m lengths, with joints at whole meters from the ground. A fracture on a joint belongs to the meter below.

1. A meter is wanted if it holds a fracture of a zone, or any "Core lost". "Lost, not placed" doesn't count.
2. A wanted meter is too shallow if its top is less than 10 m deep, or less than 3 m below the water level.
3. The other wanted meters are screen. If there's too little on hand, it goes to those with the most fractures, in a zone or not, then the most stained, then the deepest.
4. The pipe ends with 1 m of sump below the last screen. The rest is plain casing, and the sump is ordered as that.
5. Cement goes from the ground to 6 m. Gravel goes from 2 m above the first screen to the bottom of the log or the pipe, whichever is deeper. On the gravel is 1 m of clay, and the rest is backfill.
6. If the pipe ends below the log, the page says how far to drill on. "Drill on to 301.00 m." is right for a screen at 299–300 m, since the limit of 300 m is only on what's typed.

With no meter screened, there's no well.

### The pump

- The pump is always in plain casing, at least 2 m under water, and above every screen. So a pump depth is safe from 2 m below the water level to 1 cm above the first screen. It needs no more distance from a screen, since she allows for its length.
- The pump is at the pump depth. If that's blank or isn't safe, it's 1 m above the first screen.
- A pump depth that isn't safe stays in its field, and is used as soon as the marks and the other entries allow it. Until then **Well design** has a warning, which doesn't make a draft.
- The drawing, the list of parts and the Well sheet always give the pump the same depth. The pump depth changes nothing else in the design or the log.

### The well's drawing, files and report

- The drawing is to scale, except that a stretch of over 4 m in which nothing begins or ends is drawn as 4 m, with a break across it.
- The pump ends a stretch, so no break hides it. It's drawn 1 m tall around its depth, so within half a meter of a screen its sign overlaps that.
- The drawing grows until every part and zone has its label, so a very long one runs over several sheets of paper.
- The printed report is what to hand a driller, on upright paper. It has the pump's warning and "Drill on", which the well's picture and sheet go without.
- Where there's no well, there's no picture or sheet of one, but the report still says so, and what was left out. A report without a design leaves that section out.

### Presses that mark nothing

The page can't always tell whether a press on the tray was meant, so it ignores these:

- A finger or a pen marks nothing if it lands within half a second of a scroll, however long it then stays. A mouse needn't wait for a scroll.
- No press marks within half a second of a click or a tap on something that then went away, such as a dialog or a menu. It could be the rest of a double click.
- Once a second finger is down, anywhere on the page, that touch marks nothing, even if it's only a resting palm.
- A drag is dropped if the tray scrolls by over a centimeter of core while it's held.

### Undo

- Undo covers the marks and the three entries, and goes back 200 changes. It lasts until another hole is opened, the page is reloaded, or another tab saves.
- While an entry's field shows just what's saved, Ctrl+Z and Ctrl+Shift+Z there do what Undo and Redo do. Otherwise Ctrl+Z first takes back all that's being typed, and Ctrl+Shift+Z does nothing.
- The browser's own undo never changes an entry that has been taken.

### Saving

There's no backup for now. A hole's marks are only in this browser, and no export can be read back in. With one tab, a reload opens the hole that was open. Deleting the last hole brings back the example.

A saved hole is never overwritten or deleted because it couldn't be read:

- Each is checked as it's read: its core has to be in order, its marks in place, and its blocks far enough apart. One that fails is left in the browser, and the page says that it couldn't be read. It can't be downloaded or deleted.
- If the browser refuses a read, the page says so. With no hole to show, it shows the example, and marks on that are saved as a separate hole. If that's left untouched, a reload that can read goes back to the hole that was open before.
- If another tab has saved too, the holes that this one shows may be out of date. It then refuses to mark, rename, delete or otherwise change them until it can read again.

## Known limits

These stay as they are.

- A click in the last 3 cm of a tray can mark or erase a loss at the start of the next, with no outline.
- A control character pasted into a hole's name makes exported pictures that won't open.
- A long name in capitals can be cut off in those pictures, in a wide font.
- The keys lose their place after a question, if the mouse is resting on the tray.
- On a zoomed page, one finger moving sideways on the tray marks, and doesn't pan.

## What's proved, and what's only tested

The proofs take her marks and entries as true. So a drill break that she calls natural does count as a fracture, though **Check my marks** points it out. And "under water" means below the water level that she gave.

### The log

The proofs go from a hole's marks to its log, which is `log_of` in site/src/rules/depth_log.stet. It's proved to give a log for every hole, with no panic.

- **Fractures.** It's proved that each break in the log that's marked natural or stained is one fracture, and that no other break is a fracture or changes the log at all. A break at the end of a row or a run can never be one. Each run's count of fractures and its RQD, and the zones and their ranking, are proved to follow the rules above. Fractures per meter, the grades of RQD and the totals at the top of the chart are only tested. It's also only tested that the generator says which breaks end a run, and that a break is drawn with the look of its cause.
- **Lengths.** It's proved that a run's recovered and lost lengths add up to the difference between the depths marked on its two blocks. What's recovered is the rock between those blocks, and what's lost is placed as "Lost core" says. Recovery is 100% only if nothing was lost, and RQD never counts more core than was recovered. Writing and reading meters, the length on a loss's tag, and the longest loss that can be typed are only tested.
- **Rock types.** It's proved that the log begins at the first marked block and ends at the last, and that each centimeter of rock between them gets one depth, in tray order. The layers fill the log without overlapping, and each has the name that was marked on its core, all the way through. The label, color and pattern that are shown for a name are only tested.

### The marks

These are proved:

- Making or erasing a mark changes no other, and a tool changes only the places that a click or a drag picked out. That it picks out the right ones is only tested.
- A block's depth is refused exactly when the rule above says so.
- Every mark lies within the core, on a thing of its own kind: a depth on a block, a name on rock, and a cause or a loss on a break. For depths and losses, that's checked each time one is marked.
- A generated core has its blocks, breaks and gaps within it, and in order. That the generator always makes a core is only tested.

### Drafts and what's left

These are proved:

- A log has a warning exactly when it's a draft. Which breaks need judging is only tested.
- A design has one warning if the log is a draft, and one if the first or last block is unmarked.
- A draft always has something left to log.

The warnings' words and counts, and where they're shown, are only tested. So are what's counted as left to log, **Check my marks**, and that the page says "All logged" only when nothing is left.

### The design

These are proved of `design_of` in site/src/rules/design.stet, which never panics:

- There's a design exactly when there's a log and a water level. Its screens, pipe and fill follow the well's first five rules, and it counts the meters that were left out for each reason.
- The pump is always at a safe depth, which is the pump depth whenever that's safe, and otherwise 1 m above the first screen. That allows nothing for the pump's length.
- A well's design reports a pump depth exactly when that isn't safe, along with just the depths that are. It says to drill on exactly when the pipe ends below the log, and as far as the pipe's end.
- The pump depth never changes the log, the screens, the pipe, the fill or the order.
- Every screen is on a wanted meter, at least 10 m deep, with gravel around it, and no more is used than is on hand.
- Every depth of the pipe has exactly one part and one fill, and the order adds up to its length.
- Marking never changes any of the three entries, and giving an entry never changes a mark or the log.

The rest of the well is only tested:

- reading what's typed in the three fields
- the order's wording, the list, the drawing and the Well sheet, including that they give the pump the same depth, and that no break in the drawing hides it
- that the page shows and words the pump's warning and "Drill on" as the design has them, and how many of a zone's fractures are screened.

### The page

Nothing outside site/src/rules is proved. Tests cover the pointer, touch and the keys, undo, saving, two tabs at once, and what the page draws and exports. The keys for undo are tested against a plain model, and the example above is a test too.

Page tests try stray presses with each kind of tool and each dialog, and test/phone.py adds real glides and zooms, in Chromium's emulation of a phone. No real phone or pen has been tried.

A page test can't make the browser refuse a read, so test/refused_read.py does, by making IndexedDB's reads throw in Chromium while its writes still work. Other ways of refusing are untested, such as storage that won't open at all, or a read that fails partway.

## The code

    stet prove          # proves the claims
    stet test           # needs Chromium
    stet test --scripts # also runs test/, which needs Python 3
    stet release        # writes the site to site/dist

In site/src, rules/ has all that's proved, with no vars or views. Read core, hole, runs and depth_log first, and then screens, well and design. After those, progress has what's left to log, drafts the warnings, and mistakes what **Check my marks** finds. The lemmas in rules/proofs can be skipped.

Outside rules/, logbook.stet has what's saved, bench.stet the tool in hand, tray/drag.stet the drag, and tray/strays.stet the presses that begin none. tray/ and chart/ draw the core and the log, and well/ has the design's section, its entries and its picture. inks.stet has the colors that stand for things.

The page tests are filed by subject, and each file's heading says what belongs in it. Most are beside the code that they try, under its name. A subject that crosses several modules has a file of its own: draft.tests, saving.tests, undo.tests, tray/strays.tests and well/pump.tests. Their shared helpers are in hands.tests, for what a person does, and eyes.tests, for what she reads. Tests have their own expected words and figures, and no spec function or slow model is shared with the code that it checks.

The page uses Stet's look, data_table, undo, dialog, menus, tabs, toasts, tooltips, shortcuts and icons. Two parts that might fit were left out. extra/zoomable pans by dragging, and here a drag marks the core. extra/panes fills a fixed frame, while this page scrolls and sizes the log by the window's height. The well's parts are a plain list and not a data_table, since they have one order, and have to print whole however many there are.
