# Reviews

Since these were written, bugs 1 and 2 of the first review have been fixed, and so have bugs 1 to 3 of the second. README.md has what the owner decided. Still open are the first review's bug 3 and its click at the very end of a tray, and the second's bugs 4 and 5.

## 2027-01-08, of a437cf6

Three bugs, and none is in the log's figures or the well's rules. All was tried on the built site, in Chromium.

- 79 new holes of up to six trays were marked with the mouse, with skipped and misread blocks, wrong causes, and false and measured losses. They were given 474 sets of entries, with pump depths on each side of both limits. All five sheets agreed with a separate model written from README.md, and so did the pump in the list and the drawing.
- Also tried: odd entries and names, undo by the button and by the keys, two tabs, a frozen tab, going back to the page, a full disk, storage that won't open, a saved hole cut short, 200 saved holes, six trays stretched to 300 m, printing on A4 (in dark mode too), a phone's width, and 6,000 generated cores.

"Finished" is the example logged to 43.40 m without a mistake.

### Bugs

1. **Ctrl+Z in Pump depth can clear Screen on hand, which changes the order.**
   - Input: finished, with a water level of 20. Type 3 in Screen on hand, and press Enter. The page says "Order 3 m of screen and 39 m of plain casing." Call the break at tray 3, row 2, 48 cm a drill break. Click Pump depth, type 2, press Ctrl+Z twice, and click Export.
   - Right: the first press takes back the 2, and the second undoes the last change, which is the mark, or else does nothing. Undo goes back in order, so the 3 stays.
   - Seen: the second press passes over the mark, moves to Screen on hand and empties it, while the design still goes by 3. The click saves that blank as a new entry, and the page says "Order 6 m of screen and 36 m of plain casing." The mark is still there.
   - Also seen: after typing in a field and taking that back, or retyping what it held, Ctrl+Z there doesn't undo its own entry. The Undo button is right.

2. **A tab that's out of date refuses a change to a hole, but deletes it, with the other tab's work.**
   - Input: drill a hole, and open it in two tabs. Make the first tab's reads fail, as test/refused_read.py does. In the second, mark the blocks and give a water level. In the first, which still shows an unmarked hole, choose Delete… and confirm.
   - Right: a refusal. README.md says that such a tab "refuses to mark, rename or otherwise change them until it can read again".
   - Seen: a water level there is refused with "That wasn't saved", but the hole is deleted for good, with marks that this tab never showed. The only hint is the general warning that some holes may be missing.

3. **A control character in a hole's name makes a picture that won't open.** This is a small one.
   - Input: rename the hole with pasted text that has U+000B in it, which is how some office programs copy a line break. Export the well as a picture.
   - Right: an SVG that opens, or a name that's refused or cleaned.
   - Seen: the name is taken, and the file isn't well-formed XML.

### For the owner to decide

These look deliberate, or README.md names them, but they could hurt someone.

- **The well's picture and sheet leave out two notes that the page and the printout have.** With a pump depth of 24 and a water level of 22.01, both files have the pump at 30.00 m, and nothing says that her depth was set aside. That's the question at the top of README.md. Nor do they say "Drill on to …" when the pipe is longer than the hole.
- **A pump 1 cm above a screen counts as safe.** Finished, with a water level of 20, a pump depth of 30.99 has no warning, and the screen begins at 31.00 m. The rule takes the pump as a point, and a real one has length. Should it keep a distance?
- **A click at the very end of a tray can change the next tray, unseen.** On the example, correct the block at 39.50 m to 40.50, and click tray 2, row 5, 99 cm with Loss. That puts 1 m of "Core lost" at 38.86 m, with no tag or outline on the open tray. Erase at 97 cm removes that loss, and not the rock's name under the pointer.

## 2027-01-08, of 20a0a7f

The code is as it was in the review above, whose bugs are still open. This one looked at how marks get made, and found five more bugs. Three make marks that she didn't mean, with no warning. All was tried on the built site, in Chromium. Touch was Chromium's emulation of a phone, 390 by 800, and not a real one.

Nothing was wrong in these:

- logging a whole hole by the keys, with the mouse away from the tray, and pressing keys while a dialog is open
- closing a menu or a dialog by a click on the tray, ending a drag outside it, and scrolling it with a finger, enlarged or not
- 63 clicks down the chart, sorting the runs, and printing six trays on Letter paper
- closing the tab or the browser straight after a mark, a read that fails partway, and another tab deleting the hole while an entry is being typed
- holes saved by the builds of c2e0c6b and 9322874, and a tab left open on those builds, which says that it can't save and overwrites nothing.

"Finished" is the example logged to 43.40 m without a mistake, here with a water level of 20.

### Bugs

1. **Touching the tray to stop a scroll marks the core.**
   - Input: finished, on a phone, with Natural in hand, as it is when the page opens. From below the tray, flick back toward the top. While the page is still gliding, stop it with a finger on the tray, and lift that. Mine landed by the drill break at tray 1, row 2, 46 cm.
   - Right: the page stops, and nothing is marked. The same touch on a tool's button doesn't press it.
   - Seen: the drill break is saved as natural, and the log goes from 27 fractures to 28, with no message or draft. It happened in four tries out of four. With Erase in hand, the piece under the finger loses its name.

2. **A pinch to zoom can mark or erase meters of core.**
   - Input: finished, on a phone, with Natural in hand. Put a finger on tray 1, row 3, 40 cm, and move it 20 pixels left. Put a second at 70 cm, spread each by 30 pixels, and lift both.
   - Right: the page zooms, and nothing is marked, as happens when the first finger has moved 10 pixels or less. Neither finger left row 3.
   - Seen: the page zooms, and six breaks are saved as natural: the drill break at 81 cm, and the five stained ones in row 4. The best zone goes from "5 stained" to "0 stained", with no message or draft.
   - With Erase, the second finger at 60 cm and a spread of 60 pixels each, it clears every mark from there to the end of the tray, including a block and a loss. The order goes from 6 m of screen to 4 m, as a draft.

3. **A double click on Save marks a second loss, which changes the order.**
   - Input: finished, in a page of 1366 by 768. With Loss, click the gap in tray 1, row 4. Type 20, and double-click Save.
   - Right: that loss is 20 cm, no other mark changes, and the page still says "Order 6 m of screen and 36 m of plain casing."
   - Seen: the second click goes to the tray under the dialog, and puts a loss at the start of row 5. The log has "Core lost" at 33.00–33.03 m, and the page says "Order 7 m of screen and 35 m of plain casing.", with no draft. It takes a break near where Save was, so it depends on the window. A double tap on the phone put one at row 3, 81 cm.

4. **The keys lose their place after a question, if the mouse is resting on the tray.** This is a small one.
   - Input: on the untouched example, click the empty end of tray 3, and leave the mouse there. Press B, Left, Left, Enter and Enter, which marks the block at 41.50 m. Press Right.
   - Right: the cursor stays on that block, and then goes to the one at 43.40 m, as it does with the mouse elsewhere. README.md says that a cursor shows the keys' place while they're in use.
   - Seen: the cursor vanishes, and Right goes to the start of the tray.

5. **An exported picture can cut off the end of the hole's name.** This is a small one, and depends on the reader's font.
   - Input: rename the hole "MWANAKOMBO WOMEN GROUP BOREHOLE NO 2", which is within the limit. Export both pictures, and show them as images in another page, where the system's font is DejaVu Sans.
   - Right: the whole name, since it's all that says which hole a picture is of.
   - Seen: both lose the "2". In lower case, the name fits.

### For the owner to decide

- **Undo goes back only 200 changes, and nothing says so.** After 205 marks, the first five can't be undone. README.md lists what ends undo, and this isn't there.
- **An entry that's typed but not yet taken is lost at a reload, and isn't in the browser's own printout.** Finished, type 29.5 in Water level without Enter. The field shows 29.5, while the design, and a PDF of the page, go by 20. README.md says that an entry is taken at Enter or on leaving its field, but on a phone, tapping the tray doesn't leave it.
- **The report doesn't fit A4 sideways.** The first sheet is blank, and the log is cut across the next two. Should it ask for upright paper?
