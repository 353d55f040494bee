# Reviews

## 2027-01-08, of a437cf6

Three bugs, and none is in the log's figures or the well's rules. All was tried on the built site, in Chromium.

- 79 new holes of up to six trays were marked with the mouse, with skipped and misread blocks, wrong causes, and false and measured losses. They were given 474 sets of entries, with pump depths on each side of both limits. All five sheets agreed with a separate model written from README.md, and so did the pump in the list and the drawing.
- Also tried: odd entries and names, undo by the button and by the keys, two tabs, a frozen tab, going back to the page, a full disk, storage that won't open, a saved hole cut short, 200 saved holes, six trays stretched to 300 m, printing on A4 (in dark mode too), a phone's width, and 6,000 generated cores.

"Finished" is the example logged to 43.40 m without a mistake.

### Bugs

1. **Ctrl+Z in Pump depth can clear Screen on hand, which changes the order.**
   - Input: finished, with a water level of 20. Type 3 in Screen on hand, and press Enter. The page says "Order 3 m of screen and 39 m of plain casing." Call the break at tray 3, row 2, 48 cm a drill break. Click Pump depth, type 2, press Ctrl+Z twice, and click Export.
   - Right: the first press takes back the 2, and the second undoes the last change, which is the mark, or else does nothing. Undo goes back in order, so the 3 stays.
   - Seen: the second press passes over the mark, moves to Screen on hand and empties it, while the design still goes by 3. The click saves that blank as a new entry, and the page says "Order 6 m of screen and 36 m of plain casing." The mark is still there.
   - Also seen: after typing in a field and taking that back, or retyping what it held, Ctrl+Z there doesn't undo its own entry. The Undo button is right.

2. **A tab that's out of date refuses a change to a hole, but deletes it, with the other tab's work.**
   - Input: drill a hole, and open it in two tabs. Make the first tab's reads fail, as test/refused_read.py does. In the second, mark the blocks and give a water level. In the first, which still shows an unmarked hole, choose Delete… and confirm.
   - Right: a refusal. README.md says that such a tab "refuses to mark, rename or otherwise change them until it can read again".
   - Seen: a water level there is refused with "That wasn't saved", but the hole is deleted for good, with marks that this tab never showed. The only hint is the general warning that some holes may be missing.

3. **A control character in a hole's name makes a picture that won't open.** This is a small one.
   - Input: rename the hole with pasted text that has U+000B in it, which is how some office programs copy a line break. Export the well as a picture.
   - Right: an SVG that opens, or a name that's refused or cleaned.
   - Seen: the name is taken, and the file isn't well-formed XML.

### For the owner to decide

These look deliberate, or README.md names them, but they could hurt someone.

- **The well's picture and sheet leave out two notes that the page and the printout have.** With a pump depth of 24 and a water level of 22.01, both files have the pump at 30.00 m, and nothing says that her depth was set aside. That's the question at the top of README.md. Nor do they say "Drill on to …" when the pipe is longer than the hole.
- **A pump 1 cm above a screen counts as safe.** Finished, with a water level of 20, a pump depth of 30.99 has no warning, and the screen begins at 31.00 m. The rule takes the pump as a point, and a real one has length. Should it keep a distance?
- **A click at the very end of a tray can change the next tray, unseen.** On the example, correct the block at 39.50 m to 40.50, and click tray 2, row 5, 99 cm with Loss. That puts 1 m of "Core lost" at 38.86 m, with no tag or outline on the open tray. Erase at 97 cm removes that loss, and not the rock's name under the pointer.
