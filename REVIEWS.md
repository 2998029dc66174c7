# Reviews

## 2027-01-08, after Quarter turn

**No bug was found.** Sizes here are width × depth × height, in mm.

### What was tried

All of it was on the built page in Chromium, but for the last line.

- 150 random designs, each at all four turns, and some after *Choose for me*. A separate model checked the pads against the areas and the ranges, the outside size, the gross weight, the worst shock, the tightest doorway, the number of dangers, where each area and foam went in a turn, and that four presses restore the design. It always agreed.
- Odd entries, such as 14,5 and 1,200 and 1e2, and a depth in metres. Each was read as meant, or refused with the old value kept.
- Pressing a button or dragging while a field was half typed, drags that leave the face or are called off, and undo and redo by keyboard.
- Save and Open, the same file twice, damaged files, full storage, and going back to a page after another tab had changed the design.
- Each step at a printed page's width, the Object step and the cutting list at a phone's, and a cutting list of 1,210 pieces.
- Eight patterns of 60 areas on a face of 5,000 × 5,000, for time.
- 48,000 random designs, through the rules alone, before and after a turn. No turn changed the number of flagged faces.

### For the owner to decide

README.md allows each of these, but they could hurt a user. The worst come first.

1. **A crate that may be too weak gets the all-clear.** An object of 1,000 × 1,000 × 1,000 at 1,000 kg gets it on Polyethylene 65, in 9 mm plywood with no skids. README.md says that strength isn't checked, but the page and its printout don't. Should they?
2. **The CSV doesn't say how the object is packed.** Turn a slab of 800 × 160 × 1,400 twice, and download its list. The faces go by how it lies, but nothing in the file says "Packed upside down". The ticket asks for that only on screen and in print. Do packers ever work from the file?
3. **A turn can give a face worse pads than it had, and lose the all-clear.** Take 260 × 600 × 650 at 29 kg and 95 G, on 25 mm of Polyester 33, with an area on the front at 0 across and 80 up, 260 wide and 10 high. It gets the all-clear, with 1,638 cm² of pads on the front. After one press the front has 1,430 cm², and "Front would feel 100 G", though the old pads would still fit if they were turned. The figure is true of the new pads, so nothing unsafe is passed. It's rare: a turn changed the worst shock in 58 of 36,000 random designs with areas. Should a face get equally good pads however it lies?
4. **Opening files can push out work that was never saved.** Work on a design, and then open eleven different files, changing none. The design is gone from *Start from* with no warning, and after a reload Undo can't bring it back. Should a file that's unchanged take one of the ten places?
5. **A crowded face freezes the page for longer than README.md said.** Take 5,000 × 400 × 5,000 at 1,000 kg and 50 G, on 25 mm of Polyether 22. On the front, put 30 strips each way, 2 mm wide and 80 mm apart, starting by one corner. A change took 3 to 5 seconds, and *Choose for me* 12 to 17, with no sign that it's working. With 60 small areas, *Choose for me* took about a second.

## 2027-01-08, a second look

**No bug was found.** This review looked where the one above didn't, at the same code.

### What was tried

All of it was on the built page in Chromium, but for the last line.

- Four random sessions across all five steps, with about 1,900 moves in all. Undo and Redo agreed with a separate model. At every fifth move, the words, fields and drawings were the same as on a freshly loaded page.
- Reordering doors by drag and by keyboard, with a field half typed and with an undo in mid-drag. Removing a door and undoing it, and a route of 300 doors.
- Ctrl+Z inside a field, the wheel over one, nonsense in the fragility, and units after a number.
- Designs and files that three earlier builds had saved. Each opened unturned, with the crate that it had.
- Blocked storage, an unreadable save, and another tab replacing the design while the caret was in a field. Files with a byte order mark, doubled, deeply nested, or of 50 MB.
- A cutting list printed to an A4 PDF, the list sorted by each column, and a door named `=SUM(1,2) "é"` in the CSV.
- Swipes on a phone, the other three steps at its width, dark mode, forced colours, and the cutaway's labels for rods and sheets of 5,000 mm.
- 50,000 random faces with up to four areas, through the rules alone. In the 8,154 where four equal squares in the corners would do with no warning, the page's pads had none either. No bare face got lopsided pads.

### For the owner to decide

Nothing rules these out, but they could hurt a user. The worst come first. The five above are still open.

1. **On a phone, a swipe that's meant to scroll moves an untouchable area.** Open the landscape at 390 px wide, where the face's drawing takes 340. Swipe up, starting on the paint. The page doesn't scroll, and *Paint* goes from 120 up to 240, with no notice. Two pads then each lie on 30 × 30 mm of the real paint, and no finding is added. Undo puts it back, if she notices. Should a finger have to hold an area before it moves?
2. **The printed all-clear doesn't say what it rests on.** Give the clock a fragility of 25, and it has six dangers. Set the drop to 300, and print the cutting list. It says "No face would feel more than the 25 G that it can take", but nowhere gives the drop or the trolley's height, or says that the foam figures are samples. A lender could take it for a real rating. The CSV has none of these either, nor the object's name or *Keep upright*. Should they?
3. **A unit after a number is dropped, with no notice.** Typing "30 lb" as the clock's weight gives 30 kg and the all-clear, with pads for more than twice its weight. "700 g" gives 700 kg, and a width of "42 cm" gives 42 mm. The labels give the units, and the letters never show in the field. But "12 lb 4" is refused with a notice, so should these be?
4. **Pads can touch the edge of an untouchable area.** The landscape's front pads are 125 mm wide, on a frame of 125, so one that's cut or placed a millimetre out rests on the paint. README.md says to mark the area larger for a margin, but the page doesn't, and its own example leaves none. Should it?
5. **A panel under 25 mm thick can't be crated, and the page doesn't say so.** Take 600 × 20 × 800 at 3 kg. Its four edges are flagged, and *Choose for me* can't help. The flag says "No clear patch is 50 mm each way", though nothing is marked. README.md gives the limit, but such panels are common. Should the page advise a travel frame?
