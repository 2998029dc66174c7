# Reviews

## 2027-01-08, after Quarter turn

**No bug was found.** Sizes here are width × depth × height, in mm.

### What was tried

All of it was on the built page in Chromium, but for the last line.

- 150 random designs, each at all four turns, and some after *Choose for me*. A separate model checked the pads against the areas and the ranges, the outside size, the gross weight, the worst shock, the tightest doorway, the number of dangers, where each area and foam went in a turn, and that four presses restore the design. It always agreed.
- Odd entries, such as 14,5 and 1,200 and 1e2, and a depth in metres. Each was read as meant, or refused with the old value kept.
- Pressing a button or dragging while a field was half typed, drags that leave the face or are called off, and undo and redo by keyboard.
- Save and Open, the same file twice, damaged files, full storage, and going back to a page after another tab had changed the design.
- Each step at a printed page's width, the Object step and the cutting list at a phone's, and a cutting list of 1,210 pieces.
- Eight patterns of 60 areas on a face of 5,000 × 5,000, for time.
- 48,000 random designs, through the rules alone, before and after a turn. No turn changed the number of flagged faces.

### For the owner to decide

README.md allows each of these, but they could hurt a user. The worst come first.

1. **A crate that may be too weak gets the all-clear.** An object of 1,000 × 1,000 × 1,000 at 1,000 kg gets it on Polyethylene 65, in 9 mm plywood with no skids. README.md says that strength isn't checked, but the page and its printout don't. Should they?
2. **The CSV doesn't say how the object is packed.** Turn a slab of 800 × 160 × 1,400 twice, and download its list. The faces go by how it lies, but nothing in the file says "Packed upside down". The ticket asks for that only on screen and in print. Do packers ever work from the file?
3. **A turn can give a face worse pads than it had, and lose the all-clear.** Take 260 × 600 × 650 at 29 kg and 95 G, on 25 mm of Polyester 33, with an area on the front at 0 across and 80 up, 260 wide and 10 high. It gets the all-clear, with 1,638 cm² of pads on the front. After one press the front has 1,430 cm², and "Front would feel 100 G", though the old pads would still fit if they were turned. The figure is true of the new pads, so nothing unsafe is passed. It's rare: a turn changed the worst shock in 58 of 36,000 random designs with areas. Should a face get equally good pads however it lies?
4. **Opening files can push out work that was never saved.** Work on a design, and then open eleven different files, changing none. The design is gone from *Start from* with no warning, and after a reload Undo can't bring it back. Should a file that's unchanged take one of the ten places?
5. **A crowded face freezes the page for longer than README.md said.** Take 5,000 × 400 × 5,000 at 1,000 kg and 50 G, on 25 mm of Polyether 22. On the front, put 30 strips each way, 2 mm wide and 80 mm apart, starting by one corner. A change took 3 to 5 seconds, and *Choose for me* 12 to 17, with no sign that it's working. With 60 small areas, *Choose for me* took about a second.
