# Reviews

## 2027-01-08, of f970b2b

One bug found. Everything on the page was tried in the built game, in headless Chromium, with phones emulated.

### Bug

**1. On a small phone that's held sideways, the page can stick with no control in reach.**

- **Input.** A fresh game on a touch screen, in a window of 640×280. That's about what a 640×360 phone has left under its address bar. Only the top of the crest shows, so flick up from (600, 205) to (600, 35) in a quarter of a second to see the rest. Then swipe to get to Honk!, or back to the top. At 667×331, a flick of 0.3 s does the same.
- **Right answer.** The page scrolls, and Honk! can be reached. README.md says that the game works with a finger, and that the page fits windows of any shape.
- **What it did.** The page stopped 242 px down, with the dinosaur's picture filling the window and no button in view. Swipes up and down, at the left, the middle and the right, didn't move it at all. The player can't honk, undo, ask for a hint or choose another dinosaur. No tubes are lost.
- **Extent.** At 640×280 it stuck at each place where a flick ended from 216 to 279 px down. A harder flick gets past, but slow swipes stall with Honk! still out of view, since a swipe on the picture never scrolls. No swipe moved it from 225 px down at 568×320 either. The picture is as tall at 703×340, and 704×340 is fine.

### For the owner to decide

Each was seen, and README.md allows it or nearly does.

- **Go and Next don't ask about tubes that were carved after a win.** Win no. 42, press Start over, carve a new route, and go to 7. The new tubes are erased with no question, though the page was saying "Your voice has changed, so honk again." Does that herd still count as having "just come"?
- **A reload opens the dinosaur that any tab chose last.** Go to 42, choose the Hatchling in a second tab, and reload the first. It shows the Hatchling, though README.md says that a reload stays on the stray. No. 42 is still kept.
- **A damaged save loses every win without a word.** With its last five characters cut off, the game started afresh. A save that fails because storage is full does get a notice.
- **Start over can't be undone after a look at another dinosaur,** and it doesn't ask first.
- **Two tabs that save in the same millisecond lose one change,** even to different crests. Ten milliseconds apart, both were kept.

### Tried, and found right

- **The field:** the ticket's bad inputs, signs, other scripts' digits, numbers past 2³² and 2⁶⁴, 5,000 leading zeros and wide spaces. Also Ctrl+Z in it, a held Enter, shortcuts while the question is up, and double clicks on Go and Next.
- **Saving:** two tabs, a frozen tab, going away and Back, a killed browser, and help on a stray that's opened again.
- **The proved rules, on the page:** over 1,200 honks in twelve crests, the pitch, overtones, paces and verdict agreed with a separate model.
- **Hints, in a native build of the rules:** Do it reached a match within the limit from a muddled crest of each stray from 1 to 10000. No part of a known answer was called wrong, for the eight dinosaurs and the first 2,499 strays. The slowest hint that a search found, on no. 7465, took 0.3 s in Chromium.
- **Windows:** all nine pictures are whole, and there's one field, at widths from 320 to about 1900. The first screen holds the crest, the herd and the main buttons for about 140 strays, at README.md's three phone sizes. Drags that end off the crest are let go properly.

Not tried: listening to the sound, a real phone, a screen reader, or another browser.

## 2027-01-08, of 3ca68e6

A second look at the same code, where the review above didn't go: carving by hand, the keyboard, the sound, odd browser settings, and hints on wrong routes. Two bugs found, both small, and neither loses work. The bug above is still open. Everything was tried in the built game, in headless Chromium.

Cells are named as hints name them: rows from the bottom, and cells from the left.

### Bugs

**1. A detour doesn't lengthen the passage if it goes through a fossil or a gray piece. It makes a loop instead.**

- **Input.** In an untouched Corythosaurus, drag through row 1 cell 2, row 2 cells 3, 4, 5 and 6, and row 1 cell 5. That's a passage of 6 units. Then drag a detour from row 2 cell 5, through the hairpin fossil at row 3 cell 5, to row 2 cell 6.
- **Right answer.** 7 units at 240 Hz, with no dead end. How to play says "To lengthen the passage, drag a detour from one piece round to the next", and README.md says that carving turns a fossil to fit. The same shape of detour through an empty cell, from row 2 cell 3 by row 3 cell 3 to row 2 cell 4, does give 7 units.
- **What it did.** The fossil turned and joined up, but the direct join stayed open. The passage stayed at 6 units and 280 Hz, and gained a dead end of 1, which muffles ×6. Dragging the detour again, either way, didn't lengthen it.
- **With a gray piece.** In Velafrons, carve row 1 cell 1, row 2 cells 1 to 3, and row 1 cell 4, which is 5 units. A detour from row 2 cell 2 by row 3 cell 1 to row 2 cell 3 makes it 6. If a loose Straight was put in row 3 cell 1 first, it stays 5.

**2. Once a dead end's last piece has been erased, pushing its tip back doesn't shorten it.**

- **Input.** In an untouched Corythosaurus, drag through row 1 cell 2, row 2 cells 3, 4 and 5, and row 1 cell 5. Drag a dead end from row 2 cell 3 through row 3 cell 2, row 4 cell 1 and row 5 cell 1. Right-click row 5 cell 1, which leaves a dead end of 2. Then push its tip back, from row 4 cell 1 to row 3 cell 2.
- **Right answer.** A dead end of 1. How to play says "push its tip back to shorten it". If the third piece was pushed back and not erased, this same drag does give 1.
- **What it did.** Nothing. The chart still said "5 ÷ 2 ≈ 2.5".

### For the owner to decide

- **Should the game support high contrast?** With forced colors emulated, the chosen tool's name can't be read: it's white on white in a light theme, and black on dark gray in a dark one. In the light theme, the herd's outlines in the chart and the names of the wrong overtones are cream on white.
- **A drag whose release never reaches the page goes on with no button held.** With the release left out, as might happen on a change of window, just moving the mouse over the crest went on carving. That was simulated, and not seen with a real mouse.
- **After a killed browser, the game can open on a dinosaur from earlier.** Killed a second after a step on the stray, it came back on Corythosaurus. All the tubes, the win and the help were kept.

### Tried, and found right

- **Carving and Undo:** 990 random taps and drags with all seven tools, in all nine crests. No carving drag blocked a passage. Undo went back through every layout, and Redo and a reload gave the last one. Also two fingers, a canceled touch, a long press, and a turn of the phone or a change of dinosaur in mid-drag.
- **Hints, against a separate model:** about 51,000 hints, 4,400 of them for a wrong route, from 5,000 layouts of the eight dinosaurs and about 500 strays. "Already matches" and "One change" were exact. No route was called wrong, or marked too short, by up to 200 answers that were found at random for each crest. Each step did what its words said and kept what it should, and Do it always reached a match within the limit. The slowest took 0.2 s.
- **Strays 2 to 9999, by Next:** each opened within a second, with 25 cells and six fossils inside its outline, and none began as a match.
- **Sound, recorded from Web Audio:** for all nine, the winning honk and the herd's call had the pitch and muffled overtones that the chart shows, and didn't clip. A honk was still right after 300 quick ones, and Mute just after a honk silenced the herd's answer.
- **The keyboard alone:** laying a passage, Hint, Do it, a win and Next, without losing the focus.
- **Browser settings:** plain HTTP under a host name, a default font of 24 px, and blocked storage, where the game plays on and says that it couldn't save.
- **Long advice and hints** stayed inside their box at ten window sizes from 320×568 to 1366×650.

Not tried: listening to the sound, a real phone, a screen reader, or another browser.
