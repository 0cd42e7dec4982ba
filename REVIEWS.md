# Reviews

## 2027-01-08, of f970b2b

One bug found. Everything on the page was tried in the built game, in headless Chromium, with phones emulated.

### Bug

**1. On a small phone that's held sideways, the page can stick with no control in reach.**

- **Input.** A fresh game on a touch screen, in a window of 640×280. That's about what a 640×360 phone has left under its address bar. Only the top of the crest shows, so flick up from (600, 205) to (600, 35) in a quarter of a second to see the rest. Then swipe to get to Honk!, or back to the top. At 667×331, a flick of 0.3 s does the same.
- **Right answer.** The page scrolls, and Honk! can be reached. README.md says that the game works with a finger, and that the page fits windows of any shape.
- **What it did.** The page stopped 242 px down, with the dinosaur's picture filling the window and no button in view. Swipes up and down, at the left, the middle and the right, didn't move it at all. The player can't honk, undo, ask for a hint or choose another dinosaur. No tubes are lost.
- **Extent.** At 640×280 it stuck at each place where a flick ended from 216 to 279 px down. A harder flick gets past, but slow swipes stall with Honk! still out of view, since a swipe on the picture never scrolls. No swipe moved it from 225 px down at 568×320 either. The picture is as tall at 703×340, and 704×340 is fine.

### For the owner to decide

Each was seen, and README.md allows it or nearly does.

- **Go and Next don't ask about tubes that were carved after a win.** Win no. 42, press Start over, carve a new route, and go to 7. The new tubes are erased with no question, though the page was saying "Your voice has changed, so honk again." Does that herd still count as having "just come"?
- **A reload opens the dinosaur that any tab chose last.** Go to 42, choose the Hatchling in a second tab, and reload the first. It shows the Hatchling, though README.md says that a reload stays on the stray. No. 42 is still kept.
- **A damaged save loses every win without a word.** With its last five characters cut off, the game started afresh. A save that fails because storage is full does get a notice.
- **Start over can't be undone after a look at another dinosaur,** and it doesn't ask first.
- **Two tabs that save in the same millisecond lose one change,** even to different crests. Ten milliseconds apart, both were kept.

### Tried, and found right

- **The field:** the ticket's bad inputs, signs, other scripts' digits, numbers past 2³² and 2⁶⁴, 5,000 leading zeros and wide spaces. Also Ctrl+Z in it, a held Enter, shortcuts while the question is up, and double clicks on Go and Next.
- **Saving:** two tabs, a frozen tab, going away and Back, a killed browser, and help on a stray that's opened again.
- **The proved rules, on the page:** over 1,200 honks in twelve crests, the pitch, overtones, paces and verdict agreed with a separate model.
- **Hints, in a native build of the rules:** Do it reached a match within the limit from a muddled crest of each stray from 1 to 10000. No part of a known answer was called wrong, for the eight dinosaurs and the first 2,499 strays. The slowest hint that a search found, on no. 7465, took 0.3 s in Chromium.
- **Windows:** all nine pictures are whole, and there's one field, at widths from 320 to about 1900. The first screen holds the crest, the herd and the main buttons for about 140 strays, at README.md's three phone sizes. Drags that end off the crest are let go properly.

Not tried: listening to the sound, a real phone, a screen reader, or another browser.
