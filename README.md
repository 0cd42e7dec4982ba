# Plumb a Dinosaur's Crest

This is a puzzle that honks. You fit tubes inside a duck-billed dinosaur's crest, from throat to nostril, until its call matches its herd's. The herd answers from across the valley, and walks closer as the honk improves. There are eight dinosaurs to bring home, and then endless invented strays. The page synthesizes every sound. Its model is a toy based on quarter-wave tubes, and the calls are invented.

To start the game, run `stet run` in this folder, and open http://127.0.0.1:8080. That needs Node 22.15 or later. The game is written in Stet, whose pages are experimental, and it has only been tried in Chromium.

## How to play

**Drag** through the crest to carve a tube, **tap** a piece to turn it, or place pieces from the tray. The right mouse button erases. A longer passage sounds deeper, and a dead end off its side muffles overtones. The chart shows your voice beside the herd's. Press **Honk!**, and the herd says what's still wrong.

If you're stuck, **Hint** builds on the tubes that you have. The last dinosaur in the row is a stray, and **Go** opens another by its number. You can play with a mouse, a finger or the keyboard, and the **?** button has the rest. Your work is saved in the browser.

### An example

Rows are counted from the bottom of the crest, and cells from the left.

1. In a fresh game, choose **Hypacrosaurus**, the third dinosaur in the row. Its herd calls at 280 Hz, and muffles the ×3 overtone.
2. In one drag, go through row 1 cell 1, row 2 cell 2, row 3 cells 1 and 2, row 2 cell 4, and row 1 cell 4. That passage is 6 units long, so its pitch is 1680 ÷ 6 = 280 Hz.
3. Press **Honk!** The page says, "The herd is 33 paces away. The pitch is right. Now muffle ×3."
4. Drag through row 1 cells 1, 2 and 3. That makes a dead end of 2 units, and the chart gives its sum as "6 ÷ 2 = 3".
5. Press **Honk!** again. The page says, "The herd knows you! That’s its call exactly."

## The rules

Those that are marked **Always** must hold whatever else is changed.

### The sound

- Every piece is one unit long. Two pieces join where both are open, and bone stops up any other opening.
- Only pieces that are connected to the throat matter, and the others are gray. The same layout always gives the same honk. If the air can't reach the nostril, there's just a puff.
- The **passage** is the shortest way from throat to nostril. Its pitch is 1680 Hz ÷ its length.
- Any other connected tube is a **dead end**, which is measured from the passage to its tip. Each tip of a forked branch counts. A dead end muffles each overtone, from ×2 to ×8, that's within a third of passage ÷ dead end, or of 3, 5, 7… times that.
- In a **loop**, two ways of the same length are one passage, and a longer way round is a dead end as far as its middle.

### The herd

- The herd accepts any layout with its pitch and just its muffled overtones, whatever the route. Otherwise it stands further off for each fault: one for each unit that the length is out by, and two for each wrong overtone.
- Once a herd has been won, it stays marked as won.
- **Always:** Only a honk moves the herd or wins it.

### Carving

- A **fossil** can be turned, but not removed. Carving turns one to fit, and can turn it out of a dead end that's made of fossils.
- A drag can't get through a piece that would need a fourth opening, or a fossil that can't turn to fit and keep the joins that it had to pieces that aren't fossils.
- A **detour** is a drag that leaves a piece and rejoins its tube at the next one. It closes their direct join, whatever it crosses of empty cells, gray pieces and fossils that had no air. The join stays if it's between two fossils, or if the drag can't get through.
- A **tip** is a piece that has air and just one join, or a gray Dead end. Dragging it back along its tube takes it out, whatever its shape, unless it's a fossil. Dragging along a passage or a loop changes nothing.
- A drag counts when it's let go, at a honk, or when a hint is asked for. Any other change to the crest meanwhile drops it.
- The tray has one Fork, which takes its shape from the neighbors that face it.
- **Always:** Carving never blocks a passage that works, even by turning a fossil.

### Undo

- Undo goes back up to 200 steps. It doesn't outlast a reload or a change of dinosaur, so Start over is final after either. A change from another tab also clears it, if it's to the same crest.
- **Always:** One Undo takes back one drag.
- **Always:** Undo and Redo look disabled just when they are.

### Hints

An **answer** is any layout that the herd would accept, and in which the air reaches no loop. **Hint**, or the I key, says the first of these that's true:

1. The crest already matches, so honk.
2. One change to one cell would make it match.
3. Everything so far fits: some answer has every join that the throat's air now reaches.
4. The route is good for N pieces. They're the longest run of joined cells from the throat with which some answer's passage begins, and they're marked. If the run is joined to the nostril too, it says instead that the passage can stay and the rest needs work.

Each hint but the first has a step, which is a change to one cell.

- **Show me a step** draws that change, and says it in words. It lays, replaces, turns or removes a piece, and only ever turns a fossil. In 2 it makes the crest match, in 3 it keeps all those joins, and in 4 it keeps that run joined.
- In 4, steps first cut off what's wrong, and spare each of the player's other joins that an answer can keep. Pieces that get no air aren't built on, and may be replaced.
- **Do it** makes the change, as one step of Undo, and shows the next hint with its step. Any other change to the crest, from any tab, puts the hint away. So do Escape, a honk and a change of dinosaur.
- The same layout always gets the same hint. It comes within a second on a desktop, for the eight dinosaurs and the first 200 strays.
- **Always:** A hint changes nothing in the crest until Do it is pressed.
- **Always:** From any layout, pressing Do it again and again reaches a match, in at most twice as many steps as the crest has cells.

### Winning with help

- A herd that's **won with help** has a light bulb in place of a check mark. A step that's shown is help, and a hint's sentence alone isn't.
- Undo, Start over, a reload and another tab don't erase help, and steps shown after a win don't change its mark. Wins in saves from before there were hints are unaided.
- Each new stray starts with no help, but one that's opened again isn't new. If a step was ever shown for that number, even after a win that has since been erased, its next win is with help. Steps for strays that were left before there was a Go aren't on record.
- **Always:** A win is marked unaided just when no step was shown for that herd before it was first won.

### Strays

- While a stray is on show, **Go**, or Enter in the **Stray number** field, opens the stray with that number. Go with the number on show changes nothing, and doesn't ask. **Next** goes on from the number on show, also past 9999.
- The field takes a whole number from 1 to 9999, in the digits 0 to 9, and ignores leading zeros and spaces around it. For anything else it says "Enter a number from 1 to 9999", and nothing else changes. Typing in it sets off no shortcut.
- Only one stray's tubes and win are kept, so Go and Next erase them. The stray that opens has an untouched crest, nothing to undo, and a herd that's 100 paces away and not won.
- When Go opens a stray, the page goes back to its top, and the focus goes to the herd's advice.
- **Always:** Go and Next ask before they erase tubes. They don't ask if the crest is untouched, or if its herd has just come and every piece is as it was at that honk. A change from another tab counts too, and a piece that's open the same way as before is as it was.
- **Always:** A number gives the same crest, fossils and call, whether it's reached by Go or by Next.
- **Always:** Go never changes the tubes or the wins of the eight dinosaurs.

### Saving and other tabs

- A reload opens the dinosaur that any tab chose last, and keeps the stray's number.
- Other tabs follow a change of stray. If another tab opens a different stray while Go or Next is asking, **Leave it** leaves that one alone.
- If a save can't be read, the game starts afresh without a word, or from an earlier version's save if there is one.
- If two tabs save within a few milliseconds of each other, one change can be lost.

### Phones and touch

- At 390×664, 390×800 and 844×390, the whole crest, the herd, its advice or the hint, both pitch rows, Honk!, Hint and Undo are in view together.
- A phone hides the title, and a short one has the story below the controls. The Stray number field is under the story, and on any phone it's below the controls.
- A finger's drag that starts on the dinosaur carves, and never scrolls. One that starts anywhere else scrolls, even just beside the crest. In a window of at least 320×260, wherever it's scrolled to, there's a patch 44 pixels square to scroll by.
- **Always:** With a finger alone, every control can be reached.

### Colors and high contrast

In any colors, no bar or herd's outline covers a dead end's number in the chart, though two numbers may overlap each other. The rest of these rules are for forced colors, light or dark.

- Text in the tray and the chart has a contrast of at least 4.5 to 1, and the tools' pictures and the herd's outlines have at least 3 to 1. The chosen tool is filled with the theme's highlight, and a bar that rings wrongly is gray.
- Every button outside the row of dinosaurs has an outline with a contrast of at least 3 to 1, and the keyboard's focus is a ring around that. A button that has lost the focus looks as it did before.
- The word, arrow and outline of Undo, Redo and Start over are all in the theme's color for a button, or all in its disabled color. They change at once, and the pointer and the focus don't change them.

## What's proved

`stet prove` checks the proofs. They're about the rules, and not the page. What the page passes to them, draws, plays and keeps in the browser is only tested. The proofs don't show that a search ends, or ends without an error. Those about hertz, paces and volume are for passages of up to a million units.

### The honk

- No piece is ever outside the crest, and no fossil is lost or reshaped.
- Air reaches every cell that's connected to the throat and no other, by the shortest way.
- The same pieces give the same length and muffled overtones, in whatever order they were laid. Pieces that get no air make no difference.
- A honk is a puff just when the air doesn't reach the nostril.
- An overtone is muffled just when, for some dead end, it's within a third of passage ÷ dead end, or of 3, 5, 7… times that.
- A longer passage has a lower pitch, whatever its route and its dead ends.

### The herd

- It accepts a honk just when the length and the muffled overtones are its own.
- A honk that's better in one way and worse in none has fewer faults. With fewer faults the herd stands closer, and its answer is louder and has less echo.
- Any honk brings it closer than a puff does, and only a match brings it all the way.

### Hints

- A hint says to honk just when the herd would accept the crest. Any other hint has a step, which changes at most one cell.
- If it says that one change would do it, its step makes the crest match.
- If it says that everything fits, its step keeps every join that the air reaches. If it marks a route, each marked cell keeps at least one of its joins. Both rest on a check that's made for every such hint: Hint stops with an error if the answer that it found lacks those joins, or isn't a match.

Only tests check that the hint is the right one of the four, that the whole marked route stays joined, and that the steps end in a match.

### Saved work

- A matching honk wins its herd, and nothing else does. None of the eight dinosaurs ever loses its win.
- Saving a crest keeps exactly its pieces, and leaves every other crest alone. Nothing else changes the pieces of the eight dinosaurs.
- Changing the stray leaves the eight dinosaurs' pieces, wins and help alone. The stray that opens has no win and no saved pieces.
- A step counts as help just when it's shown before its herd is won. A win's mark never changes while the win is kept, and showing a step changes no pieces and no wins.
- Once a step is shown for a stray, its number is remembered for good. A stray opens with help just if its number is remembered. There's no other way to get help, and only a change of stray takes any away.
- A honk, a step or a crest that comes late from another tab, for a stray of another number, gives the kept stray no win, help or pieces.

These are about the changes that the game makes to its save. A damaged save, or two tabs that save at once, can still lose work. Only tests check that each stray is saved under its own name and number.

### The Stray number field

- Text counts as a number just when, without the spaces around it, it's all digits and their value is from 1 to 9999. That value is the number that's read.

## What's only tested

`stet test --scripts` runs the tests, and the scripts in test/ that play the built game. It needs Chromium.

**The tube model.** The proofs take some things as definitions: which sides of a piece are open, when two join, where a dead end ends, that a length counts the pieces, and that the overtones are ×2 to ×8. Tests compare those with layouts that were drawn by hand, and with a separate, plain model over random play.

**The sound.** Tests measure the samples' pitch at every length from 4 to 40, and every choice of muffled overtones at two lengths. They check which samples and volumes the page sends to its speaker, and that two right routes give the herd's own samples. listen.mjs plays one dinosaur and records Chromium's Web Audio output. It checks the pitch, overtones, side and length of each call, that the herd gets louder, and that Mute is silent. It stops short of the sound card, and can't say whether a honk is pleasant.

**The herd.** Tests try a near miss of each kind, to see that the page shows and saves the verdict on the honk that was made. After every event of a page test, two `tested claim`s check that the page accepts, and has the herd arrive, only for its call. Wins are read back from the browser's storage on trust. Tests also check that the herd is drawn closer for a better honk, and that the paces shown fall with each fault, from 50 faults down. Beyond 80 paces they have a decimal, since whole numbers would tie.

**The puzzles.** Tests win each of the eight dinosaurs with the pointer, and by taps alone. They check that each of the first 150 strays has an answer, and is the same puzzle that it always was, since a save has only its number. The search that invents a stray checks its call each time, and isn't proved to end.

**Carving.** The game checks at each step of a drag that it doesn't block a passage. To try that rule, tests tap every empty cell along an answer to each dinosaur, and drag at random. They drag detours through random gray pieces and fossils, to see that the direct join closes just when one gets through. In what random play leaves, they push back every tip, and drag along every join of the passage. erase.mjs tries a drag with the right button.

**Hints.** The search for an answer isn't proved to end, and a stray isn't proved to have an answer without a loop.

- A plain model lists every answer in the three smallest crests, and in small ones with random fossils. Tests use it to check that a hint is the first of the four that's true, and that its run is the longest.
- Tests follow the steps from random layouts of the dinosaurs and of any stray, and from the untouched crests of the first 200. The steps have to reach a match within twice the crest's cells, and keep a marked run joined from the throat.
- Tests check that the same layout gets the same hint, which leaves the crest and the herd alone until Do it, and goes away when it should. After every event of a page test, a `tested claim` checks that a step on show has been recorded as help, unless its herd was won before.
- hint_time.mjs times the two slowest layouts that are known, which take about 0.2 s in Chromium.

**Going to a stray.** Go and Next run the same code, and tests check that they give the same stray, that Go asks when Next would, and that other tabs follow. To see that they ask just when there are tubes to lose, a test plays at random after a win, with Undo, reloads, other tabs, and saves that this tab hasn't heard of. Tests also leave a stray and come back, in this tab or another, and go between strays of the same name. namesake.mjs checks that such a herd starts far off. The field is tested to refuse in an alert and to keep its keys from the shortcuts, but nobody has listened to it in a screen reader.

**Saving.** To see that work isn't lost, tests rebuild crests from their saves, press every button on a stray, and play in two tabs at once. crash.mjs kills Chromium three seconds after a win.

**Windows and phones.** These are measured in a desktop Chromium with an emulated touch screen, and not on a phone.

- Tests check that the page fits windows of several shapes, and that all nine pictures in the row are whole at eleven widths from 320 to 1920.
- They check what a phone shows at once, for each dinosaur and three strays, and that the Stray number field can be reached.
- swipe.mjs looks for the patch to scroll by from every place on the page, for each dinosaur and four strays, in twelve windows. In seven of those it swipes past every control and back, and carves.

**Colors and high contrast.** Four scripts measure pictures of the page in Chromium's two emulated themes. A player's own theme may have less contrast.

- contrast.mjs measures Corythosaurus's tray and chart, with each tool chosen.
- outlines.mjs measures the buttons' outlines on every screen, and the focus on Honk!, Go, Next, Show me a step and Do it. It also checks that the focus leaves no trace, and that Corythosaurus still fits at 390×664.
- disabled.mjs reads the colors of Undo and Redo after each way that their state can change.
- numbers.mjs checks that nothing covers a dead end's number, for a passage of 5 with each dead end from 1 to 10. It does that in ordinary colors too.

The rest of carving, Undo, the keys, the chart and the herd's advice is also only tested.

## The code

The page starts at site/src/app.stet, and site/style.css lays it out. The rest of site/src is in these parts.

| Part | What it has |
|-|-|
| rules/ | This is the game with no page. A `layout` is traced into an `airway`, which gives a `voice`, which the `herd` judges. `laws` has the proofs that compare layouts. `hints` asks the `solver` for an answer, and `steps` for a way toward it. `levels` and `strays` have the puzzles, and `progress` is what's saved. |
| game/ | This is the state of play. `save` keeps the progress, `stage` has the dinosaur on show, and `editor` has its tubes and Undo. `hinting` has the hint, and `honking` has the herd's verdict. `travel` changes the dinosaur, and `other_tabs` drops what another tab has made stale. |
| sound/, calls.stet | These synthesize, place and play each sound, and have the player and the herd take turns. |
| views/, keys.stet | These are the drawings, the controls and the shortcuts. |

In rules/, a press on the crest is a `gesture`. A tap goes to `tools`, and a drag is a `stroke`, which picks one of the changes in `carving` for each step. Those get their pieces from `shaping`. So do the strays, which is why a change to `shaping` would change puzzles that players have saved.

Tests are in .tests files beside the code that they test, and they share these helpers.

| Tests of | Play with | Read the result with |
|-|-|-|
| The rules | rules/play.tests, and rules/sketch.tests to draw a layout | The rules themselves |
| The page | player.tests | screen.tests |
| The built game | test/player.mjs and test/browser.mjs | test/screen.mjs and test/recorder.mjs |

The plain models in rules/model.tests and rules/hint_model.tests are kept apart from the code that they check, so that one slip can't change both.

The page uses Stet's look, tabs, dialog, tooltips, shortcuts, icons and extra/undo. It leaves out toasts, since the herd's advice and a hint have to stay in view while you work, and the stray field's message belongs beside it.
