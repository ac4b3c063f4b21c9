# Reviews

## 2027-01-08, at b44c2ce

Two bugs, both in what's kept between visits. None was found in slicing, shifting or floating. Points are in millimeters from the middle of the block, and each case starts with nothing saved.

### Bugs, worst first

**1. The "Couldn't save" warning goes away while stars are still unsaved, and a reload loses them.**

- **Input:** Fill the site's local storage. On Afternoon tea, slice from (17, 90) to (127, -50), and drop it in. The score is 3 / 30, and the card says "Couldn't save. A reload would lose your changes." Dismiss the separate notice, which covers the main button. Free the storage, press Fresh block, and reload.
- **Right answer:** 3 / 30, or else a warning that stays up for as long as a reload would lose something. README.md says that the browser keeps your best, and that the card warns when it can't save.
- **What it did:** After Fresh block there's no warning anywhere, and the score is still 3 / 30. After the reload it's 0 / 30. README.md's remedy, to drop the carving once more, can't help, since that's gone too. With two orders served while storage was full, and a shift in place of Fresh block, 6 / 30 became 0 / 30. The stars did survive when another order was served before the reload.

**2. With two tabs, the page can open at an order that wasn't the last one chosen.** This is minor, and loses no work.

- **Input:** Open Afternoon tea in tab A. In tab B, choose The picnic in the book. In tab A, choose Afternoon tea in the book, and reload.
- **Right answer:** Afternoon tea. README.md says that the page opens at the order "last chosen or worked on in any of them".
- **What it did:** It opens at The picnic.

### For the owner to decide

Each of these was seen, and is allowed by README.md or could be deliberate.

- **A mere drop in an older tab wipes out newer work, with no warning.** Open Ski club supper in two tabs, and take two slices in A. In B, drop the uncut block in the fierce tub, which is only for practice. It passes, which counts as a change, so after a reload A's slices are gone. On a draft, a passing drop in the older tab also put back the old title and design. Choosing the order again in B's book doesn't bring B up to date.
- **One slip of the hand in Design costs a draft its carving.** Drag the cherry by 1 mm, and back again. The slices are gone, and Undo is off. The advice does warn beforehand.
- **Fresh block and then a reload lose the carving for good,** though Undo would have brought it back before the reload.
- **A block that barely floats is half hidden for several seconds.** Make a draft of Afternoon tea with stones of radius 25 at (-70, -30) and 18 at (70, -30), and drop it in the mild tub. From about 2 to at least 4 seconds in, its lower half and the larger stone are lost in the dark. It then comes up. The ticket asked only about blocks that sink.
- **Saved stars are taken on trust.** Editing the save gives any score. README.md's heading "No save can cheat" was true only of carvings.

### What was tried

- **The built site in Chromium,** with mouse, touch and key events. A random session on five orders made 84 slices, 1,835 shifts, 72 drops and 17 reloads. It checked the cuts, the fruit's clearance, each shift, a fifth of their opposites, the marked angle, the advice and the scales.
- **Floating,** in a test that isn't committed: 3,600 random designs with stones and corks, sliced, shifted and dropped in all four tubs. Sinking and depth agreed with model.tests, each landing was a dip in energy that came back from both nudges, and no drop was restless.
- **Odd input:** blank, long and markup titles, huge and fractional figures, a figure left typed before a drag or Finish, keys behind dialogs, Caps Lock, double clicks, and a drag let go off the canvas.
- **Keeping:** a link in a friend's browser, a book of 30 (which opens in under a second), a forged save, full storage, and two tabs on one order or draft.
- **Layout:** 360 × 640 with a 40-letter title and a sinking block, and five windows from 790 to 1,150 px wide.

No other browser, real phone or sound was tried.

## 2027-01-08, second review, at 94f5c18

Three small bugs, none of which loses work or changes a score. This review looked where the first didn't, and the code is the same, so the first one's two bugs are still open. Points are in millimeters from the middle of the block, and each case starts with nothing saved.

### Bugs, worst first

**1. In a tall window, one tub's beads can fall wholly off the canvas.**

- **Input:** In a window of 960 × 1000, open The wedding, slice from (20, 100) to (20, -100), and choose the mild tub.
- **Right answer:** Beads for salty, bitter and fierce on both sides of the ring, as there are at 1400 × 1000. README.md says that beads "show the stable angles in the order's other tubs".
- **What it did:** It shows S and B, and no F anywhere, so the carving seems to have no stable angle in the fierce tub. It has two.
- **Also without a practice tub:** On a tablet of 1024 × 1366, make a draft of Fencers' dinner with all four tubs and the stem at 90°. Slice from (-20, 100) to (-20, -100), over the bitter tub. Both F beads are missing, and one of them would be the only green bead (straight up, 2 mm clear).

**2. The open book shows no stars for an order of your own that has just earned three.**

- **Input:** Make a draft of Afternoon tea, slice from (17, 90) to (127, -50), drop it and finish it. Open its link in a friend's browser, and take the same slice. Press Drop it in, press Orders while it's rolling, and wait for the drop to end.
- **Right answer:** Three stars in the book, which is what the caterer's Afternoon tea gets after the same slice and drop.
- **What it did:** The order is served behind the book, which still shows three empty stars 15 seconds later. They're saved, and appear once the book is closed and opened again.

**3. A title with nothing visible is accepted.** This is very minor.

- **Input:** Paste U+2800, the blank Braille pattern, as a draft's whole title. Carve and finish it as in bug 2.
- **Right answer:** It's refused. README.md says that one of a title's characters "must be visible".
- **What it did:** The order is finished, and has an empty space for its name in the book.

### For the owner to decide

Each of these was seen, and is allowed by README.md or could be deliberate.

- **A damaged link can give a different order, with no warning.** In the link from bug 2, change `IkFmdGVy` to `IkFmeGVy`. It's accepted, as "Afxernoon tea". Help says that a damaged link is refused, but README.md promises that only for one that can't be read or finished.
- **A title that's one letter too long is thrown away whole.** Type "Grandma's ninetieth birthday garden party", which has 41. Nothing warns of it while you type, and Enter puts back "Afternoon tea", so it all has to be typed again.
- **A refused title gives way differently at a reload.** Erase "Afternoon tea" with Backspace, and reload without leaving the field. The draft is now called "A", and not by the title from before the typing.
- **A pinch on the canvas takes a slice,** along the first finger's path. Undo takes it back.
- **A link made by hand can have line breaks in its title,** which the Title field can't. With 38 of them, the buttons and the ticket are pushed off a 1280 × 800 screen while that order is open.
- **Aiming is jerky on a nearly round block with four tubs.** With the octagon, no cork and the cherry at (0, 0), each move of the pointer held up the page for 100 to 240 ms, on a machine with no GPU. On The wedding at 360 × 640, none took 50 ms.

### What was tried

All of it was on the released site in Chromium. `stet release` passed, with its 248 tests.

- **The whole game by finger** at 360 × 640, tracing each order's hints 3 mm off and in reverse order, which earned 30 / 30. A copy of each of the ten orders lists the same stable angles as its original. A block whittled to 3% floats and settles.
- **Six random sessions,** of about 3,700 steps in all, that mixed designing, carving, keys, the book, links and reloads. Three had two tabs. None raised an error, and in those with one tab, the fields and the number of slices always matched the save.
- **Links** with trailing punctuation, a query, an escaped `=`, 5,000 hints, no hints, bad designs and 200,000 nested brackets. Also with a full book, Back and Forward, and a figure left half typed.
- **Keeping,** with storage blocked altogether, unreadable stars and settings, and going Back to a page whose order another tab had deleted.
- **Input:** double clicks through the book and through Delete's question, a held Enter, keys after the focused button had gone, the wheel over a figure, turning the phone during a drag, and titles with emoji, tabs and half a surrogate pair.
- **Layout** from 320 × 568 to 1400 × 1000, with phones on their side and a tablet, and one drop with reduced motion.

No other browser, real phone, screen reader or sound was tried.
