# Reviews

## 2027-01-08, at b44c2ce

Two bugs, both in what's kept between visits. None was found in slicing, shifting or floating. Points are in millimeters from the middle of the block, and each case starts with nothing saved.

### Bugs, worst first

**1. The "Couldn't save" warning goes away while stars are still unsaved, and a reload loses them.**

- **Input:** Fill the site's local storage. On Afternoon tea, slice from (17, 90) to (127, -50), and drop it in. The score is 3 / 30, and the card says "Couldn't save. A reload would lose your changes." Dismiss the separate notice, which covers the main button. Free the storage, press Fresh block, and reload.
- **Right answer:** 3 / 30, or else a warning that stays up for as long as a reload would lose something. README.md says that the browser keeps your best, and that the card warns when it can't save.
- **What it did:** After Fresh block there's no warning anywhere, and the score is still 3 / 30. After the reload it's 0 / 30. README.md's remedy, to drop the carving once more, can't help, since that's gone too. With two orders served while storage was full, and a shift in place of Fresh block, 6 / 30 became 0 / 30. The stars did survive when another order was served before the reload.

**2. With two tabs, the page can open at an order that wasn't the last one chosen.** This is minor, and loses no work.

- **Input:** Open Afternoon tea in tab A. In tab B, choose The picnic in the book. In tab A, choose Afternoon tea in the book, and reload.
- **Right answer:** Afternoon tea. README.md says that the page opens at the order "last chosen or worked on in any of them".
- **What it did:** It opens at The picnic.

### For the owner to decide

Each of these was seen, and is allowed by README.md or could be deliberate.

- **A mere drop in an older tab wipes out newer work, with no warning.** Open Ski club supper in two tabs, and take two slices in A. In B, drop the uncut block in the fierce tub, which is only for practice. It passes, which counts as a change, so after a reload A's slices are gone. On a draft, a passing drop in the older tab also put back the old title and design. Choosing the order again in B's book doesn't bring B up to date.
- **One slip of the hand in Design costs a draft its carving.** Drag the cherry by 1 mm, and back again. The slices are gone, and Undo is off. The advice does warn beforehand.
- **Fresh block and then a reload lose the carving for good,** though Undo would have brought it back before the reload.
- **A block that barely floats is half hidden for several seconds.** Make a draft of Afternoon tea with stones of radius 25 at (-70, -30) and 18 at (70, -30), and drop it in the mild tub. From about 2 to at least 4 seconds in, its lower half and the larger stone are lost in the dark. It then comes up. The ticket asked only about blocks that sink.
- **Saved stars are taken on trust.** Editing the save gives any score. README.md's heading "No save can cheat" was true only of carvings.

### What was tried

- **The built site in Chromium,** with mouse, touch and key events. A random session on five orders made 84 slices, 1,835 shifts, 72 drops and 17 reloads. It checked the cuts, the fruit's clearance, each shift, a fifth of their opposites, the marked angle, the advice and the scales.
- **Floating,** in a test that isn't committed: 3,600 random designs with stones and corks, sliced, shifted and dropped in all four tubs. Sinking and depth agreed with model.tests, each landing was a dip in energy that came back from both nudges, and no drop was restless.
- **Odd input:** blank, long and markup titles, huge and fractional figures, a figure left typed before a drag or Finish, keys behind dialogs, Caps Lock, double clicks, and a drag let go off the canvas.
- **Keeping:** a link in a friend's browser, a book of 30 (which opens in under a second), a forged save, full storage, and two tabs on one order or draft.
- **Layout:** 360 × 640 with a 40-letter title and a sinking block, and five windows from 790 to 1,150 px wide.

No other browser, real phone or sound was tried.
