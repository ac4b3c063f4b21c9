// What the page says and shows of a drop before it's made.
import test_tabs { BrowserTab, css, wait }
import ../vector { toward }
import ./steps {
  advice, aim, angles, carve_first_order, carve_picnic, color, drop_at_once, is_unlit, is_white,
  marked_stems, open_game, open_order, score, swipe,
}

with test_tabs

const promise = "That looks promising. Drop it in!"

fn stems(tab: BrowserTab) -> List<Text> { tab.texts(css(".angles span:first-child")) }

// Returns those of the ring's bearings that have the arrow, which always comes with the halo.
fn marked_bearings(tab: BrowserTab, bearings: [F64]) -> List<F64> {
  // An offcut may be in the way until it has fallen.
  wait(2s)
  var marked = List<F64>()
  for bearing in bearings {
    (arrow, halo) = (toward(bearing) * 113.0, toward(bearing) * 168.5)
    has_arrow = is_white(color(tab, arrow.x, arrow.y))
    expect is_white(color(tab, halo.x, halo.y)) == has_arrow
    if has_arrow { marked.push(bearing) }
  }

  marked
}

test "a block that would end upside down is marked so, both while aiming and after the slice" {
  tab = open_game()
  open_order(tab, "Whisky tasting")
  aim(tab, -105.0, -27.0, -32.0, 104.0)
  expect advice(tab) == "It could float upright, but would end at 176° left. Let go to slice."
  for lets_go in [false, true] {
    if lets_go { tab.pointer_up() }
    expect stems(tab) == ["Stem 7° left", "Stem 80° left", "Stem 176° left"]
    expect marked_stems(tab) == ["Stem 176° left"] and tab.is_visible("ends here")
    expect marked_bearings(tab, [17.0, -56.0, -151.0]) == [-151.0]
  }

  // The green bubble's arc crosses the top of the ring. It isn't lit, and nothing points to it.
  expect is_unlit(color(tab, 0.0, 148.0)) and not is_white(color(tab, 0.0, 179.0))
  expect advice(tab) == "It could float upright, but would end at 176° left."
  drop_at_once(tab)
  expect advice(tab) == "Not yet. The stem points 176° left, and the cherry is 100 mm too low."

  // The arrow has rolled to the top with the block, whose middle is now drawn 35 mm lower.
  wait(1s)
  expect is_white(color(tab, 0.0, 78.0))
}

test "a block that would roll past its upright angle isn't called promising" {
  tab = open_game()
  open_order(tab, "Champagne toast")
  swipe(tab, 85.0, -90.0, 84.0, 91.0)
  expect stems(tab) == ["Stem 3° right", "Stem 146° left"]
  expect marked_stems(tab) == ["Stem 146° left"] and marked_bearings(tab, [69.0, -80.0]) == [-80.0]
  expect advice(tab) == "It could float upright, but would end at 146° left."
  drop_at_once(tab)
  expect advice(tab) == "Not yet. The stem points 146° left, and the cherry is 91 mm too low."
}

test "a block that would roll on to its upright angle is called promising" {
  tab = open_game()
  open_order(tab, "The picnic")
  carve_picnic(tab)
  expect stems(tab) == ["Stem 2° right", "Stem 62° left", "Stem 150° right"]
  expect marked_stems(tab) == ["Stem 2° right"] and advice(tab) == promise
  expect marked_bearings(tab, [92.0, 28.0, -120.0]) == [92.0]
  drop_at_once(tab)
  expect advice(tab) == "Lovely! The stem points 2° right, and the cherry is 24 mm clear."
  expect score(tab) == "3 / 30"
}

// The arc at the top of the ring belongs to the angle that has the stem 62° left.
test "the ring doesn't light an angle that the block would roll past" {
  tab = open_game()
  open_order(tab, "The picnic")
  carve_picnic(tab)
  expect is_unlit(color(tab, 0.0, 148.0))
}

// In the fierce tub, the block would roll past the bead at (171, 60).
test "nor does it light such an angle in another of the order's tubs" {
  tab = open_game()
  open_order(tab, "The wedding")
  swipe(tab, 65.0, -100.0, 65.0, 100.0)
  expect is_unlit(color(tab, 167.3, 59.8))
}

test "a somersault is foretold, with the hints showing or not" {
  tab = open_game()
  open_order(tab, "Acrobats' ball")
  expect marked_stems(tab) == ["Stem 65° left"]
  expect marked_bearings(tab, [-156.0, 145.0, -84.0, 8.0]) == [145.0]
  for label in ["Hint", "Next hint", "Next hint"] { tab.click(label) }

  swipe(tab, -17.0, 112.0, -85.0, -76.0)
  swipe(tab, 118.0, 17.0, -63.0, 101.0)
  swipe(tab, 71.0, -121.0, 119.0, 73.0)
  expect angles(tab) == ["Stem 2° left", "Cherry 14 mm clear"]
  expect marked_stems(tab) == ["Stem 2° left"] and advice(tab) == promise
  tab.click("Hide hints")
  expect marked_bearings(tab, [-152.0]) == [-152.0] and advice(tab) == promise
}

test "Undo puts the mark back" {
  tab = open_game()
  carve_first_order(tab)
  expect marked_stems(tab) == ["Stem 2° right"] and advice(tab) == promise
  drop_at_once(tab)
  expect score(tab) == "3 / 30"
  tab.click("Undo")
  expect marked_stems(tab) == ["Stem 24° right"]
  expect marked_bearings(tab, [-22.0, 0.0, 180.0]) == [0.0]
}

test "the mark follows the chosen tub, and forgets a slice that was only aimed" {
  tab = open_game()
  open_order(tab, "The wedding")
  expect marked_stems(tab) == ["Stem 68° left"]
  tab.click(css(".tub-fierce"))
  expect marked_stems(tab) == ["Stem 90° left"] and marked_bearings(tab, [-23.0, -45.0]) == [-45.0]
  aim(tab, 65.0, -100.0, 65.0, 100.0)
  expect marked_stems(tab) == ["Stem 157° left"]
  tab.press("d")
  expect marked_stems(tab) == ["Stem 90° left"]
}

test "nothing is marked on a block that would sink" {
  tab = open_game()
  open_order(tab, "Whisky tasting")
  tab.click(css(".tub-mild"))
  swipe(tab, -15.0, 100.0, -15.0, -100.0)
  swipe(tab, -120.0, -30.0, 0.0, -30.0)
  swipe(tab, -82.0, 100.0, -82.0, -100.0)
  expect marked_stems(tab).is_empty() and marked_bearings(tab, [0.0]).is_empty()
  expect advice(tab)
    == "It would sink. The mild tub is only for practice. This order is for bitter brine."
  drop_at_once(tab)
  expect advice(tab).starts_with("It sank!")
}

// Nudges hand it back and forth, between dips at 4° on either side of upright.
test "nothing is marked on a block that has stable angles, but would never rest" {
  tab = open_game()
  open_order(tab, "Ski club supper")
  for x in [-68.0, 68.0] { swipe(tab, x, 90.0, x, -90.0) }

  swipe(tab, -90.0, -56.0, 90.0, -56.0)
  expect stems(tab) == ["Stem straight down"]
  expect marked_stems(tab).is_empty() and marked_bearings(tab, [0.0, 180.0]).is_empty()
  drop_at_once(tab)
  expect advice(tab) == "It found no angle that it would come back to after a nudge."
}

test "a block that would only creep to its angle is marked there" {
  tab = open_game()
  open_order(tab, "Champagne toast")
  swipe(tab, 70.0, -116.0, 123.0, 57.0)
  expect stems(tab) == ["Stem 37° left", "Stem 148° left"]
  expect marked_stems(tab) == ["Stem 37° left"] and marked_bearings(tab, [29.0, -83.0]) == [29.0]
  drop_at_once(tab)
  expect advice(tab) == "Not yet. The stem points 37° left, and the cherry is 21 mm clear."
}

test "the advice says why an upright angle isn't enough" {
  tab = open_game()
  open_order(tab, "Ski club supper")
  expect advice(tab) == "The stem can stand upright, but the cherry would be 10 mm too low."
  open_order(tab, "Acrobats' ball")
  expect advice(tab) == "It could float upright, but would end at 65° left."
}
