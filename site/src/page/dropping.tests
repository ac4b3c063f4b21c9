// Watching a drop, and what calls one off.
import test_tabs { becomes_true, css, wait }
import ./steps {
  advice, carve_first_order, carve_picnic, color, cuts, drop_at_once, is_cherry, is_ice, open_game,
  open_order, score, swipe,
}

with test_tabs

// The block is 210 × 140 × 50 mm of ice, which is 1,348 g, and the cherry adds 2 g.
test "an uncut block falls, is nudged, and rests crooked in its own weight of brine" {
  tab = open_game()
  tab.click("Drop it in")
  expect tab.texts(css(".scales dd")) == ["1,350 g", "0 g"]
  expect becomes_true(5s, () => advice(tab) == "Does it come back after a nudge?")
  expect becomes_true(5s, () => tab.is_visible("Lift it out"))
  expect advice(tab) == "Not yet. The stem points 24° right, and the cherry is 15 mm clear."
  expect tab.texts(css(".scales dd")) == ["1,350 g", "1,350 g"]
  tab.click("Lift it out")
  expect tab.count(css(".scales")) == 0 and tab.count(css(".goals .earned")) == 0
}

// The camera centers the block's origin, which takes 35 off each y. Turned by 22°, the cherry goes
// from (28, 38) to (12, 46).
test "a carved block is drawn rolled over, until it's lifted out" {
  tab = open_game()
  carve_first_order(tab)
  drop_at_once(tab)
  expect advice(tab).starts_with("Lovely! The stem points 2° right")
  wait(1s)
  expect is_cherry(color(tab, 12.0, 11.0)) and not is_cherry(color(tab, 28.0, 38.0))

  // The ring has turned too, and brought its bubble to the top.
  expect is_ice(color(tab, -4.0, 117.0))
  tab.click("Keep carving")
  wait(1s)
  expect is_cherry(color(tab, 28.0, 38.0))
}

test "a block can't be sliced in the tub, and Undo calls off its drop" {
  tab = open_game()
  carve_first_order(tab)
  tab.double_click("Drop it in")
  swipe(tab, -60.0, 90.0, -60.0, -90.0)
  expect cuts(tab) == "2 cuts left" and tab.is_visible("Skip ahead")
  tab.click("Undo")
  wait(1s)
  expect cuts(tab) == "3 cuts left" and tab.is_visible("Drop it in")
}

test "a pass in a practice tub leads back to the ordered one" {
  tab = open_game()
  carve_first_order(tab)
  tab.click(css(".tub-bitter"))
  expect advice(tab)
    == "That looks promising. The bitter tub is only for practice. This order is for fierce brine."
  drop_at_once(tab)
  tab.click("To the fierce tub")
  expect tab.attribute(css(".tub-fierce"), "aria-pressed") == "true"
}

// The hints pass through (-50, 97) and (120, 35), and through (0, 113) and (-120, 16).
test "hints come one at a time, and tracing them roughly earns every star" {
  tab = open_game()
  open_order(tab, "Ski club supper")
  tab.click("Hint")
  expect advice(tab)
    == "On a fresh block, the chef would take 2 slices, and has marked 1 in purple."
  tab.click("Next hint")
  swipe(tab, -50.0, 102.0, 120.0, 40.0)
  swipe(tab, 0.0, 119.0, -120.0, 22.0)
  drop_at_once(tab)
  expect score(tab) == "3 / 30" and tab.texts(css(".goals small")) == ["91% left"]
  tab.click("Next order")
  expect tab.is_visible("Hint")
}

// Each order's second stroke is 4 mm inside its first, which is the chef's.
test "a thin slice beside a hint that's been cut is taken as it was drawn" {
  tab = open_game()
  tab.click("Hint")
  carve_first_order(tab)
  swipe(tab, 12.0, 90.0, 122.0, -50.0)
  expect advice(tab) == "No slice may touch the cherry or its stem."
  open_order(tab, "The picnic")
  tab.click("Hint")
  carve_picnic(tab)
  swipe(tab, -29.0, 126.0, -117.0, -54.0)
  expect cuts(tab) == "0 cuts left"
}

test "a stone sinks a block that's been whittled too far" {
  tab = open_game()
  open_order(tab, "Whisky tasting")
  swipe(tab, -15.0, 100.0, -15.0, -100.0)
  swipe(tab, -120.0, -30.0, 0.0, -30.0)
  tab.click(css(".tub-mild"))
  expect not tab.is_visible("There are none.")
  swipe(tab, -82.0, 100.0, -82.0, -100.0)
  drop_at_once(tab)
  expect advice(tab) == "It sank! There's too little ice to carry the stone."
  expect tab.is_visible("There are none.") and score(tab) == "0 / 30"
}

test "serving the last order leads to the order book" {
  tab = open_game()
  open_order(tab, "The wedding")
  swipe(tab, -79.0, -131.0, 122.0, 92.0)
  swipe(tab, -162.0, 64.0, 134.0, 111.0)
  for next in ["To the bitter tub", "To the fierce tub", "See the book"] {
    drop_at_once(tab)
    tab.click(next)
  }

  expect tab.texts(css(".orders button:has(.earned) b")) == ["The wedding"]
}
