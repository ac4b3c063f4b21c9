// The chef's hints, and tracing them.
import test_tabs { css }
import ./steps {
  advice, carve_first_order, carve_picnic, cuts, drop_at_once, open_game, open_order, score, swipe,
}

with test_tabs

// The hints pass through (-50, 97) and (120, 35), and through (0, 113) and (-120, 16).
test "hints come one at a time, and tracing them roughly earns every star" {
  tab = open_game()
  open_order(tab, "Ski club supper")
  tab.click("Hint")
  expect advice(tab)
    == "On a fresh block, the chef would take 2 slices, and has marked 1 in purple."
  tab.click("Next hint")
  swipe(tab, -50.0, 102.0, 120.0, 40.0)
  swipe(tab, 0.0, 119.0, -120.0, 22.0)
  drop_at_once(tab)
  expect score(tab) == "3 / 30" and tab.texts(css(".goals small")) == ["91% left"]
  tab.click("Next order")
  expect tab.is_visible("Hint")
}

// Each order's second stroke is 4 mm inside its first, which is the chef's.
test "a thin slice beside a hint that's been cut is taken as it was drawn" {
  tab = open_game()
  tab.click("Hint")
  carve_first_order(tab)
  swipe(tab, 12.0, 90.0, 122.0, -50.0)
  expect advice(tab) == "No slice may touch the cherry or its stem."
  open_order(tab, "The picnic")
  tab.click("Hint")
  carve_picnic(tab)
  swipe(tab, -29.0, 126.0, -117.0, -54.0)
  expect cuts(tab) == "0 cuts left"
}
