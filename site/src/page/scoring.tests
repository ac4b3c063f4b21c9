// Serving an order, and the stars that it earns.
import test_tabs { css }
import ../entry { Entry }
import ../samples { finished_plan }
import ./steps {
  carve_first_order, carve_first_order_for_two_stars, carve_twins, color, cuts, drop_at_once,
  is_unlit, open_game, open_order, open_own, score, store_own, swipe,
}

with test_tabs

test "a fresh block has none of the last one's passes" {
  tab = open_game()
  carve_first_order(tab)
  drop_at_once(tab)
  tab.click("Fresh block")
  expect tab.texts(css("mark")) == ["ordered"] and tab.count(css(".goals .earned")) == 0
}

// The slice takes a triangle of 72.3 × 92 mm from 210 × 140, which leaves 89%.
test "serving an order earns its stars, which outlast a reload" {
  tab = open_game()
  carve_first_order(tab)
  expect tab.texts(css(".goals small")) == ["89% left"] and score(tab) == "0 / 30"
  drop_at_once(tab)
  expect tab.is_visible("Served!") and tab.count(css(".goals .earned")) == 3
  tab.click("Next order")
  expect tab.is_visible("The picnic") and cuts(tab) == "2 cuts left"
  tab.reload()
  expect tab.is_visible("The picnic") and score(tab) == "3 / 30"
}

test "a worse carving doesn't lose the stars of a better one" {
  tab = open_game()
  carve_first_order(tab)
  drop_at_once(tab)
  tab.click("Fresh block")
  carve_first_order_for_two_stars(tab)
  drop_at_once(tab)
  expect tab.count(css(".served .earned")) == 2 and score(tab) == "3 / 30"
  expect tab.texts(css(".goals li:not(:has(.earned))")) == ["Stem within 3°"]
}

// The second slice leaves 85.2% or 84.48%, as ../job.tests works out.
test "the ticket and the score agree on the edge of the star for ice" {
  tab = open_game()
  swipe(tab, 15.0, 90.0, 125.0, -50.0)
  swipe(tab, -90.0, -65.0, 90.0, -65.0)
  drop_at_once(tab)
  expect tab.texts(css(".goals li:not(:has(.earned)) .short")) == ["84% left"]
  expect tab.count(css(".goals .earned")) == 2 and score(tab) == "2 / 30"
  tab.click("Undo")
  swipe(tab, -90.0, -66.0, 90.0, -66.0)
  expect tab.texts(css(".goals small:not(.short)")) == ["85% left"]
  expect tab.count(css(".goals .earned")) == 0
  drop_at_once(tab)
  expect tab.count(css(".goals .earned")) == 3 and score(tab) == "3 / 30"
}

test "an order for two tubs shows both on the ring, and is served after a pass in each" {
  tab = open_game()
  open_order(tab, "The twins' party")

  // Uncut, the hexagon floats level in the fierce tub, so there's a bead at the top.
  expect is_unlit(color(tab, -1.0, 167.3)) and not is_unlit(color(tab, 20.0, 167.3))
  carve_twins(tab)
  drop_at_once(tab)
  expect tab.texts(css("mark")) == ["passed", "ordered"] and not tab.is_visible("Served!")
  tab.click("To the fierce tub")
  drop_at_once(tab)
  expect tab.texts(css("mark")) == ["passed", "passed"] and tab.is_visible("Served!")
}

test "serving the last order leads to the order book" {
  tab = open_game()
  open_order(tab, "The wedding")
  swipe(tab, -79.0, -131.0, 122.0, 92.0)
  swipe(tab, -162.0, 64.0, 134.0, 111.0)
  for next in ["To the bitter tub", "To the fierce tub", "See the book"] {
    drop_at_once(tab)
    tab.click(next)
  }

  expect tab.texts(css(".orders button:has(.earned) b")) == ["The wedding"]
}

test "a finished order keeps its best stars out of the score, and serving it leads to the book" {
  set_time_limit(120s)
  tab = open_game()
  store_own(tab, 1, Entry { plan: finished_plan("Mine") })
  open_own(tab, "Mine")
  for (x, stars) in [(33.0, 2), (17.0, 3), (33.0, 3)] {
    swipe(tab, x, 90.0, x + 110.0, -50.0)
    drop_at_once(tab)
    tab.click("See the book")
    expect tab.count(css(".own .earned")) == stars and score(tab) == "0 / 30"
    tab.click("Close")
    tab.click("Fresh block")
  }
}
