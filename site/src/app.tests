import test_tabs { css }
import ./page/steps { carve_first_order, carve_first_order_for_two_stars, carve_twins, color, cuts, drop_at_once, is_cherry, is_ice, is_unlit, open_game, open_order, order_title, score, swipe }

with test_tabs

test "the first order's block hangs over the tub, with its cherry" {
  tab = open_game()
  expect order_title(tab) == "Afternoon tea"
  expect is_cherry(color(tab, 28.0, 38.0))
  expect is_ice(color(tab, 102.0, -67.0)) and not is_ice(color(tab, 108.0, -67.0))
}

// The slice takes a triangle of 72.3 × 92 mm from 210 × 140, which leaves 89%.
test "serving an order earns its stars, which outlast a reload" {
  tab = open_game()
  carve_first_order(tab)
  expect tab.texts(css(".goals small")) == ["89% left"] and score(tab) == "0 / 30"
  drop_at_once(tab)
  expect tab.is_visible("Served!") and tab.count(css(".goals .earned")) == 3
  tab.click("Next order")
  expect tab.is_visible("The picnic") and cuts(tab) == "2 cuts left"
  tab.reload()
  expect tab.is_visible("The picnic") and score(tab) == "3 / 30"
}

test "a worse carving doesn't lose the stars of a better one" {
  tab = open_game()
  carve_first_order(tab)
  drop_at_once(tab)
  tab.click("Fresh block")
  carve_first_order_for_two_stars(tab)
  drop_at_once(tab)
  expect tab.count(css(".served .earned")) == 2 and score(tab) == "3 / 30"
  expect tab.texts(css(".goals li:not(:has(.earned))")) == ["Stem within 3°"]
}

// The second slice leaves 85.2% or 84.48%, as job.tests works out.
test "the ticket and the score agree on the edge of the star for ice" {
  tab = open_game()
  swipe(tab, 15.0, 90.0, 125.0, -50.0)
  swipe(tab, -90.0, -65.0, 90.0, -65.0)
  drop_at_once(tab)
  expect tab.texts(css(".goals li:not(:has(.earned)) .short")) == ["84% left"]
  expect tab.count(css(".goals .earned")) == 2 and score(tab) == "2 / 30"
  tab.click("Undo")
  swipe(tab, -90.0, -66.0, 90.0, -66.0)
  expect tab.texts(css(".goals small:not(.short)")) == ["85% left"]
  expect tab.count(css(".goals .earned")) == 0
  drop_at_once(tab)
  expect tab.count(css(".goals .earned")) == 3 and score(tab) == "3 / 30"
}

test "an order for two tubs shows both on the ring, and is served after a pass in each" {
  tab = open_game()
  open_order(tab, "The twins' party")

  // Uncut, the hexagon floats level in the fierce tub, so there's a bead at the top.
  expect is_unlit(color(tab, -1.0, 167.3)) and not is_unlit(color(tab, 20.0, 167.3))
  carve_twins(tab)
  drop_at_once(tab)
  expect tab.texts(css("mark")) == ["passed", "ordered"] and not tab.is_visible("Served!")
  tab.click("To the fierce tub")
  drop_at_once(tab)
  expect tab.texts(css("mark")) == ["passed", "passed"] and tab.is_visible("Served!")
}

test "the order book shows saved stars, and choosing the open order keeps its carving" {
  tab = open_game()
  tab.store(:local, "progress", `{"best":{"picnic":2,"wedding":1,"retired":3}}`)
  carve_first_order(tab)
  open_order(tab, "Afternoon tea")
  expect cuts(tab) == "2 cuts left" and score(tab) == "3 / 30"
  tab.click("Orders")
  expect tab.texts(css(".orders button:has(.earned) b")) == ["The picnic", "The wedding"]
}

test "random clicks and keys never break the page" {
  set_time_limit(120s)
  open_game().run_random_steps(60)
}

// The hexagon has a bead at the top, which on a large canvas reaches only 5 mm to either side.
test "a phone draws larger beads" {
  tab = open_game()
  open_order(tab, "The twins' party")
  expect not is_unlit(color(tab, 7.5, 176.0))
  tab.resize(360, 640)
  expect is_unlit(color(tab, 7.5, 176.0))
}
