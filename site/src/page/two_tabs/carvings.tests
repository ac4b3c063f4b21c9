// Which tab's carving is kept, when two have changed it.
import json
import test_tabs
import ../../samples { twins_slices }
import ../../saved_carving { SavedCarving }
import ../steps {
  carve_first_order, carved_tea, cuts, drop_at_once, fill_in, new_order, open_game, open_order,
  open_twins_and_pass_salty, score, standing, swipe, uncut_tea, warns,
}

with test_tabs

test "of two tabs on one order, the one that changed its carving last is kept, whole" {
  set_time_limit(120s)
  (first, second) = (open_game(), open_game())
  carve_first_order(first)
  drop_at_once(first)
  swipe(second, -60.0, 90.0, -60.0, -90.0)

  // None of these is a change: a refused slice, a pass that it has already, and leaving the order.
  first.click("Keep carving")
  swipe(first, 28.0, 90.0, 28.0, -90.0)
  drop_at_once(first)
  first.click("Next order")
  open_order(first, "Afternoon tea")
  expect standing(first) == "2 cuts left, 79% left, ordered" and score(first) == "3 / 30"
}

test "of two tabs on one draft, the design and carving of the last to change either are kept" {
  set_time_limit(120s)
  first = open_game()
  new_order(first)
  second = open_game()
  fill_in(first, [("Cuts", 1)])
  second.click("Carve")
  carve_first_order(second)
  expect cuts(first) == "1 cut left"
  first.reload()
  expect standing(first) == carved_tea
}

test "a tab doesn't lose another's carving, even one that it hasn't heard of" {
  set_time_limit(120s)
  tab = open_game()
  saved = SavedCarving { slices: twins_slices[..1] }
  tab.store(:local, "carving/twins", json.encode(saved), is_heard: false)
  carve_first_order(tab)
  open_order(tab, "The twins' party")
  expect standing(tab) == "2 cuts left, 96% left, ordered, ordered"
}

test "a change that couldn't be saved outranks an earlier save, but not another tab's later one" {
  set_time_limit(120s)
  tab = open_game()
  carve_first_order(tab)
  tab.set_storage_full(true)
  swipe(tab, -90.0, 90.0, -90.0, -90.0)
  for title in ["The picnic", "Afternoon tea"] { open_order(tab, title) }

  expect standing(tab) == "1 cut left, 82% left, ordered"
  tab.set_storage_full(false)
  tab.store(:local, "carving/tea", json.encode(SavedCarving {}))
  for title in ["The picnic", "Afternoon tea"] { open_order(tab, title) }

  expect standing(tab) == uncut_tea
  open_twins_and_pass_salty(tab)
  expect tab.stored(:local, "carving/tea") == json.encode(SavedCarving {}) and not warns(tab)
}
