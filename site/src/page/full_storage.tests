// What becomes of work and stars while the browser can't save them.
import json
import test_tabs
import ../samples { winning }
import ./steps {
  carve_first_order, carve_new_order, carve_picnic, carved_tea, drop_at_once, half_done_twins,
  open_game, open_order, open_own, open_twins_and_pass_salty, order_title, own_orders, passed_tea,
  score, standing, swipe, warns,
}

with test_tabs

test "the next change to a carving saves the stars that couldn't be, and the warning goes" {
  set_time_limit(120s)
  tab = open_game()
  tab.set_storage_full(true)
  carve_first_order(tab)
  drop_at_once(tab)
  open_order(tab, "Fencers' dinner")
  swipe(tab, -46.0, 90.0, -40.0, -90.0)
  drop_at_once(tab)
  expect score(tab) == "6 / 30" and warns(tab)
  tab.set_storage_full(false)
  tab.click(each("Shallower", "Fresh block"))
  expect not warns(tab)
  tab.reload()
  expect score(tab) == "6 / 30"
}

test "the card warns of stars that are all that's unsaved, and not of those that are saved already" {
  set_time_limit(120s)
  saved = each(2, 3)
  tab = open_game()
  tab.store(:local, "carving/tea", json.encode(winning))
  tab.store(:local, "progress", `{"best":{"tea":?}}`.replace("?", "{saved}"))
  tab.store(:local, "order", `"tea"`)
  tab.reload()
  tab.set_storage_full(true)
  drop_at_once(tab)
  expect score(tab) == "3 / 30" and warns(tab) == (saved < 3)
}

test "carvings that can't be saved outlast a change of order, and are saved once there's room" {
  set_time_limit(120s)
  tab = open_game()
  tab.set_storage_full(true)
  open_twins_and_pass_salty(tab)
  open_order(tab, "Afternoon tea")
  carve_first_order(tab)
  open_order(tab, "The twins' party")
  expect standing(tab) == half_done_twins and warns(tab)
  tab.set_storage_full(false)
  drop_at_once(tab)
  expect score(tab) == "2 / 30" and not warns(tab)
  tab.reload()
  open_order(tab, "Afternoon tea")
  expect standing(tab) == carved_tea
}

test "an order that can't be saved outlasts a change of order, and is saved once there's room" {
  set_time_limit(120s)
  tab = open_game()
  tab.set_storage_full(true)
  carve_new_order(tab)
  open_order(tab, "The picnic")
  open_own(tab, "Afternoon tea")
  expect warns(tab)
  tab.set_storage_full(false)
  drop_at_once(tab)
  tab.reload()
  expect standing(tab) == passed_tea and own_orders(tab) == ["Afternoon tea: Draft"]
}

test "the card doesn't warn of the open order or the sound, and a shift saves the order after all" {
  set_time_limit(120s)
  tab = open_game()
  tab.set_storage_full(true)
  open_order(tab, "The picnic")
  tab.click("Mute")
  expect not warns(tab)
  carve_picnic(tab)
  expect warns(tab)
  tab.set_storage_full(false)
  tab.click("Shallower")
  expect not warns(tab)
  tab.reload()
  expect order_title(tab) == "The picnic" and standing(tab) == "1 cut left, 95% left, ordered"
}
