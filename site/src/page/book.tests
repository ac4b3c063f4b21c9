// The order book, and making and deleting the player's own orders in it.
import json
import test_tabs { css }
import ../creation { Plan }
import ../design { Design }
import ../draft { Draft }
import ../entry { Entry }
import ../samples { finished_plan, heavy_plan, served_entry, tea_design, winning, zoe_plan }
import ./steps {
  carve_first_order, carve_new_order, delete_own, drop_at_once, new_order, new_order_to_carve,
  open_game, open_order, open_own, order_title, own_key, own_orders, passed_tea, score, standing,
  store_own, swipe, uncut_tea, warns,
}

with test_tabs

test "a new order is an uncut copy, which has no hints, keeps no stars and leaves its source alone" {
  set_time_limit(120s)
  tab = open_game()
  swipe(tab, -60.0, 90.0, -60.0, -90.0)
  expect tab.is_visible("Hint") and own_orders(tab).is_empty()
  new_order_to_carve(tab)
  expect standing(tab) == uncut_tea and not tab.is_visible("Hint")
  carve_first_order(tab)
  drop_at_once(tab)
  tab.reload()
  expect standing(tab) == passed_tea and tab.is_visible("Draft") and score(tab) == "0 / 30"
  expect own_orders(tab) == ["Afternoon tea: Draft"]
  tab.click("Orders")
  tab.click(css(".orders:not(.own) b", text: "Afternoon tea"))
  expect standing(tab) == "2 cuts left, 79% left, ordered"
}

test "a finished order keeps its best stars out of the score, and serving it leads to the book" {
  set_time_limit(120s)
  tab = open_game()
  store_own(tab, 1, Entry { plan: finished_plan("Mine") })
  open_own(tab, "Mine")
  for (x, stars) in [(33.0, 2), (17.0, 3), (33.0, 3)] {
    swipe(tab, x, 90.0, x + 110.0, -50.0)
    drop_at_once(tab)
    tab.click("See the book")
    expect tab.count(css(".own .earned")) == stars and score(tab) == "0 / 30"
    tab.click("Close")
    tab.click("Fresh block")
  }
}

test "two tabs each make a draft, and both are there after a reload, oldest first" {
  set_time_limit(120s)
  (first, second) = (open_game(), open_game())
  open_order(first, "The wedding")
  new_order(first)
  new_order(second)
  first.reload()
  expect own_orders(first) == ["The wedding: Draft", "Afternoon tea: Draft"]
}

test "a full book refuses another order, and a damaged one costs only itself" {
  set_time_limit(3m)
  tab = open_game()
  for number in 1..=30 { store_own(tab, number, served_entry("No. {number}")) }

  new_order(tab)
  expect tab.is_visible("The book has room for only 30 of your orders. Delete one first.")
  expect tab.count(css(".own b")) == 30
  tab.store(:local, own_key(7), `{"plan":`)
  tab.reload()
  expect own_orders(tab) == List.filled_by(29, i => "No. {if i < 6 { i + 1 } else { i + 2 }}: 3")
  open_own(tab, "No. 8")
  expect standing(tab) == passed_tea
  new_order(tab)
  expect own_orders(tab).last() == "No. 8: Draft"
}

test "a saved order is held to the rules of a link or a draft, and its carving to the usual ones" {
  set_time_limit(120s)
  tab = open_game()
  greedy = Design { ..tea_design, percent_to_keep: 90 }
  crowded = Design { ..heavy_plan.design, cherry: heavy_plan.design.insets[2].center }
  store_own(tab, 1, Entry { plan: Plan { ..zoe_plan, design: greedy }, stars: 3 })
  store_own(tab, 2, Entry { plan: Plan { title: "Crowded", design: crowded } })
  store_own(tab, 3, Entry {
    ..served_entry("Overcut"),
    carving: Draft { slices: winning.slices + winning.slices },
  })

  tab.store(:local, "order", json.encode(own_key(1)))
  tab.reload()
  expect order_title(tab) == "Afternoon tea" and own_orders(tab) == ["Overcut: 3"]
  open_own(tab, "Overcut")
  expect standing(tab) == uncut_tea
}

test "an order that can't be saved outlasts a change of order, and is saved once there's room" {
  set_time_limit(120s)
  tab = open_game()
  tab.set_storage_full(true)
  carve_new_order(tab)
  open_order(tab, "The picnic")
  open_own(tab, "Afternoon tea")
  expect warns(tab)
  tab.set_storage_full(false)
  drop_at_once(tab)
  tab.reload()
  expect standing(tab) == passed_tea and own_orders(tab) == ["Afternoon tea: Draft"]
}

test "a tab's stars don't overwrite another's later carving" {
  set_time_limit(120s)
  (first, second) = (open_game(), open_game())
  store_own(first, 1, Entry { ..served_entry("Mine"), stars: 0 })
  for tab in [first, second] { open_own(tab, "Mine") }

  second.click("Undo")
  drop_at_once(first)
  first.reload()
  expect standing(first) == uncut_tea and own_orders(first) == ["Mine: 3"]
}

test "an order is deleted only after a yes, and takes nothing else with it" {
  set_time_limit(120s)
  tab = open_game()
  tab.store(:local, "progress", `{"best":{"tea":3}}`)
  for number, title in ["One", "Two", "Three"] { store_own(tab, number, served_entry(title)) }

  open_own(tab, "Two")
  tab.click("Orders")
  tab.click("Delete One")
  tab.click("Cancel")
  tab.click("Close")
  expect own_orders(tab).size == 3
  delete_own(tab, "One")
  expect order_title(tab) == "Two" and standing(tab) == passed_tea
  delete_own(tab, "Two")
  expect order_title(tab) == "Afternoon tea"
  tab.reload()
  expect order_title(tab) == "Afternoon tea" and score(tab) == "3 / 30"
  expect tab.stored_keys(:local) == ["order", own_key(2), "progress"]
  expect tab.stored(:local, own_key(2)) == json.encode(served_entry("Three"))
}

test "a tab leaves an order that another deletes, even in the middle of a drop" {
  set_time_limit(120s)
  (player, other) = (open_game(), open_game())
  other.store(:local, "progress", `{"best":{"tea":3}}`)
  store_own(other, 1, Entry { ..served_entry("Mine"), stars: 0 })
  open_own(player, "Mine")
  player.click("Drop it in")
  delete_own(other, "Mine")
  expect player.is_visible("That order was deleted in another tab.")
  expect order_title(player) == "Afternoon tea" and standing(player) == uncut_tea
  player.reload()
  expect order_title(player) == "Afternoon tea" and own_orders(player).is_empty()
}

test "no move brings back a deleted order, in a tab that hasn't heard or has a save waiting" {
  set_time_limit(120s)
  move = each("Undo", "Fresh block", "Skip ahead")
  tab = open_game()
  store_own(tab, 1, Entry { plan: zoe_plan })
  open_own(tab, zoe_plan.title)
  tab.set_storage_full(true)
  carve_first_order(tab)
  tab.set_storage_full(false)
  tab.click("Drop it in")
  tab.store(:local, own_key(1), none, is_heard: false)
  tab.click(move)
  expect order_title(tab) == "Afternoon tea" and score(tab) == "0 / 30"
  carve_first_order(tab)
  expect tab.stored_keys(:local) == ["carving/tea", "order"] and not warns(tab)
}
