// The order book, and making and deleting the player's own orders in it.
import json
import test_tabs { css }
import ../entry { Entry }
import ../samples { finished_plan, served_entry }
import ./steps { carve_first_order, delete_own, drop_at_once, new_order, new_order_to_carve, open_game, open_own, order_title, own_key, own_orders, passed_tea, score, standing, store_own, swipe, uncut_tea }

with test_tabs

test "a new order is an uncut copy, which has no hints, keeps no stars and leaves its source alone" {
  set_time_limit(120s)
  tab = open_game()
  swipe(tab, -60.0, 90.0, -60.0, -90.0)
  expect tab.is_visible("Hint") and own_orders(tab).is_empty()
  new_order_to_carve(tab)
  expect standing(tab) == uncut_tea and not tab.is_visible("Hint")
  carve_first_order(tab)
  drop_at_once(tab)
  tab.reload()
  expect standing(tab) == passed_tea and tab.is_visible("Draft") and score(tab) == "0 / 30"
  expect own_orders(tab) == ["Afternoon tea: Draft"]
  tab.click("Orders")
  tab.click(css(".orders:not(.own) b", text: "Afternoon tea"))
  expect standing(tab) == "2 cuts left, 79% left, ordered"
}

test "a finished order keeps its best stars out of the score, and serving it leads to the book" {
  set_time_limit(120s)
  tab = open_game()
  store_own(tab, 1, Entry { plan: finished_plan("Mine") })
  open_own(tab, "Mine")
  for (x, stars) in [(33.0, 2), (17.0, 3), (33.0, 3)] {
    swipe(tab, x, 90.0, x + 110.0, -50.0)
    drop_at_once(tab)
    tab.click("See the book")
    expect tab.count(css(".own .earned")) == stars and score(tab) == "0 / 30"
    tab.click("Close")
    tab.click("Fresh block")
  }
}

test "a full book refuses another order, and a damaged one costs only itself" {
  set_time_limit(3m)
  tab = open_game()
  for number in 1..=30 { store_own(tab, number, served_entry("No. {number}")) }

  new_order(tab)
  expect tab.is_visible("The book has room for only 30 of your orders. Delete one first.")
  expect tab.count(css(".own b")) == 30
  tab.store(:local, own_key(7), `{"plan":`)
  tab.reload()
  expect own_orders(tab) == List.filled_by(29, i => "No. {if i < 6 { i + 1 } else { i + 2 }}: 3")
  open_own(tab, "No. 8")
  expect standing(tab) == passed_tea
  new_order(tab)
  expect own_orders(tab).last() == "No. 8: Draft"
}

test "an order is deleted only after a yes, and takes nothing else with it" {
  set_time_limit(120s)
  tab = open_game()
  tab.store(:local, "progress", `{"best":{"tea":3}}`)
  for number, title in ["One", "Two", "Three"] { store_own(tab, number, served_entry(title)) }

  open_own(tab, "Two")
  tab.click("Orders")
  tab.click("Delete One")
  tab.click("Cancel")
  tab.click("Close")
  expect own_orders(tab).size == 3
  delete_own(tab, "One")
  expect order_title(tab) == "Two" and standing(tab) == passed_tea
  delete_own(tab, "Two")
  expect order_title(tab) == "Afternoon tea"
  tab.reload()
  expect order_title(tab) == "Afternoon tea" and score(tab) == "3 / 30"
  expect tab.stored_keys(:local) == ["order", own_key(2), "progress"]
  expect tab.stored(:local, own_key(2)) == json.encode(served_entry("Three"))
}
