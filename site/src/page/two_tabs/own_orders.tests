// The player's own orders, when another tab makes, deletes or finishes one.
import json
import test_tabs
import ../../creation { Plan }
import ../../entry { Entry }
import ../../samples { served_entry, zoe_plan }
import ../steps {
  carve_first_order, cuts, delete_own, fill_in, new_order, open_game, open_order, open_own,
  order_title, own_key, own_orders, score, standing, store_own, uncut_tea, warns,
}

with test_tabs

test "two tabs each make a draft, and both are there after a reload, oldest first" {
  set_time_limit(120s)
  (first, second) = (open_game(), open_game())
  open_order(first, "The wedding")
  new_order(first)
  new_order(second)
  first.reload()
  expect own_orders(first) == ["The wedding: Draft", "Afternoon tea: Draft"]
}

test "a tab leaves an order that another deletes, even in the middle of a drop" {
  set_time_limit(120s)
  (player, other) = (open_game(), open_game())
  other.store(:local, "progress", `{"best":{"tea":3}}`)
  store_own(other, 1, Entry { ..served_entry("Mine"), stars: 0 })
  open_own(player, "Mine")
  player.click("Drop it in")
  delete_own(other, "Mine")
  expect player.is_visible("That order was deleted in another tab.")
  expect order_title(player) == "Afternoon tea" and standing(player) == uncut_tea
  player.reload()
  expect order_title(player) == "Afternoon tea" and own_orders(player).is_empty()
}

test "no move brings back a deleted order, in a tab that hasn't heard or has a save waiting" {
  set_time_limit(120s)
  move = each("Undo", "Fresh block", "Skip ahead")
  tab = open_game()
  store_own(tab, 1, Entry { plan: zoe_plan })
  open_own(tab, zoe_plan.title)
  tab.set_storage_full(true)
  carve_first_order(tab)
  tab.set_storage_full(false)
  tab.click("Drop it in")
  tab.store(:local, own_key(1), none, is_heard: false)
  tab.click(move)
  expect order_title(tab) == "Afternoon tea" and score(tab) == "0 / 30"
  carve_first_order(tab)
  expect tab.stored_keys(:local) == ["carving/tea", "order"] and not warns(tab)
}

test "a tab whose draft another has finished can't change it, whether or not it has heard" {
  set_time_limit(120s)
  is_heard = each(true, false)
  tab = open_game()
  store_own(tab, 1, Entry { plan: Plan { ..zoe_plan, hints: none } })
  open_own(tab, zoe_plan.title)
  finished = json.encode(Entry { plan: zoe_plan, stars: 3 })
  tab.store(:local, own_key(1), finished, is_heard: is_heard)
  if not is_heard { fill_in(tab, [("Cuts", 1)]) }
  expect tab.is_visible("That draft was finished in another tab.") and cuts(tab) == "3 cuts left"
  expect tab.stored(:local, own_key(1)) == finished and not tab.is_visible("Design")
}
