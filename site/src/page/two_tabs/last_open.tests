// Which order the page opens at, after two tabs have each chosen or deleted one.
import test_tabs
import ../steps { delete_own, new_order_called, open_game, open_order, open_own, order_title }

with test_tabs

test "choosing the open order counts as the last choice if it's the player's, and not the caterer's" {
  set_time_limit(120s)
  first = open_game()
  new_order_called(first, "Mine")
  second = open_game()
  open_order(second, "The picnic")
  open_own(first, "Mine")
  second.reload()
  expect order_title(second) == "Mine"
  open_order(second, "The wedding")
  open_order(first, "Ski club supper")
  open_order(second, "The wedding")
  second.reload()
  expect order_title(second) == "Ski club supper"
}

test "once the last open order is deleted from another, the page opens at the caterer's first" {
  set_time_limit(120s)
  first = open_game()
  first.store(:local, "progress", `{"best":{"tea":3}}`)
  open_order(first, "The wedding")
  second = open_game()
  new_order_called(second, "Mine")
  delete_own(first, "Mine")
  expect order_title(first) == "The wedding" and order_title(second) == "Afternoon tea"
  expect second.is_visible("That order was deleted in another tab.")
  first.reload()
  expect order_title(first) == "Afternoon tea"
}
