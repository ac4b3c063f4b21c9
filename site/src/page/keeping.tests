// What's kept across a change of order and a reload, in one tab.
import test_tabs { wait }
import ../orders { orders }
import ./steps { advice, aim, carve_first_order, carved_tea, chosen_tub, drop_at_once, half_done_twins, open_game, open_order, open_twins_and_pass_salty, order_title, passed_tea, score, served_twins, standing, swipe, uncut_tea, uncut_twins }

with test_tabs

test "a reload brings back the open order, over the tub that it has yet to pass" {
  set_time_limit(120s)
  tab = open_game()
  open_twins_and_pass_salty(tab)
  tab.reload()
  expect order_title(tab) == "The twins' party" and chosen_tub(tab) == "Fierce"
  expect standing(tab) == half_done_twins
  drop_at_once(tab)
  expect advice(tab).starts_with("Lovely! The stem points 4° right")
  expect tab.is_visible("Served!") and score(tab) == "2 / 30"
  tab.reload()
  expect standing(tab) == served_twins and chosen_tub(tab) == "Salty"
}

test "the last open order is kept whether it was served unchosen, or only looked at" {
  set_time_limit(120s)
  tab = open_game()
  carve_first_order(tab)
  drop_at_once(tab)
  tab.reload()
  expect order_title(tab) == "Afternoon tea" and standing(tab) == passed_tea
  open_order(tab, "The wedding")
  tab.reload()
  expect order_title(tab) == "The wedding"
}

test "each order keeps its own carving, whose slices Undo takes back one at a time" {
  set_time_limit(120s)
  tab = open_game()
  open_twins_and_pass_salty(tab)
  open_order(tab, "Afternoon tea")
  carve_first_order(tab)
  open_order(tab, "The twins' party")
  expect standing(tab) == half_done_twins and chosen_tub(tab) == "Fierce"
  tab.click("Undo")
  expect standing(tab) == "2 cuts left, 96% left, ordered, ordered"
  tab.reload()
  expect standing(tab) == "2 cuts left, 96% left, ordered, ordered"
  open_order(tab, "Afternoon tea")
  expect standing(tab) == carved_tea
}

test "Undo brings back all that Fresh block threw away, until a reload" {
  set_time_limit(120s)
  tab = open_game()
  open_twins_and_pass_salty(tab)
  tab.click("Fresh block")
  expect standing(tab) == uncut_twins and tab.is_enabled("Undo")
  tab.click("Undo")
  expect standing(tab) == half_done_twins
  tab.click("Fresh block")
  tab.reload()
  expect standing(tab) == uncut_twins and tab.is_disabled("Undo")
}

test "that offer outlasts a refused slice and a drop, but not a slice taken or another order" {
  set_time_limit(120s)
  tab = open_game()
  carve_first_order(tab)
  tab.click("Fresh block")
  swipe(tab, 28.0, 90.0, 28.0, -90.0)
  drop_at_once(tab)
  open_order(tab, "Afternoon tea")
  tab.press("ctrl+z")
  expect standing(tab) == carved_tea and tab.is_visible("Drop it in")
  tab.click("Fresh block")
  swipe(tab, -60.0, 90.0, -60.0, -90.0)
  tab.click("Undo")
  expect standing(tab) == uncut_tea and tab.is_disabled("Undo")
  carve_first_order(tab)
  tab.click("Fresh block")
  for title in ["The picnic", "Afternoon tea"] {
    open_order(tab, title)
    expect tab.is_disabled("Undo")
  }
}

test "a reload keeps the slices, but no hint, unfinished drop or slice that's only aimed" {
  set_time_limit(120s)
  tab = open_game()
  carve_first_order(tab)
  before = tab.screen()
  tab.click("Hint")
  tab.click("Drop it in")
  wait(1s)
  tab.reload()
  expect standing(tab) == carved_tea and score(tab) == "0 / 30" and tab.screen() == before
  aim(tab, -60.0, 90.0, -60.0, -90.0)
  tab.reload()
  expect tab.screen() == before
}

test "once every order is served, the page opens at the first" {
  tab = open_game()
  entries = orders.map(order => `"` + order.id + `":2`).join(",")
  tab.store(:local, "progress", `{"best":{` + entries + "}}")
  tab.reload()
  expect order_title(tab) == "Afternoon tea" and score(tab) == "20 / 30"
  tab.click("Orders")
  expect tab.screen().contains("You've earned 20 of 30 stars.")
}

test "the sound stays off after a reload" {
  tab = open_game()
  tab.click("Mute")
  tab.reload()
  expect tab.is_visible("Unmute")
}
